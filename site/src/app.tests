import test_tabs { open_tab, wait }
import ./looking { color_at, is_sand, look, open_desert }

with test_tabs

test "the nest is a dark hole in the sand, and comes back after the GPU is lost" {
  set_time_limit(120s)
  tab = open_desert()
  for _ in 0..2 {
    wait(3s)
    look(tab)
    expect color_at(tab, vec2(0, 0)).r < 60
    expect is_sand(color_at(tab, vec2(-280, 150)))
    tab.lose_gpu(missing_for: 1s)
  }
}

test "a browser with no GPU is told so" {
  expect open_tab("/").is_visible("This page needs a browser that has WebGPU.")
}
