import test_tabs { open_tab, wait }
import ./looking { color_at, is_sand, is_silver, look, open_desert, twin_after }

with test_tabs

test "the nest is a dark hole in the sand, and comes back after the GPU is lost" {
  set_time_limit(120s)
  tab = open_desert()
  for _ in 0..2 {
    wait(3s)
    look(tab)

    // An ant may be on its way through a part of the hole.
    hole = [vec2(-2, 0), vec2(2, 0), vec2(0, -2), vec2(0, 2)]
    expect hole.count(place => color_at(tab, place).r < 60) >= 2
    expect is_sand(color_at(tab, vec2(-280, 150)))
    tab.lose_gpu(missing_for: 1s)
  }
}

test "a browser with no GPU is told so" {
  expect open_tab("/").is_visible("This page needs a browser that has WebGPU.")
}

test "each cool ant is silver, and is drawn where it stands" {
  set_time_limit(120s)
  tab = open_desert()
  wait(1s)
  look(tab)
  cool = twin_after(1200ms).foragers
    .filter(worker => worker.ant.heat < 45_000 and worker.place().length() > 10)
  expect cool.size > 5
  for worker in cool {
    expect is_silver(color_at(tab, worker.came_from - shading.direction(worker.heading) * 3.3))
  }
}
