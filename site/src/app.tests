import test_tabs { BrowserTab, TestColor, open_tab, wait }
import ./desert/forager { Activity }
import ./desert/world { World }
import ./looking { color_at, is_sand, is_silver, look, open_desert, twin_after }

with test_tabs

test "the nest is a dark hole in the sand, and comes back after the GPU is lost" {
  set_time_limit(120s)
  tab = open_desert()
  for _ in 0..2 {
    wait(3s)
    look(tab)

    // An ant may be on its way through a part of the hole.
    hole = [vec2(-2, 0), vec2(2, 0), vec2(0, -2), vec2(0, 2)]
    expect hole.count(place => color_at(tab, place).r < 60) >= 2
    expect is_sand(color_at(tab, vec2(-280, 150)))
    tab.lose_gpu(missing_for: 1s)
  }
}

test "a browser with no GPU is told so" {
  expect open_tab("/").is_visible("This page needs a browser that has WebGPU.")
}

test "each cool ant is silver, and is drawn where it stands" {
  set_time_limit(120s)
  tab = open_desert()
  wait(1s)
  look(tab)
  cool = twin_after(1200ms).foragers
    .filter(worker => worker.ant.heat < 45_000 and worker.place().length() > 10)
  expect cool.size > 5
  for worker in cool {
    expect is_silver(color_at(tab, worker.came_from - shading.direction(worker.heading) * 3.3))
  }
}

// The colors of the fresh marks of one kind, at a place where a dotted mark has a dot.
fn track_colors(tab: BrowserTab, twin: World, activity: Activity) -> List<TestColor> {
  fresh = twin.tracks.marks.filter(mark => mark.activity == activity and 15 < mark.age < 60)
  fresh[..12].map(mark => color_at(tab, mark.from.mix(mark.to, 0.25)))
}

// A line is thinner than a pixel here, and ants and other lines cross it, so a few points miss.
test "outward tracks are dark, and homeward ones are pale" {
  set_time_limit(120s)
  tab = open_desert()
  look(tab)
  twin = twin_after(200ms)
  expect track_colors(tab, twin, :wandering).count(color => color.g < 125) >= 8
  expect track_colors(tab, twin, :returning).count(color => color.b > 140) >= 8
}
