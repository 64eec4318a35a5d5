const east = Offset { x: 100, y: 0 }

fn walked_east(steps: Int) -> Ant {
  var ant = Ant()
  for _ in 0..steps { ant.advance(east, 100, :open_sand) }
  ant
}

fn wait_in(edit ant: Ant, cover: Cover, steps: Int) {
  for _ in 0..steps { ant.advance(grid.zero, 100, cover) }
}

test "an ant that runs straight out turns back with half of its margin left" {
  expect walked_east(349).errand == :foraging
  var ant = walked_east(350)
  expect ant.errand == :homing

  for _ in 0..350 { ant.advance(none, 100, :open_sand) }
  expect ant.errand == :home and ant.heat == heat.limit
}

test "a carried ant runs to where the nest would have been, and starts to search" {
  var ant = walked_east(40)
  ant.carry_to(Offset { x: 4000, y: 2500 })
  expect ant.reckoning.sum == Offset { x: 4000, y: 0 }

  ant.head_home()
  for _ in 0..40 { ant.advance(none, 100, :open_sand) }
  expect ant.errand == :searching and ant.at == Offset { x: 0, y: 2500 }
}

test "a searching ant faints in the sun, and comes round in the shade" {
  var ant = Ant()
  ant.carry_to(Offset { x: 9000, y: 0 })
  wait_in(edit ant, :open_sand, 1759)
  expect ant.errand == :searching
  wait_in(edit ant, :open_sand, 1)
  ant.advance(east, 100, :open_sand)
  expect ant.errand == :fainted and ant.at == Offset { x: 9000, y: 0 }

  wait_in(edit ant, :shadow, 410)
  expect ant.errand == :searching
}

test "an ant can't be lured so far that it faints" {
  ant = walked_east(3000)
  expect ant.errand == :home
}

test "an ant that has turned back forages again only once it has cooled" {
  var ant = walked_east(350)
  ant.forage_again(100)
  expect ant.errand == :homing

  wait_in(edit ant, :stalk, 10)
  ant.forage_again(100)
  expect ant.errand == :foraging
}

type Event = walk(x: i8, y: i8) | carry(x: i16, y: i16)

test "the estimate adds up the walking, and leaves out the carrying" (events: List<Event>) {
  var ant = Ant(), east_total = 0, south_total = 0
  for event in events {
    match event {
      :carry(x, y) => ant.carry_to(Offset { x, y })
      :walk(x, y) => {
        ant.advance(Offset { x: x / 2, y: y / 2 }, 100, :shadow)
        east_total += x / 2
        south_total += y / 2
      }
    }

    expect ant.reckoning.sum == Offset { x: east_total, y: south_total }
  }
}

test "a searching ant that's put back stops searching, and runs to the real nest" {
  var ant = walked_east(40)
  ant.carry_to(Offset { x: 4000, y: 9000 })
  ant.head_home()
  for _ in 0..40 { ant.advance(none, 100, :open_sand) }
  for _ in 0..25 { ant.advance(east, 100, :open_sand) }
  expect ant.errand == :searching

  ant.put_back()
  expect ant.at == Offset { x: 2500, y: 0 } and not ant.can_be_put_back()
  for _ in 0..25 { ant.advance(none, 100, :open_sand) }
  expect ant.errand == :home
}

test "the hottest ant that can be put back gets home under the fiercest sun, and no hotter would" {
  var ant = Ant()
  ant.carry_to(Offset { x: 0, y: 9000 })
  wait_in(edit ant, :open_sand, 1499)
  for _ in 0..100 { ant.advance(east, 100, :open_sand) }

  var hotter = copy ant
  wait_in(edit hotter, :open_sand, 1)
  expect hotter.heat + 100 * 160 == 176_000 and not hotter.can_be_put_back()

  ant.put_back()
  for _ in 0..100 { ant.advance(none, 160, :open_sand) }
  expect ant.errand == :home and ant.heat == 175_900
}
