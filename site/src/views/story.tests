import ../rules/map
import ../rules/world { World }

test "a cell that rock has covered isn't said to be at home" {
  var world = World(:great, 1)
  for _ in 0..30 { world.step() }
  settled = world.colony.cells.first_where(cell => cell.stage == :settled) else panic("none has")
  var seen = journey.of_cell(world, settled.id) else panic("it has died")
  expect status(seen) == "Home! It has settled into the mat."
  world.pool.fill(settled.at, 3.5)
  seen.catch_up(world)
  expect status(seen) == "Rock has covered it, and it can't feed."
}

test "a racer is said to have no memory only while it's racing without one" {
  var world = World(:great, 1)
  expect world.start_race(:lemon, map.place(80.0, 41.0)) is none
  id = journey.next_racer(world, :without_memory, none) else panic("nobody is racing")
  var seen = journey.of_cell(world, id) else panic("it has died")
  expect status(seen) == "It has no memory, so it can't tell better from worse."
  world.close_race()
  seen.catch_up(world)
  expect status(seen) == "No better than a moment ago, so it will soon tumble."
}
