import ../rules/world { World }

test "a cell that rock has covered isn't said to be at home" {
  var world = World(:great, 1)
  for _ in 0..30 { world.step() }
  settled = world.colony.cells.first_where(cell => cell.stage == :settled) else panic("none has")
  var seen = journey.of_cell(world, settled.id) else panic("it has died")
  expect status(seen) == "Home! It has settled into the mat."
  world.pool.fill(settled.at, 3.5)
  seen.catch_up(world)
  expect status(seen) == "Rock has covered it, and it can't feed."
}
