// What the brushes do.
import ./helpers { open_water, use }
import ./map { place }

test "a quick drag digs an unbroken channel, or builds an unbroken wall" {
  var world = World(:great, 1)
  use(edit world, :dig, place(70.0, 12.0), place(120.0, 12.0))
  use(edit world, :rock, place(70.0, 50.0), place(120.0, 50.0))
  for x in 70..=120 {
    expect world.pool.basin.is_water(place(F64(x), 12.0))
    expect not world.pool.basin.is_water(place(F64(x), 50.0))
  }
}

test "cells cross a wall once it has been dug through, and not while a sliver is left" {
  set_time_limit(120s)
  (second_tap, is_open) = each((place(87.2, 45.0), false), (place(86.2, 45.0), true))
  var world = World(:great, 1)
  use(edit world, :rock, place(82.0, 15.0), place(82.0, 76.0))
  for at in [place(75.5, 45.0), second_tap] { use(edit world, :dig, at, at) }
  east = world.colony.cells.filter(cell => cell.at.x > 82.0).map(cell => cell.id)
  for _ in 0..300 { world.step() }
  expect east.filter_map(id => world.colony.find(id)).any(cell => cell.at.x < 81.0) == is_open
}

test "seeding adds every species under the brush, and nothing on land" {
  var world = World(:great, 1)
  before = world.colony.cells.size
  use(edit world, :seed, place(5.0, 5.0), place(5.0, 5.0))
  use(edit world, :seed, open_water, open_water)
  added = world.colony.cells[before..]
  expect added.size == 21 and Set.of(added.map(cell => cell.species)).size == 7
  expect added.all(cell => (cell.at - open_water).length() <= 4.0)
}
