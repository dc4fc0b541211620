import ../rules/helpers { lukewarm }
import ../rules/map
import ../rules/picking { History }
import ../rules/world { World }

test "a cell that rock has covered isn't said to be at home" {
  var world = World(:great, 1)
  for _ in 0..30 { world.step() }
  settled = world.colony.cells.first_where(cell => cell.stage == :settled) else panic("none has")
  var seen = journey.of_cell(world, settled.id) else panic("it has died")
  expect status(seen) == "Home! It has settled into the mat."
  world.pool.fill(settled.at, 3.5)
  seen.catch_up(world)
  expect status(seen) == "Rock has covered it, and it can't feed."
}

test "with Memory on, a racer is said to have no memory only while it's racing without one" {
  var world = World(:great, 1)
  expect world.start_race(:lemon, lukewarm) is none
  id = picking.next_racer(world, :without_memory, none, History()) else panic("nobody is racing")
  var seen = journey.of_cell(world, id) else panic("it has died")
  expect status(seen) == "It has no memory, so it can't tell better from worse."
  world.close_race()
  seen.catch_up(world)
  expect status(seen) == "No better than a moment ago, so it will soon tumble."
}

// `gains` counts the ticks in a row at which its water has got better.
data Watched { seen: Journey, gains: Int = 0 }

fn discomfort(seen: Journey) -> Int {
  seen.cell.species.discomfort(seen.water else panic("it's under rock"))
}

// This goes by the water, and not by the rule for who has a memory.
test "no swimmer is said to be no better while its water keeps getting better" {
  set_time_limit(120s)
  var world = World(:great, 1)
  world.is_memory_on = each(true, false)
  expect world.start_race(:lemon, map.place(86.0, 45.0)) is none

  // There are twenty ordinary cells and twenty racers, who become ordinary halfway through.
  cells = world.colony.cells
  var watched = (cells[..20] + cells[cells.size - 20..]).map(cell => Watched {
    seen: journey.of_cell(world, cell.id) else panic("it has died"),
  })

  var long_gains = 0, falsehoods = 0
  for tick in 0..300 {
    if tick == 150 { world.close_race() }
    world.step()
    for edit one in watched {
      before = discomfort(one.seen)
      one.seen.observe(world)
      one.gains = if discomfort(one.seen) < before { one.gains + 1 } else { 0 }
      if one.gains >= 10 {
        long_gains += 1
        if status(one.seen).starts_with("No better") { falsehoods += 1 }
      }

      // Nor is a cell that has just used its memory said to have none.
      expect not (one.seen.cell.pilot.is_improving and status(one.seen).contains("no memory"))
    }
  }

  expect long_gains > 300 and falsehoods == 0
}
