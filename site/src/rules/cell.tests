import ./temperature { degree }

const middle = place(64.0, 42.0)

fn spore() -> Cell { Cell(1, :lemon, middle, 0, 60 * degree) }

test "an odd store leaves its last crumb with the daughter that stays" {
  (food, kept, given) = each((2, 1, 1), (3, 2, 1), (24, 12, 12), (25, 13, 12), (31, 16, 15))
  var mother = Cell { ..spore(), food, stage: :settled }
  daughter = mother.divide(2, 0)
  expect (mother.food, daughter.food) == (kept, given)
  expect mother.stage == :settled and daughter.stage == :swimming
}

test "a run is straight, and the shore stops it without turning it" {
  var basin = Basin(), swimmer = spore()
  basin.dig(middle, 10.0)
  for _ in 0..300 {
    swimmer.swim(60 * degree, Dice { roll: 255, heading: 99 }, basin)
  }

  expect swimmer.pilot.heading == 0 and swimmer.at.y == 42.0
  expect basin.is_water(swimmer.at) and not basin.is_water(swimmer.at + place(0.1, 0.0))
}

fn small_pond() -> Basin {
  var basin = Basin()
  basin.dig(middle, 10.0)
  basin
}

test "a run covers a tenth of a tile at every tick, whether things get better, worse or neither" {
  (start, change) = (each(30, 60, 80) * degree, each(-1, 0, 1) * degree / 10)
  var swimmer = Cell(1, :lemon, middle, 0, start)
  basin = small_pond()
  for tick in 1..=40 {
    swimmer.swim(start + change * tick, Dice { roll: 255, heading: 99 }, basin)
    expect (swimmer.at - middle - place(0.1 * F64(tick), 0.0)).length() < 1e-9
  }
}

test "the 256 headings have strokes of one length, evenly spaced around the circle" {
  for heading, stroke in strokes {
    expect (stroke.length() - 0.1).abs() < 1e-12
    expect (stroke.rotate(strokes[1] * 10.0) - strokes[(heading + 1) % 256]).length() < 1e-12
  }

  expect (strokes[1] - place(0.09997, 0.00245)).length() < 1e-5
}

test "a cell settles in good water, and frees its plot when it leaves bad" {
  var mats = Mats(), first = spore(), second = spore()
  first.settle_or_leave(true, 0.5, edit mats)
  second.settle_or_leave(true, 0.5, edit mats)
  expect first.stage == :settled and second.stage == :swimming
  first.settle_or_leave(false, 0.1, edit mats)
  second.settle_or_leave(true, 0.5, edit mats)
  expect first.stage == :swimming and second.stage == :settled
}

test "a settled cell divides at 24 crumbs, and again only if there's room around it" {
  var crowded = Mats(), mother = Cell { ..spore(), food: 24, stage: :settled }
  for plot in 0..5 {
    expect crowded.occupy(middle + place(F64(plot % 3 - 1), F64(plot / 3 - 1)) * 0.5, :lemon)
  }

  expect mother.is_ready_to_divide(crowded)
  expect not Cell { ..mother, food: 23 }.is_ready_to_divide(Mats())
  _ = mother.divide(2, 0)
  for _ in 0..6 { _ = mother.eat() }
  expect mother.is_ready_to_divide(Mats()) and not mother.is_ready_to_divide(crowded)
}

// Lemon's favorite is 60 degrees. The roll makes it tumble, so it stays over its plot.
fn after_feeling(water: Temperature) -> Cell {
  var swimmer = spore()
  for now in [water, 60 * degree] { swimmer.swim(now, Dice { roll: 0, heading: 0 }, Basin()) }
  swimmer
}

test "only a swimmer that has been over 25 degrees from home squeezes in, and only as a second" {
  (water, has_come_far) = each(
    (60 * degree, false),
    (35 * degree, false),
    (85 * degree, false),
    (35 * degree - 1, true),
    (85 * degree + 1, true),
  )
  var mats = Mats(), cells = [spore(), after_feeling(water), after_feeling(water)]
  for edit cell in cells { cell.settle_or_leave(true, 0.5, edit mats) }
  expect cells.map(cell => cell.stage == :settled) == [true, has_come_far, false]
}

test "a journey earns one squeeze, and a daughter doesn't inherit it" {
  var mats = Mats(), traveler = Cell { ..after_feeling(20 * degree), food: 24 }
  traveler.settle_or_leave(true, 0.5, edit mats)
  var daughter = traveler.divide(2, 0)
  daughter.settle_or_leave(true, 0.5, edit mats)
  expect traveler.stage == :settled and daughter.stage == :swimming
  traveler.lift_off(edit mats)
  daughter.settle_or_leave(true, 0.5, edit mats)
  traveler.settle_or_leave(true, 0.5, edit mats)
  expect traveler.stage == :swimming and daughter.stage == :settled
}

test "sinter buries a comfortable cell on 4 turns in 1,000, and bad water doesn't free it" {
  var mats = Mats(), cell = spore()
  for roll in [0.0, 0.004] {
    cell.settle_or_leave(true, roll, edit mats)
    expect cell.stage == :settled
  }

  for (is_comfortable, roll) in [(true, 0.0039), (true, 0.5), (false, 0.0)] {
    cell.settle_or_leave(is_comfortable, roll, edit mats)
    expect cell.stage == :buried and not mats.occupy(middle, :lemon)
  }
}
