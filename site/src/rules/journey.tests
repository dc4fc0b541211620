import ./helpers { first_wanderer }
import ./picking
import ./steering
import ./temperature { degree }

fn follow(edit journey: Journey, edit world: World, is_over: fn(Journey) -> Bool) {
  for _ in 0..90 * ticks_per_second {
    if is_over(journey) { return }
    world.step()
    journey.observe(world)
  }

  panic("the journey took too long")
}

fn water_of(journey: Journey) -> Temperature { journey.water else panic("it's under rock") }

test "a wanderer staggers home, settles and divides" {
  set_time_limit(120s)
  var world = World(:great, 1)
  var journey = first_wanderer(world)
  start = journey.cell.at
  expect journey.cell.species.discomfort(water_of(journey)) > 30 * degree
  follow(edit journey, edit world, seen => seen.last_split is not none)
  expect journey.cell.stage == :settled and journey.cell.species.is_comfortable(water_of(journey))
  split = journey.last_split else panic("it didn't divide")
  expect split.kept == journey.cell.food and split.before == split.kept + split.given

  // The trail is unbroken, and has a corner for each tumble.
  legs = journey.legs
  expect legs[0].from == start and legs[legs.size - 1].to == journey.cell.at
  for index in 1..legs.size { expect legs[index].from == legs[index - 1].to }
  expect legs.count(leg => leg.ends_in_tumble)
    == journey.improving.tumbles + journey.otherwise.tumbles
}

test "each stroke goes on the trail with the opinion that the cell had, and keeps it" {
  var world = World(:great, 1)
  var journey = first_wanderer(world)
  var strokes = List<Leg>()
  for _ in 0..5 * ticks_per_second {
    world.step()
    journey.observe(world)
    cell = journey.cell
    strokes.push(Leg { from: cell.was_at, to: cell.at, is_improving: cell.pilot.is_improving })
  }

  for is_improving in [true, false] {
    expect distance(strokes, is_improving) > 1.0
    expect (distance(journey.legs, is_improving) - distance(strokes, is_improving)).abs() < 1e-9
  }
}

fn distance(legs: [Leg], is_improving: Bool) -> F64 {
  legs.filter(leg => leg.is_improving == is_improving).sum(leg => (leg.to - leg.from).length())
}

// One cell can be lucky, so this follows forty.
test "journeys show a tumble every 0.7 s while things improve, and every 0.27 s otherwise" {
  var world = World(:great, 1)
  var journeys = world.colony.cells[..40].map(cell => Journey(cell, world))
  for _ in 0..15 * ticks_per_second {
    world.step()
    for edit journey in journeys { journey.observe(world) }
  }

  expect 0.6 < pooled(journeys.map(journey => journey.improving)) < 0.85
  expect 0.23 < pooled(journeys.map(journey => journey.otherwise)) < 0.31
}

fn pooled(tallies: [Tally]) -> F64 {
  total = Tally {
    ticks: tallies.sum(tally => tally.ticks),
    tumbles: tallies.sum(tally => tally.tumbles),
  }

  total.seconds_per_tumble() else panic("nobody tumbled")
}

test "a cell that rock covers starves, and its journey ends" {
  var world = World(:great, 1)
  spot = map.place(80.0, 50.0)
  id = picking.nearest_swimmer(world, spot) else panic("the pool is empty")
  var journey = of_cell(world, id) else panic("it has died")
  expect (journey.cell.at - spot).length() < 1.5
  world.pool.fill(spot, 6.0)
  follow(edit journey, edit world, seen => not seen.is_alive)
  expect world.ticks <= 7 * ticks_per_second
}

test "a cell that dies in the middle of a stroke is drawn lying still" {
  world = World(:great, 1)
  var journey = first_wanderer(world)
  journey.cell.swim(60 * degree, steering.Dice { roll: 255, heading: 0 }, world.pool.basin)
  expect journey.head(0.0) != journey.head(0.5)
  journey.is_alive = false
  expect journey.head(0.0) == journey.head(0.5)
}

test "the readings cover the last 40 seconds of swimming, and the ones before are counted" {
  set_time_limit(120s)
  var world = World(:still, 1)
  var journey = first_wanderer(world)
  follow(edit journey, edit world, seen => seen.readings_dropped == 5)
  expect journey.readings.size == 200
    and journey.otherwise.ticks + journey.improving.ticks == 41 * 30
}
