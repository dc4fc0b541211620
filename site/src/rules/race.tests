import ./helpers { dry_land, great_vent, lukewarm, run, use }
import ./luck { Luck }
import ./map { place }
import ./tools { Tool }
import ./world { World }

fn grown_spring() -> World {
  var world = World(:great, 1)
  run(edit world, 30)
  world
}

fn race_in(world: World) -> Race { world.race else panic("there's no race") }

fn start(edit world: World, species: Species, at: Place) {
  expect world.start_race(species, at) is none
}

fn finish(edit world: World) -> (Score, Score) {
  while not race_in(world).is_over() { world.step() }
  (race_in(world).score(:with_memory), race_in(world).score(:without_memory))
}

// Each team's Home, Out and Starved.
fn figures(world: World) -> List<(Int, Int, Int)> {
  Team.all.map(team => {
    score = race_in(world).score(team)
    (Int(score.home()), Int(score.out), Int(score.starved))
  })
}

test "a race adds 200 fresh spores at one spot, and both teams set off every way" {
  var world = grown_spring()
  before = copy world
  start(edit world, :lemon, lukewarm)
  racers = world.colony.cells[before.colony.cells.size..]
  expect racers.size == 200 and world.colony.gained == before.colony.gained + 200 * 13
  expect racers.all(cell => cell.species == :lemon and cell.at == lukewarm and cell.food == 13)
  expect figures(world) == [(0, 100, 0), (0, 100, 0)] and race_in(world).ticks == 0
  expect 40 * temperature.degree < race_in(world).water < 42 * temperature.degree
  expect world.pool == before.pool
  for team in Team.all {
    members = racers.filter(cell => race_in(world).team_of(cell.id) == team)
    expect members.size == 100
    for quarter in 0..4 {
      expect 10 < members.count(cell => cell.pilot.heading / 64 == quarter) < 40
    }
  }
}

test "memory wins whatever the switch says, and then the figures freeze" {
  set_time_limit(300s)
  var world = grown_spring()
  world.is_memory_on = each(true, false)
  start(edit world, :lemon, lukewarm)
  (clever, forgetful) = finish(edit world)
  expect clever.home() >= 90 and 7 * 30 <= (clever.halfway() else 0) <= 18 * 30
  expect 10 <= forgetful.home() <= 45 and forgetful.halfway() is none
  ended = race_in(world)
  run(edit world, 10)
  expect world.race == ended
  lemon = Result {
    species: :lemon,
    water: ended.water,
    with_memory: clever.home(),
    without_memory: forgetful.home(),
  }

  expect world.results() == [lemon]

  start(edit world, :azure, lukewarm)
  (far_clever, far_forgetful) = finish(edit world)
  expect far_clever.home() >= 82 and far_forgetful.home() <= 22
  expect world.results()[0].species == :azure and world.results()[1..] == [lemon]
}

test "behind the trickle, few of either team get home, and the race ends at 60 seconds" {
  set_time_limit(300s)
  var world = grown_spring()
  start(edit world, :lemon, place(110.0, 54.0))
  began = world.ticks
  (clever, forgetful) = finish(edit world)
  expect world.ticks - began == 1800 and race_in(world).ticks == 1800
  for score in [clever, forgetful] {
    expect score.home() <= 12 and score.starved >= 50 and score.out > 0
  }
}

test "a tap on land or in comfortable water is refused, and the running race goes on" {
  var world = grown_spring()
  start(edit world, :lemon, lukewarm)
  before = copy world
  expect world.start_race(:lemon, dry_land) == :on_land
  expect world.start_race(:lemon, place(-500.0, 900.0)) == :on_land
  expect world.start_race(:lemon, place(70.0, 41.0)) == :comfortable(:lemon)
  expect world == before
}

test "racers that rock has covered all starve within 7 seconds, which stops the clock" {
  var world = grown_spring()

  // The rock soon cools through the temperature that suits Violet.
  start(edit world, each(Species.lemon, Species.violet), lukewarm)
  use(edit world, :rock, lukewarm, lukewarm)
  run(edit world, 8)
  expect race_in(world).is_over() and race_in(world).ticks <= 7 * 30
  expect figures(world) == [(0, 0, 100), (0, 0, 100)]
}

test "racers that are stirred through good water are Home, though no time passes" {
  var world = World(:great, 1)
  start(edit world, :amber, lukewarm)
  use(edit world, :stir, lukewarm, great_vent)
  racer = world.colony.find(race_in(world).first_id) else panic("it has died")
  expect world.pool.heat.at(racer.at) > 54 * temperature.degree
  expect figures(world) == [(100, 0, 0), (100, 0, 0)] and race_in(world).is_over()
}

test "a team's 50th is the 50th to get home, whatever its place in the team" {
  fates = List.filled_by(200, number => {
    if number % 2 == 0 or number < 98 { Fate.home(200 - number) } else { Fate.starved }
  })

  race = Race { ..Race(:lemon, lukewarm, temperature.ground, 0), fates }
  expect race.score(:with_memory).halfway() == 100
  expect race.score(:without_memory).home() == 49 and race.score(:without_memory).halfway() is none
}

test "a racer that's Out goes by its team, and every other cell by the switch" {
  set_time_limit(120s)
  var world = World(:great, 1), improved = Set<(Int, Bool)>()
  world.is_memory_on = each(true, false)
  first = world.colony.next_id
  start(edit world, :lemon, place(73.0, 41.0))
  for _ in 0..5 * ticks_per_second {
    (fates, was) = (race_in(world).fates, copy world.colony)
    world.step()
    for cell in world.colony.cells {
      if not cell.pilot.is_improving or cell.stage != :swimming { continue }
      number = cell.id - first
      if not 0 <= number < 200 {
        improved.add((2, false))
        continue
      }

      // The water changes before a cell swims, and may bring it Home where it is.
      from = was.find(cell.id)?.at else panic("it has come back to life")
      improved.add((number % 2, fates[number] == :out and not suits_lemon(world, from)))
    }
  }

  // These are With memory's racers, those of each team that are Home, and the other cells.
  obeying = if world.is_memory_on { [(0, false), (1, false), (2, false)].list() } else { [] }
  expect improved == Set.of(obeying + [(0, true)])
}

fn suits_lemon(world: World, at: Place) -> Bool {
  water = world.pool.heat.at(at)
  world.pool.basin.is_water(at) and 57 * temperature.degree <= water <= 63 * temperature.degree
}

// The model sees each racer where it was as a tick began, and where it is when the tick is over.
test "the figures agree with a watch kept on each racer, whatever the tools do" {
  set_time_limit(300s)
  var world = World(:great, 2), hand = Luck(2), model = Map<Int, Text>()
  first = world.colony.next_id
  start(edit world, :lemon, place(76.0, 41.0))
  for id in first..first + 200 { model[id] = "out" }
  for tick in 0..15 * ticks_per_second {
    if tick % 20 == 19 {
      tool = [Tool.rock, Tool.seed, Tool.dig, Tool.trickle, Tool.rock, Tool.vent][tick / 20 % 6]
      at = place(72.0 + hand.fraction() * 20.0, 31.0 + hand.fraction() * 20.0)
      use(edit world, tool, at, at)
    }

    was = world.colony.cells.filter(cell => model.get(cell.id) == "out")
    for cell in was {
      if tick % 20 == 19 and suits_lemon(world, cell.at) { model[cell.id] = "home" }
    }

    world.step()
    now = Map.of(world.colony.cells.filter(cell => model.has(cell.id)), cell => (cell.id, cell.at))
    for cell in was {
      if suits_lemon(world, cell.at) or suits_lemon(world, now.get(cell.id) else cell.at) {
        model[cell.id] = "home"
      } else if not now.has(cell.id) and model.get(cell.id) == "out" {
        model[cell.id] = "starved"
      }
    }

    expect figures(world) == [0, 1].map(team => {
      fates = model.keys().filter(id => (id - first) % 2 == team).map(id => model.get(id) else "")
      (
        Int(fates.count(fate => fate == "home")),
        Int(fates.count(fate => fate == "out")),
        Int(fates.count(fate => fate == "starved")),
      )
    })
  }

  expect figures(world).all(team => team.0 > 0 and team.1 > 0 and team.2 > 0)
}

test "the last three finished races are listed, newest first, and none that was called off" {
  var world = World(:great, 1), expected = List<Species>()
  for species in [Species.azure, :jade, :lemon, :amber] {
    start(edit world, :frost, lukewarm)
    start(edit world, species, lukewarm)
    expect world.results().map(result => result.species) == expected
    use(edit world, :rock, lukewarm, lukewarm)
    _ = finish(edit world)
    use(edit world, :dig, lukewarm, lukewarm)
    run(edit world, 1)
    expected.insert(0, species)
    expected.truncate(3)
    expect world.results().map(result => result.species) == expected
  }

  listed = world.results()
  world.close_race()
  expect world.race is none and world.results() == listed
  start(edit world, :frost, lukewarm)
  world.close_race()
  expect world.race is none and world.results() == listed
}

test "once a race is over or called off, its racers obey the switch" {
  set_time_limit(300s)
  var world = World(:great, 1)
  first = world.colony.next_id
  start(edit world, :lemon, place(110.0, 54.0))
  match each("over", "closed", "replaced") {
    "over" => _ = finish(edit world)
    "closed" => world.close_race()
    else => start(edit world, :lemon, lukewarm)
  }

  for is_memory_on in [true, false] {
    world.is_memory_on = is_memory_on
    for _ in 0..5 { world.step() }
    for team in 0..2 {
      members = world.colony.cells.filter(
        cell => first <= cell.id < first + 200 and (cell.id - first) % 2 == team
      )
      expect members.size > 10
      expect members.any(cell => cell.stage == :swimming and cell.pilot.is_improving)
        == is_memory_on
    }
  }
}
