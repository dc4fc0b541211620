import ./helpers { dry_land, great_vent, lukewarm, run, use }
import ./mats
import ./tools { Tool }

fn World.percent_at_home(self, species: Species) -> Int {
  kin = @colony.cells.filter(cell => cell.species == species)
  100 * kin.count(cell => species.is_comfortable(@pool.heat.at(cell.at))) / kin.size
}

test "scattered swimmers gather at their favorite temperatures, and stay in the water" {
  var world = World(:great, 1)
  before = Species.all.map(species => world.percent_at_home(species))
  run(edit world, 30)
  for index, species in Species.all { expect world.percent_at_home(species) > 2 * before[index] }
  expect world.colony.cells.all(cell => world.pool.basin.is_water(cell.at))
}

fn World.count_settled(self, species: Species) -> Int {
  @colony.cells.count(cell => cell.species == species and cell.stage == :settled)
}

fn World.plots_match_cells(self) -> Bool {
  var tenants = List.filled(mats.columns * mats.rows, 0)
  for cell in @colony.cells {
    if cell.stage != :swimming { tenants[mats.plot_under(cell.at)] += 1 }
  }

  tenants == @colony.mats.plots.map(plot => Int(plot.tenants))
}

test "mats form in rings, from the hottest species outward, and last" {
  set_time_limit(300s)
  var world = World(:great, 2)
  for _ in 0..3 {
    run(edit world, 50)
    expect Species.all.all(species => world.count_settled(species) > 300)
    expect world.plots_match_cells()
    settled = world.colony.cells.filter(cell => cell.stage == :settled)
    radii = Species.all.map(species => {
      kin = settled.filter(cell => cell.species == species)
      kin.sum(cell => (cell.at - world.pool.sources[0].at).length()) / F64(kin.size)
    })

    for index in 1..radii.size { expect radii[index] > radii[index - 1] + 2.0 }
  }
}

test "the hot rings starve when the vent closes, and come back when it opens" {
  set_time_limit(300s)
  var world = World(:great, 3)
  run(edit world, 20)
  vent = copy world.pool.sources[0]
  expect vent.at == great_vent and world.pool.pick_up(:vent, great_vent)
  world.pool.close_in_hand()

  // A full store lasts about two minutes. After that, only the latest spores are left.
  run(edit world, 180)
  expect world.count_settled(:jade) == 0
  expect world.colony.cells.count(cell => cell.species == :jade) < 250
  expect world.plots_match_cells()
  world.pool.open(vent)
  run(edit world, 60)
  expect world.count_settled(:jade) > 500
}

test "stirring tears up the mats under the hand, and carries their cells along unharmed" {
  var world = World(:great, 4)
  run(edit world, 20)
  (spot, before) = (place(28.0, 41.0), copy world.colony.cells)
  world.stir(spot, 7.0, place(-4.0, 0.0))
  expect world.colony.mats.plots[mats.plot_under(spot)].thickness == 0
  expect world.plots_match_cells()
  var carried = 0
  for index, cell in world.colony.cells {
    was = before[index]
    expect if (was.at - spot).length() < 7.0 { cell.stage == :swimming } else { cell == was }
    expect cell.food == was.food and cell.pilot == was.pilot and world.pool.basin.is_water(cell.at)
    if cell.at.x < was.at.x { carried += 1 }
  }

  expect carried > 200
}

test "the water clears soon after a new vent has uprooted the rings" {
  set_time_limit(300s)
  var world = World(:great, 5)
  run(edit world, 25)
  world.pool.open(pool.Source { kind: :vent, at: place(90.0, 45.0), radius: 5.0 })
  run(edit world, 45)
  expect world.colony.cells.count(cell => cell.stage == :swimming) < 7000
}

test "with no memory, far fewer swimmers find their way home" {
  var clever = World(:great, 6), forgetful = World(:great, 6)
  forgetful.is_memory_on = false
  founders = clever.colony.cells.size
  run(edit clever, 20)
  run(edit forgetful, 20)
  expect 2 * clever.colony.cells.count(cell => cell.id < founders and cell.stage != :swimming)
    > 3 * forgetful.colony.cells.count(cell => cell.id < founders and cell.stage != :swimming)
}

test "every spring but the still pond grows all the warm rings" {
  spring = each(Spring.twins, Spring.flower, Spring.moat, Spring.still)
  var world = World(spring, 7)
  run(edit world, 15)
  for species in Species.all.filter(species => species != :frost) {
    expect if spring == :still {
      world.count_settled(species) == 0
    } else {
      world.count_settled(species) > 100
    }
  }
}

test "the plots and the sources stay in order, however the tools are used" {
  set_time_limit(300s)
  var world = World(:great, 9), hand = Luck(9)
  for turn in 0..84 {
    from = place(hand.fraction() * 150.0 - 11.0, hand.fraction() * 100.0 - 8.0)
    to = from + (place(hand.fraction(), hand.fraction()) - 0.5) * 60.0
    use(edit world, Tool.all[turn % Tool.all.size], from, to, seconds: 0.3, ticks: 8)
    expect world.plots_match_cells()
    expect world.pool.sources.all(source => world.pool.basin.is_water(source.at))
  }
}

test "a race starts among 31,800 cells but no more, and crowding is the last reason given" {
  set_time_limit(120s)
  var world = World(:great, 1)
  while world.colony.cells.size < 31_800 { world.colony.drop_spore(:jade, lukewarm, world.pool) }
  var roomy = copy world
  expect roomy.start_race(:lemon, lukewarm) is none and roomy.colony.cells.size == 32_000

  world.colony.drop_spore(:jade, lukewarm, world.pool)
  before = copy world
  expect world.start_race(:lemon, lukewarm) == :crowded
  expect world.start_race(:coral, lukewarm) == :comfortable(:coral)
  expect world.start_race(:lemon, dry_land) == :on_land
  expect world == before
}
