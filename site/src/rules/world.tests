fn World.run(edit self, seconds: Int) {
  for _ in 0..seconds * ticks_per_second { @step() }
}

fn World.percent_at_home(self, species: Species) -> Int {
  kin = @colony.cells.filter(cell => cell.species == species)
  100 * kin.count(cell => species.is_comfortable(@pool.heat.at(cell.at))) / kin.size
}

test "scattered swimmers gather at their favorite temperatures, and stay in the water" {
  var world = World(:great, 1)
  before = Species.all.map(species => world.percent_at_home(species))
  world.run(30)
  for index, species in Species.all { expect world.percent_at_home(species) > 2 * before[index] }
  expect world.colony.cells.all(cell => world.pool.basin.is_water(cell.at))
}
