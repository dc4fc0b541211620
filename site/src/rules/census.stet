// A count of the pool's cells.
import ./species { Species }
import ./world { World }

// `in_mats` has a count for each species.
pub type Census {
  in_mats: List<Size> = List.filled(Species.all.size, 0),
  pub readonly swimmers: Size = 0,
  comfortable_swimmers: Size = 0,
}

pub fn Census.new(world: World) -> Census {
  var census = Census {}
  for cell in world.colony.cells {
    if cell.stage != :swimming {
      census.in_mats[Int(cell.species)] += 1
      continue
    }

    census.swimmers += 1
    water = world.pool.water_at(cell.at) else continue
    if cell.species.is_comfortable(water) { census.comfortable_swimmers += 1 }
  }

  census
}

pub fn Census.in_mat_of(self, species: Species) -> Size { @in_mats[Int(species)] }

pub fn Census.largest_mat(self) -> Size { @in_mats.max() else 0 }

pub fn Census.percent_comfortable(self) -> Int { 100 * @comfortable_swimmers / max(@swimmers, 1) }

test "every cell is counted once, under its own species" {
  var world = World(:great, 1)
  for _ in 0..60 { world.step() }
  census = Census(world)
  cells = world.colony.cells
  expect census.swimmers + census.in_mats.sum() == cells.size
  for species in Species.all {
    expect census.in_mat_of(species)
      == cells.count(cell => cell.species == species and cell.stage != :swimming)
  }
}

test "the share that's comfortable is of the swimmers alone, and is 0 if there are none" {
  var world = World(:great, 1)
  for _ in 0..150 { world.step() }
  swimmers = world.colony.cells.filter(cell => cell.stage == :swimming)
  at_home = swimmers.count(cell => cell.species.is_comfortable(world.pool.heat.at(cell.at)))
  expect 0 < at_home < swimmers.size < world.colony.cells.size
  expect Census(world).comfortable_swimmers == at_home
  expect Census { swimmers: 8, comfortable_swimmers: 3 }.percent_comfortable() == 37
  expect Census {}.percent_comfortable() == 0
}

test "no swimmer is comfortable under rock" {
  var world = World(:great, 1)
  expect Census(world).comfortable_swimmers > 0
  world.pool.fill(world.pool.sources[0].at, 200.0)
  expect Census(world).comfortable_swimmers == 0
}
