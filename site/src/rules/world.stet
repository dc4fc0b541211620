// Everything that's simulated. It all lives on the CPU, so it outlasts the loss of a GPU.
import ./colony { Colony }
import ./pool { Pool }
import ./species { Species }
import ./springs { Spring }

pub const ticks_per_second = 30

// Most of them land on rock.
const first_spores_of_each_species = 2000

// A few more keep blowing in, so a species that has died out comes back once there's water to suit
// it.
const ticks_between_spores = 6

pub type World { pub pool: Pool, pub readonly colony: Colony, pub readonly ticks: Size = 0 }

pub fn World.new(spring: Spring, seed: u32) -> World {
  var world = World { pool: spring.pool(), colony: Colony(seed) }
  for _ in 0..first_spores_of_each_species { world.drop_spores() }
  world
}

fn World.drop_spores(edit self) {
  for species in Species.all { @colony.drop_spore(species, @pool) }
}

pub fn World.step(edit self) {
  @ticks += 1
  @pool.step()
  @colony.swim(@pool)
  @colony.live(@pool, @ticks)
  if @ticks % ticks_between_spores == 0 { @drop_spores() }
}
