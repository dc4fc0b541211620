// Everything that's simulated. It all lives on the CPU, so it outlasts the loss of a GPU.
import ./pool { Pool }
import ./springs { Spring }

pub const ticks_per_second = 30

pub type World { pub pool: Pool, pub readonly ticks: Size = 0 }

pub fn World.new(spring: Spring) -> World { World { pool: spring.pool() } }

pub fn World.step(edit self) {
  @ticks += 1
  @pool.step()
}
