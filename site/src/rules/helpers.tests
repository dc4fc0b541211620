// Helpers for tests that use a world without the page.
import ./journey { Journey }
import ./map { Place, place }
import ./picking { History }
import ./press { Press }
import ./tools { Tool }
import ./world { World, ticks_per_second }

// These are places in the Great spring.
pub const great_vent = place(55.0, 41.0)
pub const open_water = place(85.0, 50.0)
pub const dry_land = place(10.0, 50.0)

// The water here is about 41 degrees, and Lemon's ring is ten tiles to the west.
pub const lukewarm = place(80.0, 41.0)

pub fn run(edit world: World, seconds: Int) {
  for _ in 0..seconds * ticks_per_second { world.step() }
}

// Makes a whole press, which lasts `seconds`, and is a drag unless it ends where it began. The
// world takes `ticks` steps just after it has come down.
pub fn use(
  edit world: World,
  tool: Tool,
  from: Place,
  to: Place,
  seconds: F64 = 0.0,
  ticks: Size = 0,
) {
  var press = Press.begin(tool, from, edit world)
  for _ in 0..ticks { world.step() }
  if to != from { press.start_dragging(edit world) }
  press.hold(to, seconds, edit world)
  press.finish(seconds, edit world)
}

// The journey of the first cell that Follow would pick, outside a race.
pub fn first_wanderer(world: World) -> Journey {
  id = picking.next_wanderer(world, none, History()) else panic("the pool is empty")
  journey.of_cell(world, id) else panic("it has died")
}
