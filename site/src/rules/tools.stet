// What the viewer's hand does to the world.
import ./map { Place }
import ./pool { Kind, Source }
import ./world { World }

// `reach` is the radius of a tool's brush, in tiles.
pub table Tool | label: Str | reach: F64 {
  vent         | "Vent"     | 2.0
  trickle      | "Trickle"  | 2.0
  dig          | "Dig"      | 6.0
  rock         | "Rock"     | 3.5
  stir         | "Stir"     | 7.0
  seed         | "Seed"     | 4.0
  follow       | "Follow"   | 0.5
}

// How fast a new source widens while it's held, in tiles a second.
const widening = 3.0

// A source that's in the hand is always the pool's newest. A new one may have dried up another.
type Grip = brush | new_source(dried: Source?) | old_source

// One press of the pointer, from going down to coming up.
pub type Stroke { tool: Tool, grip: Grip, start: Place, at: Place, has_moved: Bool = false }

pub fn Stroke.begin(tool: Tool, at: Place, edit world: World) -> Stroke {
  grip = match tool {
    :vent => grip_source(:vent, at, edit world)
    :trickle => grip_source(:trickle, at, edit world)
    else => Grip.brush
  }

  dab(tool, at, Place.zero(), edit world)
  Stroke { tool, grip, start: at, at }
}

fn grip_source(kind: Kind, at: Place, edit world: World) -> Grip {
  // The land beyond the map is only scenery.
  if map.margin(at) < 0.0 { return :brush }
  found = world.pool.close(kind, at) else world.pool.close(kind, pool.site_for(at))
  dried = world.pool.next_to_dry()
  world.pool.open(found else Source { kind, at })
  if found is none { :new_source(dried) } else { :old_source }
}

// This is called on each frame while the pointer is down.
pub fn Stroke.hold(edit self, to: Place, seconds: F64, edit world: World) {
  if (to - @start).length() > 1.0 { @has_moved = true }
  if @grip == :brush {
    @sweep(to, edit world)
  } else if @has_moved {
    world.pool.move_newest(to)
  } else if @grip is :new_source(_) {
    world.pool.widen_newest(seconds * widening)
  }

  @at = to
}

// A quick drag is filled in with dabs, so that it leaves no gaps.
fn Stroke.sweep(self, to: Place, edit world: World) {
  count = ((to - @at).length() / 2.5).ceil().to_int_clamped(0, 60)
  for step in 1..=count {
    stride = (to - @at) / F64(count)
    dab(@tool, @at + stride * F64(step), stride, edit world)
  }
}

fn dab(tool: Tool, at: Place, stride: Place, edit world: World) {
  match tool {
    :dig => world.pool.dig(at, tool.reach)
    :rock => world.pool.fill(at, tool.reach)
    :stir => world.stir(at, tool.reach, stride)
    :seed => world.sprinkle(at, tool.reach)
    else => {}
  }
}

// A tap on a source that was already there closes it.
pub fn Stroke.finish(self, edit world: World) {
  if @grip == :old_source and not @has_moved { world.pool.close_newest() }
}

// The first finger of a pinch shouldn't leave a source behind, or close one.
pub fn Stroke.cancel(self, edit world: World) {
  if @grip is :new_source(dried) { world.pool.undo_open(dried) }
}
