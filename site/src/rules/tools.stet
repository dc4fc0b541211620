// What the viewer's hand does to the world.
import ./map { Place }
import ./pool { Kind, Layout, Pool, Source }
import ./world { World }

// `reach` is the radius of a tool's brush, in tiles.
pub table Tool | label: Str | reach: F64 {
  vent         | "Vent"     | 2.0
  trickle      | "Trickle"  | 2.0
  dig          | "Dig"      | 6.0
  rock         | "Rock"     | 3.5
  stir         | "Stir"     | 7.0
  seed         | "Seed"     | 4.0
  follow       | "Follow"   | 0.5
  race         | "Race"     | 1.0
}

// How fast a new source widens while it's held, in tiles a second.
const widening = 3.0

// A source that's held for any more seconds than this hasn't been tapped.
const longest_tap = 0.5

// A source that's in the hand is always the pool's newest. A refused press has nothing in it.
type Grip = brush | new_source | old_source | nothing

// One press of the pointer, from going down to coming up. A quick pinch never gets this far, but
// any press may turn out to be the first finger of a slow one. So a brush waits until it's dragged
// or lifted, and what's done with a source can be undone by going back to `before`.
pub type Stroke { tool: Tool, grip: Grip, before: Layout, at: Place, has_moved: Bool = false }

// Unless the pool now counts as shaped, it didn't before, and its shore and sources are the same.
spec fn hides_no_work(before: Pool, after: Pool) -> Bool {
  after.is_shaped
    or (not before.is_shaped
      and identical(after.basin, before.basin)
      and is_permutation(after.sources, before.sources))
}

pub fn Stroke.begin(tool: Tool, at: Place, edit world: World) -> Stroke {
  claim hides_no_work(old world.pool, world.pool)

  // No source closes when a press begins.
  claim every source in old world.pool.sources {
    any kept in world.pool.sources { identical(kept, source) }
  }

  // Unless it opens a source, a press moves no source and no rock.
  claim if result.grip != :new_source {
    identical(world.pool.basin, old world.pool.basin)
      and is_permutation(world.pool.sources, old world.pool.sources)
  }

  claim if result.grip == :nothing { identical(world, old world) }

  before = world.pool.layout()
  grip = match tool {
    :vent => grip_source(:vent, at, edit world)
    :trickle => grip_source(:trickle, at, edit world)
    else => Grip.brush
  }

  Stroke { tool, grip, before, at }
}

fn grip_source(kind: Kind, at: Place, edit world: World) -> Grip {
  // The land beyond the map is only scenery.
  if map.margin(at) < 0.0 { return :nothing }
  if world.pool.pick_up(kind, at) or world.pool.pick_up(kind, pool.site_for(at)) {
    return :old_source
  }

  if world.pool.open(Source { kind, at }) { :new_source } else { :nothing }
}

// This is called on each frame while the pointer is down.
pub fn Stroke.hold(edit self, to: Place, seconds: F64, edit world: World) {
  claim hides_no_work(old world.pool, world.pool)
  claim if @tool != :rock { world.pool.sources.size == old world.pool.sources.size }
  claim if @grip == :nothing { identical(world, old world) }

  if not @has_moved {
    if @grip == :new_source { world.pool.widen_newest(seconds * widening) }
    return
  }

  match @grip {
    :brush => @sweep(to, edit world)
    :new_source | :old_source => world.pool.move_newest(to)
    :nothing => {}
  }

  @at = to
}

// The caller says when a press has become a drag, since that goes by pixels and not by tiles.
pub fn Stroke.start_dragging(edit self, edit world: World) {
  claim hides_no_work(old world.pool, world.pool)
  claim if @tool != :rock { world.pool.sources.size == old world.pool.sources.size }
  claim if @grip == :nothing { identical(world, old world) }

  if @grip == :brush and not @has_moved { dab(@tool, @at, Place.zero(), edit world) }
  @has_moved = true
}

// A quick drag is filled in with dabs, so that it leaves no gaps.
fn Stroke.sweep(self, to: Place, edit world: World) {
  count = ((to - @at).length() / 2.5).ceil().to_int_clamped(0, 60)
  for step in 1..=count {
    stride = (to - @at) / F64(count)
    dab(@tool, @at + stride * F64(step), stride, edit world)
  }
}

fn dab(tool: Tool, at: Place, stride: Place, edit world: World) {
  match tool {
    :dig => world.pool.dig(at, tool.reach)
    :rock => world.pool.fill(at, tool.reach)
    :stir => world.stir(at, tool.reach, stride)
    :seed => world.sprinkle(at, tool.reach)
    else => {}
  }

  world.judge_race()
}

// An undragged press makes one dab of a brush, or, if it was quick, closes a source that was
// already there. `seconds_down` is in real time.
pub fn Stroke.finish(self, seconds_down: F64, edit world: World) {
  claim hides_no_work(old world.pool, world.pool)
  spec taps_source = @grip == :old_source and not @has_moved and seconds_down <= 0.5
  claim if @tool != :rock and not taps_source {
    identical(world.pool.sources, old world.pool.sources)
  }

  claim if taps_source {
    world.pool.sources.size == max(old world.pool.sources.size - 1, 0)
  }

  claim if @grip == :nothing { identical(world, old world) }

  // Letting go after a long hold closes nothing, and isn't shaping.
  claim if @grip != :brush and seconds_down > 0.5 { identical(world, old world) }

  if @has_moved { return }
  match @grip {
    :brush => dab(@tool, @at, Place.zero(), edit world)
    :old_source => if seconds_down <= longest_tap { world.pool.close_newest() }
    :new_source | :nothing => {}
  }
}

// A brush that has been dragged keeps what it has drawn.
pub fn Stroke.cancel(self, edit world: World) {
  claim if @grip == :nothing { identical(world, old world) }

  if @grip is :new_source | :old_source { world.pool.restore(@before) }
}
