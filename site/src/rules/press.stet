// One press of the pointer, from going down to coming up, whichever tool it's made with. It ends in
// `finish` if it's let go, and otherwise in `cancel`.
//
// A quick pinch never gets this far, except with Follow, but any press may turn out to be the first
// finger of a slow one. So until it's dragged or let go, a press does nothing that can't be undone.
import ./map { Place }
import ./picking
import ./pool { Kind, Layout, Pool, Source }
import ./tools { Brush, Tool }
import ./world { World }

// How fast a new source widens while it's held, in tiles a second.
const widening = 3.0

// A source that's held for any more seconds than this hasn't been tapped.
const longest_tap = 0.5

// What a press took hold of as it came down. Choosing another tool afterward doesn't change that.
type Grip =
  | brush(Brush)
  | new_source(before: Layout)  // Vent or Trickle has opened a source.
  | old_source(before: Layout)  // Vent or Trickle has picked one up.
  | swimmer(id: Size)  // Follow has come down nearest to this one, which may since have swum on.
  | start_line  // Race has come down.
  | nothing  // A source was refused, or Follow found no swimmer.

// `at` is where it came down, until it's dragged.
pub type Press { grip: Grip, at: Place, is_dragged: Bool = false }

// What a finished press leaves for the game to do.
pub type Outcome = done | follow(id: Size) | race_from(Place)

// Whether it's a press with Race that hasn't been dragged.
pub spec fn Press.is_race_tap(self) -> Bool { @grip is :start_line and not @is_dragged }

// Whether it has a brush or a source, and so may change the world by itself.
pub spec fn Press.is_hands_on(self) -> Bool { @grip is :brush(_) | :new_source(_) | :old_source(_) }

// Unless the pool now counts as shaped, it didn't before, and its shore and sources are the same.
spec fn hides_no_work(before: Pool, after: Pool) -> Bool {
  after.is_shaped
    or (not before.is_shaped
      and identical(after.basin, before.basin)
      and is_permutation(after.sources, before.sources))
}

pub fn Press.begin(tool: Tool, at: Place, edit world: World) -> Press {
  claim hides_no_work(old world.pool, world.pool)

  // No source closes when a press begins.
  claim every source in old world.pool.sources {
    any kept in world.pool.sources { identical(kept, source) }
  }

  // Unless it opens a source, a press moves no source and no rock.
  claim if result.grip is not :new_source(_) {
    identical(world.pool.basin, old world.pool.basin)
      and is_permutation(world.pool.sources, old world.pool.sources)
  }

  claim if not result.is_hands_on() { identical(world, old world) }

  grip: Grip = match tool {
    :vent => grip_source(:vent, at, edit world)
    :trickle => grip_source(:trickle, at, edit world)
    :dig => :brush(:dig)
    :rock => :brush(:rock)
    :stir => :brush(:stir)
    :seed => :brush(:seed)
    :follow => if picking.nearest_swimmer(world, at) is some(id) { :swimmer(id) } else { :nothing }
    :race => :start_line
  }

  Press { grip, at }
}

fn grip_source(kind: Kind, at: Place, edit world: World) -> Grip {
  // The land beyond the map is only scenery.
  if map.margin(at) < 0.0 { return :nothing }
  before = world.pool.layout()
  if world.pool.pick_up(kind, at) or world.pool.pick_up(kind, pool.site_for(at)) {
    return :old_source(before)
  }

  if world.pool.open(Source { kind, at }) { :new_source(before) } else { :nothing }
}

// The caller says when a press has become a drag, since that goes by pixels and not by tiles.
pub fn Press.start_dragging(edit self, edit world: World) {
  claim hides_no_work(old world.pool, world.pool)
  claim if @grip is not :brush(:rock) { world.pool.sources.size == old world.pool.sources.size }
  claim if not @is_hands_on() { identical(world, old world) }

  if @grip is :brush(brush) and not @is_dragged { brush.dab(@at, Place.zero(), edit world) }
  @is_dragged = true
}

// This is called on each frame while the pointer is down.
pub fn Press.hold(edit self, to: Place, seconds: F64, edit world: World) {
  claim hides_no_work(old world.pool, world.pool)
  claim if @grip is not :brush(:rock) { world.pool.sources.size == old world.pool.sources.size }
  claim if not @is_hands_on() { identical(world, old world) }

  if not @is_dragged {
    if @grip is :new_source(_) { world.pool.widen_in_hand(seconds * widening) }
    return
  }

  match @grip {
    :brush(brush) => brush.sweep(@at, to, edit world)
    :new_source(_) | :old_source(_) => world.pool.move_in_hand(to)
    :swimmer(_) | :start_line | :nothing => {}
  }

  @at = to
}

// The pointer has been let go, after `seconds_down` of real time.
pub fn Press.finish(self, seconds_down: F64, edit world: World) -> ignorable Outcome {
  claim hides_no_work(old world.pool, world.pool)
  spec taps_source = @grip is :old_source(_) and not @is_dragged and seconds_down <= 0.5
  claim if @grip is not :brush(:rock) and not taps_source {
    identical(world.pool.sources, old world.pool.sources)
  }

  claim if taps_source {
    world.pool.sources.size == max(old world.pool.sources.size - 1, 0)
  }

  claim if not @is_hands_on() { identical(world, old world) }

  // Letting go after a long hold closes nothing, and isn't shaping.
  claim if @grip is not :brush(_) and seconds_down > 0.5 { identical(world, old world) }

  is_tap = not @is_dragged
  match @grip {
    :brush(brush) => if is_tap { brush.dab(@at, Place.zero(), edit world) }
    :old_source(_) => if is_tap and seconds_down <= longest_tap { world.pool.close_in_hand() }
    :swimmer(id) => return :follow(id)
    :start_line => if is_tap { return :race_from(@at) }
    :new_source(_) | :nothing => {}
  }

  :done
}

// A second finger, another button or the browser has cut the press short.
pub fn Press.cancel(self, edit world: World) {
  claim if not @is_hands_on() { identical(world, old world) }

  match @grip {
    :new_source(before) | :old_source(before) => world.pool.restore(before)
    :brush(_) => {}  // If it has been dragged, it keeps what it has drawn.
    :swimmer(_) | :start_line | :nothing => {}
  }
}
