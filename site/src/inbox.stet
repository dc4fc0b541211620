// What the viewer has asked for since the last frame. A finger's stroke waits here until it's too
// late for a second finger to make it a pinch. Times are events' own, in milliseconds.
import ./rules/map { Place }
import ./rules/species { Species }
import ./rules/springs { Spring }
import ./rules/tools { Tool }

const pinch_time = 250.0

pub type Request =
  | press(Tool, Place)
  | drag
  | hold(Place, seconds: F64)
  | release(Place, seconds_down: F64)
  | cancel
  | follow_wanderer
  | follow_another
  | stop_following
  | divide
  | choose_racers(Species)
  | close_race
  | start_over(Spring)

data Landing { finger: Int, time: F64 }

// `held` is a finger's stroke so far, which began at `held_since`. `landings` are the fingers that
// have lately come down, anywhere on the page, and are still there.
pub type Inbox {
  ready: List<Request> = [],
  held: List<Request> = [],
  held_since: F64 = 0.0,
  landings: List<Landing> = [],
}

pub fn Inbox.new() -> Inbox { Inbox {} }

pub fn Inbox.add(edit self, request: Request) {
  proved require request is not :start_over(_)

  // A stroke that's held does nothing, however far it goes, and loses none of its path.
  claim if request is :drag | :hold(_, _) and not old @held.is_empty() {
    identical(@ready, old @ready) and identical(@held, old @held + [request])
  }

  claim if request is :release(_, _) | :cancel {
    identical(@ready, old @ready + old @held + [request]) and @held.is_empty()
  }

  claim if request is :follow_wanderer
      | :follow_another
      | :stop_following
      | :divide
      | :choose_racers(_)
      | :close_race {
    identical(@ready, old @ready + [request]) and identical(@held, old @held)
  }

  match request {
    :drag | :hold(_, _) if not @held.is_empty() => return @held.push(request)
    :press(_, _) | :release(_, _) | :cancel => @let_through()
    else => {}
  }

  @ready.push(request)
}

fn Inbox.let_through(edit self) { @ready.append(replace(edit @held, [])) }

// A stroke that's held was meant for the old pool.
pub fn Inbox.start_over(edit self, spring: Spring) {
  @held.clear()
  @ready.push(:start_over(spring))
}

// Begins a finger's stroke.
pub fn Inbox.touch(edit self, tool: Tool, at: Place, time: F64) {
  claim if tool != :follow {
    identical(@ready, old @ready)
      and identical(@held_since, time)
      and identical(@held, [Request.press(tool, at)])
  }

  // Follow has to pick its swimmer before that swims on, and does no more until it's lifted.
  if tool == :follow { return @add(:press(tool, at)) }
  (@held, @held_since) = ([:press(tool, at)], time)
}

// Returns true if this finger makes a pinch, which ends the other's stroke before it has begun.
// It does no harm to report a landing twice.
pub fn Inbox.land(edit self, finger: Int, time: F64) -> Bool {
  claim result == old @landings.any(other => other.finger != finger and time - other.time <= 250.0)
  claim if result {
    @held.is_empty() and identical(@ready, old @ready + [Request.cancel])
  } else {
    identical(@held, old @held) and identical(@ready, old @ready)
  }

  claim identical(@landings.last(), some(Landing { finger, time }))

  @landings.retain(other => other.finger != finger and time - other.time <= pinch_time)
  is_pinch = not @landings.is_empty()
  @landings.push(Landing { finger, time })
  if is_pinch {
    @held.clear()
    @add(:cancel)
  }

  is_pinch
}

pub fn Inbox.lift(edit self, finger: Int) { @landings.retain(other => other.finger != finger) }

pub fn Inbox.has_press_ready(self) -> Bool {
  @ready.any(request => request is :press(_, _) | :drag | :hold(_, _) | :release(_, _) | :cancel)
}

// Every finger that landed before `heard_until` has been reported.
pub fn Inbox.collect(edit self, heard_until: F64) -> List<Request> {
  claim if heard_until - @held_since > 250.0 {
    identical(result, old @ready + old @held)
  } else {
    identical(result, old @ready) and identical(@held, old @held)
  }

  if heard_until - @held_since > pinch_time { @let_through() }
  replace(edit @ready, [])
}
