// What the viewer has asked for since the last frame. A finger's press waits here until it's too
// late for a second finger to make it a pinch. Times are events' own, in milliseconds.
import ./rules/map { Place }
import ./rules/species { Species }
import ./rules/springs { Spring }
import ./rules/tools { Tool }

const pinch_time = 250.0

// The first five are the steps of a press. `hold` says where its pointer is, and how much longer it
// has been down.
pub type Request =
  | press(Tool, Place)
  | drag
  | hold(Place, seconds: F64)
  | release(Place, seconds_down: F64)
  | cancel
  | follow_wanderer
  | follow_another
  | stop_following
  | divide
  | choose_racers(Species)
  | close_race
  | start_over(Spring)

data Landing { finger: Int, time: F64 }

// `ready` is for the next frame. `waiting` is a finger's press so far, which began at
// `waiting_since`. `landings` are the fingers that have lately come down, anywhere on the page, and
// are still there.
pub type Inbox {
  ready: List<Request> = [],
  waiting: List<Request> = [],
  waiting_since: F64 = 0.0,
  landings: List<Landing> = [],
}

pub fn Inbox.new() -> Inbox { Inbox {} }

pub fn Inbox.add(edit self, request: Request) {
  proved require request is not :start_over(_)

  // A press that's waiting does nothing, however far it goes, and loses none of its path.
  claim if request is :drag | :hold(_, _) and not old @waiting.is_empty() {
    identical(@ready, old @ready) and identical(@waiting, old @waiting + [request])
  }

  claim if request is :release(_, _) | :cancel {
    identical(@ready, old @ready + old @waiting + [request]) and @waiting.is_empty()
  }

  claim if request is :follow_wanderer
      | :follow_another
      | :stop_following
      | :divide
      | :choose_racers(_)
      | :close_race {
    identical(@ready, old @ready + [request]) and identical(@waiting, old @waiting)
  }

  match request {
    :drag | :hold(_, _) if not @waiting.is_empty() => return @waiting.push(request)
    :press(_, _) | :release(_, _) | :cancel => @let_through()
    else => {}
  }

  @ready.push(request)
}

fn Inbox.let_through(edit self) { @ready.append(replace(edit @waiting, [])) }

// A press that's waiting was meant for the old pool.
pub fn Inbox.start_over(edit self, spring: Spring) {
  @waiting.clear()
  @ready.push(:start_over(spring))
}

// Begins a finger's press.
pub fn Inbox.touch(edit self, tool: Tool, at: Place, time: F64) {
  claim if tool != :follow {
    identical(@ready, old @ready)
      and identical(@waiting_since, time)
      and identical(@waiting, [Request.press(tool, at)])
  }

  // Follow has to pick its swimmer before that swims on, and does no more until it's lifted.
  if tool == :follow { return @add(:press(tool, at)) }
  (@waiting, @waiting_since) = ([:press(tool, at)], time)
}

// Returns true if this finger makes a pinch, which ends the other's press before it has begun.
// A finger on the pool is reported twice, by the pool and then by the page, which does no harm.
pub fn Inbox.land(edit self, finger: Int, time: F64) -> Bool {
  claim result == old @landings.any(other => other.finger != finger and time - other.time <= 250.0)
  claim if result {
    @waiting.is_empty() and identical(@ready, old @ready + [Request.cancel])
  } else {
    identical(@waiting, old @waiting) and identical(@ready, old @ready)
  }

  claim identical(@landings.last(), some(Landing { finger, time }))

  @landings.retain(other => other.finger != finger and time - other.time <= pinch_time)
  is_pinch = not @landings.is_empty()
  @landings.push(Landing { finger, time })
  if is_pinch {
    @waiting.clear()
    @add(:cancel)
  }

  is_pinch
}

pub fn Inbox.lift(edit self, finger: Int) { @landings.retain(other => other.finger != finger) }

pub fn Inbox.has_press_ready(self) -> Bool {
  @ready.any(request => request is :press(_, _) | :drag | :hold(_, _) | :release(_, _) | :cancel)
}

// Every finger that landed before `heard_until` has been reported.
pub fn Inbox.collect(edit self, heard_until: F64) -> List<Request> {
  claim if heard_until - @waiting_since > 250.0 {
    identical(result, old @ready + old @waiting)
  } else {
    identical(result, old @ready) and identical(@waiting, old @waiting)
  }

  if heard_until - @waiting_since > pinch_time { @let_through() }
  replace(edit @ready, [])
}
