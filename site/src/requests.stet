// The page's one inbox. The world is too large to keep in a var, so handlers leave their requests
// here, for the task that has it. Each function is explained in inbox.stet.
import ./inbox { Inbox, Request }
import ./rules/map { Place }
import ./rules/springs { Spring }
import ./rules/tools { Tool }

var pending = Inbox()

pub fn add(request: Request) {
  proved require request is not :start_over(_)

  @pending.add(request)
}

pub fn start_over(spring: Spring) { @pending.start_over(spring) }

pub fn touch(tool: Tool, at: Place, time: F64) { @pending.touch(tool, at, time) }

pub fn land(finger: Int, time: F64) -> Bool { @pending.land(finger, time) }

pub fn lift(finger: Int) { @pending.lift(finger) }

pub fn has_press_ready() -> Bool { @pending.has_press_ready() }

pub fn collect(heard_until: F64) -> List<Request> { @pending.collect(heard_until) }
