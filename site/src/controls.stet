// What the viewer has chosen, and what they've asked for since the last frame.
import ./rules/map { Place, place }
import ./rules/tools { Tool }
import ./viewport { Viewport }

// The world is too large to keep in a var, so handlers leave requests for the task that has it.
pub type Request = press(Tool, Place) | release(Place) | cancel

pub var tool = Tool.vent
pub var viewport = Viewport()

// Where the pointer is, in CSS pixels, while it's over the pool.
pub var pointer: Place? = none
var requests: List<Request> = []

pub fn choose(chosen: Tool) { @tool = chosen }

pub fn take_requests() -> List<Request> { replace(edit @requests, []) }

pub fn resize(width: F64, height: F64) { @viewport.resize(width, height) }

pub fn place_under_pointer() -> Place? { @pointer.map(at => @viewport.place_at(at.x, at.y)) }

pub fn press(event: PointerEvent) {
  @pointer = place(event.x, event.y)
  if event.button == 0 {
    @requests.push(:press(@tool, @viewport.place_at(event.x, event.y)))
  }
}

pub fn move(event: PointerEvent) { @pointer = place(event.x, event.y) }

pub fn release(event: PointerEvent) {
  @requests.push(:release(@viewport.place_at(event.x, event.y)))
}

pub fn cancel() { @requests.push(:cancel) }

pub fn leave() { @pointer = none }
