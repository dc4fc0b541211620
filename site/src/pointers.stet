// Turns what the mouse, fingers and pens do into presses of the chosen tool, and motions of the
// view. One finger or the main button uses the tool. A second finger or another button moves the
// view.
import extra/gestures { Pointers }
import ./camera
import ./controls
import ./inbox { Inbox }
import ./requests
import ./rules/map { Place, place }

// Where the latest pointer is, in CSS pixels, while it's over the pool.
pub var position: Place? = none

// Every pointer that's down on the pool, of any kind.
var down = Pointers()

// The pointer that began the press. `at` is in CSS pixels, and `since` is when it came down.
data Presser { id: Int, is_mouse: Bool, at: Place, since: F64 }

// It's none between presses. Any other pointer that's down is moving the view.
var presser: Presser? = none

pub fn is_any_down() -> Bool { @down.count() > 0 }

pub fn place_under_pointer() -> Place? { @position.map(at => camera.viewport.place_at(at.x, at.y)) }

// This is called on each frame, which has lasted `seconds`.
pub fn continue_press(seconds: F64) {
  if @presser is some(presser) {
    requests.add(:hold(camera.viewport.place_at(presser.at.x, presser.at.y), seconds))
  }
}

// A pinch may have a finger on a panel, so the whole page calls these two. The rest are the pool's.
pub fn land(event: PointerEvent) {
  if event.touch and requests.land(event.id, event.time_stamp) { @presser = none }
}

pub fn lift(event: PointerEvent) { requests.lift(event.id) }

pub fn press(event: PointerEvent) {
  @position = place(event.x, event.y)
  @down.press(event)
  @presser = if event.button == 0 and @down.count() == 1 {
    Presser {
      id: event.id,
      is_mouse: not (event.touch or event.pen),
      at: place(event.x, event.y),
      since: event.time_stamp,
    }
  } else {
    none
  }

  // The page calls this too, but only once the event has bubbled up from the pool. That's too late
  // for a pinch, which has to drop the first finger's press before the cancel below lets it
  // through.
  land(event)
  at = camera.viewport.place_at(event.x, event.y)
  if @presser is none {
    requests.add(:cancel)
  } else if event.touch {
    requests.touch(controls.tool, at, event.time_stamp)
  } else {
    requests.add(:press(controls.tool, at))
  }
}

pub fn move(event: PointerEvent) {
  claim if old @presser?.id != event.id {
    identical(@presser, old @presser) and Inbox.add never called
  }

  @position = place(event.x, event.y)

  // There's no motion while the press may still be a tap.
  motion = @down.move(event) else return
  if @presser?.id != event.id { return camera.move(motion) }
  if edit @presser is some(presser) { presser.at = place(event.x, event.y) }
  requests.add(:drag)

  // A flick can turn a corner between two frames.
  if event.touch {
    requests.add(:hold(camera.viewport.place_at(event.x, event.y), 0.0))
  }
}

pub fn release(event: PointerEvent) {
  claim if old @presser?.id != event.id {
    identical(@presser, old @presser) and Inbox.add never called
  }

  @down.lift(event)
  ended = take_presser(event) else return
  if controls.tool == :follow { camera.start_tracking() }

  // Frames can be slow or missing, so the press is timed by its own events.
  seconds_down = (event.time_stamp - ended.since) / 1000.0
  requests.add(:release(camera.viewport.place_at(event.x, event.y), seconds_down))
}

pub fn cancel(event: PointerEvent) {
  claim if old @presser?.id != event.id {
    identical(@presser, old @presser) and Inbox.add never called
  }

  @down.cancel(event)
  if take_presser(event) is not none { requests.add(:cancel) }
}

// Only the pointer that began a press can end it.
fn take_presser(event: PointerEvent) -> Presser? {
  if @presser?.id == event.id { @presser.take() } else { none }
}

pub fn scroll(event: PointerEvent) {
  // The wheel zooms about the mouse, which would slide the pool under a finger's or a pen's press.
  if @presser is some(presser) and not presser.is_mouse { return }
  camera.move(gestures.wheel(event, always_zooms: true))
}

pub fn leave() { @position = none }
