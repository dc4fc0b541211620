// What the viewer has chosen, and what they've asked for since the last frame.
import extra/gestures { Pointers }
import widgets/dialog
import ./camera
import ./game { first_racers }
import ./inbox { Inbox, Request }
import ./rules/map { Place, place }
import ./rules/species { Species }
import ./rules/springs { Spring }
import ./rules/tools { Tool }

const fast_speed = 3.0

pub var tool = Tool.vent
pub var spring = Spring.great
pub var racers = first_racers
pub var has_memory = true
pub var is_paused = false
pub var is_fast = false
pub var shows_guide = false
pub var shows_race = false
pub live speed = if @is_paused { 0.0 } else if @is_fast { fast_speed } else { 1.0 }

// Where the pointer is, in CSS pixels, while it's over the pool.
pub var pointer: Place? = none

var fingers = Pointers()

// The pointer that began the stroke. `at` is in CSS pixels, and `since` is its press's time stamp.
data Holder { id: Int, is_mouse: Bool, at: Place, since: F64 }

// It's none between strokes. Any other pointer that's down is moving the view.
var holder: Holder? = none

// The world is too large to keep in a var, so handlers leave requests for the task that has it.
var requests = Inbox()

// This is as of the last frame, so it leaves out any stroke that's still in `requests`.
var is_pool_shaped = false

pub fn toggle_memory() { @has_memory = not @has_memory }

pub fn toggle_pause() { @is_paused = not @is_paused }

pub fn toggle_fast() { @is_fast = not @is_fast }

pub fn toggle_guide() { @shows_guide = not @shows_guide }

pub fn report_shaped(is_shaped: Bool) { @is_pool_shaped = is_shaped }

pub fn has_work_to_lose() -> Bool {
  await until not @requests.has_stroke_ready()
  @is_pool_shaped
}

pub action start_over(chosen: Spring) {
  skip if running

  if await has_work_to_lose() {
    is_sure = await dialog.confirm(
      "Throw away your pool?",
      accept: "Throw it away",
      decline: "Keep it",
      is_destructive: true,
    )
    if not is_sure { return }
  }

  (@spring, @is_pool_shaped) = (chosen, false)
  stop_following()
  @requests.start_over(chosen)
}

pub fn choose(chosen: Tool) {
  @tool = chosen
  if chosen == :follow { follow_wanderer() }
  if chosen == :race { prepare_race() }
}

// The notebook may be in the panel's place. A view that the viewer has moved is left where it is.
fn prepare_race() {
  if camera.is_tracking { stop_following() } else { @requests.add(:stop_following) }
  choose_racers(@racers)
  show_race()
}

pub fn choose_racers(species: Species) {
  @racers = species
  @requests.add(:choose_racers(species))
}

pub fn show_race() { @shows_race = true }

pub fn close_race() {
  @shows_race = false
  @requests.add(:close_race)
}

fn follow_wanderer() {
  @requests.add(:follow_wanderer)
  camera.start_tracking()
}

pub fn follow_another() {
  @requests.add(:follow_another)
  camera.start_tracking()
}

pub fn divide() { @requests.add(:divide) }

pub fn stop_following() {
  @requests.add(:stop_following)
  camera.show_whole_pool()
}

pub fn is_any_down() -> Bool { @fingers.count() > 0 }

// This is called on each frame, which has lasted `seconds`.
pub fn take_requests(seconds: F64, heard_until: F64) -> List<Request> {
  if @holder is some(holder) {
    @requests.add(:hold(camera.viewport.place_at(holder.at.x, holder.at.y), seconds))
  }

  @requests.collect(heard_until)
}

pub fn place_under_pointer() -> Place? { @pointer.map(at => camera.viewport.place_at(at.x, at.y)) }

// A pinch may have a finger on a panel, so the whole page calls these two.
pub fn land(event: PointerEvent) {
  if event.touch and @requests.land(event.id, event.time_stamp) { @holder = none }
}

pub fn lift(event: PointerEvent) { @requests.lift(event.id) }

// One finger or the main button uses the tool. A second finger or another button moves the view.
pub fn press(event: PointerEvent) {
  @pointer = place(event.x, event.y)
  @fingers.press(event)
  @holder = if event.button == 0 and @fingers.count() == 1 {
    Holder {
      id: event.id,
      is_mouse: not (event.touch or event.pen),
      at: place(event.x, event.y),
      since: event.time_stamp,
    }
  } else {
    none
  }

  land(event)
  at = camera.viewport.place_at(event.x, event.y)
  if @holder is none {
    @requests.add(:cancel)
  } else if event.touch {
    @requests.touch(@tool, at, event.time_stamp)
  } else {
    @requests.add(:press(@tool, at))
  }
}

pub fn move(event: PointerEvent) {
  claim if old @holder?.id != event.id {
    identical(@holder, old @holder) and Inbox.add never called
  }

  @pointer = place(event.x, event.y)

  // There's no motion while the press may still be a tap.
  motion = @fingers.move(event) else return
  if @holder?.id != event.id { return camera.move(motion) }
  if edit @holder is some(holder) { holder.at = place(event.x, event.y) }
  @requests.add(:drag)

  // A flick can turn a corner between two frames.
  if event.touch {
    @requests.add(:hold(camera.viewport.place_at(event.x, event.y), 0.0))
  }
}

pub fn release(event: PointerEvent) {
  claim if old @holder?.id != event.id {
    identical(@holder, old @holder) and Inbox.add never called
  }

  @fingers.lift(event)
  ended = take_holder(event) else return
  if @tool == :follow { camera.start_tracking() }

  // Frames can be slow or missing, so the press is timed by its own events.
  seconds_down = (event.time_stamp - ended.since) / 1000.0
  @requests.add(:release(camera.viewport.place_at(event.x, event.y), seconds_down))
}

pub fn cancel(event: PointerEvent) {
  claim if old @holder?.id != event.id {
    identical(@holder, old @holder) and Inbox.add never called
  }

  @fingers.cancel(event)
  if take_holder(event) is not none { @requests.add(:cancel) }
}

// Only the pointer that began a stroke can end it.
fn take_holder(event: PointerEvent) -> Holder? {
  if @holder?.id == event.id { @holder.take() } else { none }
}

// The wheel zooms about the mouse, which would slide the pool under any other pointer's stroke.
pub fn scroll(event: PointerEvent) {
  if @holder?.is_mouse != false { camera.move(gestures.wheel(event, always_zooms: true)) }
}

pub fn leave() { @pointer = none }
