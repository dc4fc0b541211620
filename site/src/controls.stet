// What the viewer has chosen, and what the panels' buttons and the keys do.
import widgets/dialog
import ./camera
import ./game { first_racers }
import ./requests
import ./rules/species { Species }
import ./rules/springs { Spring }
import ./rules/tools { Tool }

const fast_speed = 3.0

pub var tool = Tool.vent
pub var spring = Spring.great
pub var racers = first_racers
pub var is_memory_on = true
pub var is_paused = false
pub var is_fast = false
pub var shows_guide = false
pub var shows_race = false
pub live speed = if @is_paused { 0.0 } else if @is_fast { fast_speed } else { 1.0 }

// This is as of the last frame, so it leaves out any press that's still in the inbox.
var is_pool_shaped = false

pub fn toggle_memory() { @is_memory_on = not @is_memory_on }

pub fn toggle_pause() { @is_paused = not @is_paused }

pub fn toggle_fast() { @is_fast = not @is_fast }

pub fn toggle_guide() { @shows_guide = not @shows_guide }

pub fn report_shaped(is_shaped: Bool) { @is_pool_shaped = is_shaped }

pub fn has_work_to_lose() -> Bool {
  await until not requests.has_press_ready()
  @is_pool_shaped
}

pub action start_over(chosen: Spring) {
  skip if running

  if await has_work_to_lose() {
    is_sure = await dialog.confirm(
      "Throw away your pool?",
      accept: "Throw it away",
      decline: "Keep it",
      is_destructive: true,
    )
    if not is_sure { return }
  }

  (@spring, @is_pool_shaped) = (chosen, false)
  stop_following()
  requests.start_over(chosen)
}

pub fn choose(chosen: Tool) {
  @tool = chosen
  if chosen == :follow { follow_wanderer() }
  if chosen == :race { prepare_race() }
}

// The notebook may be in the panel's place. A view that the viewer has moved is left where it is.
fn prepare_race() {
  if camera.is_tracking { stop_following() } else { requests.add(:stop_following) }
  choose_racers(@racers)
  show_race()
}

pub fn choose_racers(species: Species) {
  @racers = species
  requests.add(:choose_racers(species))
}

pub fn show_race() { @shows_race = true }

pub fn close_race() {
  @shows_race = false
  requests.add(:close_race)
}

fn follow_wanderer() {
  requests.add(:follow_wanderer)
  camera.start_tracking()
}

pub fn follow_another() {
  requests.add(:follow_another)
  camera.start_tracking()
}

pub fn divide() { requests.add(:divide) }

pub fn stop_following() {
  requests.add(:stop_following)
  camera.show_whole_pool()
}
