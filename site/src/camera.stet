// Where the view is, and where it's gliding to.
import extra/gestures { Motion }
import ./rules/map { Place }
import ./viewport { Viewport }

pub var viewport = Viewport()

// The view glides after a followed cell until the viewer pans it, and toward `zoom_goal` until they
// move it at all.
pub var is_tracking = false
var zoom_goal: F64? = none

pub fn resize(width: F64, height: F64) { @viewport.resize(width, height) }

pub fn start_tracking() {
  (@is_tracking, @zoom_goal) = (true, some(@viewport.close_up()))
}

pub fn show_whole_pool() { (@is_tracking, @zoom_goal) = (false, some(1.0)) }

// This is called on each frame, which has lasted `seconds`.
pub fn glide(followed: Place?, seconds: F64) {
  @viewport.glide(if @is_tracking { followed } else { none }, @zoom_goal, seconds)
}

// The viewer pans or zooms.
pub fn move(motion: Motion) {
  @viewport.move(motion)
  @zoom_goal = none
  if motion.dx != 0.0 or motion.dy != 0.0 { @is_tracking = false }
}

pub fn zoom_by(scale: F64) {
  move(Motion { x: @viewport.window.x / 2.0, y: @viewport.window.y / 2.0, scale })
}
