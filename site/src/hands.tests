// Helpers that work the page with a mouse or with fingers. Places are in pixels, unless a helper's
// name says tiles. Those are five pixels wide, as they are in the window that `open_spring` opens.
import test_tabs { BrowserTab, css, role, wait }

pub fn point_at_pixel(tab: BrowserTab, x: F64, y: F64) { tab.point_at(css("canvas"), x, y) }

pub fn point_at_tile(tab: BrowserTab, x: F64, y: F64) { point_at_pixel(tab, x * 5.0, y * 5.0) }

// Unless it's given a time, it's over before the next frame.
pub fn press_pixel(tab: BrowserTab, x: F64, y: F64, time: Duration = 0ms) {
  point_at_pixel(tab, x, y)
  tab.pointer_down()
  wait(time)
  tab.pointer_up()
}

// Unless it's given a time, it lasts for one frame.
pub fn press_tile(tab: BrowserTab, x: F64, y: F64, time: Duration = 100ms) {
  press_pixel(tab, x * 5.0, y * 5.0, time: time)
}

pub fn touch(tab: BrowserTab, x: F64, y: F64, finger: Int = 1) {
  tab.finger_down(css("canvas"), x, y, finger: finger)
}

pub fn slide(tab: BrowserTab, x: F64, y: F64, finger: Int = 1) {
  tab.finger_move(css("canvas"), x, y, finger: finger)
}

pub fn lift_both(tab: BrowserTab) {
  tab.finger_up(finger: 1)
  tab.finger_up(finger: 2)
}

pub fn choose_spring(tab: BrowserTab, label: Str) {
  tab.click(css(".springs"))
  tab.click(label)
  expect tab.is_focused(css(".springs"))
}

pub fn choose_racers(tab: BrowserTab, label: Str) {
  tab.click(css(".racers"))
  tab.click(role(:menuitemradio, label))
}

// Pauses the pool, and seeds it until it has 32,000 cells.
pub fn seed_full(tab: BrowserTab) {
  tab.click("Pause")
  tab.click("Seed")
  point_at_tile(tab, 30.0, 45.0)
  tab.pointer_down()
  for sweep in 0..45 {
    point_at_tile(tab, if sweep % 2 == 0 { 108.0 } else { 30.0 }, 45.0)
    wait(100ms)
  }

  tab.pointer_up()
}
