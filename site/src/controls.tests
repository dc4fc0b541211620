// What fingers and the mouse do to the pool.
import test_tabs { BrowserTab, css, wait }
import ./looking { open_spring, point_at_tile, reading_at, shows_vent, watch }

with test_tabs

fn land(tab: BrowserTab, x: F64, y: F64, finger: Int = 1) {
  tab.finger_down(css("canvas"), x, y, finger: finger)
}

fn slide(tab: BrowserTab, x: F64, y: F64, finger: Int = 1) {
  tab.finger_move(css("canvas"), x, y, finger: finger)
}

fn lift_both(tab: BrowserTab) {
  tab.finger_up(finger: 1)
  tab.finger_up(finger: 2)
}

test "a pinch only zooms, though its first finger has slid over the vent with Rock" {
  set_time_limit(10m)
  tab = open_spring()
  tab.click("Rock")
  wait(200ms)
  land(tab, 275.0, 205.0)
  wait(50ms)
  slide(tab, 263.0, 205.0)
  wait(50ms)
  land(tab, 330.0, 205.0, finger: 2)
  slide(tab, 345.0, 205.0, finger: 2)
  lift_both(tab)
  wait(500ms)

  // The brush was 35 pixels wide, and the fingers have spread from 67 to 82.
  point_at_tile(tab, 55.0, 41.0)
  expect tab.attribute(css(".brush"), "style")?.contains("width: 42.8") == true
  tab.press("0")
  watch(tab, 100ms)
  expect shows_vent(tab, 55.0, 41.0)
  for x in 48..=58 { expect reading_at(tab, F64(x), 41.0) is not none }
}
