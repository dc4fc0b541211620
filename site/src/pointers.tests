// What fingers and the mouse do to the pool.
import test_tabs { BrowserTab, TestColor, css, wait }
import ./hands { lift_both, point_at_pixel, point_at_tile, press_pixel, press_tile, slide, touch }
import ./looking {
  chosen_tool, color_of_tile, is_asking, open_large_spring, open_spring, reading_at,
  reading_at_pixel, shows_vent, watch,
}
import ./rules/luck { Luck }
import ./rules/tools { Tool }

with test_tabs

const row_of_tiles = [(40.0, 60.0), (43.0, 60.0), (46.0, 60.0), (49.0, 60.0), (52.0, 60.0)]

fn is_wall(tab: BrowserTab, tiles: [(F64, F64)]) -> Bool {
  tiles.all(((x, y)) => reading_at(tab, x, y) is none)
}

// Each team's Out. It's empty until a race has begun.
fn racers_out(tab: BrowserTab) -> List<Text> {
  wait(300ms)
  tab.texts(css(".standings td:nth-child(3)"))
}

fn degrees_at_pixel(tab: BrowserTab, x: F64, y: F64) -> F64 {
  reading = reading_at_pixel(tab, x, y) else panic("it's land")
  reading.cut(' ').0.to_float() else panic("it's no number")
}

// --- Taps and drags ---

test "a tap closes a vent, though the finger slips a little" {
  set_time_limit(10m)
  tab = open_spring()
  watch(tab, 100ms)
  expect shows_vent(tab, 55.0, 41.0)
  touch(tab, 269.0, 205.0)
  slide(tab, 275.0, 205.0)
  tab.finger_up()
  watch(tab, 100ms)
  expect not shows_vent(tab, 55.0, 41.0)
}

test "a trickle opens on top of a vent, and a second tap closes only the trickle" {
  set_time_limit(10m)
  tab = open_large_spring()
  tab.click("Trickle")
  press_pixel(tab, 550.0, 410.0)
  wait(3s)
  expect 50.0 < degrees_at_pixel(tab, 550.0, 410.0) < 60.0
  press_pixel(tab, 550.0, 410.0)
  wait(3s)
  expect reading_at_pixel(tab, 550.0, 410.0) == "96.0 °C"
}

test "a drag moves a vent, and doesn't close it, however far the view is zoomed in" {
  set_time_limit(10m)
  tab = open_spring()
  wait(200ms)
  point_at_tile(tab, 55.0, 41.0)
  for _ in 0..20 { tab.scroll_by(css("canvas"), 0.0, -200.0) }
  expect tab.attribute(css(".brush"), "style")?.contains("width: 200px") == true

  // A tile is now 50 pixels wide, so these 40 are less than one.
  tab.pointer_down()
  point_at_pixel(tab, 315.0, 205.0)
  tab.pointer_up()
  watch(tab, 100ms)
  expect shows_vent(tab, 63.0, 41.0)
}

test "a flick builds a wall along its whole path, just after a tap on the tool" {
  set_time_limit(10m)
  tab = open_spring()
  wait(200ms)
  expect reading_at(tab, 46.0, 60.0) is not none
  tab.tap("Rock")
  touch(tab, 200.0, 300.0)
  wait(150ms)
  slide(tab, 260.0, 300.0)
  slide(tab, 260.0, 240.0)
  tab.finger_up()
  expect is_wall(tab, row_of_tiles) and is_wall(tab, [(52.0, 54.0), (52.0, 48.0)])
  expect reading_at(tab, 44.0, 52.0) is not none
}

test "a press keeps the tool that it began with, though a key chooses another" {
  set_time_limit(10m)
  tab = open_large_spring()
  tab.click("Pause")
  tab.click("Race")
  point_at_pixel(tab, 800.0, 410.0)
  tab.pointer_down()
  wait(3s)
  expect racers_out(tab) == []
  tab.press("r")
  tab.pointer_up()
  expect racers_out(tab) == ["100", "100"] and reading_at_pixel(tab, 800.0, 410.0) is not none

  expect chosen_tool(tab) == "Rock"
  tab.pointer_down()
  tab.press("c")
  tab.pointer_up()
  expect reading_at_pixel(tab, 800.0, 410.0) is none and racers_out(tab) == ["100", "100"]
  expect chosen_tool(tab) == "Race"
}

test "the right button uses no tool" {
  set_time_limit(10m)
  tab = open_large_spring()
  tab.click("Rock")
  tab.right_click(css("canvas"))  // This clicks its middle.
  expect reading_at_pixel(tab, 640.0, 420.0) is not none
  tab.click("Start over")
  expect not is_asking(tab)
}

// --- Long holds ---

// The great vent and the trickle are still at work, and there's nothing for Start over to ask
// about.
fn expect_untouched_spring(tab: BrowserTab) {
  expect reading_at(tab, 55.0, 41.0) == "96.0 °C" and reading_at(tab, 102.0, 54.0) == "4.0 °C"
  tab.click("Start over")
  expect not is_asking(tab)
}

test "a long hold leaves a source as it was, with a mouse or a finger, and in a pause" {
  set_time_limit(10m)
  tab = open_spring()
  wait(200ms)
  for time in [3s, 800ms] {
    press_tile(tab, 55.0, 41.0, time: time)
    expect_untouched_spring(tab)
  }

  touch(tab, 275.0, 205.0)
  wait(800ms)
  tab.finger_up()
  expect_untouched_spring(tab)

  tab.click("Pause")
  press_tile(tab, 55.0, 41.0, time: 3s)
  tab.click("Pause")
  expect_untouched_spring(tab)

  tab.click("Trickle")
  press_tile(tab, 102.0, 54.0, time: 3s)
  expect_untouched_spring(tab)
}

test "a hold is timed by the clock, though the frames are slow or the GPU is lost" {
  set_time_limit(10m)
  tab = open_spring()
  wait(200ms)
  tab.lose_gpu(missing_for: 2s)
  wait(200ms)
  press_tile(tab, 55.0, 41.0, time: 600ms)
  wait(5s)
  expect_untouched_spring(tab)
  tab.set_frame_rate(2)
  press_tile(tab, 55.0, 41.0, time: 600ms)
  wait(1s)
  tab.set_frame_rate(10)
  wait(1s)
  expect_untouched_spring(tab)
}

test "a press of 0.3 seconds closes the great vent, even in Fast forward" {
  set_time_limit(10m)
  tab = open_spring()
  tab.click("Fast forward")
  wait(1s)
  press_tile(tab, 55.0, 41.0, time: 300ms)
  watch(tab, 100ms)
  expect not shows_vent(tab, 55.0, 41.0)
  tab.click("Start over")
  expect is_asking(tab)
}

test "a long hold can still move an old vent, and widens a new one" {
  set_time_limit(10m)
  tab = open_spring()
  point_at_tile(tab, 55.0, 41.0)
  tab.pointer_down()
  wait(2s)
  point_at_tile(tab, 65.0, 41.0)
  tab.pointer_up()
  press_tile(tab, 40.0, 60.0, time: 2s)
  watch(tab, 100ms)
  expect shows_vent(tab, 65.0, 41.0) and not shows_vent(tab, 55.0, 41.0)

  // A vent that hadn't widened would reach only four tiles.
  expect shows_vent(tab, 40.0, 60.0) and reading_at(tab, 44.5, 60.0) == "95.9 °C"
}

// --- Pinches ---

test "a pinch zooms in, and leaves no vent behind" {
  set_time_limit(10m)
  tab = open_spring()
  wait(200ms)
  touch(tab, 375.0, 205.0)
  wait(1s)
  touch(tab, 425.0, 205.0, finger: 2)
  slide(tab, 475.0, 205.0, finger: 2)
  lift_both(tab)
  watch(tab, 100ms)

  // The great vent was 20 tiles to the left of the still finger, and now looks twice as far.
  expect shows_vent(tab, 35.0, 41.0) and not shows_vent(tab, 75.0, 41.0)
}

test "a pinch only zooms, though its first finger has slid over the vent with Rock" {
  set_time_limit(10m)
  tab = open_spring()
  tab.click("Rock")
  wait(200ms)
  touch(tab, 275.0, 205.0)
  wait(50ms)
  slide(tab, 263.0, 205.0)
  wait(50ms)
  touch(tab, 330.0, 205.0, finger: 2)
  slide(tab, 345.0, 205.0, finger: 2)
  lift_both(tab)
  wait(500ms)

  // The brush was 35 pixels wide, and the fingers have spread from 67 to 82.
  point_at_tile(tab, 55.0, 41.0)
  expect tab.attribute(css(".brush"), "style")?.contains("width: 42.8") == true
  tab.press("0")
  watch(tab, 100ms)
  expect shows_vent(tab, 55.0, 41.0)
  for x in 48..=58 { expect reading_at(tab, F64(x), 41.0) is not none }
}

// The words on the page, and a pixel from every other tile of the band where the fingers go. None
// of it changes by itself during a pause.
fn appearance(tab: BrowserTab) -> (List<Text>, List<TestColor>) {
  watch(tab, 200ms)
  (
    tab.texts(css(".legend, .notebook, .race")),
    List.filled_by(
      45 * 10,
      index => color_of_tile(tab, F64(5 + index % 45 * 2), F64(31 + index / 45 * 2)),
    ),
  )
}

test "no tool does anything if a second finger lands within a quarter of a second" {
  set_time_limit(10m)
  tab = open_spring()
  wait(2s)
  tab.click("Pause")
  (words, pixels) = appearance(tab)
  var hand = Luck(1)
  for tool in Tool.all {
    tab.click(tool.label)
    tab.press("escape")

    // Its panel is over the shore, and would come back if a race began.
    if tool == :race { tab.click("Close the race") }

    // The first lands on the vent, the shore or open water, and slides for up to 250 ms.
    for (start, slides) in [(275.0, 0), (275.0, 5), (85.0, 2), (400.0, 1)] {
      touch(tab, start, 205.0)
      for _ in 0..slides {
        slide(tab, 40.0 + hand.fraction() * 420.0, 160.0 + hand.fraction() * 80.0)
        wait(50ms)
      }

      touch(tab, 500.0, 205.0, finger: 2)
      wait(Duration.from_ms(Int(hand.bits()) % 400))
      lift_both(tab)
    }
  }

  (words_after, pixels_after) = appearance(tab)
  changed_pixels = List.filled_by(pixels.size, index => pixels[index] != pixels_after[index])
  expect changed_pixels.count(has_changed => has_changed) == 0
  expect words_after == words
}

test "a pinch with one finger on a panel uses no tool either" {
  set_time_limit(10m)
  tab = open_spring()
  tab.click("Rock")
  wait(200ms)
  touch(tab, 275.0, 205.0)
  slide(tab, 260.0, 205.0)
  tab.finger_down(css(".tools"), 3.0, 30.0, finger: 2)
  wait(500ms)
  lift_both(tab)
  tab.finger_down(css(".tools"), 3.0, 30.0, finger: 2)
  touch(tab, 400.0, 205.0)
  wait(500ms)
  lift_both(tab)
  expect reading_at(tab, 55.0, 41.0) == "96.0 °C" and reading_at(tab, 80.0, 41.0) is not none
}

test "a wall stays if the second finger lands after a quarter of a second" {
  set_time_limit(10m)
  tab = open_spring()
  tab.click("Rock")
  wait(200ms)
  touch(tab, 200.0, 300.0)
  slide(tab, 260.0, 300.0)
  wait(each(260ms, 1s))
  touch(tab, 400.0, 205.0, finger: 2)
  lift_both(tab)
  expect is_wall(tab, row_of_tiles)
}

test "a mouse's drag begins at once, and a finger's once it can't be a pinch" {
  set_time_limit(10m)
  tab = open_spring()
  tab.click("Rock")
  wait(200ms)
  point_at_tile(tab, 40.0, 60.0)
  tab.pointer_down()
  point_at_tile(tab, 52.0, 60.0)
  wait(200ms)
  expect tab.count(css(".brush")) == 1 and tab.count(css(".thermometer")) == 0
  tab.pointer_up()
  touch(tab, 400.0, 205.0)
  slide(tab, 420.0, 205.0)
  wait(200ms)
  expect tab.count(css(".thermometer")) == 1
  wait(400ms)
  expect tab.count(css(".brush")) == 1 and tab.count(css(".thermometer")) == 0
}

// --- Touches that the browser cancels ---

test "a vent goes back if the browser cancels the touch that moved it" {
  set_time_limit(10m)
  tab = open_large_spring()
  touch(tab, 550.0, 410.0)
  wait(400ms)
  slide(tab, 750.0, 410.0)
  wait(2s)
  expect tab.texts(css(".thermometer")) == ["96.0 °C"]
  tab.cancel_touch()
  wait(10s)
  expect reading_at_pixel(tab, 550.0, 410.0) == "96.0 °C"
  expect degrees_at_pixel(tab, 750.0, 410.0) < 60.0
  tab.click("Start over")
  expect not is_asking(tab)
}

test "a touch that the browser cancels starts no race, but keeps the wall that it has built" {
  set_time_limit(10m)
  tab = open_large_spring()
  tab.click("Race")
  touch(tab, 800.0, 410.0)
  wait(400ms)
  tab.cancel_touch()
  expect racers_out(tab) == []

  tab.click("Rock")
  touch(tab, 800.0, 410.0)
  wait(400ms)
  slide(tab, 800.0, 500.0)
  tab.cancel_touch()
  for y in [410.0, 500.0] { expect reading_at_pixel(tab, 800.0, y) is none }
  tab.click("Start over")
  expect is_asking(tab)
}

// --- A mouse that's used during a finger's press ---

// A finger builds a short wall at x = 80. Returns which spots are land, from the mouse to past it.
fn shore_after_short_wall(tab: BrowserTab, is_nudged: Bool) -> List<Bool> {
  point_at_tile(tab, 30.0, 41.0)
  touch(tab, 400.0, 205.0)
  wait(500ms)
  slide(tab, 400.0, 225.0)
  if is_nudged { point_at_pixel(tab, 151.0, 205.0) }
  wait(200ms)
  tab.finger_up()
  List.filled_by(14, step => reading_at(tab, 30.0 + F64(step) * 4.5, 41.5) is none)
}

test "a nudge of the mouse doesn't drag a finger's wall across the pool" {
  set_time_limit(10m)
  tab = open_spring()
  tab.click("Rock")
  wait(200ms)
  expect shore_after_short_wall(tab, each(false, true)) == List.filled_by(14, step => step == 11)
  expect reading_at(tab, 55.0, 41.0) == "96.0 °C"
  expect reading_at(tab, 30.0, 41.0) is not none and reading_at(tab, 45.0, 42.0) is not none
}

test "a nudge of the mouse doesn't pull a vent from under a finger" {
  set_time_limit(10m)
  tab = open_spring()
  point_at_tile(tab, 30.0, 41.0)
  touch(tab, 275.0, 205.0)
  wait(400ms)
  slide(tab, 325.0, 205.0)
  point_at_pixel(tab, 151.0, 205.0)
  watch(tab, 1s)
  expect shows_vent(tab, 65.0, 41.0)
  tab.finger_up()
  watch(tab, 100ms)
  expect shows_vent(tab, 65.0, 41.0)
}

// What a mouse can do without being pressed on the pool. `release` ends a press on a panel.
type Meddling = move | leave | scroll | release

fn meddle(tab: BrowserTab, meddling: Meddling, x: F64, y: F64) {
  match meddling {
    :move => point_at_tile(tab, x, y)
    :leave => tab.point_at(css(".tools"), 3.0, 30.0)
    :scroll => {
      point_at_tile(tab, x, y)
      tab.scroll_by(css("canvas"), 0.0, -600.0)
    }
    :release => {
      tab.point_at(css(".tools"), 3.0, 30.0)
      tab.pointer_down()
      point_at_tile(tab, x, y)
      tab.pointer_up()
    }
  }
}

// The pool from x = 10 to 70, which is too far from the eastern bay to show what's done there.
fn picture_of_west(tab: BrowserTab) -> List<TestColor> {
  watch(tab, 100ms)
  List.filled_by(
    20 * 8,
    index => color_of_tile(tab, F64(10 + index % 20 * 3), F64(31 + index / 20 * 3)),
  )
}

test "a finger's stroke works along its own path and nowhere else, whatever the mouse does" {
  set_time_limit(10m)
  tab = open_spring()
  wait(2s)
  tab.click("Pause")
  var hand = Luck(2), faults = List<Text>(), before = picture_of_west(tab)
  for meddling in Meddling.all {
    (x, top) = (104.0 + hand.fraction() * 8.0, 42.0 + hand.fraction() * 4.0)
    for tool in [Tool.vent, Tool.trickle, Tool.stir, Tool.seed, Tool.dig, Tool.rock] {
      tab.click(tool.label)
      touch(tab, x * 5.0, top * 5.0)
      slide(tab, x * 5.0, (top + 4.0) * 5.0)

      // The stroke may or may not still be held back for a second finger.
      wait(Duration.from_ms(Int(hand.bits()) % 500))
      meddle(tab, meddling, 25.0 + hand.fraction() * 35.0, 33.0 + hand.fraction() * 16.0)
      wait(100ms)
      slide(tab, x * 5.0, (top + 16.0) * 5.0)
      tab.finger_up()
    }

    // Dig has cleared the path, so only Rock's stroke can have filled its end.
    if reading_at(tab, x, top + 16.0) is not none { faults.push("{meddling.name} cut it short") }
    after = picture_of_west(tab)
    if after != before { faults.push("{meddling.name} led it astray") }
    before = after
  }

  expect faults == []
}
