// What the picture shows. land.tests looks more closely at the shore.
import test_tabs { BrowserTab, css, wait }
import ../hands { choose_spring, point_at_tile, press_tile }
import ../looking {
  bands_in, color_of_tile, colors_along, colors_around, colors_in_middle, colors_in_square, hue_of,
  is_bright_pigment, is_close, is_gray, open_spring, reading_at, shows_trickle, shows_vent, watch,
}

with test_tabs

// How many pixels of a coral mat are too pale to be part of it.
fn speckles_on_coral(tab: BrowserTab, side: Size) -> Int {
  colors_in_square(tab, 320.0, 290.0, side).count(color => color.g > 150 or color.b > 150)
}

// How many of 28 pixels are white, along the line three tiles in from each edge of the map.
fn dashes_on_rim(tab: BrowserTab) -> List<Int> {
  [
    (3.0, 50.0, 0.0, 0.2), (125.0, 30.0, 0.0, 0.2), (28.0, 3.0, 0.2, 0.0), (8.0, 81.0, 0.2, 0.0),
  ].map(
    ((x, y, across, down)) => List
      .filled_by(28, step => color_of_tile(tab, x + across * F64(step), y + down * F64(step)))
      .count(color => is_close(color, 255, 255, 255))
  )
}

test "the hot water is blue, and the shore is pale" {
  set_time_limit(10m)
  tab = open_spring()
  watch(tab, 100ms)
  expect colors_around(tab, 60.0, 41.0).count(hot => hot.b > 100 and hot.b > hot.r + 50) >= 27
  shore = color_of_tile(tab, 17.0, 41.0)
  expect shore.r > 120 and shore.r > shore.b
}

test "swimmers speckle the dark water" {
  set_time_limit(10m)
  tab = open_spring()
  watch(tab, 100ms)
  patch = colors_around(tab, 80.0, 50.0)
  expect patch.count(color => color.r > 110) >= 3 and patch.count(color => color.r < 50) >= 17
}

test "mats paint six rings around the vent, and one around the trickle" {
  set_time_limit(10m)
  tab = open_spring()
  watch(tab, 30s)
  downward = List.filled_by(140, step => color_of_tile(tab, 55.0, 48.0 + F64(step) / 5.0))
  expect bands_in(downward) == ["azure", "jade", "lemon", "amber", "coral", "violet"]
  expect colors_along(tab, 106.0, 54.0, 20).count(frost => frost.g > 130 and frost.b > frost.r)
    >= 10
}

test "swimmers over a mat are faint from afar, and bright close up" {
  set_time_limit(10m)
  tab = open_spring()
  choose_spring(tab, "Flower")
  tab.click("Fast forward")
  wait(8s)
  tab.click("Pause")
  watch(tab, 100ms)
  expect speckles_on_coral(tab, 20) == 0
  point_at_tile(tab, 64.0, 58.0)
  for _ in 0..5 { tab.scroll_by(css("canvas"), 0.0, -200.0) }
  watch(tab, 100ms)
  expect speckles_on_coral(tab, 50) > 10
}

test "stirring scrapes a mat away, and bares its pale crust" {
  set_time_limit(10m)
  tab = open_spring()
  watch(tab, 45s)
  expect colors_around(tab, 24.5, 41.0).count(color => hue_of(color) == "violet") >= 30
  tab.click("Pause")
  tab.click("Stir")
  point_at_tile(tab, 24.5, 41.0)
  tab.pointer_down()
  point_at_tile(tab, 50.0, 41.0)
  tab.pointer_up()
  watch(tab, 100ms)
  expect colors_around(tab, 24.5, 41.0).count(color => is_gray(color) and color.r > 65) >= 25
}

test "a vent glows orange, and a trickle splashes white" {
  set_time_limit(10m)
  tab = open_spring()
  watch(tab, 100ms)
  expect shows_vent(tab, 55.0, 41.0) and not shows_trickle(tab, 55.0, 41.0)
  expect shows_trickle(tab, 102.0, 54.0) and not shows_vent(tab, 102.0, 54.0)
}

test "each tool changes the picture where it's used, and the changes outlast the GPU" {
  set_time_limit(10m)
  tab = open_spring()
  press_tile(tab, 85.0, 50.0, time: 1s)
  tab.click("Trickle")
  press_tile(tab, 40.0, 50.0, time: 1s)
  tab.click("Dig")
  expect tab.texts(css(".hint")) == ["Drag across the shore to dig a bay, a channel or a new pool."]
  press_tile(tab, 12.0, 50.0)
  tab.click("Rock")
  press_tile(tab, 55.0, 41.0)
  tab.lose_gpu(missing_for: 1s)
  watch(tab, 3s)
  expect not shows_vent(tab, 55.0, 41.0)
  expect shows_vent(tab, 85.0, 50.0) and shows_trickle(tab, 40.0, 50.0)
  expect colors_along(tab, 11.0, 50.0, 9).count(dug => dug.g > dug.r + 10) >= 7
  expect colors_around(tab, 55.0, 41.0).all(rock => rock.r > rock.g > rock.b > 30)
}

test "while Dig is chosen, a dashed line shows where digging stops" {
  set_time_limit(10m)
  tab = open_spring()
  tab.click("Dig")
  press_tile(tab, 3.0, 53.0)
  watch(tab, 100ms)
  expect dashes_on_rim(tab).all(count => 12 <= count <= 20)
  expect reading_at(tab, 3.3, 53.0) is not none and reading_at(tab, 2.7, 53.0) is none
  tab.click("Rock")
  watch(tab, 100ms)
  expect dashes_on_rim(tab) == [0, 0, 0, 0]
}

test "the view follows a cell, which is drawn large at the end of a gold and blue trail" {
  set_time_limit(10m)
  tab = open_spring()
  wait(200ms)

  // The water at the vent is evenly hot, so a cell there is sure to wander before it finds the
  // slope.
  tab.click("Follow")
  press_tile(tab, 55.0, 41.0)
  watch(tab, 12s)
  middle = colors_in_middle(tab, 4)
  gold = middle.count(color => is_close(color, 255, 233, 163))
  blue = middle.count(color => is_close(color, 127, 156, 255))
  expect gold >= 4 and blue >= 2 and gold > blue

  // Every other cell is dimmed.
  expect colors_in_middle(tab, 1).count(color => is_bright_pigment(color)) >= 30
}
