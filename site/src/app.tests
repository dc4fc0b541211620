import test_tabs { BrowserTab, becomes_true, css, open_tab, wait }
import ./hands { choose_spring, lift_both, point_at_pixel, point_at_tile, press_tile, slide, touch }
import ./looking {
  bands_in, chosen_spring, chosen_tool, color_of_tile, colors_along, colors_around,
  colors_in_middle, colors_in_square, fits_in, hint, hue_of, is_bright_pigment, is_close, is_gray,
  is_switched_on, middle_of, open_large_spring, open_spring, percent_comfortable, reading_at,
  shows_trickle, shows_vent, watch,
}

with test_tabs

test "the hot water is blue, and the shore is pale" {
  set_time_limit(10m)
  tab = open_spring()
  watch(tab, 100ms)
  expect colors_around(tab, 60.0, 41.0).count(hot => hot.b > 100 and hot.b > hot.r + 50) >= 27
  shore = color_of_tile(tab, 17.0, 41.0)
  expect shore.r > 120 and shore.r > shore.b
}

test "a browser with no GPU is told so" {
  tab = open_tab("/")
  wait(100ms)
  expect tab.is_visible("This page needs a browser that has WebGPU.")
}

test "swimmers speckle the dark water" {
  set_time_limit(10m)
  tab = open_spring()
  watch(tab, 100ms)
  patch = colors_around(tab, 80.0, 50.0)
  expect patch.count(color => color.r > 110) >= 3 and patch.count(color => color.r < 50) >= 17
}

test "mats paint six rings around the vent, and one around the trickle" {
  set_time_limit(10m)
  tab = open_spring()
  watch(tab, 30s)
  downward = List.filled_by(140, step => color_of_tile(tab, 55.0, 48.0 + F64(step) / 5.0))
  expect bands_in(downward) == ["azure", "jade", "lemon", "amber", "coral", "violet"]
  expect colors_along(tab, 106.0, 54.0, 20).count(frost => frost.g > 130 and frost.b > frost.r)
    >= 10
}

// How many pixels of a coral mat are too pale to be part of it.
fn speckles_on_coral(tab: BrowserTab, side: Size) -> Int {
  colors_in_square(tab, 320.0, 290.0, side).count(color => color.g > 150 or color.b > 150)
}

test "swimmers over a mat are faint from afar, and bright close up" {
  set_time_limit(10m)
  tab = open_spring()
  choose_spring(tab, "Flower")
  tab.click("Fast forward")
  wait(8s)
  tab.click("Pause")
  watch(tab, 100ms)
  expect speckles_on_coral(tab, 20) == 0
  point_at_tile(tab, 64.0, 58.0)
  for _ in 0..5 { tab.scroll_by(css("canvas"), 0.0, -200.0) }
  watch(tab, 100ms)
  expect speckles_on_coral(tab, 50) > 10
}

test "stirring scrapes a mat away, and bares its pale crust" {
  set_time_limit(10m)
  tab = open_spring()
  watch(tab, 45s)
  expect colors_around(tab, 24.5, 41.0).count(color => hue_of(color) == "violet") >= 30
  tab.click("Pause")
  tab.click("Stir")
  point_at_tile(tab, 24.5, 41.0)
  tab.pointer_down()
  point_at_tile(tab, 50.0, 41.0)
  tab.pointer_up()
  watch(tab, 100ms)
  expect colors_around(tab, 24.5, 41.0).count(color => is_gray(color) and color.r > 65) >= 25
}

test "a vent glows orange, and a trickle splashes white" {
  set_time_limit(10m)
  tab = open_spring()
  watch(tab, 100ms)
  expect shows_vent(tab, 55.0, 41.0) and not shows_trickle(tab, 55.0, 41.0)
  expect shows_trickle(tab, 102.0, 54.0) and not shows_vent(tab, 102.0, 54.0)
}

test "each tool changes the picture where it's used, and the changes outlast the GPU" {
  set_time_limit(10m)
  tab = open_spring()
  press_tile(tab, 85.0, 50.0, time: 1s)
  tab.click("Trickle")
  press_tile(tab, 40.0, 50.0, time: 1s)
  tab.click("Dig")
  expect tab.texts(css(".hint")) == ["Drag across the shore to dig a bay, a channel or a new pool."]
  press_tile(tab, 12.0, 50.0)
  tab.click("Rock")
  press_tile(tab, 55.0, 41.0)
  tab.lose_gpu(missing_for: 1s)
  watch(tab, 3s)
  expect not shows_vent(tab, 55.0, 41.0)
  expect shows_vent(tab, 85.0, 50.0) and shows_trickle(tab, 40.0, 50.0)
  expect colors_along(tab, 11.0, 50.0, 9).count(dug => dug.g > dug.r + 10) >= 7
  expect colors_around(tab, 55.0, 41.0).all(rock => rock.r > rock.g > rock.b > 30)
}

// How many of 28 pixels are white, along the line three tiles in from each edge of the map.
fn dashes_on_rim(tab: BrowserTab) -> List<Int> {
  [
    (3.0, 50.0, 0.0, 0.2), (125.0, 30.0, 0.0, 0.2), (28.0, 3.0, 0.2, 0.0), (8.0, 81.0, 0.2, 0.0),
  ].map(
    ((x, y, across, down)) => List
      .filled_by(28, step => color_of_tile(tab, x + across * F64(step), y + down * F64(step)))
      .count(color => is_close(color, 255, 255, 255))
  )
}

test "while Dig is chosen, a dashed line shows where digging stops" {
  set_time_limit(10m)
  tab = open_spring()
  tab.click("Dig")
  press_tile(tab, 3.0, 53.0)
  watch(tab, 100ms)
  expect dashes_on_rim(tab).all(count => 12 <= count <= 20)
  expect reading_at(tab, 3.3, 53.0) is not none and reading_at(tab, 2.7, 53.0) is none
  tab.click("Rock")
  watch(tab, 100ms)
  expect dashes_on_rim(tab) == [0, 0, 0, 0]
}

test "a full pool says so, and opens no source until one has been closed" {
  set_time_limit(10m)
  full = "The pool has all 16 vents and trickles. Close one to open another."
  tab = open_spring()
  tab.click("Trickle")
  usual = hint(tab)
  var hints = List<Text>()
  for y in [43.0, 49.0, 55.0] {
    for x in [80.0, 86.0, 92.0, 108.0, 114.0] {
      press_tile(tab, x, y)
      wait(100ms)
      hints.push(hint(tab))
    }
  }

  expect usual.starts_with("Press to let in") and hints == List.filled(13, usual) + [full, full]
  tab.click("Dig")
  expect hint(tab).starts_with("Drag across the shore")
  tab.click("Vent")
  expect hint(tab) == full
  press_tile(tab, 10.0, 50.0, time: 1s)
  watch(tab, 100ms)
  expect shows_vent(tab, 55.0, 41.0) and reading_at(tab, 10.0, 50.0) is none

  // So small a splash is hard to see, but only a trickle's mouth is at 4 degrees.
  expect reading_at(tab, 80.0, 43.0) == "4.0 °C" and reading_at(tab, 114.0, 55.0) != "4.0 °C"

  tab.click("Trickle")
  press_tile(tab, 80.0, 43.0)
  wait(100ms)
  expect hint(tab) == usual
  press_tile(tab, 114.0, 55.0)
  expect reading_at(tab, 80.0, 43.0) != "4.0 °C" and reading_at(tab, 114.0, 55.0) == "4.0 °C"
}

test "a pinch zooms in, and leaves no vent behind" {
  set_time_limit(10m)
  tab = open_spring()
  wait(200ms)
  touch(tab, 375.0, 205.0)
  wait(1s)
  touch(tab, 425.0, 205.0, finger: 2)
  slide(tab, 475.0, 205.0, finger: 2)
  lift_both(tab)
  watch(tab, 100ms)

  // The great vent was 20 tiles to the left of the still finger, and now looks twice as far.
  expect shows_vent(tab, 35.0, 41.0) and not shows_vent(tab, 75.0, 41.0)
}

test "a drag moves a vent, and doesn't close it, however far the view is zoomed in" {
  set_time_limit(10m)
  tab = open_spring()
  wait(200ms)
  point_at_tile(tab, 55.0, 41.0)
  for _ in 0..20 { tab.scroll_by(css("canvas"), 0.0, -200.0) }
  expect tab.attribute(css(".brush"), "style")?.contains("width: 200px") == true

  // A tile is now 50 pixels wide, so these 40 are less than one.
  tab.pointer_down()
  point_at_pixel(tab, 315.0, 205.0)
  tab.pointer_up()
  watch(tab, 100ms)
  expect shows_vent(tab, 63.0, 41.0)
}

test "a tap closes a vent, though the finger slips a little" {
  set_time_limit(10m)
  tab = open_spring()
  watch(tab, 100ms)
  expect shows_vent(tab, 55.0, 41.0)
  touch(tab, 269.0, 205.0)
  slide(tab, 275.0, 205.0)
  tab.finger_up()
  watch(tab, 100ms)
  expect not shows_vent(tab, 55.0, 41.0)
}

test "the view follows a cell, which is drawn large at the end of a gold and blue trail" {
  set_time_limit(10m)
  tab = open_spring()
  wait(200ms)

  // The water at the vent is evenly hot, so a cell there is sure to wander before it finds the
  // slope.
  tab.click("Follow")
  press_tile(tab, 55.0, 41.0)
  watch(tab, 12s)
  middle = colors_in_middle(tab, 4)
  gold = middle.count(color => is_close(color, 255, 233, 163))
  blue = middle.count(color => is_close(color, 127, 156, 255))
  expect gold >= 4 and blue >= 2 and gold > blue

  // Every other cell is dimmed.
  expect colors_in_middle(tab, 1).count(color => is_bright_pigment(color)) >= 30
}

// A test's random numbers are always the same, and so is this journey.
test "the notebook tells a cell's story, from far away to its division" {
  set_time_limit(10m)
  tab = open_spring()
  tab.click("Follow")
  wait(2s)
  expect tab.texts(css(".notebook :is(h2, p, dt, dd)")).join(" | ")
    == "Violet cell 75 | No better than a moment ago, so it will soon tumble."
      + " | It likes 30 °C, and is in | 76.6 °C | Tumbles if improving | every 0.32 s"
      + " | Tumbles otherwise | every 0.46 s | Tumbles so far | 5 | Food | 12 crumbs"
  expect tab.texts(css(".chart .across span")) == ["0.0 s", "10.0 s"]
  expect becomes_true(60s, () => tab.count(css(".division")) == 1)
  expect tab.texts(css(".notebook p")) == [
    "Home! It has settled into the mat.",
    "It divided 25 crumbs: 13 stayed, and 12 swam off with its sister.",
  ]
  expect tab.texts(css(".notebook dd"))
    == ["31.3 °C", "every 0.71 s", "every 0.26 s", "72", "13 crumbs"]

  // On the chart, it has come down from the heat to the top of its band.
  (line, band) = (tab.bounding_box(css(".chart polyline")), tab.bounding_box(css(".chart rect")))
  expect line.height > 30.0 and (line.y + line.height - band.y).abs() < 2.0

  // By the scale of degrees, that band is Violet's 27 to 33.
  scale =
    tab.texts(css(".chart .down span")).filter_map(text => text.strip_suffix(" °C")?.to_float())
  plot = tab.bounding_box(css(".chart svg"))
  expect scale.size == 2 and scale[0] > 78.0 and scale[1] == 25.0
  expect (scale[0] - (band.y - plot.y) / plot.height * (scale[0] - scale[1]) - 33.0).abs() < 0.2

  // It swam 72 runs, of 0.26 or 0.71 seconds on average.
  expect tab.texts(css(".chart .across span")) == ["0.0 s", "32.8 s"]

  tab.click("Another")
  wait(300ms)
  expect tab.count(css(".notebook")) == 1 and tab.count(css(".division")) == 0
  tab.click("Stop following")
  watch(tab, 6s)
  expect tab.count(css(".notebook")) == 0 and shows_vent(tab, 55.0, 41.0)
}

test "the legend lists the species, and counts their mats as they grow" {
  set_time_limit(10m)
  tab = open_spring()
  tab.resize(1280, 800)  // A narrow window leaves out the counts.
  wait(15s)
  expect tab.texts(css(".legend :is(.name, .favorite)")).join(" ")
    == "Azure 83 °C Jade 71 °C Lemon 60 °C Amber 50 °C Coral 40 °C Violet 30 °C Frost 12 °C"
  counts = tab.texts(css(".legend .count")).filter_map(text => text.replace(",", "").to_int())
  expect counts.size == 7 and counts.all(count => 100 < count < 3000)
  expect 25 < percent_comfortable(tab) < 70
}

test "the thermometer reads the water under the pointer, and nothing on land" {
  set_time_limit(10m)
  tab = open_spring()
  var readings = List<Text>()
  for (x, y) in [(55.0, 41.0), (102.0, 54.0), (55.0, 58.0), (120.0, 30.0)] {
    point_at_tile(tab, x, y)
    wait(400ms)
    readings += tab.texts(css(".thermometer"))
  }

  expect readings[..2] == ["96.0 °C", "4.0 °C"]
  expect readings.size == 3 and readings[2].ends_with("°C suits Lemon")
}

test "the world can be paused, hurried, robbed of its memory and started over" {
  set_time_limit(10m)
  tab = open_spring()
  tab.click("Fast forward")
  wait(8s)
  tab.click("Pause")
  wait(300ms)
  (legend, with_memory) = (tab.texts(css(".legend p")), percent_comfortable(tab))
  expect with_memory > 30
  tab.click("Memory")
  wait(2s)
  expect tab.texts(css(".legend p")) == legend
  tab.click("Pause")
  wait(8s)
  expect percent_comfortable(tab) < with_memory - 8
  choose_spring(tab, "Still pond")
  wait(500ms)
  expect percent_comfortable(tab) == 0
}

test "the keys choose tools, and open the guide" {
  tab = open_tab("/")
  tab.press("r")
  expect chosen_tool(tab) == "Rock"
  tab.press("m")
  expect not tab.is_checked("Memory")
  expect tab.is_disabled("Zoom out")
  tab.press("+")
  expect not tab.is_disabled("Zoom out")
  tab.press("?")
  expect tab.is_visible("Things to try")
  tab.click("Back to the spring")
  expect not tab.is_visible("Things to try")
}

test "T chooses the trickle, even just after a spring has been chosen" {
  tab = open_tab("/")
  choose_spring(tab, "Moat")
  tab.press("t")
  expect chosen_tool(tab) == "Trickle"
  expect chosen_spring(tab) == "Moat"
}

test "no single key changes the spring, even with the focus on its control" {
  tab = open_tab("/")
  letters = List.filled_by(26, index => "{Char(u8(97 + index))}")
  for key in letters + ["up", "down", "left", "right", "home", "end", "space", "enter"] {
    choose_spring(tab, "Flower")
    tab.press(key)
    expect (key, chosen_spring(tab)) == (key, "Flower")
    tab.press("escape")
  }
}

test "the keys can choose a spring, and aren't taken for shortcuts while its menu is open" {
  tab = open_tab("/")
  tab.press_in(css(".springs"), "enter")
  tab.press("m")
  tab.press("enter")
  expect chosen_spring(tab) == "Moat" and tab.is_checked("Memory")
}

test "the controls fit a phone" {
  tab = open_tab("/")
  tab.resize(370, 700)
  box = tab.bounding_box(css(each(".tools", ".settings")))
  expect box.x >= 0.0 and box.x + box.width <= 370.0 and box.y + box.height <= 700.0
}

test "a phone on its side shows the cell that's being followed" {
  set_time_limit(10m)
  tab = open_spring()
  tab.resize(667, 340)
  tab.click("Follow")
  wait(500ms)
  expect not tab.bounding_box(css(".notebook")).overlaps(middle_of(667, 340))
}

test "on an upright phone, Memory and Pause can be tapped while a cell is followed" {
  set_time_limit(10m)
  (width, height) = each((390, 760), (320, 568))
  tab = open_spring()
  tab.resize(width, height)
  tab.tap("Follow")
  wait(1s)
  (notebook, cell) = (tab.bounding_box(css(".notebook")), tab.texts(css(".notebook h2")))
  for box in [tab.bounding_box("Pause"), tab.bounding_box("Memory"), middle_of(width, height)] {
    expect fits_in(box, width, height) and not box.overlaps(notebook)
  }

  tab.tap("Memory")
  tab.tap("Pause")
  wait(300ms)
  paused = tab.texts(css(".legend, .notebook"))
  wait(1s)
  expect not tab.is_checked("Memory") and tab.texts(css(".legend, .notebook")) == paused
  expect tab.texts(css(".notebook h2")) == cell
}

test "in any window, the panels fit, and keep off the followed cell, the tools and the settings" {
  set_time_limit(10m)
  tab = open_spring()
  tab.click("Follow")

  // The notebook is at its tallest once it tells of a division.
  expect becomes_true(60s, () => tab.count(css(".division")) == 1)
  var misplaced = List<Text>()
  for width in [320, 360, 390, 480, 568, 667, 760, 761, 844, 1001, 1280] {
    for height in [320, 390, 500, 501, 553, 800] {
      tab.resize(width, height)

      // Pause and Memory are among the settings, and only the notebook is drawn above those.
      settings = tab.bounding_box(css(".settings"))
      if tab.bounding_box(css(".notebook")).overlaps(settings)
          or not fits_in(settings, width, height) {
        misplaced.push("Pause and Memory at {width} by {height}")
      }

      if width < 568 and height < 500 { continue }
      tools = tab.bounding_box(css(".tools"))
      for panel in [".tools", ".settings", ".legend", ".notebook"] {
        box = tab.bounding_box(css(panel))
        is_well_placed = fits_in(box, width, height)
          and not tab.overflows_horizontally(css(panel))
          and not box.overlaps(middle_of(width, height))
          and (panel == ".tools" or not box.overlaps(tools))
          and (panel == ".settings" or not box.overlaps(settings))
        if not is_well_placed { misplaced.push("{panel} at {width} by {height}") }
      }
    }
  }

  expect misplaced == []
}

test "V, D, S, E and F choose their tools, Escape closes the notebook, and P and Q are switches" {
  set_time_limit(10m)
  tab = open_large_spring()
  for (key, tool) in [("d", "Dig"), ("v", "Vent"), ("s", "Stir"), ("e", "Seed"), ("f", "Follow")] {
    tab.press(key)
    wait(300ms)
    expect chosen_tool(tab) == tool
      and tab.count(css(".notebook")) == if key == "f" { 1 } else { 0 }
  }

  tab.press("escape")
  wait(300ms)
  expect tab.count(css(".notebook")) == 0 and chosen_tool(tab) == "Follow"
  for (key, button) in [("p", "Pause"), ("q", "Fast forward")] {
    for is_on in [true, false] {
      tab.press(key)
      expect is_switched_on(tab, button) == is_on
    }
  }
}
