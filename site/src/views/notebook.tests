// What the notebook says of the followed cell, and what its buttons Another and Divide do.
import test_tabs { BrowserTab, becomes_true, css, wait }
import ../hands { press_pixel, press_tile, seed_full }
import ../looking {
  colors_in_middle, fits_in, hue_of, is_asking, is_bright_pigment, is_gray, middle_of,
  open_grown_spring, open_spring, shows_vent, watch,
}

with test_tabs

fn food(tab: BrowserTab) -> Text { tab.texts(css(".notebook dd:last-child")).join("") }

fn swimmers(tab: BrowserTab) -> Int {
  tab.texts(css(".legend p"))[0].cut(' ').0.replace(",", "").to_int() else panic("it's no number")
}

// The view has closed in on a swimmer that has 12 crumbs.
fn paused_on_a_swimmer() -> BrowserTab {
  tab = open_grown_spring()
  tab.click("Follow")
  expect becomes_true(20s, () => food(tab) == "12 crumbs")
  wait(200ms)
  tab.click("Pause")
  wait(5s)
  tab
}

const no_memory = "It has no memory, so it can't tell better from worse."
const better = "Better than a moment ago, so it tends to run on."
const no_better = "No better than a moment ago, so it will soon tumble."

// The different things that the notebook says of its cell in the next four seconds.
fn feelings(tab: BrowserTab) -> List<Text> {
  var said = Set<Text>()
  for _ in 0..20 {
    wait(200ms)
    said.add(tab.texts(css(".feeling")).join(""))
  }

  said.keys().sorted()
}

// Whether there's a pale line about 29 pixels away, to the left, to the right and below.
fn is_ringed(tab: BrowserTab, x: Int, y: Int) -> Bool {
  [(-1, 0), (1, 0), (0, 1)].all(((across, down)) => {
    List
      .filled_by(
        16,
        step => tab.color_at(
          css("canvas"),
          F64(x + across * (21 + step)),
          F64(y + down * (21 + step)),
        ),
      )
      .any(color => is_gray(color) and color.b > 170)
  })
}

// Says of each large Jade cell near the middle whether it has a ring. Every other cell is dimmed.
fn large_cells(tab: BrowserTab) -> List<Bool> {
  var found = List<(Int, Int)>()
  for index, color in colors_in_middle(tab, 3) {
    (x, y) = (230 + index % 60 * 3, 120 + index / 60 * 3)
    is_new = found.all(other => (other.0 - x).abs() + (other.1 - y).abs() > 20)
    if is_bright_pigment(color) and hue_of(color) == "jade" and is_new { found.push((x, y)) }
  }

  found.map(((x, y)) => is_ringed(tab, x, y)).sorted()
}

// A test's random numbers are always the same, and so is this journey.
test "the notebook tells a cell's story, from far away to its division" {
  set_time_limit(10m)
  tab = open_spring()
  tab.click("Follow")
  wait(2s)
  expect tab.texts(css(".notebook :is(h2, p, dt, dd)")).join(" | ")
    == "Violet cell 75 | No better than a moment ago, so it will soon tumble."
      + " | It likes 30 °C, and is in | 76.6 °C | Tumbles if improving | every 0.32 s"
      + " | Tumbles otherwise | every 0.46 s | Tumbles so far | 5 | Food | 12 crumbs"
  expect tab.texts(css(".chart .across span")) == ["0.0 s", "10.0 s"]
  expect becomes_true(60s, () => tab.count(css(".division")) == 1)
  expect tab.texts(css(".notebook p")) == [
    "Home! It has settled into the mat.",
    "It divided 25 crumbs: 13 stayed, and 12 swam off with its sister.",
  ]
  expect tab.texts(css(".notebook dd"))
    == ["31.3 °C", "every 0.71 s", "every 0.26 s", "72", "13 crumbs"]

  // On the chart, it has come down from the heat to the top of its band.
  (line, band) = (tab.bounding_box(css(".chart polyline")), tab.bounding_box(css(".chart rect")))
  expect line.height > 30.0 and (line.y + line.height - band.y).abs() < 2.0

  // By the scale of degrees, that band is Violet's 27 to 33.
  scale =
    tab.texts(css(".chart .down span")).filter_map(text => text.strip_suffix(" °C")?.to_float())
  plot = tab.bounding_box(css(".chart svg"))
  expect scale.size == 2 and scale[0] > 78.0 and scale[1] == 25.0
  expect (scale[0] - (band.y - plot.y) / plot.height * (scale[0] - scale[1]) - 33.0).abs() < 0.2

  // It swam 72 runs, of 0.26 or 0.71 seconds on average.
  expect tab.texts(css(".chart .across span")) == ["0.0 s", "32.8 s"]

  tab.click("Another")
  wait(300ms)
  expect tab.count(css(".notebook")) == 1 and tab.count(css(".division")) == 0
  tab.click("Stop following")
  watch(tab, 6s)
  expect tab.count(css(".notebook")) == 0 and shows_vent(tab, 55.0, 41.0)
}

test "with Memory off, the notebook says that a cell has none, unless it's racing with one" {
  set_time_limit(10m)
  tab = open_spring()
  tab.click("Memory")
  tab.click("Follow")
  expect feelings(tab) == [no_memory]
  tab.click("Memory")
  expect feelings(tab) == [better, no_better]

  tab.click("Memory")
  tab.click("Race")
  wait(6s)
  press_tile(tab, 86.0, 45.0)
  tab.click("Follow")
  expect feelings(tab) == [better, no_better]
  expect tab.texts(css(".notebook .racing")) == ["With memory"] and not tab.is_checked("Memory")
}

test "in a pause, each of ten presses of Another brings the notebook a new cell" {
  set_time_limit(10m)
  tab = open_spring()
  wait(2s)
  tab.click("Pause")
  var names = Set<Text>()
  for button in ["Follow"] + List.filled(10, "Another") {
    tab.click(button)
    wait(300ms)
    names.add(tab.texts(css(".notebook h2"))[0])
    expect tab.texts(css(".feeling"))[0].contains("than a moment ago")
  }

  expect names.size == 11
}

test "Divide works in a pause, can be pressed again at once, and isn't shaping" {
  set_time_limit(10m)
  tab = paused_on_a_swimmer()
  unchanging = css(".notebook :is(h2, .feeling, dd:not(:last-child)), .legend li")
  (before, count) = (tab.texts(unchanging), swimmers(tab))
  tab.click("Divide")
  wait(300ms)
  expect tab.texts(unchanging) == before and swimmers(tab) == count + 1 and food(tab) == "6 crumbs"
  expect tab.texts(css(".division"))
    == ["It divided 12 crumbs: 6 stayed, and 6 swam off with its sister."]

  // The store goes to 3, 2 and 1. The last press comes before the button is disabled.
  for _ in 0..4 { tab.click("Divide") }
  wait(300ms)
  expect swimmers(tab) == count + 4 and food(tab) == "1 crumb" and tab.is_disabled("Divide")
  expect tab.texts(css(".division"))
    == ["It divided 2 crumbs: 1 stayed, and 1 swam off with its sister."]

  // The keys still work, though the button had the focus.
  tab.press("m")
  expect not tab.is_checked("Memory")
  tab.click("Start over")
  expect not is_asking(tab) and tab.count(css(".notebook")) == 0
}

// A test's random numbers are always the same, so these twins are Jade, and don't swim side by
// side.
test "the sister is drawn large, with no ring, for five seconds that a pause doesn't use up" {
  set_time_limit(10m)
  tab = paused_on_a_swimmer()
  tab.click("Divide")
  wait(10s)
  tab.click("Pause")
  watch(tab, 1800ms)
  expect large_cells(tab) == [false, true]
  watch(tab, 3800ms)
  expect large_cells(tab) == [true]
}

test "Divide is disabled while the cell is under rock, and after it has died" {
  set_time_limit(10m)
  tab = paused_on_a_swimmer()
  for tool in ["Rock", "Dig", "Rock"] {
    tab.click(tool)
    press_pixel(tab, 320.0, 210.0)  // The followed cell is in the middle.
    wait(300ms)
    expect tab.is_disabled("Divide") == (tool == "Rock")
  }

  tab.click("Pause")
  expect becomes_true(8s, () => tab.is_visible("It has run out of food, and died."))
  expect tab.is_disabled("Divide")
}

test "in a pool that has been seeded full, Divide is disabled, and the notebook says why" {
  set_time_limit(10m)
  crowded = "The pool is too crowded for it to divide."
  tab = open_spring()
  seed_full(tab)
  tab.click("Follow")
  wait(300ms)
  expect swimmers(tab) == 32_000 and tab.is_disabled("Divide") and tab.is_visible(crowded)

  // Rock starves enough cells to make room.
  tab.click("Rock")
  press_pixel(tab, 320.0, 210.0)
  wait(300ms)
  tab.click("Pause")
  expect becomes_true(10s, () => not tab.is_visible(crowded))
}

test "the notebook's buttons need no scrolling, in a large window or a small one" {
  set_time_limit(10m)
  tab = paused_on_a_swimmer()
  for (width, height, left) in [(1280, 720, 6), (390, 760, 3), (320, 500, 2), (568, 320, 1)] {
    tab.resize(width, height)
    notebook = tab.bounding_box(css(".notebook"))
    places = tab.bounding_boxes(css(".notebook header button"))
    expect places.size == 3 and not tab.overflows_horizontally(css(".notebook"))
    for box in places {
      expect fits_in(box, width, height) and box.width >= 24.0 and box.height >= 24.0
      expect notebook.y <= box.y and box.y + box.height <= notebook.y + notebook.height
    }

    for box in tab.bounding_boxes(css(".tools, .settings")) + [middle_of(width, height)] {
      expect fits_in(box, width, height) and not box.overlaps(notebook)
    }

    // The button stays under the finger, for the next press.
    tab.tap("Divide")
    wait(300ms)
    expect food(tab) == left.with_noun("crumb", "crumbs")
    expect tab.bounding_boxes(css(".notebook header button")) == places
  }
}
