import test_tabs { BrowserTab, TestColor, becomes_true, css, open_blank_tab, open_tab, wait }

with test_tabs

// The window has the map's shape, at five pixels to a tile.
fn open_spring() -> BrowserTab {
  tab = open_blank_tab()
  tab.add_gpu()
  tab.resize(640, 420)
  tab.set_frame_rate(10)
  tab.visit("/")
  tab.set_gpu_drawing(false)
  tab
}

// A test's GPU is slow, so only the last two frames are drawn.
fn watch(tab: BrowserTab, time: Duration) {
  wait(time)
  tab.set_gpu_drawing(true)
  wait(200ms)
  tab.set_gpu_drawing(false)
}

fn color_of_tile(tab: BrowserTab, x: F64, y: F64) -> TestColor {
  tab.color_at(css("canvas"), x * 5.0, y * 5.0)
}

test "the hot water is blue, and the shore is pale" {
  set_time_limit(10m)
  tab = open_spring()
  watch(tab, 100ms)
  expect colors_around(tab, 60.0, 41.0).count(hot => hot.b > 100 and hot.b > hot.r + 50) >= 27
  shore = color_of_tile(tab, 17.0, 41.0)
  expect shore.r > 120 and shore.r > shore.b
}

test "a browser with no GPU is told so" {
  tab = open_tab("/")
  wait(100ms)
  expect tab.is_visible("This page needs a browser that has WebGPU.")
}

// The colors of a row of neighboring pixels, starting at a tile.
fn colors_along(tab: BrowserTab, x: F64, y: F64, count: Size) -> List<TestColor> {
  List.filled_by(count, index => color_of_tile(tab, x + F64(index) / 5.0, y))
}

// 49 pixels in a square three tiles wide. They're too far apart for one swimmer to cover many.
fn colors_around(tab: BrowserTab, x: F64, y: F64) -> List<TestColor> {
  List.filled_by(
    49,
    index => color_of_tile(tab, x + F64(index % 7 - 3) / 2.0, y + F64(index / 7 - 3) / 2.0),
  )
}

test "swimmers speckle the dark water" {
  set_time_limit(10m)
  tab = open_spring()
  watch(tab, 100ms)
  patch = colors_around(tab, 80.0, 50.0)
  expect patch.count(color => color.r > 110) >= 3 and patch.count(color => color.r < 50) >= 17
}

// Names a pixel by its hue, or gives "" if it's dark or dull.
fn hue_of(color: TestColor) -> Text {
  (r, g, b) = (F64(color.r), F64(color.g), F64(color.b))
  (most, least) = (max(r, max(g, b)), min(r, min(g, b)))
  if most < 95.0 or most - least < 45.0 { return "" }
  angle = (1.732 * (g - b)).atan2(2.0 * r - g - b) * 57.3
  match angle.to_int_clamped(-180, 180).floor_mod(360) {
    0..=12 | 350..=359 => "coral"
    20..=38 => "amber"
    44..=62 => "lemon"
    135..=168 => "jade"
    195..=212 => "azure"
    280..=305 => "violet"
    else => ""
  }
}

// The bands that a row of pixels crosses. A band has five pixels out of six, which is too wide for
// a swimmer.
fn bands_in(row: [TestColor]) -> List<Text> {
  hues = row.map(hue_of)
  var bands = List<Text>()
  for index in 0..hues.size - 5 {
    hue = hues[index]
    is_wide = hues[index..index + 6].count(other => other == hue) >= 5
    if hue != "" and is_wide and not bands.has(hue) { bands.push(hue) }
  }

  bands
}

test "mats paint six rings around the vent, and one around the trickle" {
  set_time_limit(10m)
  tab = open_spring()
  watch(tab, 30s)
  downward = List.filled_by(140, step => color_of_tile(tab, 55.0, 48.0 + F64(step) / 5.0))
  expect bands_in(downward) == ["azure", "jade", "lemon", "amber", "coral", "violet"]
  expect colors_along(tab, 106.0, 54.0, 20).count(frost => frost.g > 130 and frost.b > frost.r)
    >= 10
}

test "a vent glows orange, and a trickle splashes white" {
  set_time_limit(10m)
  tab = open_spring()
  watch(tab, 100ms)
  expect shows_vent(tab, 55.0, 41.0) and not shows_trickle(tab, 55.0, 41.0)
  expect shows_trickle(tab, 102.0, 54.0) and not shows_vent(tab, 102.0, 54.0)
}

fn shows_vent(tab: BrowserTab, x: F64, y: F64) -> Bool {
  colors_along(tab, x - 0.2, y, 2).all(color => color.r > 220 and color.r > color.b + 30)
}

fn shows_trickle(tab: BrowserTab, x: F64, y: F64) -> Bool {
  colors_along(tab, x - 0.2, y, 2).all(color => color.r > 200 and color.b > 230)
}

fn point_at_tile(tab: BrowserTab, x: F64, y: F64) { tab.point_at(css("canvas"), x * 5.0, y * 5.0) }

fn press_tile(tab: BrowserTab, x: F64, y: F64, time: Duration = 100ms) {
  point_at_tile(tab, x, y)
  tab.pointer_down()
  wait(time)
  tab.pointer_up()
}

test "each tool changes the picture where it's used, and the changes outlast the GPU" {
  set_time_limit(10m)
  tab = open_spring()
  press_tile(tab, 85.0, 50.0, time: 1s)
  tab.click("Trickle")
  press_tile(tab, 40.0, 50.0, time: 1s)
  tab.click("Dig")
  expect tab.texts(css(".hint")) == ["Drag across the shore to dig a bay, a channel or a new pool."]
  press_tile(tab, 12.0, 50.0)
  tab.click("Rock")
  press_tile(tab, 55.0, 41.0)
  tab.lose_gpu(missing_for: 1s)
  watch(tab, 3s)
  expect not shows_vent(tab, 55.0, 41.0)
  expect shows_vent(tab, 85.0, 50.0) and shows_trickle(tab, 40.0, 50.0)
  expect colors_along(tab, 11.0, 50.0, 9).count(dug => dug.g > dug.r + 10) >= 7
  expect colors_around(tab, 55.0, 41.0).all(rock => rock.r > rock.g > rock.b > 30)
}

test "a pinch zooms in, and leaves no vent behind" {
  set_time_limit(10m)
  tab = open_spring()
  wait(200ms)
  tab.finger_down(css("canvas"), 375.0, 205.0, finger: 1)
  wait(1s)
  tab.finger_down(css("canvas"), 425.0, 205.0, finger: 2)
  tab.finger_move(css("canvas"), 475.0, 205.0, finger: 2)
  tab.finger_up(finger: 1)
  tab.finger_up(finger: 2)
  watch(tab, 100ms)

  // The great vent was 20 tiles to the left of the still finger, and now looks twice as far.
  expect shows_vent(tab, 35.0, 41.0) and not shows_vent(tab, 75.0, 41.0)
}

// 3,600 pixels, this far apart, from a square in the middle of the window.
fn colors_in_middle(tab: BrowserTab, gap: Int) -> List<TestColor> {
  List.filled_by(60 * 60, index => {
    tab.color_at(
      css("canvas"),
      F64(320 + (index % 60 - 30) * gap),
      F64(210 + (index / 60 - 30) * gap),
    )
  })
}

fn is_close(color: TestColor, r: Int, g: Int, b: Int) -> Bool {
  (color.r - r).abs() + (color.g - g).abs() + (color.b - b).abs() < 12
}

fn is_bright_pigment(color: TestColor) -> Bool {
  hue_of(color) != ""
    and max(color.r, max(color.g, color.b)) > 210
    and min(color.r, min(color.g, color.b)) < 140
}

test "the view follows a cell, which is drawn large at the end of a gold and blue trail" {
  set_time_limit(10m)
  tab = open_spring()
  wait(200ms)

  // The water at the vent is evenly hot, so a cell there is sure to wander before it finds the
  // slope.
  tab.click("Follow")
  press_tile(tab, 55.0, 41.0)
  watch(tab, 12s)
  middle = colors_in_middle(tab, 4)
  expect middle.count(color => is_close(color, 255, 233, 163)) >= 4
  expect middle.count(color => is_close(color, 127, 156, 255)) >= 2

  // Every other cell is dimmed.
  expect colors_in_middle(tab, 1).count(color => is_bright_pigment(color)) >= 30
}

// A test's random numbers are always the same, and so is this journey.
test "the notebook tells a cell's story, from far away to its division" {
  set_time_limit(10m)
  tab = open_spring()
  tab.click("Follow")
  wait(2s)
  expect tab.texts(css(".notebook :is(h2, p, dt, dd)")).join(" | ")
    == "Violet cell 75 | No better than a moment ago, so it will soon tumble."
      + " | It likes 30 °C, and is in | 76.6 °C | Tumbles if improving | every 0.32 s"
      + " | Tumbles otherwise | every 0.46 s | Tumbles so far | 5 | Food | 12 crumbs"
  expect becomes_true(60s, () => tab.count(css(".division")) == 1)
  expect tab.texts(css(".notebook p")) == [
    "Home! It has settled into the mat.",
    "It divided 25 crumbs: 13 stayed, and 12 swam off with its sister.",
  ]
  expect tab.texts(css(".notebook dd"))
    == ["31.3 °C", "every 0.71 s", "every 0.26 s", "72", "13 crumbs"]

  // On the chart, it has come down from the heat to the top of its band.
  (line, band) = (tab.bounding_box(css(".chart polyline")), tab.bounding_box(css(".chart rect")))
  expect line.height > 30.0 and (line.y + line.height - band.y).abs() < 2.0

  tab.click("Another")
  wait(300ms)
  expect tab.count(css(".notebook")) == 1 and tab.count(css(".division")) == 0
  tab.click("Stop following")
  watch(tab, 6s)
  expect tab.count(css(".notebook")) == 0 and shows_vent(tab, 55.0, 41.0)
}

test "the legend lists the species, and counts their mats as they grow" {
  set_time_limit(10m)
  tab = open_spring()
  tab.resize(1280, 800)  // A narrow window leaves out the counts.
  wait(15s)
  expect tab.texts(css(".legend :is(.name, .favorite)")).join(" ")
    == "Azure 83 °C Jade 71 °C Lemon 60 °C Amber 50 °C Coral 40 °C Violet 30 °C Frost 12 °C"
  counts = tab.texts(css(".legend .count")).filter_map(text => text.replace(",", "").to_int())
  expect counts.size == 7 and counts.all(count => 100 < count < 3000)
  expect 25 < percent_comfortable(tab) < 70
}

fn percent_comfortable(tab: BrowserTab) -> Int {
  tab.texts(css(".legend strong"))[0].replace("%", "").to_int() else panic("it isn't a number")
}

test "the thermometer reads the water under the pointer, and nothing on land" {
  set_time_limit(10m)
  tab = open_spring()
  var readings = List<Text>()
  for (x, y) in [(55.0, 41.0), (102.0, 54.0), (55.0, 58.0), (120.0, 30.0)] {
    point_at_tile(tab, x, y)
    wait(400ms)
    readings += tab.texts(css(".thermometer"))
  }

  expect readings[..2] == ["96.0 °C", "4.0 °C"]
  expect readings.size == 3 and readings[2].ends_with("°C suits Lemon")
}

test "the world can be paused, hurried, robbed of its memory and started over" {
  set_time_limit(10m)
  tab = open_spring()
  tab.click("Fast forward")
  wait(8s)
  tab.click("Pause")
  wait(300ms)
  (legend, with_memory) = (tab.texts(css(".legend p")), percent_comfortable(tab))
  expect with_memory > 30
  tab.click("Memory")
  wait(2s)
  expect tab.texts(css(".legend p")) == legend
  tab.click("Pause")
  wait(8s)
  expect percent_comfortable(tab) < with_memory - 8
  tab.type("Spring", "Still pond")
  wait(500ms)
  expect percent_comfortable(tab) == 0
}

test "the keys choose tools, and open the guide" {
  tab = open_tab("/")
  tab.press("r")
  expect tab.texts(css(".tools [aria-pressed=true]")) == ["Rock"]
  tab.press("m")
  expect not tab.is_checked("Memory")
  expect tab.is_disabled("Zoom out")
  tab.press("+")
  expect not tab.is_disabled("Zoom out")
  tab.press("?")
  expect tab.is_visible("Things to try")
  tab.click("Back to the spring")
  expect not tab.is_visible("Things to try")
}

test "the controls fit a phone" {
  tab = open_tab("/")
  tab.resize(370, 700)
  box = tab.bounding_box(css(each(".tools", ".settings")))
  expect box.x >= 0.0 and box.x + box.width <= 370.0 and box.y + box.height <= 700.0
}
