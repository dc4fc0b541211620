// Helpers that open the page in a tab with a GPU, and look at what it shows.
import test_tabs { BoundingBox, BrowserTab, TestColor, css, open_blank_tab, wait }
import ./hands { point_at_pixel }

// The window has the map's shape, at five pixels to a tile.
pub fn open_spring() -> BrowserTab {
  tab = open_blank_tab()
  tab.add_gpu()
  tab.resize(640, 420)
  tab.set_frame_rate(10)
  tab.visit("/")
  tab.set_gpu_drawing(false)
  tab
}

// The window is 1280 by 840, at ten pixels to a tile, so only the helpers for pixels suit it.
pub fn open_large_spring() -> BrowserTab {
  tab = open_spring()
  tab.resize(1280, 840)
  wait(200ms)
  tab
}

// The spring has run for 30 seconds.
pub fn open_grown_spring() -> BrowserTab {
  tab = open_spring()
  tab.click("Fast forward")
  wait(10s)
  tab.click("Fast forward")
  tab
}

// A test's GPU is slow, so only the last two frames are drawn.
pub fn watch(tab: BrowserTab, time: Duration) {
  wait(time)
  tab.set_gpu_drawing(true)
  wait(200ms)
  tab.set_gpu_drawing(false)
}

pub fn chosen_spring(tab: BrowserTab) -> Text { tab.texts(css(".springs")).join("") }

pub fn chosen_tool(tab: BrowserTab) -> Text {
  tab.texts(css(".tools [aria-pressed=true]")).join("")
}

pub fn is_switched_on(tab: BrowserTab, button: Str) -> Bool {
  tab.attribute(button, "aria-pressed") == "true"
}

pub fn hint(tab: BrowserTab) -> Text { tab.texts(css(".hint")).join("") }

pub fn is_asking(tab: BrowserTab) -> Bool {
  wait(300ms)
  tab.is_visible("Throw away your pool?")
}

pub fn color_of_tile(tab: BrowserTab, x: F64, y: F64) -> TestColor {
  tab.color_at(css("canvas"), x * 5.0, y * 5.0)
}

// The colors of a row of neighboring pixels, starting at a tile.
pub fn colors_along(tab: BrowserTab, x: F64, y: F64, count: Size) -> List<TestColor> {
  List.filled_by(count, index => color_of_tile(tab, x + F64(index) / 5.0, y))
}

// 49 pixels in a square three tiles wide. They're too far apart for one swimmer to cover many.
pub fn colors_around(tab: BrowserTab, x: F64, y: F64) -> List<TestColor> {
  List.filled_by(
    49,
    index => color_of_tile(tab, x + F64(index % 7 - 3) / 2.0, y + F64(index / 7 - 3) / 2.0),
  )
}

// Names a pixel by its hue, or gives "" if it's dark or dull.
pub fn hue_of(color: TestColor) -> Text {
  (r, g, b) = (F64(color.r), F64(color.g), F64(color.b))
  (most, least) = (max(r, max(g, b)), min(r, min(g, b)))
  if most < 95.0 or most - least < 45.0 { return "" }
  angle = (1.732 * (g - b)).atan2(2.0 * r - g - b) * 57.3
  match angle.to_int_clamped(-180, 180).floor_mod(360) {
    0..=12 | 350..=359 => "coral"
    20..=38 => "amber"
    44..=62 => "lemon"
    135..=168 => "jade"
    195..=212 => "azure"
    280..=305 => "violet"
    else => ""
  }
}

// The bands that a row of pixels crosses. A band has five pixels out of six, which is too wide for
// a swimmer.
pub fn bands_in(row: [TestColor]) -> List<Text> {
  hues = row.map(hue_of)
  var bands = List<Text>()
  for index in 0..hues.size - 5 {
    hue = hues[index]
    is_wide = hues[index..index + 6].count(other => other == hue) >= 5
    if hue != "" and is_wide and not bands.has(hue) { bands.push(hue) }
  }

  bands
}

pub fn shows_vent(tab: BrowserTab, x: F64, y: F64) -> Bool {
  colors_along(tab, x - 0.2, y, 2).all(color => color.r > 220 and color.r > color.b + 30)
}

pub fn shows_trickle(tab: BrowserTab, x: F64, y: F64) -> Bool {
  colors_along(tab, x - 0.2, y, 2).all(color => color.r > 200 and color.b > 230)
}

// What the thermometer says over a pixel. It's none on land.
pub fn reading_at_pixel(tab: BrowserTab, x: F64, y: F64) -> Text? {
  point_at_pixel(tab, x, y)
  wait(400ms)
  tab.texts(css(".thermometer")).first()
}

// The same, over a tile.
pub fn reading_at(tab: BrowserTab, x: F64, y: F64) -> Text? {
  reading_at_pixel(tab, x * 5.0, y * 5.0)
}

// 3,600 pixels, this far apart, from a square in the middle of the window.
pub fn colors_in_middle(tab: BrowserTab, gap: Int) -> List<TestColor> {
  List.filled_by(60 * 60, index => {
    tab.color_at(
      css("canvas"),
      F64(320 + (index % 60 - 30) * gap),
      F64(210 + (index / 60 - 30) * gap),
    )
  })
}

// Every pixel of a square, whose middle and side are in pixels.
pub fn colors_in_square(tab: BrowserTab, x: F64, y: F64, side: Size) -> List<TestColor> {
  List.filled_by(side * side, index => {
    tab.color_at(css("canvas"), x + F64(index % side - side / 2), y + F64(index / side - side / 2))
  })
}

pub fn is_close(color: TestColor, r: Int, g: Int, b: Int) -> Bool {
  (color.r - r).abs() + (color.g - g).abs() + (color.b - b).abs() < 12
}

pub fn is_bright_pigment(color: TestColor) -> Bool {
  hue_of(color) != ""
    and max(color.r, max(color.g, color.b)) > 210
    and min(color.r, min(color.g, color.b)) < 140
}

pub fn percent_comfortable(tab: BrowserTab) -> Int {
  tab.texts(css(".legend strong"))[0].replace("%", "").to_int() else panic("it isn't a number")
}

pub fn is_gray(color: TestColor) -> Bool {
  (color.r - color.g).abs() < 30 and (color.g - color.b).abs() < 30
}

// Where a followed cell and its ring are drawn, in a window of this size.
pub fn middle_of(width: Int, height: Int) -> BoundingBox {
  BoundingBox { x: F64(width / 2 - 20), y: F64(height / 2 - 20), width: 40.0, height: 40.0 }
}

pub fn square_around(x: F64, y: F64, side: F64) -> BoundingBox {
  BoundingBox { x: x - side / 2.0, y: y - side / 2.0, width: side, height: side }
}

pub fn fits_in(box: BoundingBox, width: Int, height: Int) -> Bool {
  box.x >= 0.0
    and box.y >= 0.0
    and box.x + box.width <= F64(width)
    and box.y + box.height <= F64(height)
}
