import test_tabs { BrowserTab, TestColor, css, open_blank_tab, open_tab, wait }

with test_tabs

// The window has the map's shape, at five pixels to a tile.
fn open_spring() -> BrowserTab {
  tab = open_blank_tab()
  tab.add_gpu()
  tab.resize(640, 420)
  tab.set_frame_rate(10)
  tab.visit("/")
  tab.set_gpu_drawing(false)
  tab
}

// A test's GPU is slow, so only the last two frames are drawn.
fn watch(tab: BrowserTab, time: Duration) {
  wait(time)
  tab.set_gpu_drawing(true)
  wait(200ms)
  tab.set_gpu_drawing(false)
}

fn color_of_tile(tab: BrowserTab, x: F64, y: F64) -> TestColor {
  tab.color_at(css("canvas"), x * 5.0, y * 5.0)
}

test "the hot water is blue, and the shore is pale" {
  set_time_limit(180s)
  tab = open_spring()
  watch(tab, 100ms)
  expect colors_along(tab, 60.0, 41.0, 9).count(hot => hot.b > 100 and hot.b > hot.r + 50) >= 5
  shore = color_of_tile(tab, 17.0, 41.0)
  expect shore.r > 120 and shore.r > shore.b
}

test "a browser with no GPU is told so" {
  tab = open_tab("/")
  wait(100ms)
  expect tab.is_visible("This page needs a browser that has WebGPU.")
}

// The colors of a row of neighboring pixels, starting at a tile.
fn colors_along(tab: BrowserTab, x: F64, y: F64, count: Size) -> List<TestColor> {
  List.filled_by(count, index => color_of_tile(tab, x + F64(index) / 5.0, y))
}

test "swimmers speckle the dark water" {
  set_time_limit(180s)
  tab = open_spring()
  watch(tab, 100ms)
  row = colors_along(tab, 76.0, 50.0, 30)
  expect row.count(color => color.r > 110) >= 2 and row.count(color => color.r < 50) >= 10
}
