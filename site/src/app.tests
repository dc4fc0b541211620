import test_tabs { BrowserTab, TestColor, css, open_blank_tab, open_tab, wait }

with test_tabs

// The window has the map's shape, at five pixels to a tile.
fn open_spring() -> BrowserTab {
  tab = open_blank_tab()
  tab.add_gpu()
  tab.resize(640, 420)
  tab.set_frame_rate(10)
  tab.visit("/")
  tab.set_gpu_drawing(false)
  tab
}

// A test's GPU is slow, so only the last two frames are drawn.
fn watch(tab: BrowserTab, time: Duration) {
  wait(time)
  tab.set_gpu_drawing(true)
  wait(200ms)
  tab.set_gpu_drawing(false)
}

fn color_of_tile(tab: BrowserTab, x: F64, y: F64) -> TestColor {
  tab.color_at(css("canvas"), x * 5.0, y * 5.0)
}

test "the hot water is blue, and the shore is pale" {
  tab = open_spring()
  watch(tab, 100ms)
  hot = color_of_tile(tab, 61.0, 41.0)
  expect hot.b > 100 and hot.b > hot.r + 50
  shore = color_of_tile(tab, 17.0, 41.0)
  expect shore.r > 120 and shore.r > shore.b
}

test "a browser with no GPU is told so" {
  tab = open_tab("/")
  wait(100ms)
  expect tab.is_visible("This page needs a browser that has WebGPU.")
}
