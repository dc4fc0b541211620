// How the view follows a cell, and comes back.
import test_tabs { BrowserTab, css, wait }
import ./hands { point_at_tile, press_pixel, press_tile }
import ./looking { open_large_spring, open_spring, reading_at_pixel }

with test_tabs

test "a press that only ends on the pool doesn't zoom in to follow anything" {
  set_time_limit(10m)
  tab = open_spring()
  tab.resize(800, 525)  // A narrow window has no zoom buttons.
  tab.click("Follow")
  tab.press("escape")
  tab.point_at(css(".tools"), 3.0, 30.0)
  tab.pointer_down()
  point_at_tile(tab, 55.0, 41.0)
  tab.pointer_up()
  wait(1s)
  expect tab.is_disabled("Zoom out")
  press_tile(tab, 55.0, 41.0)
  wait(1s)
  expect tab.count(css(".notebook")) == 1 and not tab.is_disabled("Zoom out")
}

// In a pause the water doesn't change, so these readings change only if the view does.
fn water_in_view(tab: BrowserTab) -> List<Text?> {
  [(520.0, 420.0), (760.0, 420.0), (640.0, 300.0), (640.0, 540.0)].map(
    ((x, y)) => reading_at_pixel(tab, x, y)
  )
}

test "choosing Race brings back the whole pool, unless the viewer has moved the view" {
  set_time_limit(10m)
  tab = open_large_spring()
  tab.click("Pause")
  whole_pool = water_in_view(tab)
  tab.click("Follow")
  wait(6s)
  press_pixel(tab, 640.0, 420.0)
  wait(6s)
  (cell, centered) = (tab.texts(css(".notebook h2")), water_in_view(tab))
  tab.press("right")
  moved = water_in_view(tab)
  wait(6s)
  expect moved != centered and water_in_view(tab) == moved
  expect cell.size == 1 and tab.texts(css(".notebook h2")) == cell

  tab.click("Race")
  wait(6s)
  expect tab.count(css(".notebook")) == 0
  expect water_in_view(tab) == moved and not tab.is_disabled("Zoom out")

  tab.click("Follow")
  wait(6s)
  tab.click("Race")
  wait(8s)
  expect water_in_view(tab) == whole_pool and tab.is_disabled("Zoom out")
}
