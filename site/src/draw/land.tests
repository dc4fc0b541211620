// The picture shows land just where a cell can't swim.
import test_tabs { BrowserTab, TestColor, css, wait }
import ../looking { hint, open_spring, watch }

with test_tabs

// Sinter is a warm gray. The water is greener, and a mat has a much stronger color.
fn looks_like_land(color: TestColor) -> Bool {
  color.r > color.g > color.b and color.b * 2 > color.r and color.r > 90
}

fn tap_pixel(tab: BrowserTab, x: F64, y: F64) {
  tab.point_at(css("canvas"), x, y)
  tab.pointer_down()
  tab.pointer_up()
}

// How many rows of pixels have no land where the wall was built.
fn gap_in_wall(tab: BrowserTab) -> Int {
  List
    .filled_by(600, row => F64(155 + row))
    .count(
      y => [815.0, 814.0, 816.0].all(x => not looks_like_land(tab.color_at(css("canvas"), x, y)))
    )
}

test "a wall that's dug thin shows unbroken among the mats, until it's dug through" {
  set_time_limit(10m)
  tab = open_spring()
  tab.resize(1280, 840)
  wait(20s)
  tab.click("Rock")
  tab.point_at(css("canvas"), 820.0, 150.0)
  tab.pointer_down()
  tab.point_at(css("canvas"), 820.0, 760.0)
  tab.pointer_up()
  tab.click("Dig")
  tap_pixel(tab, 755.0, 450.0)
  tap_pixel(tab, 872.0, 450.0)
  tab.click("Race")
  tap_pixel(tab, 815.0, 455.0)
  watch(tab, 10s)
  expect gap_in_wall(tab) == 0 and hint(tab) == "Start a race in the water."

  tab.click("Dig")
  tap_pixel(tab, 862.0, 450.0)
  tab.click("Vent")
  tab.point_at(css("canvas"), 815.0, 455.0)
  watch(tab, 1s)
  expect 35 < gap_in_wall(tab) < 50 and tab.count(css(".thermometer")) == 1
}
