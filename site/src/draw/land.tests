// The picture shows land just where a cell can't swim.
import test_tabs { BrowserTab, TestColor, css, wait }
import ../hands { point_at_pixel, press_pixel }
import ../looking { hint, open_spring, watch }
import ../rules/basin { Basin }
import ../rules/map { Place, place }
import ../rules/springs { Spring }
import ../rules/tools { Tool }

with test_tabs

// Land is a warm gray, pale or dark. The water is greener, and a mat has a much stronger color.
fn looks_like_land(color: TestColor) -> Bool {
  color.r > color.g > color.b and color.b * 2 > color.r
}

// How many rows of pixels have no land where the wall was built.
fn gap_in_wall(tab: BrowserTab) -> Int {
  List
    .filled_by(600, row => F64(155 + row))
    .count(
      y => [815.0, 814.0, 816.0].all(x => not looks_like_land(tab.color_at(css("canvas"), x, y)))
    )
}

test "a wall that's dug thin shows unbroken among the mats, until it's dug through" {
  set_time_limit(10m)
  tab = open_spring()
  tab.resize(1280, 840)
  wait(20s)
  tab.click("Rock")
  point_at_pixel(tab, 820.0, 150.0)
  tab.pointer_down()
  point_at_pixel(tab, 820.0, 760.0)
  tab.pointer_up()
  tab.click("Dig")
  press_pixel(tab, 755.0, 450.0)
  press_pixel(tab, 872.0, 450.0)
  tab.click("Race")
  press_pixel(tab, 815.0, 455.0)
  watch(tab, 10s)
  expect gap_in_wall(tab) == 0 and hint(tab) == "Start a race in the water."

  tab.click("Dig")
  press_pixel(tab, 862.0, 450.0)
  tab.click("Vent")
  point_at_pixel(tab, 815.0, 455.0)
  watch(tab, 1s)

  // The real gap is 58 pixels, and a swimmer may overlap its ends.
  expect 55 <= gap_in_wall(tab) <= 61 and tab.count(css(".thermometer")) == 1
}

// These places are in pixels, five to a tile.
fn dug(take shape: Basin, at: Place) -> Basin {
  var after = shape
  after.dig(at / 5.0, Tool.dig.reach)
  after
}

// Whether any of 21 by 21 spots is land, in a square of this side.
fn has_land(shape: Basin, middle: Place, side: F64) -> Bool {
  List
    .filled_by(21 * 21, spot => place(F64(spot % 21), F64(spot / 21)) / 20.0 - 0.5)
    .any(offset => not shape.is_water((middle + offset * side) / 5.0))
}

// The first of the taps that come in along this line to break through to the hole.
fn breakthrough(shape: Basin, hole: Place, outward: Place) -> Place {
  for distance in reverse 30..80 {
    tap = hole + outward * F64(distance)
    after = dug(shape, tap)
    line = List.filled_by(400, step => hole.mix(tap, F64(step) / 400.0))
    if line.all(at => after.is_water(at / 5.0)) { return tap }
  }

  panic("it never broke through")
}

// In a square of 17 pixels, those with land in them that don't show it, and those that show land
// though there's none within two pixels.
fn misdrawn(tab: BrowserTab, shape: Basin, middle: Place) -> (Int, Int) {
  var hidden = 0, invented = 0
  for index in 0..17 * 17 {
    pixel =
      middle.map(along => along.floor() + 0.5) + place(F64(index % 17 - 8), F64(index / 17 - 8))
    if looks_like_land(tab.color_at(css("canvas"), pixel.x, pixel.y)) {
      if not has_land(shape, pixel, 5.0) { invented += 1 }
    } else if has_land(shape, pixel, 0.9) {
      hidden += 1
    }
  }

  (hidden, invented)
}

// Holes that are dug in dry land during a pause have no swimmers to get in the way.
test "the picture has the real shore, as walls that run three ways are dug away pixel by pixel" {
  set_time_limit(10m)
  tab = open_spring()
  wait(200ms)
  tab.click("Pause")
  tab.click("Dig")
  hole = place(520.0, 120.0)
  press_pixel(tab, hole.x, hole.y)
  var shape = dug(Spring.great.pool().basin, hole), faults = List<Text>()
  ways = [place(1.0, 0.0), place(-1.0, -1.0), place(0.0, 1.0)]
  last_taps = ways.map(outward => breakthrough(shape, hole, outward))
  for left in [5, 2, 1, 0, -1] {
    for way, outward in ways {
      tap = last_taps[way] + outward * F64(left)
      press_pixel(tab, tap.x, tap.y)
      shape = dug(shape, tap)
    }

    // A wide vent's throat is dark, and reaches over the eastern wall.
    if left == 1 {
      tab.click("Vent")
      press_pixel(tab, hole.x + 18.0, hole.y, time: 3s)
      tab.click("Dig")
      point_at_pixel(tab, hole.x, hole.y)
    }

    watch(tab, 100ms)
    for tap in last_taps {
      (hidden, invented) = misdrawn(tab, shape, hole.mix(tap, 0.5))
      if hidden + invented > 0 {
        faults.push("{left} to go: {hidden} hidden, {invented} invented")
      }
    }
  }

  expect faults == []
}
