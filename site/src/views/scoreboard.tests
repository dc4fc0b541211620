// The race, as the viewer sees it.
import test_tabs { BrowserTab, TestColor, becomes_true, css, open_tab, role, wait }
import ../hands { choose_racers, point_at_tile, press_tile, seed_full, slide, touch }
import ../looking {
  chosen_tool, colors_in_square, fits_in, hint, is_asking, is_close, open_grown_spring, open_spring,
  square_around, watch,
}

with test_tabs

test "C chooses Race and opens its panel, which stays until it's closed" {
  tab = open_tab("/")
  expect tab.count(css(".race")) == 0
  tab.press("c")
  expect chosen_tool(tab) == "Race"
  expect tab.texts(css(".racers")) == ["Lemon"]
  choose_racers(tab, "Azure")
  tab.press("r")
  expect chosen_tool(tab) == "Rock"
  expect tab.texts(css(".racers")) == ["Azure"]
  tab.click("Close the race")
  expect tab.count(css(".race")) == 0
}

test "the hint says why a tap was refused, and names the chosen species" {
  set_time_limit(10m)
  tab = open_spring()
  tab.click("Race")
  usual = hint(tab)
  press_tile(tab, 120.0, 30.0)
  wait(200ms)
  expect hint(tab) == "Start a race in the water."
  press_tile(tab, 70.0, 41.0)
  wait(200ms)
  expect hint(tab) == "Lemon is already comfortable here. Start farther away."
  choose_racers(tab, "Coral")
  wait(200ms)
  expect usual.starts_with("Tap the water") and hint(tab) == usual
  press_tile(tab, 80.0, 41.0)
  wait(200ms)
  expect hint(tab) == "Coral is already comfortable here. Start farther away."
  tab.click("Dig")
  expect hint(tab).starts_with("Drag across the shore")
}

fn clock(tab: BrowserTab) -> Text { tab.texts(role(:timer)).join("") }

fn rows(tab: BrowserTab, table: Str) -> List<Text> {
  cells = tab.texts(css("{table} td"))
  width = tab.count(css("{table} th"))
  List.filled_by(cells.size / max(width, 1), row => cells[row * width..][..width].join(" | "))
}

const starting_line: List<Text> = [
  "With memory | 0 | 100 | 0 | –",
  "Without memory | 0 | 100 | 0 | –",
]

test "the panel keeps the score of a race, from a paused start to the list" {
  set_time_limit(10m)
  tab = open_grown_spring()
  tab.click("Pause")
  tab.click("Race")
  press_tile(tab, 80.0, 41.0)
  wait(1s)
  expect tab.texts(css(".standings th")) == ["Team", "Home", "Out", "Starved", "50th home"]
  expect rows(tab, ".standings") == starting_line and clock(tab) == "0.0 s"
  started = "Lemon from {tab.texts(css(".thermometer"))[0].cut_text(" suits").0}"
  expect tab.texts(css(".race .heading > span"))[0] == started and rows(tab, ".results") == []

  tab.click("Pause")
  tab.click("Fast forward")
  wait(5s)
  expect clock(tab).starts_with("14.") or clock(tab).starts_with("15.")
  expect becomes_true(16s, () => clock(tab) == "Finished at 60.0 s")
  figures = tab.texts(css(".standings td"))
  numbers = figures.map(text => text.replace(" s", "").to_float() else -1.0)
  expect numbers[1] >= 90.0 and 7.0 <= numbers[4] <= 18.0
  expect 10.0 <= numbers[6] <= 45.0 and figures[9] == "–"
  expect numbers[1..4].sum() == 100.0 and numbers[6..9].sum() == 100.0

  // Each line starts at the chart's bottom left, and climbs to its team's Home at the right edge.
  expect tab.texts(css(".progress .down span")) == ["100", "Home", "0"]
  expect tab.texts(css(".progress .across span")) == ["0 s", "30 s", "60 s"]
  plot = tab.bounding_box(css(".progress svg"))
  for (team, home) in [("with_memory", numbers[1]), ("without_memory", numbers[6])] {
    line = tab.bounding_box(css(".progress .{team}"))
    expect (line.width - plot.width).abs() < 2.5
    expect (plot.y + plot.height * (1.0 - home / 100.0) - line.y).abs() < 1.5
  }

  wait(4s)
  expect tab.texts(css(".standings td")) == figures and clock(tab) == "Finished at 60.0 s"
  expect rows(tab, ".results") == ["{started} | {figures[1]} | {figures[6]}"]
}

fn race_under_rock(tab: BrowserTab, x: F64, y: F64) {
  tab.click("Pause")
  tab.click("Race")
  press_tile(tab, x, y)
  tab.click("Rock")
  press_tile(tab, x, y)
  tab.click("Pause")
  wait(7s)
}

test "closing the panel calls off a race but keeps the list, and starting over clears it" {
  set_time_limit(10m)
  tab = open_spring()
  race_under_rock(tab, 80.0, 41.0)
  expect clock(tab).starts_with("Finished at 6.")
  expect rows(tab, ".standings")
    == ["With memory | 0 | 0 | 100 | –", "Without memory | 0 | 0 | 100 | –"]
  choose_racers(tab, "Azure")
  race_under_rock(tab, 90.0, 50.0)
  listed = rows(tab, ".results")
  expect listed.map(row => row.cut(' ').0) == ["Azure", "Lemon"]

  // A tap brings the panel back, with a new race.
  tab.click("Race")
  for _ in 0..2 {
    tab.click("Close the race")
    wait(300ms)
    expect tab.count(css(".race")) == 0
    press_tile(tab, 70.0, 55.0)
    wait(300ms)
    expect rows(tab, ".standings") == starting_line and rows(tab, ".results") == listed
  }

  tab.click("Close the race")
  tab.click("Race")
  wait(300ms)
  expect rows(tab, ".standings") == [] and rows(tab, ".results") == listed

  press_tile(tab, 70.0, 55.0)
  tab.click("Start over")
  tab.click("Throw it away")
  wait(300ms)
  expect tab.count(css(".race")) == 1 and tab.count(css(".race table")) == 0
}

test "a drag and a pinch start no race, and a finger's tap does" {
  set_time_limit(10m)
  tab = open_spring()
  tab.click("Pause")
  tab.click("Race")
  point_at_tile(tab, 80.0, 41.0)
  tab.pointer_down()
  point_at_tile(tab, 86.0, 41.0)
  tab.pointer_up()
  for delay in [100ms, 1s] {
    touch(tab, 400.0, 205.0)
    wait(delay)
    touch(tab, 450.0, 205.0, finger: 2)
    tab.finger_up(finger: 2)
    tab.finger_up(finger: 1)
  }

  wait(500ms)
  expect rows(tab, ".standings") == []
  touch(tab, 400.0, 205.0)
  slide(tab, 404.0, 205.0)
  tab.finger_up()
  wait(300ms)
  expect rows(tab, ".standings") == starting_line
}

fn is_white(color: TestColor) -> Bool { is_close(color, 255, 255, 255) }

fn is_pink(color: TestColor) -> Bool { color.r > 190 and color.r > color.b > color.g + 60 }

// How many pixels of the eastern bay, where there's no mat, are lit by a swimmer.
fn speckles(tab: BrowserTab) -> Int {
  colors_in_square(tab, 450.0, 290.0, 30).count(color => color.r > 130)
}

test "the racers and their flag stand out while the race runs, and the other swimmers dim" {
  set_time_limit(10m)
  tab = open_spring()
  tab.click("Race")
  watch(tab, 3s)
  before = speckles(tab)
  press_tile(tab, 80.0, 41.0)
  watch(tab, 3s)
  tab.click("Pause")
  crowd = colors_in_square(tab, 400.0, 205.0, 40)
  expect crowd.count(is_white) > 40 and crowd.count(is_pink) > 40
  expect before > 30 and speckles(tab) < before / 4

  // The flag's cloth is all one green, and has a dark edge.
  expect colors_in_square(tab, 409.0, 171.0, 10).all(color => is_close(color, 125, 255, 60))
  expect colors_in_square(tab, 409.0, 171.0, 14).count(color => color.g < 110) >= 28

  tab.click("Close the race")
  watch(tab, 100ms)
  expect colors_in_square(tab, 400.0, 190.0, 60).count(color => is_white(color) or is_pink(color))
    < 5
  expect speckles(tab) > before / 2
}

test "the notebook names each team in turn, while the race goes on behind it" {
  set_time_limit(10m)
  tab = open_grown_spring()
  tab.click("Race")
  press_tile(tab, 80.0, 41.0)
  wait(2s)
  tab.click("Follow")
  wait(300ms)
  expect tab.texts(css(".notebook .racing")) == ["With memory"]
  expect tab.texts(css(".feeling"))[0].contains("than a moment ago")
  tab.click("Another")
  wait(2s)
  expect tab.texts(css(".notebook :is(.racing, .feeling)"))
    == ["Without memory", "It has no memory, so it can't tell better from worse."]
  expect tab.texts(css(".notebook .improving + dd")) == ["not yet"] and tab.is_checked("Memory")
  tab.click("Stop following")
  wait(5s)
  expect clock(tab).starts_with("9.") and rows(tab, ".standings") != starting_line

  // Choosing Race closes the notebook too.
  tab.click("Follow")
  wait(300ms)
  expect tab.count(css(".notebook")) == 1
  tab.click("Pause")
  tab.click("Race")
  wait(6s)
  expect tab.count(css(".notebook")) == 0
  press_tile(tab, 90.0, 50.0)
  wait(300ms)
  expect clock(tab) == "0.0 s" and rows(tab, ".standings") == starting_line
  expect rows(tab, ".results") == []
  tab.click("Start over")
  expect not is_asking(tab) and tab.count(css(".race table")) == 0
}

// Where a tile is in a window of this size, with the whole pool in view.
fn on_screen(x: F64, y: F64, width: Int, height: Int) -> (F64, F64) {
  scale = min(F64(width) / 112.0, F64(height) / 84.0)
  (F64(width) / 2.0 + (x - 64.0) * scale, F64(height) / 2.0 + (y - 42.0) * scale)
}

test "a race can be started and watched in a large window or a small one" {
  set_time_limit(10m)
  (width, height) = each((1280, 720), (390, 760), (320, 500), (568, 320))
  tab = open_spring()
  tab.resize(width, height)
  tab.tap("Race")
  choose_racers(tab, "Jade")
  wait(200ms)
  (x, y) = on_screen(80.0, 41.0, width, height)
  touch(tab, x, y)
  tab.finger_up()
  watch(tab, 5s)
  expect tab.texts(css(".race .heading"))[0].starts_with("Jade from")
  expect not tab.bounding_box(css(".race")).overlaps(square_around(x, y, 40.0))
  crowd = colors_in_square(tab, x - 6.0, y, 28)
  expect crowd.count(is_white) > 15 and crowd.count(is_pink) > 15
}

test "in any window, all of the panel can be read, and it keeps off the controls and some water" {
  set_time_limit(10m)
  tab = open_spring()

  // The panel is at its tallest with three results.
  for y in [41.0, 49.0, 57.0] { race_under_rock(tab, 80.0, y) }
  tab.click("Pause")
  tab.click("Race")
  press_tile(tab, 90.0, 50.0)
  wait(300ms)
  expect rows(tab, ".results").size == 3 and rows(tab, ".standings") == starting_line
  var misplaced = List<Text>()
  for width in [320, 390, 568, 667, 760, 761, 844, 1001, 1061, 1280] {
    for height in [320, 390, 500, 501, 711, 760, 801] {
      if width < 568 and height < 500 { continue }
      tab.resize(width, height)
      (panel, tools) = (tab.bounding_box(css(".race")), tab.bounding_box(css(".tools")))
      (x, y) = on_screen(80.0, 41.0, width, height)
      others = tab.bounding_boxes(css(".tools, .settings, .hint, .legend"))
      tab.scroll_by(css(".race"), 0.0, 1000.0)
      last_row = tab.bounding_box(css(".results tbody tr:last-child"))
      faults = [
        ("fit", not fits_in(panel, width, height) or not fits_in(tools, width, height)),
        ("cover", others.any(other => other.overlaps(panel))),
        ("water", (others + [panel]).any(box => box.overlaps(square_around(x, y, 20.0)))),
        (
          "zoom",
          width > 760 and tab.bounding_boxes(css(".zoom button")).any(box => box.overlaps(tools)),
        ),
        ("scroll", last_row.y + last_row.height > panel.y + panel.height),
        (
          "width",
          [".race", ".standings", ".results", ".tools"].any(
            part => tab.overflows_horizontally(css(part))
          ),
        ),
      ]
      for (fault, is_found) in faults {
        if is_found { misplaced.push("{fault} at {width} by {height}") }
      }
    }
  }

  expect misplaced == []
}

test "How it works explains the race, and lists its key" {
  tab = open_tab("/")
  tab.click("How it works")
  expect tab.is_visible("Does memory matter? Hold a race")
  expect tab.texts(css(".guide .team")) == ["With memory", "Without memory"]
  expect tab.has_text(css(".guide .shortcuts"), "Race")
}

test "a pool that has been seeded full is too crowded for a race" {
  set_time_limit(10m)
  tab = open_spring()
  seed_full(tab)
  tab.click("Race")
  wait(300ms)
  full = tab.texts(css(".legend p"))
  press_tile(tab, 80.0, 41.0)
  wait(300ms)
  expect hint(tab) == "The pool is too crowded for a race." and rows(tab, ".standings") == []
  expect tab.texts(css(".legend p")) == full
}
