// The page as a whole: how its panels fit a window, and a browser that has no GPU.
import test_tabs { becomes_true, css, open_tab, wait }
import ./looking { fits_in, middle_of, open_spring }

with test_tabs

test "a browser with no GPU is told so" {
  tab = open_tab("/")
  wait(100ms)
  expect tab.is_visible("This page needs a browser that has WebGPU.")
}

test "the controls fit a phone" {
  tab = open_tab("/")
  tab.resize(370, 700)
  box = tab.bounding_box(css(each(".tools", ".settings")))
  expect box.x >= 0.0 and box.x + box.width <= 370.0 and box.y + box.height <= 700.0
}

test "a phone on its side shows the cell that's being followed" {
  set_time_limit(10m)
  tab = open_spring()
  tab.resize(667, 340)
  tab.click("Follow")
  wait(500ms)
  expect not tab.bounding_box(css(".notebook")).overlaps(middle_of(667, 340))
}

test "on an upright phone, Memory and Pause can be tapped while a cell is followed" {
  set_time_limit(10m)
  (width, height) = each((390, 760), (320, 568))
  tab = open_spring()
  tab.resize(width, height)
  tab.tap("Follow")
  wait(1s)
  (notebook, cell) = (tab.bounding_box(css(".notebook")), tab.texts(css(".notebook h2")))
  for box in [tab.bounding_box("Pause"), tab.bounding_box("Memory"), middle_of(width, height)] {
    expect fits_in(box, width, height) and not box.overlaps(notebook)
  }

  tab.tap("Memory")
  tab.tap("Pause")
  wait(300ms)
  paused = tab.texts(css(".legend, .notebook"))
  wait(1s)
  expect not tab.is_checked("Memory") and tab.texts(css(".legend, .notebook")) == paused
  expect tab.texts(css(".notebook h2")) == cell
}

test "in any window, the panels fit, and keep off the followed cell, the tools and the settings" {
  set_time_limit(10m)
  tab = open_spring()
  tab.click("Follow")

  // The notebook is at its tallest once it tells of a division.
  expect becomes_true(60s, () => tab.count(css(".division")) == 1)
  var misplaced = List<Text>()
  for width in [320, 360, 390, 480, 568, 667, 760, 761, 844, 1001, 1280] {
    for height in [320, 390, 500, 501, 553, 800] {
      tab.resize(width, height)

      // Pause and Memory are among the settings, and only the notebook is drawn above those.
      settings = tab.bounding_box(css(".settings"))
      if tab.bounding_box(css(".notebook")).overlaps(settings)
          or not fits_in(settings, width, height) {
        misplaced.push("Pause and Memory at {width} by {height}")
      }

      if width < 568 and height < 500 { continue }
      tools = tab.bounding_box(css(".tools"))
      for panel in [".tools", ".settings", ".legend", ".notebook"] {
        box = tab.bounding_box(css(panel))
        is_well_placed = fits_in(box, width, height)
          and not tab.overflows_horizontally(css(panel))
          and not box.overlaps(middle_of(width, height))
          and (panel == ".tools" or not box.overlaps(tools))
          and (panel == ".settings" or not box.overlaps(settings))
        if not is_well_placed { misplaced.push("{panel} at {width} by {height}") }
      }
    }
  }

  expect misplaced == []
}
