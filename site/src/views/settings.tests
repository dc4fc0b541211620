// Pause, Fast forward, Memory and the choice of spring, and when starting over asks first.
import test_tabs { css, open_blank_tab, open_tab, wait }
import ../hands {
  choose_racers, choose_spring, lift_both, point_at_pixel, press_pixel, press_tile, slide, touch,
}
import ../looking {
  chosen_spring, chosen_tool, hint, is_asking, is_switched_on, open_large_spring, open_spring,
  percent_comfortable, reading_at,
}

with test_tabs

test "the world can be paused, hurried, robbed of its memory and started over" {
  set_time_limit(10m)
  tab = open_spring()
  tab.click("Fast forward")
  wait(8s)
  tab.click("Pause")
  wait(300ms)
  (legend, with_memory) = (tab.texts(css(".legend p")), percent_comfortable(tab))
  expect with_memory > 30
  tab.click("Memory")
  wait(2s)
  expect tab.texts(css(".legend p")) == legend
  tab.click("Pause")
  wait(8s)
  expect percent_comfortable(tab) < with_memory - 8
  choose_spring(tab, "Still pond")
  wait(500ms)
  expect percent_comfortable(tab) == 0
}

test "choosing a spring asks first, and Escape keeps the pool, the spring and the cell" {
  set_time_limit(10m)
  tab = open_spring()
  tab.resize(1280, 720)
  wait(200ms)

  // This is the eastern bay.
  press_pixel(tab, 860.0, 400.0)
  tab.click("Follow")
  wait(500ms)
  followed = tab.texts(css(".notebook h2"))
  tab.click(css(".springs"))
  tab.click("Twins")
  expect is_asking(tab) and tab.texts(css("dialog button")) == ["Keep it", "Throw it away"]
  expect tab.is_focused("Keep it")
  tab.press("escape")
  expect not is_asking(tab) and chosen_spring(tab) == "Great spring"
  expect followed.size == 1 and tab.texts(css(".notebook h2")) == followed

  tab.click("Stop following")
  wait(6s)
  point_at_pixel(tab, 860.0, 400.0)
  wait(400ms)
  expect tab.texts(css(".thermometer")) == ["96.0 °C"]
  tab.click(css(".springs"))
  expect tab.texts(css("[role=menuitemradio][aria-checked=true]")) == ["Great spring"]
  tab.click("Twins")
  tab.click("Throw it away")
  expect chosen_spring(tab) == "Twins"
  tab.click("Start over")
  expect not is_asking(tab)
}

test "Start over asks, even within a frame of the tap that shaped the pool" {
  set_time_limit(10m)
  tab = open_spring()
  tab.click("Rock")
  wait(200ms)
  press_tile(tab, 55.0, 41.0, time: 0ms)
  tab.click("Start over")
  expect is_asking(tab)
  tab.click("Keep it")
  tab.click("Start over")
  expect is_asking(tab)
  tab.press("escape")
  expect not is_asking(tab) and reading_at(tab, 55.0, 41.0) is none
  tab.click("Start over")
  expect is_asking(tab)
  tab.click("Throw it away")
  expect not is_asking(tab) and reading_at(tab, 55.0, 41.0) == "96.0 °C"
}

test "after stirring, seeding and following, Start over asks nothing" {
  set_time_limit(10m)
  tab = open_spring()
  wait(200ms)
  for tool in ["Stir", "Seed", "Follow"] {
    tab.click(tool)
    press_tile(tab, 40.0, 41.0)
  }

  wait(300ms)
  expect tab.count(css(".notebook")) == 1
  tab.click("Start over")
  expect not is_asking(tab) and tab.count(css(".notebook")) == 0
}

test "a press that a pinch undid leaves nothing to ask about" {
  set_time_limit(10m)
  (tool, delay) = each(("Rock", 100ms), ("Vent", 1s))
  tab = open_spring()
  tab.click(tool)
  wait(200ms)
  touch(tab, 400.0, 205.0)
  slide(tab, 388.0, 205.0)
  wait(delay)
  touch(tab, 450.0, 205.0, finger: 2)
  lift_both(tab)
  tab.click("Start over")
  expect not is_asking(tab)
}

test "the question doesn't wait for a lost GPU to come back" {
  set_time_limit(10m)
  tab = open_spring()
  wait(200ms)
  tab.lose_gpu(missing_for: 60s)
  wait(200ms)
  press_tile(tab, 85.0, 50.0)
  tab.click("Start over")
  expect is_asking(tab)
}

test "an untouched pool starts over at once, time after time" {
  tab = open_tab("/")
  for spring in ["Moat", "Twins", "Twins"] {
    choose_spring(tab, spring)
    expect chosen_spring(tab) == spring
  }
}

test "starting over clears a refused race's hint, and keeps the viewer's five choices" {
  set_time_limit(10m)
  tab = open_large_spring()
  for button in ["Pause", "Fast forward", "Memory", "Race"] { tab.click(button) }
  choose_racers(tab, "Jade")
  usual = hint(tab)
  press_pixel(tab, 1200.0, 300.0)
  wait(200ms)
  expect hint(tab) == "Start a race in the water."
  tab.click("Start over")
  expect not is_asking(tab) and usual.starts_with("Tap the water") and hint(tab) == usual
  expect is_switched_on(tab, "Pause") and is_switched_on(tab, "Fast forward")
  expect not tab.is_checked("Memory") and chosen_tool(tab) == "Race"
  expect tab.texts(css(".racers")) == ["Jade"]
}

test "each spring's whole name shows in a narrow window, with a mouse or a touch screen" {
  set_time_limit(10m)
  tab = open_blank_tab()
  if each(false, true) { tab.add_touch_screen() }
  tab.visit("/")
  for spring in ["Twins", "Flower", "Moat", "Still pond", "Great spring"] {
    choose_spring(tab, spring)
    for width in [320, 360, 381, 390, 441] {
      tab.resize(width, 500)
      (name, button) = (tab.bounding_box(css(".springs span")), tab.bounding_box(css(".springs")))
      is_cut = tab.overflows_horizontally(css(".springs span"))
        or tab.overflows_horizontally(css(".settings"))
        or name.height > button.height
      expect (chosen_spring(tab), width, is_cut) == (spring, width, false)
    }
  }
}
