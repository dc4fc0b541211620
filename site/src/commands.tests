// The keyboard.
import test_tabs { css, open_tab, wait }
import ./hands { choose_spring }
import ./looking { chosen_spring, chosen_tool, is_switched_on, open_large_spring }

with test_tabs

test "the keys choose tools, and open the guide" {
  tab = open_tab("/")
  tab.press("r")
  expect chosen_tool(tab) == "Rock"
  tab.press("m")
  expect not tab.is_checked("Memory")
  expect tab.is_disabled("Zoom out")
  tab.press("+")
  expect not tab.is_disabled("Zoom out")
  tab.press("?")
  expect tab.is_visible("Things to try")
  tab.click("Back to the spring")
  expect not tab.is_visible("Things to try")
}

test "V, D, S, E and F choose their tools, Escape closes the notebook, and P and Q are switches" {
  set_time_limit(10m)
  tab = open_large_spring()
  for (key, tool) in [("d", "Dig"), ("v", "Vent"), ("s", "Stir"), ("e", "Seed"), ("f", "Follow")] {
    tab.press(key)
    wait(300ms)
    expect chosen_tool(tab) == tool
      and tab.count(css(".notebook")) == if key == "f" { 1 } else { 0 }
  }

  tab.press("escape")
  wait(300ms)
  expect tab.count(css(".notebook")) == 0 and chosen_tool(tab) == "Follow"
  for (key, button) in [("p", "Pause"), ("q", "Fast forward")] {
    for is_on in [true, false] {
      tab.press(key)
      expect is_switched_on(tab, button) == is_on
    }
  }
}

test "T chooses the trickle, even just after a spring has been chosen" {
  tab = open_tab("/")
  choose_spring(tab, "Moat")
  tab.press("t")
  expect chosen_tool(tab) == "Trickle"
  expect chosen_spring(tab) == "Moat"
}

test "no single key changes the spring, even with the focus on its control" {
  tab = open_tab("/")
  letters = List.filled_by(26, index => "{Char(u8(97 + index))}")
  for key in letters + ["up", "down", "left", "right", "home", "end", "space", "enter"] {
    choose_spring(tab, "Flower")
    tab.press(key)
    expect (key, chosen_spring(tab)) == (key, "Flower")
    tab.press("escape")
  }
}

test "the keys can choose a spring, and aren't taken for shortcuts while its menu is open" {
  tab = open_tab("/")
  tab.press_in(css(".springs"), "enter")
  tab.press("m")
  tab.press("enter")
  expect chosen_spring(tab) == "Moat" and tab.is_checked("Memory")
}
