// The race, as the viewer sees it.
import test_tabs { css, open_tab, wait }
import ../looking { choose_racers, hint, open_spring, press_tile }

with test_tabs

test "C chooses Race and opens its panel, which stays until it's closed" {
  tab = open_tab("/")
  expect tab.count(css(".race")) == 0
  tab.press("c")
  expect tab.texts(css(".tools [aria-pressed=true]")) == ["Race"]
  expect tab.texts(css(".racers")) == ["Lemon"]
  choose_racers(tab, "Azure")
  tab.press("r")
  expect tab.texts(css(".tools [aria-pressed=true]")) == ["Rock"]
  expect tab.texts(css(".racers")) == ["Azure"]
  tab.click("Close the race")
  expect tab.count(css(".race")) == 0
}

test "the hint says why a tap was refused, and names the chosen species" {
  set_time_limit(10m)
  tab = open_spring()
  tab.click("Race")
  usual = hint(tab)
  press_tile(tab, 120.0, 30.0)
  wait(200ms)
  expect hint(tab) == "Start a race in the water."
  press_tile(tab, 70.0, 41.0)
  wait(200ms)
  expect hint(tab) == "Lemon is already comfortable here. Start farther away."
  choose_racers(tab, "Coral")
  wait(200ms)
  expect usual.starts_with("Tap the water") and hint(tab) == usual
  press_tile(tab, 80.0, 41.0)
  wait(200ms)
  expect hint(tab) == "Coral is already comfortable here. Start farther away."
  tab.click("Dig")
  expect hint(tab).starts_with("Drag across the shore")
}
