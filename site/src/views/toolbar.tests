// The hints for Vent and Trickle. Those for Race are in scoreboard.tests.
import test_tabs { open_tab, wait }
import ../hands { press_tile }
import ../looking { open_spring, reading_at, shows_vent, watch }

with test_tabs

test "both hints say that it's a new source that widens" {
  tab = open_tab("/")
  expect looking.hint(tab).contains("hold to widen a new one")
  tab.click("Trickle")
  expect looking.hint(tab).contains("hold to widen a new trickle")
}

test "a full pool says so, and opens no source until one has been closed" {
  set_time_limit(10m)
  full = "The pool has all 16 vents and trickles. Close one to open another."
  tab = open_spring()
  tab.click("Trickle")
  usual = looking.hint(tab)
  var hints = List<Text>()
  for y in [43.0, 49.0, 55.0] {
    for x in [80.0, 86.0, 92.0, 108.0, 114.0] {
      press_tile(tab, x, y)
      wait(100ms)
      hints.push(looking.hint(tab))
    }
  }

  expect usual.starts_with("Press to let in") and hints == List.filled(13, usual) + [full, full]
  tab.click("Dig")
  expect looking.hint(tab).starts_with("Drag across the shore")
  tab.click("Vent")
  expect looking.hint(tab) == full
  press_tile(tab, 10.0, 50.0, time: 1s)
  watch(tab, 100ms)
  expect shows_vent(tab, 55.0, 41.0) and reading_at(tab, 10.0, 50.0) is none

  // So small a splash is hard to see, but only a trickle's mouth is at 4 degrees.
  expect reading_at(tab, 80.0, 43.0) == "4.0 °C" and reading_at(tab, 114.0, 55.0) != "4.0 °C"

  tab.click("Trickle")
  press_tile(tab, 80.0, 43.0)
  wait(100ms)
  expect looking.hint(tab) == usual
  press_tile(tab, 114.0, 55.0)
  expect reading_at(tab, 80.0, 43.0) != "4.0 °C" and reading_at(tab, 114.0, 55.0) == "4.0 °C"
}
