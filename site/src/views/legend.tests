// The legend and the thermometer.
import test_tabs { css, wait }
import ../hands { point_at_tile }
import ../looking { open_spring, percent_comfortable }

with test_tabs

test "the legend lists the species, and counts their mats as they grow" {
  set_time_limit(10m)
  tab = open_spring()
  tab.resize(1280, 800)  // A narrow window leaves out the counts.
  wait(15s)
  expect tab.texts(css(".legend :is(.name, .favorite)")).join(" ")
    == "Azure 83 °C Jade 71 °C Lemon 60 °C Amber 50 °C Coral 40 °C Violet 30 °C Frost 12 °C"
  counts = tab.texts(css(".legend .count")).filter_map(text => text.replace(",", "").to_int())
  expect counts.size == 7 and counts.all(count => 100 < count < 3000)
  expect 25 < percent_comfortable(tab) < 70
}

test "the thermometer reads the water under the pointer, and nothing on land" {
  set_time_limit(10m)
  tab = open_spring()
  var readings = List<Text>()
  for (x, y) in [(55.0, 41.0), (102.0, 54.0), (55.0, 58.0), (120.0, 30.0)] {
    point_at_tile(tab, x, y)
    wait(400ms)
    readings += tab.texts(css(".thermometer"))
  }

  expect readings[..2] == ["96.0 °C", "4.0 °C"]
  expect readings.size == 3 and readings[2].ends_with("°C suits Lemon")
}
