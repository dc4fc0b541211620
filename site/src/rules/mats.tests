const spot = map.place(30.2, 20.2)

fn Mats.after(edit self, seconds: Size) -> Plot {
  for tick in 0..seconds * 30 { @step(tick) }
  @plots[plot_under(spot)]
}

test "a plot holds one cell at a time" {
  var mats = Mats()
  expect mats.occupy(spot, :jade)
  expect not mats.occupy(spot, :amber)
  expect mats.occupy(spot + map.place(0.5, 0.0), :amber)
  mats.vacate(spot)
  expect mats.occupy(spot, :amber)
}

test "a mat outlasts its cell, and its crust outlasts the mat" {
  var mats = Mats()
  expect mats.occupy(spot, :jade)
  expect mats.after(40) == Plot { species: :jade, tenants: 1, thickness: 255, crust: 255 }
  mats.vacate(spot)
  expect mats.after(8).thickness == 165
  expect mats.after(16) is Plot { thickness: 0, crust: 220..=240, .. }
  expect mats.after(300).crust == 0
}

test "there's room until five of nine plots are taken" {
  var mats = Mats()
  for index in 0..5 {
    expect mats.has_room(spot)
    expect mats.occupy(spot + map.place(F64(index % 3 - 1), F64(index / 3 - 1)) * 0.5, :jade)
  }

  expect not mats.has_room(spot)
}

test "a second cell can squeeze in, but not a third" {
  var mats = Mats()
  for count in 1..=3 {
    expect mats.occupy(spot, :jade, squeezes: true) == (count <= 2)
  }
}

test "a plot is half a tile each way, and is the one under the place" {
  (x, y, column, row) = each((30.0, 20.0, 60, 40), (30.49, 20.5, 60, 41), (30.5, 20.49, 61, 40))
  expect plot_under(map.place(x, y)) == row * 256 + column
}
