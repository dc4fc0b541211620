import ./map { place }
import ./temperature { degree }

const middle = place(64.0, 42.0)

fn round_pool(kind: Kind) -> Pool {
  var pool = Pool()
  pool.dig(middle, 30.0)
  pool.open(Source { kind, at: middle, radius: 6.0 })
  pool
}

fn settle(edit pool: Pool) {
  for _ in 0..300 { pool.step() }
}

test "the water cools steadily from a vent to the shore" {
  var pool = round_pool(:vent)
  settle(edit pool)
  readings = List.filled_by(30, distance => pool.heat.at(middle + place(F64(distance), 0.0)))
  expect readings[0] > 95 * degree and readings[29] < 36 * degree
  expect readings == readings.sorted().reversed()
}

test "a trickle chills the water, which warms again once it's closed" {
  var pool = round_pool(:trickle)
  settle(edit pool)
  expect pool.heat.at(middle) < 5 * degree
  expect not pool.pick_up(:vent, middle)
  expect not pool.pick_up(:trickle, place(80.0, 42.0))
  expect pool.pick_up(:trickle, middle)
  pool.close_in_hand()
  for _ in 0..2 { settle(edit pool) }
  expect pool.heat.at(middle) > 21 * degree
}

test "an island shelters the water behind it" {
  var open = round_pool(:vent), sheltered = round_pool(:vent)
  sheltered.fill(place(77.0, 42.0), 4.0)
  settle(edit open)
  settle(edit sheltered)
  expect sheltered.heat.at(place(83.0, 42.0)) < open.heat.at(place(83.0, 42.0)) - 10 * degree
}

test "rock plugs the source that it covers, and no other" {
  var pool = round_pool(:vent)
  pool.open(Source { kind: :trickle, at: place(80.0, 42.0) })
  pool.fill(middle, 4.0)
  expect pool.sources.map(source => source.kind) == [:trickle]
}

test "sources are always in water and never too many, wherever they're opened" {
  var pool = Pool()
  for count in 1..=20 {
    pool.open(Source { kind: :vent, at: place(F64(count * 13 - 60), F64(count * 7 - 30)) })
    expect pool.sources.size == min(count, 16)
    expect pool.sources.all(source => pool.basin.is_water(source.at))
  }
}

test "a vent pulls its tiles toward 96 degrees, a trickle toward 4, and rock toward 22" {
  (kind, degrees) = each((Kind.vent, 96), (Kind.trickle, 4))
  var pool = round_pool(kind)
  pool.step()
  row = pool.influences[42 * map.width..]
  (mouth, water, rock) = (row[64], row[80], row[110])
  expect (mouth.target - degrees * degree).abs() < degree / 100 and mouth.pull == heat.full_pull
  expect water.target == 22 * degree and rock.target == 22 * degree
  expect 0 < water.pull * 1000 < rock.pull
}
