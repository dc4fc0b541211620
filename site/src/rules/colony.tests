import ./map { place }
import ./pool { Source }

fn pool_with_vent_at(x: F64) -> Pool {
  var made = Pool()
  made.dig(place(64.0, 42.0), 35.0)
  made.open(Source { kind: :vent, at: place(x, 42.0), radius: 6.0 })
  for _ in 0..200 { made.step() }
  made
}

fn row_of_spores(pool: Pool) -> Colony {
  var colony = Colony(1)
  for index in 0..500 {
    colony.drop_spore(:lemon, place(50.0 + F64(index) * 0.05, 42.0), pool)
  }

  colony
}

test "a tumble gives the same heading, whichever side the vent is on" {
  (left, right) = (pool_with_vent_at(45.0), pool_with_vent_at(83.0))
  var one = row_of_spores(left), other = row_of_spores(right), compared = 0
  for _ in 0..60 {
    one.swim(left, true)
    other.swim(right, true)
    for index, cell in one.cells {
      twin = other.cells[index]
      if cell.run_ticks > 0 or twin.run_ticks > 0 { continue }
      expect cell.pilot.heading == twin.pilot.heading
      compared += 1
    }
  }

  expect compared > 1000
}

test "a settled cell remembers the water as it lately was, and not as it was when it settled" {
  var pool = pool_with_vent_at(45.0), colony = row_of_spores(pool)
  for tick in 0..15 { colony.live(pool, tick) }
  for _ in 0..30 { pool.step() }
  settled = colony.cells.filter(cell => cell.stage == :settled)
  for tick in 15..30 { colony.live(pool, tick) }
  expect not settled.is_empty()
  for was in settled {
    expect colony.cells[was.id].pilot.memory == was.species.discomfort(pool.heat.at(was.at))
    expect colony.cells[was.id].pilot.memory != was.pilot.memory
  }
}
