// The pools that a viewer can start from.
import math { tau }
import ./map { place }
import ./pool { Pool, Source }

pub table Spring | label: Str {
  great          | "Great spring"
  twins          | "Twins"
  flower         | "Flower"
  moat           | "Moat"
  still          | "Still pond"
}

pub fn Spring.pool(self) -> Pool {
  claim not result.is_shaped

  var made = Pool()
  match self {
    :great => shape_great_spring(edit made)
    :twins => shape_twins(edit made)
    :flower => shape_flower(edit made)
    :moat => shape_moat(edit made)
    :still => shape_pond(edit made)
  }

  // The spring was hot long before the viewer came.
  for _ in 0..400 { made.step() }
  made.call_unshaped()
  made
}

fn shape_great_spring(edit made: Pool) {
  made.dig(place(55.0, 41.0), 35.0)
  made.dig(place(82.0, 46.0), 21.0)
  made.dig(place(101.0, 53.0), 16.0)
  made.open(Source { kind: :vent, at: place(55.0, 41.0), radius: 8.0 })
  made.open(Source { kind: :trickle, at: place(102.0, 54.0), radius: 3.0 })
}

fn shape_twins(edit made: Pool) {
  for at in [place(43.0, 34.0), place(89.0, 48.0)] {
    made.dig(at, 27.0)
    made.open(Source { kind: :vent, at, radius: 4.5 })
  }
}

fn shape_flower(edit made: Pool) {
  middle = place(64.0, 41.0)
  made.dig(middle, 24.0)
  made.open(Source { kind: :trickle, at: middle, radius: 6.0 })
  for petal in 0..5 {
    angle = tau * (F64(petal) / 5.0 - 0.25)
    outward = place(angle.cos() * 1.25, angle.sin())
    made.dig(middle + outward * 23.0, 15.0)
    made.open(Source { kind: :vent, at: middle + outward * 23.0 })
  }
}

fn shape_moat(edit made: Pool) {
  shape_pond(edit made)
  made.fill(place(68.0, 41.0), 9.0)
  made.open(Source { kind: :vent, at: place(40.0, 36.0), radius: 6.0 })
  made.open(Source { kind: :vent, at: place(96.0, 47.0), radius: 5.0 })
  made.open(Source { kind: :vent, at: place(75.0, 20.0) })
  made.open(Source { kind: :trickle, at: place(62.0, 63.0) })
}

fn shape_pond(edit made: Pool) {
  for x in [53.0, 68.0, 83.0] { made.dig(place(x, 41.0), 32.0) }
}
