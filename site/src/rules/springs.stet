// The pools that a viewer can start from.
import ./map { place }
import ./pool { Pool, Source }

pub table Spring | label: Str {
  great          | "Great spring"
}

pub fn Spring.pool(self) -> Pool {
  var made = match self {
    :great => great_spring()
  }

  // The spring was hot long before the viewer came.
  for _ in 0..400 { made.step() }
  made
}

fn great_spring() -> Pool {
  var made = Pool()
  made.dig(place(55.0, 41.0), 35.0)
  made.dig(place(82.0, 46.0), 21.0)
  made.dig(place(101.0, 53.0), 16.0)
  made.open(Source { kind: :vent, at: place(55.0, 41.0), radius: 8.0 })
  made.open(Source { kind: :trickle, at: place(102.0, 54.0), radius: 3.0 })
  made
}
