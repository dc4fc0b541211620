// The shape of the pool.
import shading { noise }
import ./map { Place }

// A rim of rock this wide is always left around the map, to hold the water in.
pub const rim = 3.0

// A tile's depth is roughly its distance from the shore, and is negative on land.
pub type Basin { pub readonly depths: List<F64> } where depths.size == map.tile_count

pub fn Basin.new() -> Basin { Basin { depths: List.filled(map.tile_count, -200.0) } }

pub fn Basin.is_water(self, at: Place) -> Bool { map.sample(at, tile => @depths[tile]) > 0.0 }

// Digs a roundish hollow.
pub fn Basin.dig(edit self, center: Place, radius: F64) {
  for tile, edit depth in @depths {
    at = map.center_of(tile)
    depth = max(depth, min(depth_in_blob(at, center, radius), map.margin(at) - rim))
  }
}

// Piles up a roundish island of rock.
pub fn Basin.fill(edit self, center: Place, radius: F64) {
  for tile, edit depth in @depths {
    depth = min(depth, -depth_in_blob(map.center_of(tile), center, radius))
  }
}

fn depth_in_blob(at: Place, center: Place, radius: F64) -> F64 {
  softness = F64(noise((at * 0.085).to_f32())) - 0.5
  radius + softness * min(radius * 0.5, 6.0) - (at - center).length()
}

test "digging makes water, and filling makes an island in it" {
  var basin = Basin()
  basin.dig(map.place(60.0, 40.0), 20.0)
  basin.fill(map.place(60.0, 40.0), 4.0)
  expect [60.0, 70.0, 90.0].map(x => basin.is_water(map.place(x, 40.0))) == [false, true, false]
}

test "no digging breaks through the edge of the map" {
  var basin = Basin()
  basin.dig(map.place(0.0, 0.0), 500.0)
  (x, y) = each((1.0, 40.0), (127.0, 40.0), (60.0, 1.0), (60.0, 83.0), (-50.0, 900.0))
  expect not basin.is_water(map.place(x, y))
}
