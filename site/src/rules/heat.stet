// How heat spreads from tile to tile.
import shading { noise }
import ./map { Place }
import ./temperature { Temperature }

pub const full_pull = 65_536

pub type Pull = Int where 0 <= it <= full_pull

// What a tile's surroundings do to it. At each pass they take it `pull` parts in `full_pull` of the
// way to `target`.
pub data Influence { target: Temperature, pull: Pull }

type Conductance = Int where 1 <= it <= 50

// Heat travels better over some parts of the floor than others, which gives the rings their lobes.
const conductances: List<Conductance> = List.filled_by(map.tile_count, tile => {
  openness = noise((map.center_of(tile).rotate(map.place(0.16, 0.09)) + 40.0).to_f32())
  (14 * (openness * 1.25).exp()).to_int_clamped(1, 50)
})

pub type Heat { pub readonly tiles: List<Temperature> } where tiles.size == map.tile_count

pub fn Heat.new() -> Heat {
  Heat { tiles: List.filled(map.tile_count, temperature.ground) }
}

pub fn Heat.at(self, place: Place) -> Temperature {
  blended = map.sample(place, tile => F64(@tiles[tile]))
  blended.round().to_int_clamped(temperature.snowmelt, temperature.boiling)
}

// Tiles are updated in place, in the order of a checkerboard: first the black ones from the white,
// and then the white from the black. That needs no second grid, and favors no direction.
pub fn Heat.spread(edit self, influences: [Influence]) {
  for color in 0..2 {
    for row in 1..map.height - 1 {
      for column in 1 + (row + color) % 2..map.width - 1 by 2 {
        tile = row * map.width + column
        @tiles[tile] = influences[tile].applied_to(@average_around(tile))
      }
    }
  }
}

fn Heat.average_around(self, tile: Size) -> Temperature {
  var total = 0, weight = 0
  for neighbor in [tile - 1, tile + 1, tile - map.width, tile + map.width] {
    total += @tiles[neighbor] * conductances[neighbor]
    weight += conductances[neighbor]
  }

  total / weight
}

fn Influence.applied_to(self, water: Temperature) -> Temperature {
  // A vent can't cool the water, a trickle can't warm it, and nothing overshoots.
  claim min(water, @target) <= result <= max(water, @target)
  claim never panics

  water + (@target - water) * @pull / full_pull
}

test "the water at a place is a blend of the tiles around that very place" {
  // It's 1,000 warmer for each column, and 10 for each row.
  heat = Heat {
    tiles: List.filled_by(map.tile_count, tile => {
      temperature.ground + tile % map.width * 1000 + tile / map.width * 10
    }),
  }

  (x, y, warmth) = each((10.5, 20.5, 10_200), (10.6, 20.5, 10_300), (10.5, 20.4, 10_199))
  expect heat.at(map.place(x, y)) == temperature.ground + warmth
}
