// How heat spreads from tile to tile.
import ./map { Place }
import ./temperature { Temperature }

pub const full_pull = 65_536

pub type Pull = Int where 0 <= it <= full_pull

// What a tile's surroundings do to it. At each pass they take it `pull` parts in `full_pull` of the
// way to `target`.
pub data Influence { target: Temperature, pull: Pull }

pub type Heat { pub readonly tiles: List<Temperature> } where tiles.size == map.tile_count

pub fn Heat.new() -> Heat {
  Heat { tiles: List.filled(map.tile_count, temperature.ground) }
}

pub fn Heat.at(self, place: Place) -> Temperature {
  blended = map.sample(place, tile => F64(@tiles[tile]))
  blended.round().to_int_clamped(temperature.snowmelt, temperature.boiling)
}

// Tiles are updated in place, in the order of a checkerboard: first the black ones from the white,
// and then the white from the black. That needs no second grid, and favors no direction.
pub fn Heat.spread(edit self, influences: [Influence]) {
  for color in 0..2 {
    for row in 1..map.height - 1 {
      for column in 1 + (row + color) % 2..map.width - 1 by 2 {
        tile = row * map.width + column
        around =
          @tiles[tile - 1] + @tiles[tile + 1] + @tiles[tile - map.width] + @tiles[tile + map.width]
        @tiles[tile] = influences[tile].applied_to(around / 4)
      }
    }
  }
}

fn Influence.applied_to(self, water: Temperature) -> Temperature {
  // A vent can't cool the water, a trickle can't warm it, and nothing overshoots.
  claim min(water, @target) <= result <= max(water, @target)
  claim never panics

  water + (@target - water) * @pull / full_pull
}
