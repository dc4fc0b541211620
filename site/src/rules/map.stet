// The land is a rectangle of square tiles, kept in rows from the top. Distances are in tiles.
import vectors

pub const width = 128
pub const height = 84
pub const tile_count = width * height

pub type Place = vectors.Vec2<F64>

pub fn place(x: F64, y: F64) -> Place { vectors.vec2(x, y) }

pub fn center_of(tile: Size) -> Place { place(F64(tile % width) + 0.5, F64(tile / width) + 0.5) }

// How far inside the map a place is. It's negative outside.
pub fn margin(at: Place) -> F64 {
  min(min(at.x, F64(width) - at.x), min(at.y, F64(height) - at.y))
}

// The nearest place that's at least `gap` from every edge.
pub fn keep_inside(at: Place, gap: F64) -> Place {
  at.max(place(gap, gap)).min(place(F64(width) - gap, F64(height) - gap))
}

// Blends the values of the four tiles whose centers are nearest.
pub inline fn sample(at: Place, value_of: fn(Size) -> F64) -> F64 {
  column = (at.x - 0.5).to_int_clamped(0, width - 2)
  row = (at.y - 0.5).to_int_clamped(0, height - 2)
  across = (at.x - 0.5 - F64(column)).clamp(0.0, 1.0)
  down = (at.y - 0.5 - F64(row)).clamp(0.0, 1.0)
  tile = row * width + column
  upper = value_of(tile) * (1.0 - across) + value_of(tile + 1) * across
  lower = value_of(tile + width) * (1.0 - across) + value_of(tile + width + 1) * across
  upper * (1.0 - down) + lower * down
}

expect sample(place(10.25, 20.75), tile => center_of(tile).x) == 10.25
expect sample(place(10.25, 20.75), tile => center_of(tile).y) == 20.75
expect sample(place(-9.0, 999.0), tile => F64(tile)) == F64(tile_count - width)
