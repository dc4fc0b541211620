// Which part of the map the window shows.
import shading { Camera2d }
import ./rules/map { Place, place }

const map_size = place(F64(map.width), F64(map.height))

// `window` is the canvas's size in CSS pixels.
pub type Viewport { window: Place = place(1.0, 1.0) }

pub fn Viewport.new() -> Viewport { Viewport {} }

pub fn Viewport.resize(edit self, width: F64, height: F64) {
  @window = place(max(width, 1.0), max(height, 1.0))
}

fn Viewport.pixels_per_tile(self) -> F64 { min(@window.x / map_size.x, @window.y / map_size.y) }

pub fn Viewport.place_at(self, x: F64, y: F64) -> Place {
  map_size / 2.0 + (place(x, y) - @window / 2.0) / @pixels_per_tile()
}

pub fn Viewport.camera(self) -> Camera2d {
  Camera2d { top_left: @place_at(0.0, 0.0).to_f32(), size: (@window / @pixels_per_tile()).to_f32() }
}
