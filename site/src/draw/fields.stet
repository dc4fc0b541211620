// Sends the map's numbers to the GPU as textures, which shaders can sample smoothly.
import gpu
import graphics { Frame, Grid, Texture }
import shading { Vec2, rgba, transparent, vec2 }
import ../rules/map

pub const map_size = vec2(map.width, map.height)

// A field's value at some place, and how fast it rises across and down.
pub data Reading { value: F32, slope: Vec2 }

pub fn upload(edit frame: Frame, values: List<F32>) -> Texture {
  var tiles = Grid.filled(map.width, map.height, F32(0))
  tiles.cells = gpu.Buffer.of(values)
  frame.render_to_texture(map.width, map.height, transparent, (edit pass) => {
    pass.fill_with_alpha(:replace, pixel => {
      (x, y) = (Int(pixel.column()), Int(pixel.row()))
      slope = slope_around(tiles, x, y)
      rgba(tiles.at(x, y), slope.x, slope.y, 1)
    })
  })
}

// The slope is taken over a wide patch, so that patterns that follow it flow smoothly.
fn slope_around(tiles: Grid<F32>, x: Int, y: Int) -> Vec2 {
  var sum = Vec2.zero()
  for down in -2..=2 {
    for across in -2..=2 {
      sum += vec2(F32(across), F32(down)) * tiles.at(x + across * 3, y + down * 3)
    }
  }

  sum / 150
}

pub inline fn reading(field: Texture, at: Vec2) -> Reading {
  texel = field.sample(at / map_size)
  Reading { value: texel.r, slope: texel.gb() }
}

// How far a place is beyond the map, whose edge a texture would otherwise stretch forever.
pub fn distance_outside(at: Vec2) -> F32 { (at - at.max(Vec2.zero()).min(map_size)).length() }
