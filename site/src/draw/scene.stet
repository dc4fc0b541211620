// Draws the world, from the ground up.
import browser
import graphics { Frame, Texture }
import shading { Rgb, Vec2, black, smoothstep }
import ../rules/temperature
import ../rules/world { World }
import ./fields
import ./land
import ./lens { Lens }
import ./microbes { Microbe }
import ./patterns { clouds }
import ./water

pub fn draw(canvas: HTMLCanvasElement, world: World, lens: Lens) {
  var frame = Frame.new(canvas)
  depths = fields.upload(edit frame, world.pool.basin.depths.map(depth => F32(depth)))
  heat = fields.upload(edit frame, world.pool.heat.tiles.map(tile => temperature.in_degrees(tile)))
  frame.render_to_screen(black, (edit pass) => {
    pass.camera = lens.camera
    pass.fill(pixel => ground_color(pixel.position_2d(), depths, heat, lens))
    microbes.draw(edit pass, world.colony.cells.map(cell => Microbe(cell, lens)), lens)
    pass.fill_with_alpha(:alpha, pixel => {
      at = pixel.position_2d()
      degrees = fields.reading(heat, water.upwind(at, lens.time)).value
      water.steam_color.with_alpha(water.steam(at, degrees, lens.time))
    })
  })
}

fn ground_color(at: Vec2, depths: Texture, heat: Texture, lens: Lens) -> Rgb {
  basin = fields.reading(depths, at)

  // The shore is drawn a little ragged, always on the land's side so that it covers no swimmer.
  depth = basin.value - fields.distance_outside(at) + clouds(at * 0.7) * 0.9
  wetness = smoothstep(-lens.pixel, lens.pixel, depth)
  var color = black
  if wetness < 1 { color = land.color(at, -depth, basin.slope, lens.pixel) }
  if wetness > 0 {
    bank_shadow = smoothstep(0.6 - basin.slope.dot(land.toward_sun) * 0.9, -0.8, depth)
    color = color.mix(underwater_color(at, depth, heat, lens) * (1 - bank_shadow * 0.9), wetness)
  }

  color
}

fn underwater_color(at: Vec2, depth: F32, heat: Texture, lens: Lens) -> Rgb {
  warmth = fields.reading(heat, at)
  bed = water.floor_color(at, depth, warmth.value)
  bed * (0.9 + water.caustics(at, lens.time) * 0.4)
}
