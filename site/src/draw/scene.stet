// Draws the world, from the ground up.
import browser
import graphics { Frame, RenderPass, Texture }
import shading { Rgb, Rgba, Vec2, black, smoothstep }
import ../rules/journey { Journey }
import ../rules/temperature
import ../rules/world { World }
import ./carpet { Carpet }
import ./fields
import ./land
import ./lens { Lens }
import ./microbes { Microbe }
import ./patterns { clouds }
import ./racers
import ./sources
import ./trail
import ./water

// What the ground's shaders read.
data Layers { depths: Texture, heat: Texture, carpet: Carpet }

pub fn draw(
  canvas: HTMLCanvasElement,
  world: World,
  journey: Journey?,
  lens: Lens,
  shows_rim: Bool,
) {
  var frame = Frame.new(canvas)
  layers = Layers {
    depths: fields.upload(edit frame, world.pool.basin.depths.map(depth => F32(depth))),
    heat: fields.upload(
      edit frame,
      world.pool.heat.tiles.map(tile => temperature.in_degrees(tile)),
    ),
    carpet: carpet.upload(edit frame, world.colony.mats),
  }

  frame.render_to_screen(black, (edit pass) => {
    pass.camera = lens.camera
    pass.fill(pixel => ground_color(pixel.position_2d(), layers, lens))
    microbes.draw(
      edit pass,
      microbes.in_view(world, lens),
      layers.depths,
      layers.carpet,
      lens,
      fading: microbes.fading_over_mats(lens),
    )
    sources.draw(edit pass, world.pool.sources, layers.depths, lens)
    pass.fill_with_alpha(:alpha, pixel => steam_color(pixel.position_2d(), layers, lens))
    if world.race is some(race) { racers.draw(edit pass, race, world.colony, lens) }
    if journey is some(followed) { spotlight(edit pass, followed, world, layers, lens) }
    if shows_rim {
      pass.fill_with_alpha(:premultiplied, pixel => land.rim_color(pixel.position_2d(), lens))
    }
  })
}

// Dims the crowd, and draws one cell, its trail and any new sister over it.
fn spotlight(edit pass: RenderPass, journey: Journey, world: World, layers: Layers, lens: Lens) {
  pass.fill_with_alpha(:alpha, pixel => black.with_alpha(0.5 + (pixel.uv - 0.5).length() * 0.4))
  trail.draw(edit pass, journey, lens)
  var large = List<Microbe>()
  if journey.sister(world) is some(sister) { large.push(microbes.enlarged(sister, lens)) }
  if journey.is_alive { large.push(microbes.enlarged(journey.cell, lens)) }
  microbes.draw(edit pass, large, layers.depths, layers.carpet, lens)
}

fn steam_color(at: Vec2, layers: Layers, lens: Lens) -> Rgba {
  degrees = fields.reading(layers.heat, water.upwind(at, lens.time)).value

  // A viewer who comes close is below most of the steam.
  thinning = smoothstep(10, 70, lens.camera.size.y)
  water.steam_color.with_alpha(water.steam(at, degrees, lens.time) * thinning)
}

fn ground_color(at: Vec2, layers: Layers, lens: Lens) -> Rgb {
  basin = fields.reading(layers.depths, at)

  // The ground's colors follow a ragged line, but the water ends just where a swimmer has to stop.
  depth = basin.value - fields.distance_outside(at) + clouds(at * 0.7) * 0.9
  wetness = land.wetness(layers.depths, at, lens.pixel)
  var color = black
  if wetness < 1 {
    color = land.color(at, max(-depth, 0), basin.slope, lens.pixel)
  }

  if wetness > 0 {
    bank_shadow = smoothstep(0.6 - basin.slope.dot(land.toward_sun) * 0.9, -0.8, basin.value)
    color = color.mix(underwater_color(at, depth, layers, lens) * (1 - bank_shadow * 0.9), wetness)
  }

  color
}

fn underwater_color(at: Vec2, depth: F32, layers: Layers, lens: Lens) -> Rgb {
  warmth = fields.reading(layers.heat, at)
  bed = water.floor_color(at, depth, warmth.value)

  // Close up, the floor is dimmer, so that single cells stand out against it.
  light = 0.9 - microbes.closeness(lens.pixel) * 0.38 + water.caustics(at, lens.time) * 0.35
  layers.carpet.over(bed, at, warmth) * light
}
