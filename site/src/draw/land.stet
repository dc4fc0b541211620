// The terraces of pale sinter around the pool, stained by its overflow.
import graphics { Texture }
import shading {
  Rgb, Rgba, Vec2, black, exp, floor, fract, noise, smoothstep, sqrt, srgb, vec2, white,
}
import ../rules/basin
import ./fields
import ./lens { Lens }
import ./patterns { clouds, streaks }

const sinter = srgb(0xd9c9ad)
const weathered = srgb(0x6f625c)
const basalt = srgb(0x23222e)
const rust = srgb(0x94552b)

// The low sun is beyond the top left corner.
pub const toward_sun = vec2(-0.6, -0.8)

// How much of the pixel at this place is drawn as water. It's 0 if there's any land in it at all,
// so no wall is too thin to show, and rises to 1 over the next pixel.
pub fn wetness(depths: Texture, at: Vec2, pixel: F32) -> F32 {
  depth = fields.reading(depths, at).value
  if depth <= 0 { return 0 }
  if depth > pixel * 4 { return 1 }

  // Depths are blended between the tiles' centers, so a pixel's least is at its edges or in line
  // with a center.
  (low, high) = (at - pixel / 2, at + pixel / 2)
  center = (at.map(floor) + 0.5).max(low).min(high)
  var least = depth
  for y in [low.y, center.y, high.y] {
    for x in [low.x, center.x, high.x] {
      least = min(least, fields.reading(depths, vec2(x, y)).value)
    }
  }

  smoothstep(0, max((depth - least) * 2, 0.0001), least)
}

// `inland` is the distance from the shore, and `downhill` points to the water.
pub fn color(at: Vec2, inland: F32, downhill: Vec2, pixel: F32) -> Rgb {
  patches = clouds(at * 0.11)
  grit = clouds(at * 2.3)
  stone = basalt
    .mix(weathered, exp(-inland * (0.03 + patches * 0.11)))
    .mix(sinter, exp(-inland * (0.15 + patches * 0.5)))

  overflow = smoothstep(0.42, 0.68, streaks(at, downhill, 5) * 0.7 + patches * 0.4 - inland * 0.007)
  stain = overflow * smoothstep(0.2, 2, inland) * 0.7
  wet_edge = 1 - 0.55 * smoothstep(0.45, 0, inland)
  stone.mix(rust * exp(-inland * 0.07), stain)
    * (terraces(at, inland, downhill, patches, pixel) * (0.78 + grit * 0.44) * wet_edge)
}

// How brightly the ground is lit. Each terrace has a raised lip, which shades the one below it.
fn terraces(at: Vec2, inland: F32, downhill: Vec2, patches: F32, pixel: F32) -> F32 {
  scallops = (noise(at * 0.42) - 0.5).abs() * 0.7 + (noise(at * 1.1) - 0.5).abs() * 0.2
  level = sqrt(max(inland, 0) + 1) * 2.1 + (patches * 2.6 - scallops) * smoothstep(0, 7, inland)
  across = fract(level)
  lip = smoothstep(0.72, 0.95, across) * 0.45
  shadow = smoothstep(0.4, 0, across) * (0.42 + downhill.dot(toward_sun) * 0.18)
  tone = 0.85 + noise(vec2(floor(level) * 7.3, 0)) * 0.3
  shading.mix(tone + lip - shadow, 0.6, smoothstep(1 - pixel * 0.7, 1, across))
}

// A dashed line where digging stops, and a shadow over the land beyond it.
pub fn rim_color(at: Vec2, lens: Lens) -> Rgba {
  to_edges = at.min(fields.map_size - at) - basin.rim
  inside = min(to_edges.x, to_edges.y)
  line = smoothstep(lens.pixel * 0.5, -lens.pixel * 0.5, inside.abs() - lens.point * 1.2)
  is_dash = fract((if to_edges.x < to_edges.y { at.y } else { at.x }) / (lens.point * 14)) < 0.6
  shadow = black.with_alpha(if inside < 0 { 0.55 } else { 0 })
  shadow.mix((if is_dash { white } else { black }).opaque(), line)
}
