// The mats, as one felted carpet over the pool's floor.
import gpu
import graphics { Frame, Grid, Texture }
import shading { Rgb, Rgba, Vec2, sin, smoothstep, srgb, transparent }
import ../rules/mats { Mats, Plot }
import ../rules/species { Species }
import ./fields { Reading }
import ./palette { pigment }
import ./patterns { clouds, streaks, wobble }

const crust_color = srgb(0xb9b8a6)

// Both textures are premultiplied, and have one pixel for each plot.
pub data Carpet { living: Texture, crust: Texture }

// A list of words is much quicker to send than a list of records.
fn pack(plot: Plot) -> u32 {
  (u32(Int(plot.species)) << 16) | (u32(plot.crust) << 8) | plot.thickness
}

fn living_color(packed: u32) -> Rgba {
  pigment(Species.all[packed >> 16]).opaque() * (F32(packed & 255) / 255)
}

fn dead_color(packed: u32) -> Rgba { crust_color.opaque() * (F32((packed >> 8) & 255) / 255) }

pub fn upload(edit frame: Frame, floor: Mats) -> Carpet {
  var plots = Grid.filled(mats.columns, mats.rows, u32(0))
  plots.cells = gpu.Buffer.of(floor.plots.map(pack))
  Carpet {
    living: blurred(edit frame, plots, living_color),
    crust: blurred(edit frame, plots, dead_color),
  }
}

// Each plot is blended with its neighbors, so that no squares show.
inline fn blurred(edit frame: Frame, plots: Grid<u32>, color_of: pure fn(u32) -> Rgba) -> Texture {
  frame.render_to_texture(mats.columns, mats.rows, transparent, (edit pass) => {
    pass.fill_with_alpha(:replace, pixel => {
      var sum = transparent
      for down in -1..=1 {
        for across in -1..=1 {
          weight = F32((3 - 2 * across.abs()) * (3 - 2 * down.abs())) / 25
          sum += color_of(plots.at(pixel.column() + across, pixel.row() + down)) * weight
        }
      }

      sum
    })
  })
}

// How much of the floor at this place is hidden by a living mat.
pub inline fn Carpet.cover(self, at: Vec2) -> F32 {
  smoothstep(0.06, 0.45, @living.sample(at / fields.map_size).a)
}

// The fibers lie along the fall in temperature, as a real mat's are combed by the water that leaves
// the vent.
pub fn Carpet.over(self, bed: Rgb, at: Vec2, warmth: Reading) -> Rgb {
  fibers = streaks(at, warmth.slope, 20)
  felt = clouds(at * 2.6)
  frayed = at + warmth.slope.normalize_or_zero() * ((fibers - 0.5) * 1.3) + wobble(at * 2.1) * 0.4
  mat = @living.sample(frayed / fields.map_size)
  old_rings =
    @crust.sample(frayed / fields.map_size) * (felt * fibers * 0.7 * smoothstep(0.1, 0, mat.a))

  // Fine ridges follow the lines of equal temperature, like the bands in an agate.
  ridges = sin(warmth.value * 3.4 + fibers * 4) * 0.09

  // The wide rings in the lukewarm shallows are dimmer, which leads the eye to the sources.
  light = mat.a * (fibers * 0.85 + felt * 0.35 + ridges)
    * (0.78 + smoothstep(-6, 30, (warmth.value - 29).abs()) * 0.52)
  (bed * (1 - old_rings.a) + old_rings.rgb()).mix(
    shade(mat.rgb() / max(mat.a, 0.001), light),
    smoothstep(0.06, 0.45, mat.a),
  )
}

// A pigment deepens in the shadows, where merely darkening it would turn it to mud.
fn shade(color: Rgb, light: F32) -> Rgb {
  (color * color * 0.1).mix(color * 0.8, light * (0.35 + light * 0.65))
}
