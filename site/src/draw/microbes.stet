// Cells are specks from afar. Close up, each is a rod with flagella, which twist into one tail for
// a run and fly apart in a tumble.
import gpu
import graphics { RenderPass, Texture }
import math { tau }
import shading { Rgba, Vec2, direction, sin, smoothstep, vec2, white }
import ../rules/cell { Cell }
import ../rules/species { Species }
import ../rules/world { World }
import ./carpet { Carpet }
import ./fields
import ./lens { Lens }
import ./palette { pigment }

// How strongly the other swimmers are drawn while a race is running.
const bystander_opacity = 0.15

// A resting cell is a settled one that's picked out from its mat.
pub type Look = swimming | matted | resting

// `splay` is 1 at a tumble, and falls to 0 as the next run gets going.
pub data Microbe {
  x: F32,
  y: F32,
  angle: F32,
  radius: F32,
  splay: F32,
  phase: F32,
  species: Species,
  look: Look,
  opacity: F32 = 1,
}

fn Microbe.new(cell: Cell, lens: Lens) -> Microbe {
  at = cell.between_ticks(F64(lens.part_of_tick))
  Microbe {
    x: F32(at.x),
    y: F32(at.y),
    angle: F32(cell.pilot.heading) * tau / 256,
    radius: 0.05 + min(lens.pixel, 0.12) * 0.5,
    splay: max(1 - F32(cell.run_ticks) / 5, 0),
    phase: F32(cell.id % 64),
    species: cell.species,
    look: if cell.stage == :swimming { :swimming } else { :matted },
  }
}

pub fn enlarged(cell: Cell, lens: Lens) -> Microbe {
  look: Look = if cell.stage == :swimming { :swimming } else { :resting }
  Microbe { ..Microbe(cell, lens), radius: lens.camera.size.y / 130, look }
}

// From afar a mat is drawn as a whole, and its cells fade in as the viewer comes closer.
pub fn closeness(pixel_size: F32) -> F32 { smoothstep(0.045, 0.025, pixel_size) }

// From afar, bright swimmers would speckle the rings, and hide the narrow ones.
pub fn fading_over_mats(lens: Lens) -> F32 { smoothstep(2.8, 1.2, lens.zoom) * 0.88 }

pub fn in_view(world: World, lens: Lens) -> List<Microbe> {
  (from, to) =
    ((lens.camera.top_left - 2).to_f64(), (lens.camera.top_left + lens.camera.size + 2).to_f64())
  shows_mats = closeness(lens.pixel) > 0
  var microbes = List<Microbe>()
  running = if world.race?.is_over() == false { world.race } else { none }
  for cell in world.colony.cells {
    if cell.stage != :swimming and not shows_mats { continue }
    if from.x < cell.at.x < to.x and from.y < cell.at.y < to.y {
      var microbe = Microbe(cell, lens)
      if running is some(race) and cell.stage == :swimming and race.team_of(cell.id) is none {
        microbe.opacity = bystander_opacity
      }

      microbes.push(microbe)
    }
  }

  microbes
}

// The corners of the two triangles that make a quad.
const corners = [vec2(0, 0), vec2(1, 0), vec2(0, 1), vec2(0, 1), vec2(1, 0), vec2(1, 1)]

// This is one long list of triangles, since a software GPU takes seconds over the thousands of
// instances that draw_quads would make. A microbe that's over a mat fades by `fading`.
pub fn draw(
  edit pass: RenderPass,
  microbes: List<Microbe>,
  depths: Texture,
  carpet: Carpet,
  lens: Lens,
  fading: F32 = 0,
) {
  sent = gpu.Buffer.of(microbes)
  pass.draw(
    :triangles,
    microbes.size * 6,
    1,
    :premultiplied,
    (vertex, _) => {
      microbe = try sent.items().get(vertex / 6)

      // New rock hides the cells that it has covered. The slack is only for the GPU's rounding.
      if fields.reading(depths, vec2(microbe.x, microbe.y)).value < -0.02 { return none }
      uv = corners[vertex % 6]
      opacity = min(microbe.opacity, 1 - carpet.cover(vec2(microbe.x, microbe.y)) * fading)
      some((lens.camera.project(microbe.corner(uv)), Corner { uv, microbe, opacity }))
    },
    (_, corner, _) => corner.microbe.color_at(corner.uv, lens.pixel, lens.time) * corner.opacity,
  )
}

data Corner { uv: Vec2, microbe: Microbe, opacity: F32 }

// The quad reaches four radii ahead of the cell's middle, ten behind, and three to each side.
fn in_radii(uv: Vec2) -> Vec2 { vec2(uv.x * 14 - 10, uv.y * 6 - 3) }

fn Microbe.corner(self, uv: Vec2) -> Vec2 {
  vec2(@x, @y) + in_radii(uv).rotate(direction(@angle)) * @radius
}

fn Microbe.color_at(self, uv: Vec2, pixel_size: F32, time: F32) -> Rgba {
  at = in_radii(uv)
  blur = min(pixel_size / @radius * 0.7, 1)
  from_spine = vec2(max(at.x.abs() - 1.3, 0), at.y).length()
  body = smoothstep(1 + blur, 1 - blur, from_spine)
  color = pigment(@species).mix(white, 0.03 + smoothstep(0.9, 0, from_spine) * 0.25)

  if @look == :matted {
    return pigment(@species).opaque() * (body * closeness(pixel_size) * 0.3)
  }

  // A dark halo keeps a swimmer visible over a mat of its own color.
  halo = shading.black.with_alpha(smoothstep(2.6, 0.8, from_spine) * 0.6)
  tail: F32 = if @look == :swimming { @flagella(at, blur, time) } else { 0 }
  halo.mix(color.opaque(), max(body, tail))
}

fn Microbe.flagella(self, at: Vec2, blur: F32, time: F32) -> F32 {
  behind = -at.x - 2
  var nearest: F32 = 9
  for strand in -1..=1 {
    fan = F32(strand) * (0.03 + @splay * 0.4)
    wave = sin(behind * 1.7 - time * 24 + @phase + fan * 6) * min(behind * 0.2, 0.45)
    nearest = min(nearest, (at.y - fan * behind - wave).abs())
  }

  smoothstep(0.1 + blur, 0, nearest) * smoothstep(-0.2, 0.2, behind)
    * smoothstep(8 - @splay * 2.5, 1, behind) * (0.8 - blur * 0.5)
}
