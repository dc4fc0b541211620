// The marks on the racers that are Out, and the flag where they started. They keep their size on
// the screen at any zoom, so lengths here are in CSS pixels.
import gpu
import graphics { RenderPass }
import shading { Quad, Rgb, Rgba, Vec2, black, smoothstep, srgb, vec2, white }
import ../rules/colony { Colony }
import ../rules/race { Race, Team }
import ./lens { Lens }

// style.css has the same colors and shapes, for the key.
const pink = srgb(0xff7ad9)

// No mat and neither team has this color.
const starting_green = srgb(0x7dff3c)

data Mark { at: Vec2, team: Team }

pub fn draw(edit pass: RenderPass, race: Race, colony: Colony, lens: Lens) {
  marks = race.racers(colony).map(racer => Mark {
    at: racer.cell.between_ticks(F64(lens.part_of_tick)).to_f32(),
    team: racer.team,
  })

  blur = lens.pixel / lens.point * 0.6
  pass.draw_quads(
    gpu.Buffer.of(marks),
    :alpha,
    mark => Quad.square(mark.at, lens.point * 9),
    (pixel, mark) => mark_color(mark.team, (pixel.position_2d() - mark.at) / lens.point, blur),
  )
  pass.draw_quads(
    gpu.Buffer.of([race.start.to_f32()]),
    :alpha,
    start => Quad.square(start, lens.point * 44),
    (pixel, start) => flag_color((pixel.position_2d() - start) / lens.point, blur),
  )
}

// One team's is a solid disk and the other's a hollow triangle, so that even a heap of them can be
// told apart without color.
fn mark_color(team: Team, at: Vec2, blur: F32) -> Rgba {
  if team == :with_memory { return outlined(white, at.length() - 2.8, blur) }
  from_edge = max(at.y, at.x.abs() * 0.866 - at.y * 0.5) - 2.8
  outlined(pink * smoothstep(-blur, blur, from_edge + 1.2), from_edge, blur)
}

// A plain flag, whose pole stands on the spot. Checks would mean the finish.
fn flag_color(at: Vec2, blur: F32) -> Rgba {
  from_pole = from_box(at - vec2(0, -20), vec2(1, 20))
  from_cloth = from_box(at - vec2(9, -34), vec2(8, 6))
  outlined(if from_pole > 0 { starting_green } else { white }, min(from_pole, from_cloth), blur)
}

fn from_box(at: Vec2, reach: Vec2) -> F32 { max(at.x.abs() - reach.x, at.y.abs() - reach.y) }

// A black line keeps a shape clear of the bright mats. `from_edge` is negative inside it.
fn outlined(color: Rgb, from_edge: F32, blur: F32) -> Rgba {
  (color * smoothstep(blur, -blur, from_edge)).with_alpha(smoothstep(blur, -blur, from_edge - 1.1))
}

test "without color, one team's mark is round and bright, and the other's pointed and hollow" {
  (disk, triangle) = (Team.with_memory, Team.without_memory)
  expect mark_color(disk, vec2(0, 0), 0.5) == white.opaque()
  expect mark_color(triangle, vec2(0, 0), 0.5) == black.opaque()
  for corner in [vec2(0, -5), vec2(4.3, 2.5), vec2(-4.3, 2.5)] {
    expect mark_color(disk, corner, 0.5).a == 0 and mark_color(triangle, corner, 0.5).a == 1
  }
}
