// The trail of the cell that's being followed: gold where it felt things improving, and blue where
// it didn't.
import gpu
import graphics { RenderPass }
import shading { Quad, Rgba, Vec2, black, saturate, smoothstep, srgb, white }
import ../rules/journey { Journey }
import ./lens { Lens }

// style.css has the same two colors, for the key.
const improving_color = srgb(0xffe9a3)
const otherwise_color = srgb(0x7f9cff)

data Dash { from: Vec2, to: Vec2, is_improving: Bool, ends_in_tumble: Bool }

pub fn draw(edit pass: RenderPass, journey: Journey, lens: Lens) {
  head = journey.head(F64(lens.part_of_tick)).to_f32()

  // The newest is drawn first, so that no leg covers the dot that it starts from.
  dashes = gpu.Buffer.of(dashes_of(journey, head).reversed())
  width = max(lens.camera.size.y / 520, lens.pixel * 1.3)
  pass.draw_quads(
    dashes,
    :alpha,
    dash => Quad.stroke(dash.from, dash.to, width * 4),
    (pixel, dash) => black.with_alpha(
      smoothstep(width * 4, 0, dash.distance_to(pixel.position_2d())) * 0.7
    ),
  )
  pass.draw_quads(
    dashes,
    :alpha,
    dash => Quad.stroke(dash.from, dash.to, width * 3),
    (pixel, dash) => dash.color_at(pixel.position_2d(), width, lens.pixel * 0.7),
  )
  circle(edit pass, head, width * 22, width)
}

// The last leg stops where the cell is drawn, which is a little short of where it really is, unless
// stirring has carried the cell off.
fn dashes_of(journey: Journey, head: Vec2) -> List<Dash> {
  List.filled_by(journey.legs.size, index => {
    leg = journey.legs[index]
    is_being_swum = index == journey.legs.size - 1 and leg.to == journey.cell.at
    to = if is_being_swum { head } else { leg.to.to_f32() }
    Dash {
      from: leg.from.to_f32(),
      to,
      is_improving: leg.is_improving,
      ends_in_tumble: leg.ends_in_tumble,
    }
  })
}

fn Dash.distance_to(self, at: Vec2) -> F32 {
  span = @to - @from
  along = saturate((at - @from).dot(span) / max(span.length_squared(), 0.000001))
  (at - @from - span * along).length()
}

// A white dot marks each tumble.
fn Dash.color_at(self, at: Vec2, width: F32, blur: F32) -> Rgba {
  line = smoothstep(blur, -blur, @distance_to(at) - width)
  dot: F32 = if @ends_in_tumble {
    smoothstep(blur, -blur, (at - @to).length() - width * 2.1)
  } else {
    0
  }

  color = if @is_improving { improving_color } else { otherwise_color }
  color.mix(white, dot).with_alpha(max(line, dot))
}

fn circle(edit pass: RenderPass, center: Vec2, radius: F32, width: F32) {
  pass.draw_quads(
    gpu.Buffer.of([center]),
    :alpha,
    at => Quad.square(at, radius + width),
    (pixel, at) => {
      from_line = ((pixel.position_2d() - at).length() - radius).abs()
      white.with_alpha(smoothstep(width, 0, from_line) * 0.7)
    },
  )
}
