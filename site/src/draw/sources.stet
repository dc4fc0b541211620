// A vent is a glowing throat that bubbles, and a trickle is a white splash that sends out ripples.
import gpu
import graphics { RenderPass, Texture }
import math { tau }
import shading {
  Quad, Rgba, Vec2, direction, exp, fract, random, sin, smoothstep, sqrt, srgb, vec2,
}
import ../rules/pool { Source }
import ./land
import ./lens { Lens }
import ./patterns { clouds, wobble }

const abyss = srgb(0x030a33)
const ember = srgb(0xff8a3a)
const foam = srgb(0xe6f7ff)

data Mouth { at: Vec2, reach: F32, is_vent: Bool }

pub fn draw(edit pass: RenderPass, sources: [Source], depths: Texture, lens: Lens) {
  mouths = sources.map(source => Mouth {
    at: source.at.to_f32(),
    reach: F32(source.radius) + 2,
    is_vent: source.kind == :vent,
  })

  pass.draw_quads(
    gpu.Buffer.of(mouths),
    :premultiplied,
    mouth => Quad.square(mouth.at, mouth.reach),
    (pixel, mouth) => {
      at = pixel.uv * 2 - 1
      color = if mouth.is_vent {
        vent_color(at, lens.pixel / mouth.reach, lens.time)
      } else {
        trickle_color(at, lens.time)
      }

      color * land.wetness(depths, pixel.position_2d(), lens.pixel)
    },
  )
}

fn vent_color(at: Vec2, blur: F32, time: F32) -> Rgba {
  shimmering = at + wobble(at * 7 + vec2(time, -time) * 1.3) * 0.035
  distance = shimmering.length() * (0.7 + clouds(shimmering * 4 + 9) * 0.6)
  ledges = fract(distance * 7) * 0.25
  throat = abyss.opaque() * (smoothstep(0.7, 0.1, distance) * (1 - ledges))

  // With no alpha, a premultiplied color adds light.
  glow = ember * (exp(-distance * distance * 110) * (1.7 + sin(time * 2.3) * 0.3))
  (throat + glow.with_alpha(0)).mix(foam.opaque(), bubbles(at, blur, time))
}

fn bubbles(at: Vec2, blur: F32, time: F32) -> F32 {
  var cover: F32 = 0
  for index in 0..26 {
    lives = time * (0.3 + random(index) * 0.25) + random(index + 50)
    age = fract(lives)
    center = direction((lives - age) * 2.4 + random(index + 100) * tau)
      * (sqrt(age) * (0.25 + random(index + 150) * 0.5))
    from_skin = ((at - center).length() - 0.008 - age * 0.03).abs()
    cover = max(cover, smoothstep(0.003 + blur, 0, from_skin) * smoothstep(1, 0.6, age) * 0.55)
  }

  cover
}

fn trickle_color(at: Vec2, time: F32) -> Rgba {
  distance = (at + wobble(at * 3 + time * 0.6) * 0.07).length()
  ripples = smoothstep(0.55, 1, sin(sqrt(distance) * 34 - time * 5))
    * smoothstep(0.95, 0.1, distance) * 0.55
  splash = smoothstep(0.26, 0.1, distance + clouds(at * 11 + time * 3) * 0.14)
  foam.opaque() * max(ripples, splash)
}
