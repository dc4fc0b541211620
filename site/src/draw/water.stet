// The water, the light that plays on its floor, and the steam above it.
import shading { Rgb, Vec2, exp, noise, smoothstep, srgb, vec2 }
import ./patterns { clouds, wobble }

const icy = srgb(0x4c7fa0)
const tepid = srgb(0x12333a)
const warm = srgb(0x083d4d)
const scalding = srgb(0x0a3f9a)
const shallows = srgb(0x5f7561)

pub const steam_color = srgb(0xdfe8f2)

pub fn floor_color(at: Vec2, depth: F32, degrees: F32) -> Rgb {
  tint = tepid
    .mix(icy, smoothstep(20, 2, degrees))
    .mix(warm, smoothstep(30, 65, degrees))
    .mix(scalding, smoothstep(65, 93, degrees))
  tint.mix(shallows, exp(-depth * 0.8) * 0.7) * (0.7 + clouds(at * 0.9) * 0.6)
}

// The net of light that ripples cast on the floor.
pub fn caustics(at: Vec2, time: F32) -> F32 {
  bent = at * 0.5 + wobble(at * 0.35 + vec2(time * 0.25, 0)) * 1.2
  crossing =
    noise(bent + vec2(0, time * 0.2)) - noise(bent.rotate(vec2(0.8, 0.9)) - vec2(time * 0.17, 0))
  exp(-crossing.abs() * 14)
}

// Where the steam that's over this place rose from. The breeze blows to the top right.
pub fn upwind(at: Vec2, time: F32) -> Vec2 {
  at + vec2(-6, 4) + wobble(at * 0.06 + vec2(-time, time) * 0.07) * 18
}

// How much of the picture is hidden by steam that rose from water this hot.
pub fn steam(at: Vec2, degrees: F32, time: F32) -> F32 {
  drifted = at * 0.085 + vec2(-time * 0.16, time * 0.11)
  billows = clouds(drifted + wobble(at * 0.12 + vec2(0, time * 0.1)) * 0.9)
  smoothstep(0.45, 0.95, billows) * smoothstep(45, 100, degrees) * 0.22
}
