// Noise that several shaders share.
import shading { Vec2, noise, vec2 }

// Noise with detail at three sizes. Each is turned, which hides the grid that it's built on.
pub fn clouds(at: Vec2) -> F32 {
  finer = at.rotate(vec2(1.7, 1.3))
  noise(at) * 0.55 + noise(finer) * 0.3 + noise(finer.rotate(vec2(1.7, 1.3))) * 0.15
}

// A smooth offset of up to half a unit each way, for bending straight lines.
pub fn wobble(at: Vec2) -> Vec2 { vec2(noise(at), noise(at + vec2(31.4, 17.7))) - 0.5 }

// Streaks that run along a slope, and so fan out from a vent or from the shore.
pub fn streaks(at: Vec2, slope: Vec2, fineness: F32) -> F32 {
  clouds(slope.normalize_or_zero() * fineness + at * 0.12 + wobble(at * 0.3) * 0.8)
}
