// Small tools for shaders. A shape is given by the distance to its edge, which is negative inside.
import shading { Vec2, random, saturate, vec2 }

// How much of a pixel a shape covers.
pub fn cover(distance: F32, pixel: F32) -> F32 { saturate(0.5 - distance / pixel) }

pub fn box(at: Vec2, half_size: Vec2) -> F32 {
  outside = at.abs() - half_size
  max(outside.x, outside.y)
}

pub fn segment(at: Vec2, from: Vec2, to: Vec2) -> F32 {
  span = to - from
  (at - from - span * saturate((at - from).dot(span) / max(span.length_squared(), 1e-9))).length()
}

// A random number from 0 to 1 for each pair of whole numbers.
pub fn dice(cell: Vec2) -> F32 {
  random(cell.dot(vec2(1, 4099)).to_int_clamped(-16_000_000, 16_000_000))
}
