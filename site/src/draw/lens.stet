// How a picture frames the stage.
import shading { Camera2d, Quad, Vec2, exp, vec2 }
import ../flight/stage

// `pixel` is the width of a pixel, in the stage's units.
pub data Lens { camera: Camera2d, pixel: F32 }

// The whole stage is in view, centered and resting on the bottom edge.
pub fn Lens.new(width: Int, height: Int) -> Lens {
  pixel = max(stage.width / F32(width), stage.height / F32(height))
  size = vec2(F32(width), F32(height)) * pixel
  top_left = vec2((stage.width - size.x) / 2, stage.height - size.y)
  Lens { camera: Camera2d { top_left, size }, pixel }
}

pub fn Lens.uv(self, at: Vec2) -> Vec2 { (at - @camera.top_left) / @camera.size }

// A dot that's smaller than a pixel would flicker as it moved, so it's drawn larger and dimmer.
pub fn Lens.widened(self, radius: F32) -> F32 { max(radius, @pixel * 1.5) }

pub fn Lens.dimming(self, radius: F32) -> F32 { (radius / @widened(radius)).powi(2) }

// Is 1 in the middle of a square quad, and falls smoothly to 0 at its edges.
pub fn soft_dot(uv: Vec2) -> F32 { max(1 - (uv * 2 - 1).length_squared(), 0).powi(3) }
