// Spreads light into the air around it.
import graphics { Frame, Texture }
import math { tau }
import shading { Rgb, Vec2, black, direction, transparent, vec2 }

// Three blurs of one picture. `wash` is so wide that it serves as the light that falls on the
// scenery.
pub data Glow { near: Texture, far: Texture, wash: Texture }

// The blurs are of fixed heights, so that the glow looks the same on any screen.
pub fn Glow.new(edit frame: Frame, lights: Texture) -> Glow {
  near = blur(edit frame, blur(edit frame, lights, min(lights.height, 400)), 200)
  far = blur(edit frame, blur(edit frame, near, 90), 40)
  wash = blur(edit frame, blur(edit frame, blur(edit frame, far, 18), 9), 9)
  Glow { near, far, wash }
}

pub fn Glow.halo(self, uv: Vec2) -> Rgb {
  @near.sample(uv).rgb() * 0.24 + @far.sample(uv).rgb() * 0.07 + @wash.sample(uv).rgb() * 0.1
}

// The light that reaches the ground from the part of the sky that's above it.
pub fn Glow.on_ground(self, uv: Vec2) -> Rgb {
  var sum = black
  for k in 0..6 {
    sum += @wash.sample(vec2(uv.x + F32(k % 3 - 1) * 0.17, 0.3 + F32(k / 3) * 0.25)).rgb()
  }

  sum / 6
}

fn blur(edit frame: Frame, source: Texture, height: Int) -> Texture {
  width = (source.width * height / source.height).clamp(1, 4096)
  reach = vec2(1.1 / F32(width), 1.1 / F32(height))
  frame.render_to_texture(width, height, transparent, (edit pass) => pass.fill(pixel => {
    var sum = source.sample(pixel.uv).rgb() * 2
    for k in 0..6 {
      sum += source.sample(pixel.uv + direction(F32(k) * tau / 6 + 0.3) * reach).rgb()
    }

    sum / 8
  }))
}
