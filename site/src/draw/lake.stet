// The lake, which mirrors all that's above the shore.
import graphics { RenderPass, Texture }
import shading { Rgb, Vec2, black, noise, rgb, vec2 }
import ../flight/stage
import ./boats
import ./ink
import ./lens { Lens }

const deep_water = rgb(0.001, 0.002, 0.006)
const samples = 10

// Draws the finished picture, given a texture of the part that's above the shore.
pub fn draw(edit pass: RenderPass, above: Texture, view: Lens, seconds: F32, blown: F32) {
  pass.camera = view.camera
  pass.fill(pixel => ink.develop(light_at(above, view, pixel.position_2d(), seconds)))
  boats.draw(edit pass, view, seconds, blown)
}

fn light_at(above: Texture, view: Lens, at: Vec2, seconds: F32) -> Rgb {
  nearness = at.y - stage.shore
  if nearness <= 0 { return above.sample(view.uv(at)).rgb() }

  // Ripples look smaller toward the far shore.
  water = vec2((at.x - stage.width / 2) * 9, 900) / (nearness + 7)
  ripple = vec2(
    noise(water + vec2(seconds * 0.5, seconds)),
    noise(water * vec2(1, 1.9) - seconds * 0.8),
  ) - 0.5

  // The reflection is squeezed, so that even the highest bursts show in the water.
  height = nearness * (1 + nearness * 0.24)
  var sum = black
  for k in 0..samples {
    smear = (F32(k) / F32(samples) - 0.4) * 0.2 + ripple.y * 0.75
    seen = vec2(at.x + ripple.x * (0.7 + nearness * 0.22), stage.shore - height * (1 + smear))
    sum += above.sample(view.uv(seen)).rgb()
  }

  deep_water + sum * rgb(0.36, 0.42, 0.5) * ((1 + ripple.y * 0.7) / F32(samples))
}
