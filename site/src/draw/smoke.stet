// The smoke that pellets leave behind. It drifts on the wind, and later bursts light it up.
import gpu
import graphics { Frame, Texture }
import shading { Quad, Vec2, gray, noise, smoothstep, transparent, vec2 }
import ../flight/motion
import ../flight/sky { Sky }
import ./embers { Ember }
import ./lens { Lens, soft_dot }

const life_seconds = 11.0
const puffs_per_spark = 0.003

// `blown` is how far the wind had blown when the puff was made.
data Puff { at: Vec2, born: F32, blown: F32 }

pub type Smoke { puffs: List<Puff> }

pub fn Smoke.new() -> Smoke { Smoke { puffs: [] } }

pub fn Smoke.add(edit self, fresh: [Ember], sky: Sky) {
  @puffs.retain(puff => sky.seconds() - puff.born < life_seconds)
  for ember in fresh {
    if ember.luck < puffs_per_spark {
      @puffs.push(Puff { at: ember.at, born: sky.seconds(), blown: sky.blown })
    }
  }
}

// A small picture of how much smoke there is.
pub fn Smoke.thickness(self, edit frame: Frame, view: Lens, sky: Sky) -> Texture {
  (seconds, blown) = (sky.seconds(), sky.blown)
  frame.render_to_texture(400, 250, transparent, (edit pass) => {
    pass.camera = view.camera
    pass.draw_quads(
      gpu.Buffer.of(@puffs),
      :add,
      puff => {
        age = max(seconds - puff.born, 0)
        drift = vec2(motion.wind_at(puff.at.y, blown - puff.blown), age * -0.25)
        Quad.square(puff.at + drift, 2.5 + age.sqrt() * 2.6)
      },
      (pixel, puff) => {
        age = seconds - puff.born
        grain = pixel.uv * 3.5 + puff.at + age * 0.1
        curls = smoothstep(0.3, 0.9, noise(grain) * 0.65 + noise(grain * 2.6) * 0.35)
        fade = smoothstep(0, 1.2, age) * smoothstep(life_seconds, 0, age)
        gray(soft_dot(pixel.uv) * curls * fade).opaque()
      },
    )
  })
}
