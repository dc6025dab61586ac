// The bright things in the sky: burning pellets, fuses, and the flash of a burst.
import gpu
import graphics { RenderPass }
import shading { Quad, Rgb, Vec2, exp, random, rgb, smoothstep }
import ../flight/sky { Burst, Sky }
import ../flight/stars { Star }
import ./ink
import ./lens { Lens, soft_dot }

const gunpowder = rgb(1, 0.6, 0.3)
pub const flash_ticks = 20

pub data Flame { at: Vec2, radius: F32, color: Rgb }

pub fn all(sky: Sky, bursts: [Burst]) -> List<Flame> {
  var flames = List<Flame>()
  for k, star in sky.stars.all {
    if star.is_alight(sky.now) { flames.push(of_star(star, random(sky.now * 5003 + k))) }
  }

  for rocket in sky.rockets {
    flames.push(Flame { at: rocket.body.at, radius: 0.35, color: gunpowder * 2 })
  }

  for burst in bursts { flames.push(flash(burst, sky.now)) }

  flames
}

// A pellet takes a moment to catch, shrinks as it burns, and gutters at the end.
fn of_star(star: Star, flicker: F32) -> Flame {
  (shed, left) = (F32(star.pellet.shed), F32(star.pellet.left))
  strength = smoothstep(-2, 14, shed) * smoothstep(0, 20, left) * (6.5 + flicker * 4)
  Flame {
    at: star.body.at,
    radius: 0.28 + left.sqrt() * 0.018,
    color: ink.light(star.pellet.pigment()) * strength,
  }
}

fn flash(burst: Burst, now: Int) -> Flame {
  ticks = F32(now - burst.born)
  Flame {
    at: burst.at,
    radius: (4 + ticks * 1.2) * burst.power,
    color: gunpowder * (exp(ticks * -0.45) * 9),
  }
}

pub fn draw(edit pass: RenderPass, flames: [Flame], view: Lens) {
  pass.draw_quads(
    gpu.Buffer.of(flames),
    :add,
    flame => Quad.square(flame.at, view.widened(flame.radius)),
    (pixel, flame) => (flame.color * (soft_dot(pixel.uv) * view.dimming(flame.radius))).opaque(),
  )
}
