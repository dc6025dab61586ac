// What floats on the lake: paper lanterns, and boats of people who are watching.
import gpu
import graphics { RenderPass }
import shading {
  Quad, Rgb, Rgba, Vec2, abs, exp, modulo, noise, random, rgb, sin, smoothstep, vec2,
}
import ../flight/stage
import ./land { lamplight }
import ./lens { Lens }
import ./shapes { box, cover, segment }

// `at` is on the waterline. A float's shape is given in units of its `size`, with y running up.
data Floater { at: Vec2, size: F32, is_boat: Bool }

const lantern_count = 44
const moorings = [vec2(112, 90.5), vec2(24, 92), vec2(72, 95.2), vec2(134, 97)]

// Lanterns drift with the wind, and come back at the far side once they're out of sight.
fn floaters(seconds: F32, blown: F32) -> List<Floater> {
  var all = List.filled_by(lantern_count, k => {
    nearness = 1.5 + random(k).powi(2) * 14
    x = modulo(random(k + 100) * 280 + blown * (0.05 + nearness * 0.012), 280) - 60
    Floater { at: vec2(x, stage.shore + nearness), size: 0.9 + nearness * 0.2, is_boat: false }
  })

  for mooring in moorings {
    sway = vec2(sin(seconds * 0.11 + mooring.x) * 1.5, sin(seconds + mooring.x) * 0.06)
    all.push(Floater {
      at: mooring + sway,
      size: 1 + (mooring.y - stage.shore) * 0.45,
      is_boat: true,
    })
  }

  all.sorted_by(floater => floater.at.y)
}

pub fn draw(edit pass: RenderPass, view: Lens, seconds: F32, blown: F32) {
  pass.draw_quads(
    gpu.Buffer.of(floaters(seconds, blown)),
    :premultiplied,
    floater => Quad.square(floater.at, floater.size),
    (pixel, floater) => {
      at = (pixel.uv * 2 - 1) * vec2(1, -1)
      edge = view.pixel / floater.size
      if floater.is_boat {
        boat(at, seconds, edge)
      } else {
        lantern(at, seconds + floater.at.y * 9, edge)
      }
    },
  )
}

fn lantern(at: Vec2, seconds: F32, edge: F32) -> Rgba {
  paper = cover(box(at - vec2(0, 0.15), vec2(0.11, 0.14)), edge)
  flame = lamplight * (paper * (1.15 - at.y * 2.6))
  (flame + halo(at - vec2(0, 0.12)) + glimmer(at, seconds)).with_alpha(paper)
}

fn boat(at: Vec2, seconds: F32, edge: F32) -> Rgba {
  hull = max(at.y - 0.07 - at.x.powi(4) * 0.13, max(-at.y, abs(at.x) - 0.72 - at.y * 1.3))
  people = min(
    person(at - vec2(-0.36, 0)),
    min(person(at - vec2(-0.16, -0.03)), person(at - vec2(0.16, -0.1))),
  )
  pole = segment(at, vec2(0.5, 0), vec2(0.66, 0.6)) - 0.01
  solid = cover(min(hull, min(people, pole)), edge)
  shadow = smoothstep(0.8, 0.55, (at * vec2(1, 4)).length()) * cover(at.y, edge) * 0.75

  from_lamp = at - vec2(0.69, 0.5)
  lamp = lamplight * cover(from_lamp.length() - 0.05, edge) + halo(from_lamp * 2.5)
  light = lamp + glimmer((at - vec2(0.69, -0.1)) * vec2(2, 1.4), seconds)
  (rgb(0.002, 0.002, 0.004) * solid + light).with_alpha(max(solid, shadow))
}

fn person(at: Vec2) -> F32 {
  min(segment(at, vec2(0, 0.16), vec2(0, 0.21)) - 0.09, (at - vec2(0, 0.35)).length() - 0.055)
}

fn halo(at: Vec2) -> Rgb {
  lamplight * (smoothstep(0.75, 0, at.length()).powi(3) * 0.09)
}

// The broken streak that a lamp makes on the water below it.
fn glimmer(at: Vec2, seconds: F32) -> Rgb {
  ripple = noise(vec2(seconds * 1.2, at.y * 16))
  streak = exp(-((at.x + (ripple - 0.5) * 0.2) * 10).powi(2))
  lamplight * (streak * ripple * smoothstep(0, -0.06, at.y) * smoothstep(-0.9, 0, at.y) * 0.4)
}
