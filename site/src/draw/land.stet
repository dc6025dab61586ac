// The far shore: a mountain, wooded hills, a pagoda and a town.
import shading { Rgb, Vec2, abs, exp, floor, fract, noise, rgb, smoothstep, vec2 }
import ../flight/stage
import ./shapes { box, cover, dice }

pub const lamplight = rgb(1, 0.42, 0.1)
const haze = rgb(0.018, 0.015, 0.042)

// Paints the land over the sky. `light` is what the fireworks shine on it.
pub fn over(sky: Rgb, place: Vec2, light: Rgb, pixel: F32) -> Rgb {
  // From here on, y is the height above the shore.
  at = vec2(place.x, stage.shore - place.y)
  if at.y > 26 { return sky }

  var color = sky.mix(mountain_color(at, light), cover(at.y - mountain(at.x), pixel))
  mist = haze * exp(-max(at.y, 0) / 4)
  color =
    color.mix(rgb(0.004, 0.005, 0.015) + mist + light * 0.04, cover(at.y - ridge(at.x), pixel))
  near = min(at.y - woods(at.x), pagoda(at - vec2(131, 5.5)))
  color = color.mix(rgb(0.002, 0.003, 0.008) + mist * 0.4 + light * 0.02, cover(near, pixel))
  town(town(color, at - vec2(1.3, 0.9), 1, light, pixel), at, 2, light, pixel)
}

fn mountain(x: F32) -> F32 {
  cone = min(exp(-abs(x - 42) / 27) * 25, 22.3)
  cone + noise(vec2(x * 0.5, 0)) * 0.5
}

fn mountain_color(at: Vec2, light: Rgb) -> Rgb {
  gullies = noise(vec2((at.x - 42) / (30 - at.y) * 9, at.y * 0.25))
  snow = smoothstep(14, 14.8, at.y - gullies * 4)
  rock = rgb(0.006, 0.007, 0.023) + haze * exp(-max(at.y, 0) / 9) + light * 0.06
  rock + (rgb(0.014, 0.016, 0.034) + light * 0.5) * (snow * (1.2 - gullies * 0.7))
}

fn ridge(x: F32) -> F32 {
  4
    + noise(vec2(x * 0.035, 3)) * 6
    + noise(vec2(x * 0.15, 7)) * 1.6
    + exp(-((x - 108) / 22).powi(2)) * 3
}

fn woods(x: F32) -> F32 {
  knoll = exp(-((x - 133) / 17).powi(2)) * 4
  1.4 + knoll + noise(vec2(x * 0.08, 11)) * 2 + noise(vec2(x * 1.3, 5)) * 0.7
}

// It has five stories, each with a roof that sweeps out at the eaves, and then a spire.
fn pagoda(at: Vec2) -> F32 {
  (story, up) = (floor(at.y / 1.9), fract(at.y / 1.9))
  eaves: F32 = if up > 0.45 { ((1 - up) / 0.55).powi(2) * 1.7 } else { 0 }
  tower = max(abs(at.x) - (1.5 - story * 0.2 + eaves), at.y - 11.4)
  min(tower, box(at - vec2(0, 12), vec2(0.1, 2.2)))
}

// One row of houses. Some of their windows are lit.
fn town(behind: Rgb, at: Vec2, row: F32, light: Rgb, pixel: F32) -> Rgb {
  lot = floor(at.x / 3.2)
  if noise(vec2(lot * 0.2, row * 9)) < 0.3 { return behind }

  across = at.x - (lot + 0.5) * 3.2
  eaves = 0.9 + dice(vec2(lot, row)) * 1.3
  house = cover(max(abs(across) - 1.45, at.y - eaves - 0.7 + abs(across) * 0.5), pixel)
  roof = cover(eaves - at.y, pixel)

  pane = (at / 0.8).map(floor)
  is_lit = dice(pane + row * 50) > 0.68 and 0 <= pane.y < eaves / 0.8 - 0.8
  window: F32 = if is_lit {
    cover(box(at - (pane + 0.5) * 0.8, vec2(0.15, 0.18)), pixel)
  } else {
    0
  }

  behind.mix(rgb(0.003, 0.0025, 0.005) + light * (roof * 0.14) + lamplight * (window * 0.9), house)
}
