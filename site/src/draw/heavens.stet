// The sky behind the fireworks: the last of the dusk, stars, the moon and thin cloud.
import shading { Rgb, Vec2, abs, exp, floor, fract, noise, rgb, sin, smoothstep, vec2 }
import ../flight/stage
import ./shapes { cover, dice }

const zenith = rgb(0.0016, 0.0024, 0.011)
const low_blue = rgb(0.008, 0.014, 0.055)
const afterglow = rgb(0.13, 0.04, 0.05)
const starlight = rgb(0.6, 0.68, 0.9)
const moon_at = vec2(146, 11)

pub fn dusk(at: Vec2) -> Rgb {
  height = max(stage.shore - at.y, 0)
  westward = 0.35 + exp(-((at.x - 40) / 70).powi(2))
  zenith + low_blue * exp(-height / 26) + afterglow * (exp(-height / 9) * westward)
}

// Each square of the sky has one star, and most are too faint to see.
pub fn stars(at: Vec2, seconds: F32, pixel: F32) -> Rgb {
  cell = (at / 4).map(floor)
  luck = dice(cell)
  star_at = (cell + vec2(fract(luck * 91), fract(luck * 713)) * 0.7 + 0.15) * 4
  twinkle = 0.75 + sin(seconds * (1 + luck) + luck * 400) * 0.25

  // A star is spread over a pixel, so it's dimmer where pixels are coarse.
  radius = 0.06 + pixel
  dot = smoothstep(radius, 0, (at - star_at).length()) * 0.13 / radius
  starlight * (dot * luck.powi(7) * twinkle)
}

// Each thin ring around the pole has one arc in each of its sectors.
pub fn star_trails(at: Vec2, pixel: F32) -> Rgb {
  from_pole = at - vec2(128, -6)
  ring = floor(from_pole.length() / 0.7)
  around = from_pole.y.atan2(from_pole.x) * 3 + dice(vec2(ring, -9))
  line = cover(abs(from_pole.length() - (ring + 0.5) * 0.7) - 0.04, pixel)
  arc = smoothstep(0.25, 0.15, abs(fract(around) - 0.5))
  starlight * (line * arc * dice(vec2(ring, floor(around))).powi(6) * 0.07)
}

pub fn moon(at: Vec2, pixel: F32) -> Rgb {
  distance = (at - moon_at).length()
  shadow = cover((at - moon_at - vec2(0.9, -0.55)).length() - 2.3, pixel * 2)
  disk = cover(distance - 2.4, pixel) * (1.002 - shadow)
  rgb(1.3, 1.2, 0.95) * disk + starlight * (exp(-distance / 5) * 0.022)
}

// How thick the cloud is, from 0 to 1.
pub fn cloud(at: Vec2) -> F32 {
  p = at * vec2(0.016, 0.075)
  smoothstep(0.48, 0.9, noise(p) * 0.6 + noise(p * 2.7) * 0.27 + noise(p * 7) * 0.13)
}
