// How things fly: the lift from a mortar, the push of a burst, gravity and the wind.
import shading { Vec2, saturate, sin, vec2 }
import ../rules/spot { Spot, casing_radius }
import ./stage { tick_seconds }

pub const rise_ticks = 96

// These are in the stage's units and in seconds, for a pellet of `usual_mass` at a casing's edge.
const usual_mass = 144.0
const burst_speed = 42.0
const usual_drag = 1.5
const gravity = 4.0

// `drag` is how quickly the body takes on the speed of the air.
pub data Body { at: Vec2, velocity: Vec2, drag: F32, gravity: F32 }

// A throw from the shore whose top is at `aim`, `rise_ticks` later.
pub fn lift(aim: Vec2) -> Body {
  mortar = vec2(stage.width / 2 + (aim.x - stage.width / 2) * 0.7, stage.shore)
  seconds = F32(rise_ticks) * tick_seconds
  pace = (aim - mortar) / seconds
  Body { at: mortar, velocity: vec2(pace.x, pace.y * 2), drag: 0, gravity: pace.y * -2 / seconds }
}

// As with real fireworks, a shell that's sent low has a smaller charge.
pub fn power_at(aim: Vec2) -> F32 { saturate((stage.shore - aim.y) / 52).pow(0.8) }

// The push on a piece points away from the charge, and grows with its distance from there, so the
// packing keeps its shape. A heavier piece starts slower and coasts for longer. It doesn't get as
// far, and it droops more.
pub fn Body.throw(self, from: Spot, mass: Int, power: F32) -> Body {
  place = from.to_vec2() / F32(casing_radius)
  heft = F32(mass) / usual_mass
  Body {
    at: @at,
    velocity: @velocity * 0.3 + place * (burst_speed * power / heft),
    drag: usual_drag / heft.pow(0.75),
    gravity,
  }
}

pub fn Body.fly(edit self, wind: F32) {
  air = vec2(wind_at(@at.y, wind), 0)
  change = ((air - @velocity) * @drag + vec2(0, @gravity)) * tick_seconds
  @at += (@velocity + change / 2) * tick_seconds
  @velocity += change
}

// The wind is stronger higher up.
pub fn wind_at(y: F32, wind: F32) -> F32 { wind * (1.25 - y / stage.shore * 0.6) }

pub fn gust(seconds: F32) -> F32 { 1 + sin(seconds * 0.5) * 0.2 + sin(seconds * 1.3) * 0.1 }
