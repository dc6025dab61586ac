// The part of the night that's always in view. Its origin is at the top left, and y runs down.
import shading { Vec2, vec2 }
import ../rules/show { Aim, ceiling, floor, leftmost, rightmost }

pub const width = 160.0
pub const height = 100.0

// The lake's far shore, where the mortars stand.
pub const shore = 82.0

pub const ticks_per_second = 60
pub const tick_seconds = 1.0 / 60.0

pub fn nearest_aim(place: Vec2) -> Aim {
  Aim {
    x: u8(place.x.round().to_int_clamped(leftmost, rightmost)),
    y: u8(place.y.round().to_int_clamped(ceiling, floor)),
  }
}

pub fn place_of(aim: Aim) -> Vec2 { vec2(F32(aim.x), F32(aim.y)) }
