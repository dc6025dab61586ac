// Using the bench's tool by mouse, finger or pen.
import shading { Vec2, vec2 }
import ../draw/cutaway
import ./hand
import ./press { Position }

fn in_casing(event: PointerEvent) -> Vec2 {
  (vec2(F32(event.x), F32(event.y)) * 2 / F32(max(event.width, 1.0)) - 1) * cutaway.reach
}

// How far a tap may miss, in the casing's units. That's as many pixels as it may wobble.
fn slack_of(event: PointerEvent) -> Int {
  (F64(Position(event).wobble) * 2.0 * cutaway.reach / max(event.width, 1.0)).to_int_clamped()
}

pub fn land(event: PointerEvent) {
  if event.button == 0 {
    hand.begin(Position(event), in_casing(event), slack: slack_of(event))
  }
}

pub fn move(event: PointerEvent) { hand.move_to(Position(event), in_casing(event)) }

pub fn lift(event: PointerEvent) { hand.end(Position(event), in_casing(event)) }

pub fn leave(event: PointerEvent) { hand.cancel(:pointer(event.id)) }
