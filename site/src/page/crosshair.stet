// Using the bench's tool by keyboard. The arrows move it, and Space presses it down.
import shading { Vec2, vec2 }
import ../rules/spot { Spot }
import ./hand
import ./press { Position }

// Where the keyboard holds the tool.
pub var at = Spot(0, -500)

live position = Position.of_keyboard(@at.to_vec2())

pub fn press_key(event: KeyEvent) {
  if event.ctrl or event.alt or event.meta { return }
  step: F32 = if event.shift { 10 } else { 50 }
  match event.key {
    " " => if not event.repeat { hand.begin(@position, @position.at) }
    "ArrowLeft" => steer(vec2(-step, 0))
    "ArrowRight" => steer(vec2(step, 0))
    "ArrowUp" => steer(vec2(0, -step))
    "ArrowDown" => steer(vec2(0, step))
    else => return
  }

  event.prevent_default()
}

pub fn release_key(event: KeyEvent) {
  if event.key == " " { hand.end(@position, @position.at) }
}

pub fn lose_focus() { hand.cancel(:keyboard) }

fn steer(by: Vec2) {
  @at = Spot.nearest(@at.to_vec2() + by)
  hand.move_to(@position, @position.at)
}
