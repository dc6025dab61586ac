// The one rule that tells a tap from a drag. A hand is never quite still, so a press is a tap until
// it strays by more than a wobble. From then on it's a drag, even if it comes back.
import shading { Vec2, vec2 }

pub type Device = pointer(id: Int) | keyboard

// Where a device is, and how far it may wobble in a tap. For a pointer, both are in pixels.
pub data Position { device: Device, at: Vec2, wobble: F32 }

// Whether the browser may yet take this pointer over, to scroll the page.
pub fn can_scroll(event: PointerEvent) -> Bool { event.touch or event.pen }

pub fn Position.new(event: PointerEvent) -> Position {
  Position {
    device: :pointer(event.id),
    at: vec2(F32(event.client_x), F32(event.client_y)),
    wobble: if can_scroll(event) { 8 } else { 3 },
  }
}

// Arrows don't wobble, so any move that they make is a drag.
pub fn Position.of_keyboard(at: Vec2) -> Position { Position { device: :keyboard, at, wobble: 0 } }

pub type Press {
  pub readonly device: Device,
  from: Vec2,
  to: Vec2,
  pub readonly has_strayed: Bool = false,
}

pub fn Press.new(start: Position) -> Press {
  Press { device: start.device, from: start.at, to: start.at }
}

pub fn Press.is_by(self, event: PointerEvent) -> Bool { @device == :pointer(event.id) }

// Another device's moves are ignored.
pub fn Press.follow(edit self, now: Position) {
  if now.device != @device { return }
  @to = now.at
  if (@to - @from).length() > now.wobble { @has_strayed = true }
}

pub fn Press.is_sideways_drag(self) -> Bool {
  reach = (@to - @from).abs()
  @has_strayed and reach.x > reach.y
}
