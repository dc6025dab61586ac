// A hand is never quite still, so a press is a tap until it strays a few pixels. From then on it's
// a drag, even if it comes back.
import shading { Vec2, vec2 }

pub type Press {
  pub readonly pointer_id: Int,
  from: Vec2,
  to: Vec2,
  pub readonly has_strayed: Bool = false,
}

// Whether the browser may yet take this pointer over, to scroll the page.
pub fn can_scroll(event: PointerEvent) -> Bool { event.touch or event.pen }

// How many pixels a tap may stray.
pub fn slack_of(event: PointerEvent) -> F32 {
  if can_scroll(event) { 8 } else { 3 }
}

fn in_window(event: PointerEvent) -> Vec2 { vec2(F32(event.client_x), F32(event.client_y)) }

pub fn Press.new(event: PointerEvent) -> Press {
  Press { pointer_id: event.id, from: in_window(event), to: in_window(event) }
}

// Another pointer's events are ignored.
pub fn Press.follow(edit self, event: PointerEvent) {
  if event.id != @pointer_id { return }
  @to = in_window(event)
  if (@to - @from).length() > slack_of(event) { @has_strayed = true }
}

pub fn Press.is_sideways_drag(self) -> Bool {
  reach = (@to - @from).abs()
  @has_strayed and reach.x > reach.y
}
