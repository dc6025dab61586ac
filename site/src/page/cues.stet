// Adding, moving and removing the timeline's cues.
import shading { Vec2, fract, vec2 }
import ../flight/stage
import ../rules/show { Cue, Pick }
import ./press { Position, Press }
import ./refusals
import ./studio

var picked: Pick? = none
pub live chosen_index = if @picked is some(pick) { studio.work.index_of(pick) } else { none }

// The chosen cue while it's being dragged. The show only changes when it's dropped. `grip` is how
// far from the middle of its button it was grabbed, in pixels.
data Drag { cue: Cue, press: Press, grip: (F64, F64) }

var drag: Drag? = none

pub live chosen_cue = if @chosen_index is some(index) { shown(index) } else { none }

pub fn shown(index: Int) -> Cue? {
  if @chosen_index == index and @drag is some(drag) {
    drag.cue
  } else {
    studio.work.cues.get(index)
  }
}

// The timeline doesn't say how far across the sky a shell goes, so new ones are spread out.
pub fn add_at_height(tick: Int, y: F32) {
  x = 25 + fract(0.5 + F32(studio.work.cues.size) * 0.618) * 110
  cue = Cue { tick: show.nearest_tick(tick), slot: studio.slot, aim: stage.nearest_aim(vec2(x, y)) }
  var added: Size? = none
  studio.change(it => added = it.add_cue(cue))
  if added is some(index) {
    choose(index)
  } else {
    refusals.explain_full_timeline()
    choose_none()
  }
}

pub fn choose(index: Int) {
  cue = studio.work.cues[index]
  (@picked, @drag) = (Pick { cue, index }, none)
  if cue.slot != studio.slot { studio.take_from_rack(cue.slot) }
}

pub fn choose_none() { (@picked, @drag) = (none, none) }

// This takes over from any drag that another finger had begun.
pub fn grab(event: PointerEvent) {
  grip = (event.x - event.width / 2.0, event.y - event.height / 2.0)
  @drag = @chosen_cue.map(cue => Drag { cue, press: Press(Position(event)), grip })
}

// Follows a pointer that has moved. If it's dragging a cue, this returns that, and the event moved
// to the cue's middle, so that it doesn't jump when it's grabbed.
pub fn follow(event: PointerEvent) -> (Cue, PointerEvent)? {
  if edit @drag is some(drag) { drag.press.follow(Position(event)) }
  held = try @drag
  if not held.press.is_by(event) or not held.press.has_strayed { return none }
  (held.cue, PointerEvent { ..event, x: event.x - held.grip.0, y: event.y - held.grip.1 })
}

pub fn drag_to(tick: Int, place: Vec2) {
  if edit @drag is some(drag) { drag.cue = placed(drag.cue, tick, place) }
}

pub fn drop(event: PointerEvent) {
  held = @drag else return
  if not held.press.is_by(event) { return }
  studio.begin_step()
  move_chosen(held.cue)
}

// A key that's held down makes one step to undo, as a drag does.
pub fn nudge(index: Int, key: KeyEvent, ticks: Int, by: Vec2) {
  if not key.repeat { studio.begin_step() }
  choose(index)
  cue = studio.work.cues[index]
  move_chosen(placed(cue, cue.tick + ticks, stage.place_of(cue.aim) + by))
}

fn placed(cue: Cue, tick: Int, place: Vec2) -> Cue {
  Cue { ..cue, tick: show.nearest_tick(tick), aim: stage.nearest_aim(place) }
}

fn move_chosen(to: Cue) {
  pick = @picked else return
  studio.add_to_step(it => it.move_cue(pick, to))
  (@picked, @drag) = (Pick { ..pick, cue: to }, none)
}

pub fn remove_chosen() {
  if @picked is some(pick) { studio.change(it => it.remove_cue(pick)) }
  choose_none()
}

pub fn replace_all(with_cues: [Cue]) {
  choose_none()
  studio.change(it => it.cues = with_cues)
}
