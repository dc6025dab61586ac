// Adding, moving and removing the timeline's cues.
import shading { Vec2, fract, vec2 }
import widgets/toasts
import ../flight/stage
import ../rules/show { Aim, Cue, Pick }
import ./studio

var picked: Pick? = none
pub live chosen = if @picked is some(pick) { studio.work.index_of(pick) } else { none }

// The chosen cue while it's being dragged. The show only changes when it's dropped.
pub var held: Cue? = none

// How far from the middle of its button the cue was grabbed, in pixels.
var grip = (0.0, 0.0)

pub live chosen_cue = if @chosen is some(index) { shown(index) } else { none }

pub fn shown(index: Int) -> Cue? {
  if @chosen == index and @held is some(cue) { cue } else { studio.work.cues.get(index) }
}

// Cues the shell that's on the bench, and returns its index.
pub fn add(tick: Int, aim: Aim) -> ignorable Int? {
  if studio.work.is_full() {
    toasts.show("The timeline holds at most {show.max_cues} shells.")
    return none
  }

  index = studio.work.cues.size
  studio.change(it => it.cues.push(Cue { tick: show.nearest_tick(tick), slot: studio.slot, aim }))
  index
}

// The timeline doesn't say how far across the sky a shell goes, so new ones are spread out.
pub fn add_at_height(tick: Int, y: F32) {
  x = 25 + fract(0.5 + F32(studio.work.cues.size) * 0.618) * 110
  if add(tick, stage.nearest_aim(vec2(x, y))) is some(index) {
    choose(index)
  } else {
    choose_none()
  }
}

pub fn choose(index: Int) {
  cue = studio.work.cues[index]
  @picked = Pick { cue, index }
  studio.pick(cue.slot)
}

pub fn choose_none() { (@picked, @held) = (none, none) }

pub fn grab(event: PointerEvent) {
  @held = @chosen_cue
  @grip = (event.x - event.width / 2.0, event.y - event.height / 2.0)
}

// The same event, moved to the middle of what's held, so that a cue doesn't jump when it's grabbed.
pub fn centered(event: PointerEvent) -> PointerEvent {
  PointerEvent { ..event, x: event.x - @grip.0, y: event.y - @grip.1 }
}

pub fn drag_to(tick: Int, place: Vec2) {
  if edit @held is some(cue) {
    (cue.tick, cue.aim) = (show.nearest_tick(tick), stage.nearest_aim(place))
  }
}

pub fn drop() {
  moved = @held.take() else return
  pick = @picked else return
  studio.change(it => it.move_cue(pick, moved))
  @picked = Pick { ..pick, cue: moved }
}

pub fn nudge(ticks: Int, by: Vec2) {
  cue = @chosen_cue else return
  @held = cue
  drag_to(cue.tick + ticks, stage.place_of(cue.aim) + by)
  drop()
}

pub fn remove_chosen() {
  if @picked is some(pick) { studio.change(it => it.remove_cue(pick)) }
  choose_none()
}

pub fn replace_all(with_cues: [Cue]) {
  choose_none()
  studio.change(it => it.cues = with_cues)
}
