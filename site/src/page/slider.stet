// A slider that a swipe can scroll the page from. The browser's own jumps to a finger as it lands,
// so this holds that value back until the finger has tapped, or is dragging sideways.
//
// It only decides which values reach `on.slide`. A caller may listen to the same press, as
// wind.stet does to decide when to save. The handlers here run before the caller's, so a tap's
// value arrives before the caller hears the finger lift.
import ./press { Position, Press, can_scroll }

type Finger = undecided(Press, held_back: Int?) | scrolling

pub view Slider(shown: Int, on.slide: Int, ...input) {
  var finger: Finger? = none

  fn take_in(to: Int) {
    if @finger is some(:undecided(under_way, _)) {
      @finger = if under_way.is_sideways_drag() { none } else { some(:undecided(under_way, to)) }
    }

    if @finger is none { on.slide(to) }
  }

  fn land(event: PointerEvent) {
    @finger = if can_scroll(event) { some(:undecided(Press(Position(event)), none)) } else { none }
  }

  fn follow(event: PointerEvent) {
    if edit @finger is some(:undecided(under_way, _)) { under_way.follow(Position(event)) }
  }

  fn lift(event: PointerEvent) {
    some(:undecided(ended, held_back)) = @finger else return
    if not ended.is_by(event) { return }
    @finger = none
    if held_back is some(to) and (not ended.has_strayed or ended.is_sideways_drag()) {
      on.slide(to)
    }
  }

  // An element that hears both presses and moves captures the pointer, which is the browser's job
  // here. The browser may go on sliding while it scrolls, until the touch ends.
  <span style.display="contents" on.pointermove={follow(event)}>
    <input
      type="range"
      value={shown}
      on.input={take_in(value)}
      on.pointerdown={land(event)}
      on.pointerup={lift(event)}
      on.pointercancel={if @finger is not none { @finger = :scrolling }}
      on.touchend={if @finger is some(:scrolling) { @finger = none }}
      on.touchcancel={@finger = none}
      on.keydown={@finger = none}
      ...
    />
  </span>
}
