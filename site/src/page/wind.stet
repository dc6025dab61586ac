// The wind's slider. One drag, or one held arrow, is one step to undo.
//
// Slider and this file follow the same press, for different ends. Slider holds back the values of a
// finger that may be about to scroll. This gathers those that get through, and saves the last when
// the press ends. After a swipe that scrolls, none has got through, so nothing is saved.
import ../rules/show { Wind, strongest_wind }
import ./slider { Slider }
import ./studio

// The sky follows a drag at once, but the show only changes when it's dropped.
var is_dragging = false
var dragged_to: Wind? = none
var is_key_repeating = false

pub live speed = @dragged_to else studio.work.wind

fn slide(to: Wind) {
  if @is_dragging {
    @dragged_to = to
  } else {
    if not @is_key_repeating { studio.begin_step() }
    studio.add_to_step(it => it.wind = to)
  }
}

fn let_go() {
  if @dragged_to is some(to) { studio.change(it => it.wind = to) }
  (@is_dragging, @dragged_to, @is_key_repeating) = (false, none, false)
}

pub view WindSlider() {
  <Slider
    aria-label="Wind"
    min={-strongest_wind}
    max={strongest_wind}
    shown={@speed}
    on.slide={slide(value)}
    on.pointerdown={@is_dragging = event.button == 0}
    on.pointerup={let_go()}
    on.pointercancel={let_go()}
    on.keydown={@is_key_repeating = event.repeat}
    on.keyup={@is_key_repeating = false}
    on.change={let_go()}
    on.blur={let_go()}
  />
}
