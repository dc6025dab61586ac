// What a pointer or the keyboard is doing in the open shell. A whole drag is one step to undo.
import shading { Vec2, vec2 }
import widgets/toasts
import ../draw/cutaway { Sketch }
import ../packing/outline { to_point, to_spot }
import ../packing/tools { Kit, Stroke }
import ../rules/shell { Refusal, Shell }
import ../rules/show { Slot }
import ../rules/spot { Spot }
import ./studio
import ./toolbox

type Holder = pointer(Int) | keyboard

// `strokes` are what a brush has done so far, and `from` is where the rest of the drag began.
// `draft` shows their result. It's never saved, since the shell may change before the drag ends.
data Drag {
  holder: Holder,
  slot: Slot,
  kit: Kit,
  strokes: List<Stroke> = [],
  from: Vec2,
  draft: Shell,
}

var pointer: Vec2? = none
var drag: Drag? = none

// Where the keyboard holds the tool.
pub var crosshair = Spot(0, -500)

pub live packing = @drag?.draft else studio.design.shell
pub live sketch = if @pointer is some(at) { sketch_at(at) } else { Sketch {} }

// What would be added if the tool were let go here.
fn sketch_at(at: Vec2) -> Sketch {
  kit = @drag?.kit else toolbox.kit
  if kit.tool == :scoop { return Sketch { scoops: kit.scoops(at) } }

  var after = copy @packing
  kit.apply(edit after, Stroke { from: @drag?.from else at, to: at })
  Sketch {
    pieces: after.pieces[@packing.pieces.size..],
    dividers: after.dividers[@packing.dividers.size..],
  }
}

fn place_of(event: PointerEvent) -> Vec2 {
  (vec2(F32(event.x), F32(event.y)) * 2 / F32(max(event.width, 1.0)) - 1) * cutaway.reach
}

pub fn press(event: PointerEvent) {
  if event.button == 0 { begin(:pointer(event.id), place_of(event)) }
}

pub fn move(event: PointerEvent) { move_to(:pointer(event.id), place_of(event)) }

pub fn release(event: PointerEvent) { end(:pointer(event.id), place_of(event)) }

pub fn leave(event: PointerEvent) { cancel(:pointer(event.id)) }

// Space stands for the pointer's button, and the arrows move it.
pub fn press_key(event: KeyEvent) {
  if event.ctrl or event.alt or event.meta { return }
  step: F32 = if event.shift { 10 } else { 50 }
  match event.key {
    " " => if not event.repeat { begin(:keyboard, to_point(@crosshair)) }
    "ArrowLeft" => steer(vec2(-step, 0))
    "ArrowRight" => steer(vec2(step, 0))
    "ArrowUp" => steer(vec2(0, -step))
    "ArrowDown" => steer(vec2(0, step))
    else => return
  }

  event.prevent_default()
}

pub fn release_key(event: KeyEvent) {
  if event.key == " " { end(:keyboard, to_point(@crosshair)) }
}

pub fn lose_focus() { cancel(:keyboard) }

fn steer(by: Vec2) {
  @crosshair = to_spot(to_point(@crosshair) + by)
  move_to(:keyboard, to_point(@crosshair))
}

// A drag belongs to the finger, mouse or keyboard that began it.
fn must_wait(holder: Holder) -> Bool { @drag is some(drag) and drag.holder != holder }

fn begin(holder: Holder, at: Vec2) {
  if must_wait(holder) { return }
  @drag = Drag { holder, slot: studio.slot, kit: toolbox.kit, from: at, draft: studio.design.shell }
  move_to(holder, at)
}

fn move_to(holder: Holder, at: Vec2) {
  if must_wait(holder) { return }
  @pointer = at
  if edit @drag is some(drag) and drag.kit.tool.is_brush() {
    stroke = Stroke { from: drag.from, to: at }
    drag.kit.apply(edit drag.draft, stroke)
    drag.strokes.push(stroke)
    drag.from = at
  }
}

fn end(holder: Holder, at: Vec2) {
  if must_wait(holder) { return }
  ended = @drag.take() else return
  studio.change(it => {
    if ended.finish(edit it.rack[ended.slot].shell, at) is some(reason) {
      toasts.show(explain(reason))
    }
  })
}

// Makes the whole drag in the shell as it is now. If none of its pieces fit, or any of its dividers
// doesn't, this returns why.
fn Drag.finish(self, edit packed: Shell, to: Vec2) -> Refusal? {
  load = packed.load
  for stroke in @strokes { @kit.apply(edit packed, stroke) }
  refusal = @kit.apply(edit packed, Stroke { from: @from, to })
  if packed.load == load { refusal } else { none }
}

fn cancel(holder: Holder) {
  if not must_wait(holder) { (@pointer, @drag) = (none, none) }
}

fn explain(reason: Refusal) -> Text {
  match reason {
    :no_room => "There's no room there."
    :too_full => "A shell holds at most {shell.max_load.with_commas()} pieces."
    :too_deep => "Shells only nest {shell.max_depth} deep."
    :too_many_dividers => "A shell holds at most {shell.max_dividers} dividers."
  }
}
