// What the pointer is doing in the open shell. A whole drag is one change to the show.
import shading { Vec2, vec2 }
import widgets/toasts
import ../draw/cutaway { Sketch }
import ../packing/tools { Kit, Stroke }
import ../rules/shell { Refusal, Shell }
import ../rules/show { Slot }
import ./studio
import ./toolbox

// `strokes` are what a brush has done so far, and `from` is where the rest of the drag began.
// `draft` shows their result. It's never saved, since the shell may change before the drag ends.
data Drag {
  pointer_id: Int,
  slot: Slot,
  kit: Kit,
  strokes: List<Stroke> = [],
  from: Vec2,
  draft: Shell,
}

var pointer: Vec2? = none
var drag: Drag? = none

pub live packing = @drag?.draft else studio.design.shell
pub live sketch = if @pointer is some(at) { sketch_at(at) } else { Sketch {} }

// What would be added if the tool were let go here.
fn sketch_at(at: Vec2) -> Sketch {
  kit = @drag?.kit else toolbox.kit
  if kit.tool == :scoop { return Sketch { scoops: kit.scoops(at) } }

  var after = copy @packing
  kit.apply(edit after, Stroke { from: @drag?.from else at, to: at })
  Sketch {
    pieces: after.pieces[@packing.pieces.size..],
    dividers: after.dividers[@packing.dividers.size..],
  }
}

fn place_of(event: PointerEvent) -> Vec2 {
  (vec2(F32(event.x), F32(event.y)) * 2 / F32(max(event.width, 1.0)) - 1) * cutaway.reach
}

fn is_second_finger(event: PointerEvent) -> Bool {
  @drag is some(drag) and drag.pointer_id != event.id
}

pub fn press(event: PointerEvent) {
  if event.button != 0 or is_second_finger(event) { return }
  @drag = Drag {
    pointer_id: event.id,
    slot: studio.slot,
    kit: toolbox.kit,
    from: place_of(event),
    draft: studio.design.shell,
  }

  move(event)
}

pub fn move(event: PointerEvent) {
  if is_second_finger(event) { return }
  at = place_of(event)
  @pointer = at
  if edit @drag is some(drag) and drag.kit.tool.is_brush() {
    stroke = Stroke { from: drag.from, to: at }
    drag.kit.apply(edit drag.draft, stroke)
    drag.strokes.push(stroke)
    drag.from = at
  }
}

pub fn release(event: PointerEvent) {
  if is_second_finger(event) { return }
  ended = @drag.take() else return
  studio.change(it => {
    if ended.finish(edit it.rack[ended.slot].shell, place_of(event)) is some(reason) {
      toasts.show(explain(reason))
    }
  })
}

// Makes the whole drag in the shell as it is now. If none of it fits, this returns why.
fn Drag.finish(self, edit packed: Shell, to: Vec2) -> Refusal? {
  load = packed.load
  for stroke in @strokes { @kit.apply(edit packed, stroke) }
  refusal = @kit.apply(edit packed, Stroke { from: @from, to })
  if packed.load == load { refusal } else { none }
}

pub fn leave(event: PointerEvent) {
  if not is_second_finger(event) { (@pointer, @drag) = (none, none) }
}

fn explain(reason: Refusal) -> Text {
  match reason {
    :no_room => "There's no room there."
    :too_full => "A shell holds at most {shell.max_load.with_commas()} pieces."
    :too_deep => "Shells only nest {shell.max_depth} deep."
  }
}
