// What a pointer or the keyboard is doing in the open shell. A whole drag is one step to undo.
import shading { Vec2, vec2 }
import ../draw/cutaway { Sketch }
import ../packing/gesture { Gesture }
import ../packing/outline { to_point, to_spot }
import ../packing/tools { Kit, Stroke }
import ../rules/place { Place }
import ../rules/shell { Holders, Shell }
import ../rules/spot { Spot }
import ./press { Device, Position, Press }
import ./refusals
import ./rework
import ./studio
import ./toolbox

// `from` is where the drag began, and `via` is where a brush has been since. `draft` shows what it
// has done so far. That's never saved, since the shell may change before the drag ends.
data Work { kit: Kit, from: Vec2, via: List<Vec2> = [], draft: Shell, holders: Holders }

// Where the part of the drag that isn't in its draft begins.
fn Work.reached(self) -> Vec2 { @via.last() else @from }

type Doing = packing(Work) | selecting(Gesture)

data Drag { press: Press, place: Place, doing: Doing }

var pointer: Vec2? = none
var drag: Drag? = none

// Where the keyboard holds the tool.
pub var crosshair = Spot(0, -500)

live work = if @drag?.doing is some(:packing(under_way)) { some(under_way) } else { none }
live sweep = if @drag is some(drag) { gesture_of(drag) } else { none }

pub live packing = @work?.draft else studio.packing

pub live fits = rework.verdict(@sweep)

pub live sketch = if @work is none and toolbox.kit.tool == :select {
  rework.sketch(@sweep, @fits)
} else if @pointer is some(at) {
  sketch_at(at)
} else {
  Sketch {}
}

// A gesture means nothing once its shell has left the bench, or its tool has been put down.
fn gesture_of(drag: Drag) -> Gesture? {
  :selecting(made) = drag.doing else return none
  if drag.place == studio.place and toolbox.kit.tool == :select { made } else { none }
}

// What would be added if the tool were let go here.
fn sketch_at(at: Vec2) -> Sketch {
  kit = @work?.kit else toolbox.kit
  if kit.tool == :scoop { return Sketch { scoops: kit.scoops(at) } }

  var after = copy @packing
  kit.apply(
    edit after,
    Stroke { from: @work?.reached() else at, to: at },
    holders: @work?.holders else studio.holders,
  )
  Sketch {
    pieces: after.pieces[@packing.pieces.size..],
    dividers: after.dividers[@packing.dividers.size..],
  }
}

fn place_of(event: PointerEvent) -> Vec2 {
  (vec2(F32(event.x), F32(event.y)) * 2 / F32(max(event.width, 1.0)) - 1) * cutaway.reach
}

// How far a tap may miss, in the casing's units. That's as many pixels as it may wobble.
fn slack_of(event: PointerEvent) -> Int {
  (F64(Position(event).wobble) * 2.0 * cutaway.reach / max(event.width, 1.0)).to_int_clamped()
}

pub fn land(event: PointerEvent) {
  if event.button == 0 {
    begin(Position(event), place_of(event), slack: slack_of(event))
  }
}

pub fn move(event: PointerEvent) { move_to(Position(event), place_of(event)) }

pub fn release(event: PointerEvent) { end(Position(event), place_of(event)) }

pub fn leave(event: PointerEvent) { cancel(:pointer(event.id)) }

fn keyboard_position() -> Position { Position.of_keyboard(to_point(@crosshair)) }

// Space stands for the pointer's button, and the arrows move it.
pub fn press_key(event: KeyEvent) {
  if event.ctrl or event.alt or event.meta { return }
  step: F32 = if event.shift { 10 } else { 50 }
  match event.key {
    " " => if not event.repeat { begin(keyboard_position(), to_point(@crosshair)) }
    "ArrowLeft" => steer(vec2(-step, 0))
    "ArrowRight" => steer(vec2(step, 0))
    "ArrowUp" => steer(vec2(0, -step))
    "ArrowDown" => steer(vec2(0, step))
    else => return
  }

  event.prevent_default()
}

pub fn release_key(event: KeyEvent) {
  if event.key == " " { end(keyboard_position(), to_point(@crosshair)) }
}

pub fn lose_focus() { cancel(:keyboard) }

// A drag in a nested shell ends when that shell goes, even if it then comes back.
pub fn drop_if_gone() {
  if @drag is some(drag) and drag.place.shell_in(studio.work) is none { @drag = none }
}

fn steer(by: Vec2) {
  @crosshair = to_spot(to_point(@crosshair) + by)
  move_to(keyboard_position(), to_point(@crosshair))
}

// A drag belongs to the finger, mouse or keyboard that began it.
fn must_wait(device: Device) -> Bool { @drag is some(drag) and drag.press.device != device }

fn begin(position: Position, at: Vec2, slack: Int = 0) {
  if must_wait(position.device) { return }
  doing: Doing = if toolbox.kit.tool == :select {
    :selecting(Gesture(at, slack, studio.chosen))
  } else {
    :packing(Work { kit: toolbox.kit, from: at, draft: studio.packing, holders: studio.holders })
  }

  @drag = Drag { press: Press(position), place: studio.place, doing }
  move_to(position, at)
}

fn move_to(position: Position, at: Vec2) {
  if must_wait(position.device) { return }
  @pointer = at
  if edit @drag is some(drag) {
    @pointer = drag.follow(position, at)
    if edit drag.doing is :packing(under_way) { under_way.move_to(at) }
  }
}

// Follows the press, and returns where its tool is. Select and Divider stay where they were pressed
// for as long as it's a tap.
fn Drag.follow(edit self, position: Position, at: Vec2) -> Vec2 {
  @press.follow(position)
  match edit @doing {
    :selecting(made) => {
      if not @press.has_strayed { return made.from }
      made.drag_to(at)
    }
    :packing(under_way) => {
      if not @press.has_strayed and under_way.kit.tool == :divider { return under_way.from }
    }
  }

  at
}

fn Work.move_to(edit self, at: Vec2) {
  if not @kit.tool.is_brush() { return }
  @kit.apply(edit @draft, Stroke { from: @reached(), to: at }, holders: @holders)
  @via.push(at)
}

fn end(position: Position, at: Vec2) {
  if must_wait(position.device) { return }
  var ended = @drag.take() else return
  to = ended.follow(position, at)
  if ended.doing is :packing(done) { pack(done, ended.place, to) }
  if gesture_of(ended) is some(made) { rework.finish(made) }
}

// Makes the whole drag again, in the shell as it is now.
fn pack(done: Work, place: Place, to: Vec2) {
  whole = Stroke { from: done.from, via: done.via, to }
  studio.repack(place, (edit packed, holders) => {
    if done.kit.apply(edit packed, whole, holders: holders) is some(reason) {
      refusals.explain(reason)
    }
  })
}

fn cancel(device: Device) {
  if not must_wait(device) { (@pointer, @drag) = (none, none) }
}
