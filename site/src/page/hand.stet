// The tool in the open shell, from when it's pressed until it's let go. bench_pointer.stet and
// crosshair.stet drive it, and preview.stet shows it. A whole drag is one step to undo.
import shading { Vec2 }
import ../packing/draft { Draft }
import ../packing/gesture { Gesture }
import ../rules/place { Place }
import ./press { Device, Position, Press }
import ./refusals
import ./rework
import ./studio
import ./toolbox

type Job = packing(Draft) | selecting(Gesture)

// A press of the tool, and the shell that it began in.
data Hold { press: Press, place: Place, job: Job }

// This and each `at` below are in the casing's units.
pub var tool_at: Vec2? = none
var hold: Hold? = none

pub live draft = if @hold?.job is some(:packing(under_way)) { some(under_way) } else { none }
pub live gesture = if @hold is some(held) { gesture_of(held) } else { none }

// A gesture means nothing once its shell has left the bench, or its tool has been put down.
fn gesture_of(held: Hold) -> Gesture? {
  :selecting(made) = held.job else return none
  if held.place == studio.place and toolbox.kit.tool == :select { made } else { none }
}

// A press belongs to the finger, mouse or keyboard that began it.
fn must_wait(device: Device) -> Bool { @hold is some(held) and held.press.device != device }

pub fn begin(position: Position, at: Vec2, slack: Int = 0) {
  if must_wait(position.device) { return }
  job: Job = if toolbox.kit.tool == :select {
    :selecting(Gesture(at, slack, studio.selection))
  } else {
    :packing(Draft(toolbox.kit, studio.packing, studio.holders, at))
  }

  @hold = Hold { press: Press(position), place: studio.place, job }
  move_to(position, at)
}

pub fn move_to(position: Position, at: Vec2) {
  if must_wait(position.device) { return }
  if edit @hold is some(held) {
    @tool_at = held.follow(position, at)
    if edit held.job is :packing(under_way) { under_way.move_to(at) }
  } else {
    @tool_at = at
  }
}

// Follows the press, and returns where its tool is. Select and Divider stay where they were pressed
// for as long as it's a tap.
fn Hold.follow(edit self, position: Position, at: Vec2) -> Vec2 {
  @press.follow(position)
  match edit @job {
    :selecting(made) => {
      if not @press.has_strayed { return made.from }
      made.drag_to(at)
    }
    :packing(under_way) => {
      if not @press.has_strayed and under_way.kit.tool == :divider { return under_way.from }
    }
  }

  at
}

pub fn end(position: Position, at: Vec2) {
  if must_wait(position.device) { return }
  var ended = @hold.take() else return
  to = ended.follow(position, at)
  if ended.job is :packing(done) { pack(done, ended.place, to) }
  if gesture_of(ended) is some(made) { rework.finish(made) }
}

// Makes the whole stroke again, in the shell as it is now.
fn pack(done: Draft, place: Place, to: Vec2) {
  studio.repack(place, (edit packed, holders) => {
    if done.kit.apply(edit packed, done.whole_stroke(to), holders: holders) is some(reason) {
      refusals.explain(reason)
    }
  })
}

pub fn cancel(device: Device) {
  if not must_wait(device) { (@tool_at, @hold) = (none, none) }
}

// A press in a nested shell ends when that shell goes, even if it then comes back.
pub fn drop_if_gone() {
  if @hold is some(held) and held.place.shell_in(studio.work) is none { @hold = none }
}
