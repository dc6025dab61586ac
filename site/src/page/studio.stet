// The show that's being made, and which of its shells is on the bench.
import extra/undo { History }
import ../packing/opening_night
import ../rules/shell { Shell }
import ../rules/show { Show, Slot }

pub var work = opening_night.new_show()
pub var history = History<Show>.new(max_steps: 100)
pub var slot: Slot = 0
pub live design = @work.rack[@slot]

pub fn pick(chosen: Slot) { @slot = chosen }

// Makes one step that can be undone.
pub fn change(make: fn(edit Show)) {
  var changed = copy @work
  make(edit changed)
  if changed == @work { return }
  @history.record(@work)
  @work = changed
}

pub fn repack(packing: Shell) { change(it => it.rack[@slot].shell = packing) }

pub fn rename(name: Str) {
  if not name.is_blank() { change(it => it.rack[@slot].name = name.trim()) }
}

pub fn step_back() { @history.undo(edit @work) }

pub fn step_forward() { @history.redo(edit @work) }
