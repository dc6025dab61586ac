// The show that's being made, which the browser keeps, which of its shells is on the bench, and
// what's selected there.
import json
import random
import storage
import extra/undo { History }
import ../packing/opening_night
import ../rules/change { Change }
import ../rules/place { Place }
import ../rules/selection { Selection }
import ../rules/shell { Holders, Shell }
import ../rules/show { Show, Slot }
import ./hand
import ./night

// Undo mustn't erase what another tab has done.
live saved = storage.slot(
  "show",
  opening_night.new_show(),
  to_text: to_json,
  on.outside_change: hear_other_tab(),
)

pub live work = @saved.value
pub live is_unreadable = @saved.is_unreadable
pub var history = History<Show>.new(max_steps: 100)
var is_step_recorded = false

// `design` is the outermost shell, and `packing` is the one on the bench, which may be inside it.
pub var place = Place { slot: 0 }
pub live slot = @place.slot
pub live design = @work.rack[@slot]
pub live packing = @place.shell_in(@work) else @design.shell
pub live holders = @place.holders_in(@work) else Holders {}

var selected: Selection? = none
pub live selection = @selected else Selection(@packing)

fn to_json(made: Show) -> Text {
  json.encode_deep(made) catch _ { panic("shells only nest a few deep") }
}

pub fn put_on_bench(at: Place) {
  if at != @place { select_none() }
  @place = at
}

pub fn take_from_rack(slot: Slot) { put_on_bench(Place { slot }) }

pub fn select(make: fn(edit Selection)) {
  var changed = copy @selection
  make(edit changed)
  @selected = changed
}

pub fn select_none() { @selected = none }

// Brings the bench and the run into line with a show that has just changed.
fn settle() {
  if @place.shell_in(@work) is none { take_from_rack(@slot) }
  if @selection.shell != @packing { select_none() }
  hand.drop_if_gone()
  night.follow_timeline()
}

fn save(changed: Show) {
  @saved.set(changed)
  settle()
}

// A tab that was frozen may have missed another tab's save.
pub fn newest() -> Show {
  @saved.read_again()
  @work
}

// Makes one step that can be undone.
pub fn change(make: fn(edit Show)) {
  begin_step()
  add_to_step(make)
}

pub fn begin_step() { @is_step_recorded = false }

// Makes a change that's undone together with the others since `begin_step`.
pub fn add_to_step(make: fn(edit Show)) {
  var changed = newest()
  make(edit changed)
  if changed == @work { return }
  if not @is_step_recorded { @history.record(@work) }
  @is_step_recorded = true
  save(changed)
}

// Changes the shell at a place, as one step. A save that this tab had missed may leave none there.
pub fn repack(at: Place, make: fn(edit Shell, Holders)) {
  change(it => {
    (some(was), some(around)) = (at.shell_in(it), at.holders_in(it)) else return
    var packed = was
    make(edit packed, around)
    if not at.put(edit it, packed) { panic("each tool keeps to the outermost shell's limits") }
  })
}

pub fn empty_shell() { repack(@place, (edit packed, _) => packed = Shell()) }

// Returns false if there's no room. The selection is read inside the step, since a save that this
// tab had missed may clear it.
pub fn rework(how: Change) -> Bool {
  var fits = true
  repack(@place, (edit packed, _) => {
    select(it => fits = it.rework(how))
    packed = @selection.shell
  })

  fits
}

pub fn remove_selected() {
  repack(@place, (edit packed, _) => packed = @selection.rest())
}

pub fn new_dice() -> random.Rng { random.new(Random.below(1 << 30)) }

pub fn restore() { change(it => it = opening_night.new_show()) }

pub fn step_back() {
  begin_step()
  var earlier = newest()
  if @history.undo(edit earlier) { go_to(earlier) }
}

pub fn step_forward() {
  begin_step()
  var later = newest()
  if @history.redo(edit later) { go_to(later) }
}

fn go_to(version: Show) {
  select_none()
  save(version)
}

fn hear_other_tab() {
  begin_step()
  @history.clear()
  settle()
}
