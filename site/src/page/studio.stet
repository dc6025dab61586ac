// The show that's being made, which the browser keeps, which of its shells is on the bench, and
// what's selected there.
import json
import random
import storage
import extra/undo { History }
import ../packing/opening_night
import ../rules/change { Change }
import ../rules/selection { Selection }
import ../rules/shell { Shell }
import ../rules/show { Show, Slot }

// Undo mustn't erase what another tab has done.
live saved = storage.slot(
  "show",
  opening_night.new_show(),
  to_text: to_json,
  on.outside_change: hear_other_tab(),
)

pub live work = @saved.value
pub live is_unreadable = @saved.is_unreadable
pub var history = History<Show>.new(max_steps: 100)
var is_step_recorded = false
pub var slot: Slot = 0
pub live design = @work.rack[@slot]

var selected: Selection? = none
pub live chosen = @selected else Selection(@design.shell)

fn to_json(made: Show) -> Text {
  json.encode_deep(made) catch _ { panic("shells only nest a few deep") }
}

pub fn pick(picked: Slot) {
  if picked != @slot { select_none() }
  @slot = picked
}

pub fn select(make: fn(edit Selection)) {
  var changed = copy @chosen
  make(edit changed)
  @selected = changed
}

pub fn select_none() { @selected = none }

// Brings the bench into line with a show that has just changed.
fn settle() {
  if @chosen.shell != @design.shell { select_none() }
}

fn save(changed: Show) {
  @saved.set(changed)
  settle()
}

// A tab that was frozen may have missed another tab's save.
fn newest() -> Show {
  @saved.read_again()
  @work
}

// Makes one step that can be undone.
pub fn change(make: fn(edit Show)) {
  begin_step()
  add_to_step(make)
}

pub fn begin_step() { @is_step_recorded = false }

// Makes a change that's undone together with the others since `begin_step`.
pub fn add_to_step(make: fn(edit Show)) {
  var changed = newest()
  make(edit changed)
  if changed == @work { return }
  if not @is_step_recorded { @history.record(@work) }
  @is_step_recorded = true
  save(changed)
}

pub fn empty_shell() { change(it => it.rack[@slot].shell = Shell()) }

// Returns false if there's no room. The selection is read inside the step, since a save that this
// tab had missed may clear it.
pub fn rework(how: Change) -> Bool {
  var fits = true
  change(it => {
    select(selection => fits = selection.rework(how))
    it.rack[@slot].shell = @chosen.shell
  })

  fits
}

pub fn remove_selected() { change(it => it.rack[@slot].shell = @chosen.rest()) }

pub fn new_dice() -> random.Rng { random.new(Random.below(1 << 30)) }

pub fn restore() { change(it => it = opening_night.new_show()) }

pub fn step_back() {
  begin_step()
  var earlier = newest()
  if @history.undo(edit earlier) { go_to(earlier) }
}

pub fn step_forward() {
  begin_step()
  var later = newest()
  if @history.redo(edit later) { go_to(later) }
}

fn go_to(version: Show) {
  select_none()
  save(version)
}

fn hear_other_tab() {
  begin_step()
  @history.clear()
  settle()
}
