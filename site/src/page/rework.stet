// The Select tool: what its gestures and its controls do.
import browser
import icons { Icon }
import shading { rgb, vec2 }
import ../draw/cutaway { Sketch }
import ../packing/gesture { Gesture }
import ../rules/change { Change }
import ../rules/place { Place }
import ./refusals
import ./studio

// What the selected pellets are made of, and the selected shells' fuses.
pub live recipes = studio.selection.pieces().filter_map(piece => piece.recipe())
pub live fuses = studio.selection.pieces().filter_map(piece => piece.fuse())

// Whether the selection would fit if it were dropped now, or none if it isn't being moved.
pub fn verdict(under_way: Gesture?) -> Bool? {
  var trial = copy studio.selection
  some(:move(across, down)) = under_way?.meaning(trial) else return none
  if trial.count() > 0 { trial.rework(:move(:shift(across, down))) } else { none }
}

// Marks what's selected, and shows what a gesture would do if it ended now.
pub fn sketch(under_way: Gesture?, fits: Bool?) -> Sketch {
  var selection = copy studio.selection
  match under_way?.meaning(selection) {
    some(:move(across, down)) => {
      (pieces, dividers) = (selection.pieces(), selection.dividers())
      color = if fits == true { rgb(0.1, 1, 0.25) } else { rgb(1, 0.06, 0.05) }
      marks = cutaway.marks_of(pieces, dividers, color: color)
      Sketch { pieces, dividers, marks, shift: vec2(F32(across), F32(down)) }
    }
    some(:box(area)) => {
      selection.add_within(area)
      cutaway.selecting(selection.pieces(), selection.dividers(), box: area)
    }
    else => cutaway.selecting(selection.pieces(), selection.dividers())
  }
}

pub fn finish(ended: Gesture) {
  match ended.meaning(studio.selection) {
    :tap(some(part)) => studio.select(it => it.toggle(part))
    :tap(none) => studio.select_none()
    :box(area) => studio.select(it => it.add_within(area))
    :move(across, down) => apply(:move(:shift(across, down)))
  }
}

pub fn apply(how: Change) {
  if not studio.rework(how) { refusals.explain(:no_room) }
}

// Remove, Open and the trail's buttons put themselves out of use, so they hand on the focus.
fn remove() {
  studio.remove_selected()
  Window.focus("bench")
}

fn go_to(at: Place) {
  studio.put_on_bench(at)
  Window.focus("bench")
}

fn enter_selected() {
  go_to(Place { slot: studio.slot, trail: studio.place.trail + [studio.selection.pieces()[0].at] })
}

// The way in to the nested shell on the bench, with a button for each shell around it.
pub view Trail() {
  live spots = studio.place.trail

  <nav class="trail" aria-label="Shells that are open">
    for level in 0..@spots.size {
      name = if level == 0 { studio.design.name } else { "{level + 1} deep" }
      <button
        class="link"
        aria-label="Back out to {name}"
        on.click={go_to(Place { slot: studio.slot, trail: @spots[..level] })}
      >
        {name}
      </button>
      <Icon name={icons.chevron_right}/>
    }
    <span aria-current="location">"{@spots.size + 1} deep"</span>
  </nav>
}

pub view SelectionButtons() {
  live count = studio.selection.count()

  <div class="selecting">
    <p class="count" role="status">"{@count} selected"</p>
    <button class="small" on.click={studio.select(it => it.add_all())}>"Select all"</button>
    <button
      class="small"
      disabled={@recipes.is_empty()}
      on.click={studio.select(it => it.add_alike())}
    >
      "Select alike"
    </button>
  </div>
  <div class="reworking">
    <button class="small" disabled={@count == 0} on.click={apply(:move(:turn))}>
      <Icon name={icons.rotate_cw}/>"Turn"
    </button>
    <button class="small" disabled={@count == 0} on.click={apply(:move(:flip))}>
      <Icon name={icons.arrow_left_right}/>"Flip"
    </button>
    <button class="small" disabled={@count == 0} on.click={remove()}>"Remove"</button>
    <button class="small" disabled={@count != 1 or @fuses.is_empty()} on.click={enter_selected()}>
      "Open"
    </button>
  </div>
}
