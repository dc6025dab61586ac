// The Select tool: what its gestures and its controls do.
import ../draw/cutaway { Mark, Sketch }
import ../packing/gesture { Gesture }
import ./studio

// Marks what's selected, and shows what a gesture would do if it ended now.
pub fn sketch(under_way: Gesture?) -> Sketch {
  var chosen = copy studio.chosen
  var sides = List<Mark>()
  if under_way?.meaning(chosen) is some(:box(area)) {
    chosen.add_within(area)
    sides = cutaway.sides_of(area)
  }

  Sketch { marks: cutaway.marks_of(chosen.pieces(), chosen.dividers()) + sides }
}

pub fn finish(ended: Gesture) {
  match ended.meaning(studio.chosen) {
    :tap(some(part)) => studio.select(it => it.toggle(part))
    :tap(none) => studio.select_none()
    :box(area) => studio.select(it => it.add_within(area))
  }
}

pub view SelectionControls() {
  live count = studio.chosen.count()
  live recipes = studio.chosen.pieces().filter_map(piece => piece.recipe())

  <div class="selecting">
    <p class="count" role="status">"{@count} selected"</p>
    <button class="small" on.click={studio.select(it => it.add_all())}>"Select all"</button>
    <button
      class="small"
      disabled={@recipes.is_empty()}
      on.click={studio.select(it => it.add_alike())}
    >
      "Select alike"
    </button>
  </div>
}
