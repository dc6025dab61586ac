// What a press of the Select tool comes to.
import shading { Vec2 }
import ../rules/selection { Area, Part, Selection }
import ../rules/spot { UnboundedSpot }

// A hand is never quite exact, so a press may miss by `slack`. It's a tap until it's `dragged_to`
// somewhere.
pub type Gesture {
  pub readonly from: Vec2,
  slack: Int,
  holds_selection: Bool,
  dragged_to: Vec2? = none,
}

pub type Meaning = tap(Part?) | box(Area) | move(across: i32, down: i32)

pub fn Gesture.new(at: Vec2, slack: Int, selection: Selection) -> Gesture {
  Gesture {
    from: at,
    slack,
    holds_selection: selection.is_held_at(UnboundedSpot.nearest(at), slack),
  }
}

pub fn Gesture.drag_to(edit self, at: Vec2) { @dragged_to = at }

// What it would mean if it ended now.
pub fn Gesture.meaning(self, selection: Selection) -> Meaning {
  to = @dragged_to else return :tap(selection.part_near(UnboundedSpot.nearest(@from), @slack))
  if @holds_selection { return :move(whole(to.x - @from.x), whole(to.y - @from.y)) }
  (low, high) = (UnboundedSpot.nearest(@from.min(to)), UnboundedSpot.nearest(@from.max(to)))
  :box(Area { left: low.x, top: low.y, right: high.x, bottom: high.y })
}

fn whole(distance: F32) -> i32 { i32(distance.round().to_int_clamped()) }
