// What the bench shows of the tool in hand, before anything is changed.
import shading { Vec2 }
import ../draw/cutaway { Sketch }
import ../packing/tools { Stroke }
import ./hand
import ./rework
import ./studio
import ./toolbox

// The shell on the bench, with what a brush has done to it so far.
pub live packing = hand.draft?.shell else studio.packing

pub live fits = rework.verdict(hand.gesture)

pub live sketch = if hand.draft is none and toolbox.kit.tool == :select {
  rework.sketch(hand.gesture, @fits)
} else if hand.tool_at is some(at) {
  sketch_at(at)
} else {
  Sketch {}
}

// What would be added if the tool were let go here.
fn sketch_at(at: Vec2) -> Sketch {
  kit = hand.draft?.kit else toolbox.kit
  if kit.tool == :scoop { return Sketch { scoops: kit.scoops(at) } }

  var after = copy @packing
  kit.apply(
    edit after,
    Stroke { from: hand.draft?.reached() else at, to: at },
    holders: hand.draft?.holders else studio.holders,
  )
  Sketch {
    pieces: after.pieces[@packing.pieces.size..],
    dividers: after.dividers[@packing.dividers.size..],
  }
}
