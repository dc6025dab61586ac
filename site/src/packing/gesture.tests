import math { tau }
import shading { direction, vec2 }
import ../rules/recipe { Recipe }
import ../rules/selection { card_reach }
import ../rules/shell { Piece, Shell }
import ../rules/spot { Divider, Spot }

type Slack = Int where 0 <= it <= 80

// A shell has one pellet, or one divider that points at the charge, against its wall. The press is
// `gap` farther out than that.
test "all round the casing, a press finds what's within its slack, and nothing else" (
  slack: Slack,
) {
  recipe = Recipe(:red, :red, :red)
  for degrees in 0..360 by 5 {
    outward = direction(F32(degrees) * tau / 360)
    pellet = Piece {
      at: Spot.nearest(outward * F32(999 - recipe.weight.radius)),
      filling: :pellet(recipe),
    }

    card = Divider { from: Spot.nearest(outward * 500), to: Spot.nearest(outward * 999) }
    for (packed, part, edge) in [
      (Shell.from_parts([pellet], []), Part.piece(0), 999),
      (Shell.from_parts([], [card]), Part.divider(0), 999 + card_reach),
    ] {
      var selection = Selection(packed else panic("it fits"))
      selection.add_all()

      // Rounding to whole units can make two of difference.
      for (gap, is_near) in [(slack - 2, true), (slack + 2, false)] {
        at = outward * F32(edge + gap)
        var made = Gesture(at, slack, selection)
        expect made.meaning(selection) == :tap(if is_near { some(part) } else { none })
        made.drag_to(at + vec2(100, 0))
        expect (made.meaning(selection) is :move(_, _)) == is_near
      }
    }
  }
}
