import json
import ../rules/spot { Spot }
import ../testing/shells { loaded_with }
import ./designs

fn kit(tool: Tool, symmetry: Symmetry = :single) -> Kit {
  Kit { tool, symmetry, recipe: Recipe(:red, :gold, :blue), nested: designs.smile(), fuse: :long }
}

fn stroke(from: Spot, to: Spot) -> Stroke { Stroke { from: from.to_vec2(), to: to.to_vec2() } }

fn drawn(with_kit: Kit, from: Spot, to: Spot) -> Shell {
  var packing = Shell()
  with_kit.apply(edit packing, stroke(from, to))
  packing
}

test "a drag lays a row of pellets with no gaps" {
  row = drawn(kit(:pellet), Spot(-400, 100), Spot(400, 100)).pieces
  expect row.size == 9 and row[0].at == Spot(-400, 100)
  expect row.all(piece => piece.at.y == 100)
}

test "symmetry repeats a piece" {
  at = Spot(500, -200)
  expect drawn(kit(:pellet, :mirror), at, at).pieces.map(piece => piece.at)
    == [at, Spot(-500, -200)]

  six = drawn(kit(:shell, :sixfold), at, at).pieces
  expect six.size == 6
  expect six[3] == Piece { at: Spot(-500, 200), filling: :shell(designs.smile(), :long) }
}

test "an outline or a divider that's dragged past the casing stops at its wall" {
  expect drawn(kit(:ring), Spot(0, 0), Spot(1000, 1000)).pieces.size == 56
  expect drawn(kit(:divider), Spot(0, 300), Spot(1000, 1000)).dividers
    == [Divider { from: Spot(0, 300), to: Spot(706, 706) }]
}

test "a scoop takes back what the same stroke laid" (symmetry: Symmetry, from: Spot, to: Spot) {
  var packing = drawn(kit(:pellet, symmetry), from, to)
  kit(:scoop, symmetry).apply(edit packing, stroke(from, to))
  expect packing == Shell()
}

test "a tool says why a piece was left out" {
  var packing = Shell()
  tap = stroke(Spot(0, 0), Spot(0, 0))
  expect kit(:shell).apply(edit packing, tap) is none
  expect kit(:shell).apply(edit packing, tap) == :no_room
}

type Strokes = List<(Tool, Symmetry, Spot, Spot)> where it.size <= 8

test "whatever the tools make is read back as it was saved" (strokes: Strokes) {
  var packing = Shell()
  for (tool, symmetry, from, to) in strokes {
    // The shell is packed inside itself, so that it soon gets as deep as it can.
    in_hand = Kit { ..kit(tool, symmetry), nested: packing }
    in_hand.apply(edit packing, stroke(from, to))
  }

  expect json.try_decode<Shell>(json.encode_deep(packing)) == packing
}

test "wherever the pointer is, a scoop takes just the pieces that it's drawn over" (
  symmetry: Symmetry,
  angle: u8,
) {
  (scoop, full) = (kit(:scoop, symmetry), designs.peony())
  for distance in 0..=1600 by 50 {
    pointer = outline.clock_hand(F32(angle) / 256) * F32(distance)
    var packing = copy full
    scoop.apply(edit packing, Stroke { from: pointer, to: pointer })
    for piece in full.pieces {
      nearest = scoop.scoops(pointer).map(at => (at - piece.at.to_vec2()).length()).min() else 9999
      gap = nearest - F32(piece.radius() + 90)

      // A scoop's place is rounded to a whole unit.
      if gap.abs() > 1 { expect packing.pieces.has(piece) == (gap > 0) }
    }
  }
}

test "the divider tool gives the limit as its reason just when that has kept a copy out" (
  symmetry: Symmetry,
  from: Spot,
  to: Spot,
) {
  wanted = drawn(kit(:divider, symmetry), from, to).dividers
  for count in 29..=36 {
    var packing = Shell()
    for x in 0..count {
      packing.divide(Divider { from: Spot(x, 1), to: Spot(600, 799) })
    }

    // The second time, some copies are there already.
    for _ in 0..2 {
      refusal = kit(:divider, symmetry).apply(edit packing, stroke(from, to))
      is_short = wanted.any(card => not packing.dividers.any(other => other.is_same_card(card)))
      expect if is_short { refusal == :too_many_dividers } else { refusal is none }
      expect not is_short or packing.dividers.size == 36
    }
  }
}

test "a stroke gives the 1,200 as its reason just when that has cut it short" {
  (tool, symmetry) = (each(Tool.pellet, :ring, :star), each(Symmetry.single, :mirror))
  (from, to) = each((Spot(-300, -200), Spot(100, -300)), (Spot(200, -200), Spot(200, -200)))
  wanted = drawn(kit(tool, symmetry), from, to).pieces
  for spare in [0, wanted.size - 1, wanted.size, wanted.size + 1] {
    var packing = loaded_with(1200 - spare)
    refusal = kit(tool, symmetry).apply(edit packing, stroke(from, to))
    expect packing.pieces[5..] == wanted.first_items(spare)
    expect if spare < wanted.size { refusal == :too_full } else { refusal is none }
  }
}

test "of six smaller shells, those that fit the 1,200 are kept" {
  var packing = loaded_with(1001)
  six = Kit { ..kit(:shell, :sixfold), nested: designs.heart() }
  expect six.apply(edit packing, stroke(Spot(0, -350), Spot(0, -350))) == :too_full
  expect packing.load == 1001 + 2 * 99
}
