import ../rules/recipe { Weight }
import ../rules/shell { Shell }

test "a large outline is symmetric, and all of it fits in an empty shell" (
  shape: Outline,
  weight: Weight,
) {
  pieces = shape.pellets(930, Recipe(:red, :red, :red, weight: weight))
  expect pieces.size >= 30

  var packed = Shell()
  for piece in pieces {
    packed.pack(piece)
    expect pieces.any(other => other.at.distance_squared(Spot(-piece.at.x, piece.at.y)) < 50)
  }

  expect packed.pieces.size == pieces.size
}

test "an outline with no size has no pellets" (shape: Outline) {
  expect shape.pellets(0, Recipe(:red, :red, :red)).is_empty()
}
