const card = Divider { from: Spot(300, -200), to: Spot(300, 200) }

test "a divider shields just what's in its shadow" {
  expect card.shields(Spot(600, 0))
  expect card.shields(Spot(600, 390))
  expect not card.shields(Spot(600, 410))
  expect not card.shields(Spot(290, 0))
  expect not card.shields(Spot(-600, 0))
  expect not card.shields(center)
}

test "it doesn't matter which way a divider was drawn" (divider: Divider, spot: Spot) {
  expect divider.shields(spot) == Divider { from: divider.to, to: divider.from }.shields(spot)
}

test "the joint of two dividers counts once" {
  next = Divider { from: card.to, to: Spot(300, 600) }
  expect [card, next].count(divider => divider.shields(Spot(600, 400))) == 1
}

test "a divider can be reached from its side or from its ends" {
  expect card.is_within(50, Spot(350, 0).to_unbounded())
    and not card.is_within(50, Spot(351, 0).to_unbounded())
  expect card.is_within(50, Spot(300, 250).to_unbounded())
    and not card.is_within(50, Spot(300, 251).to_unbounded())
  expect card.is_within(50, Spot(300, -250).to_unbounded())
    and not card.is_within(50, Spot(300, -251).to_unbounded())
}

// Walks along the card in steps of less than a unit, so it's at most half a unit too long.
fn walked_distance(divider: Divider, spot: Spot) -> F64 {
  var nearest = 9999.0
  for step in 0..=3000 {
    share = F64(step) / 3000.0
    x = F64(divider.from.x - spot.x) + F64(divider.to.x - divider.from.x) * share
    y = F64(divider.from.y - spot.y) + F64(divider.to.y - divider.from.y) * share
    nearest = min(nearest, (x * x + y * y).sqrt())
  }

  nearest
}

test "a divider at any slant is reached at its nearest point" (divider: Divider, spot: Spot) {
  distance = walked_distance(divider, spot).round().to_int_clamped()
  expect divider.is_within(distance + 1, spot.to_unbounded())
  if distance >= 2 {
    expect not divider.is_within(distance - 2, spot.to_unbounded())
  }
}

test "a closed fence of dividers shields just what's outside it, once" {
  corners = [Spot(600, 0), Spot(0, 300), Spot(-600, 0), Spot(0, -300)]
  fence = List.filled_by(4, k => Divider { from: corners[k], to: corners[(k + 1) % 4] })
  for x in -1000..=1000 by 50 {
    for y in -1000..=1000 by 50 {
      is_outside = x.abs() + 2 * y.abs() > 600
      expect fence.count(side => side.shields(Spot(x, y))) == if is_outside { 1 } else { 0 }
    }
  }
}
