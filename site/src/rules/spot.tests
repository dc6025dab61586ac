const card = Divider { from: Spot(300, -200), to: Spot(300, 200) }

test "a divider shields just what's in its shadow" {
  expect card.shields(Spot(600, 0))
  expect card.shields(Spot(600, 390))
  expect not card.shields(Spot(600, 410))
  expect not card.shields(Spot(290, 0))
  expect not card.shields(Spot(-600, 0))
  expect not card.shields(center)
}

test "it doesn't matter which way a divider was drawn" (divider: Divider, spot: Spot) {
  expect divider.shields(spot) == Divider { from: divider.to, to: divider.from }.shields(spot)
}

test "the joint of two dividers counts once" {
  next = Divider { from: card.to, to: Spot(300, 600) }
  expect [card, next].count(divider => divider.shields(Spot(600, 400))) == 1
}

test "a divider can be reached from its side or from its ends" {
  expect card.is_within(50, Spot(350, 0)) and not card.is_within(50, Spot(351, 0))
  expect card.is_within(50, Spot(300, 250)) and not card.is_within(50, Spot(300, 251))
  expect card.is_within(50, Spot(300, -250)) and not card.is_within(50, Spot(300, -251))
}
