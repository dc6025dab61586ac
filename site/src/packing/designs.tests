test "the ghost wheel lights a sixth at a time, clockwise from the top" {
  wheel = ghost_wheel()
  for sixth in 0..6 {
    expect wheel.dividers_before(Spot.nearest(clock_hand((F32(sixth) + 0.5) / 6) * 900)) == sixth
  }
}

test "the bouquet holds nine whole florets" {
  expect bouquet().pieces.count(piece => piece.filling is :shell(inner, _) and inner.load == 24)
    == 9
}
