test "a place that's out of reach gets the nearest aim" {
  expect nearest_aim(vec2(-500, -500)) == Aim { x: 4, y: 16 }
  expect nearest_aim(vec2(500, 500)) == Aim { x: 156, y: 66 }
}

test "a place that's in reach is rounded" (aim: Aim) {
  expect nearest_aim(place_of(aim) + vec2(0.4, -0.4)) == aim
}

test "no shell is aimed out of view, or into the lake" (aim: Aim) {
  expect 0 < place_of(aim).x < width and 0 < place_of(aim).y < shore
}
