const still = Body { at: vec2(80, 30), velocity: vec2(0, 0), drag: 0, gravity: 0 }

fn after(ticks: Int, take body: Body, wind: F32 = 0) -> Body {
  for _ in 0..ticks { body.fly(wind) }
  body
}

test "a shell reaches its aim at the top of its flight" {
  top = after(rise_ticks, lift(vec2(30, 25)), wind: 5)
  expect (top.at - vec2(30, 25)).length() < 0.01
  expect top.velocity.y.abs() < 0.01
}

test "pellets of one weight keep the shape that they were packed in" (packed: Spot) {
  middle = after(90, still.throw(Spot(0, 0), 144, 1)).at
  edge = after(90, still.throw(Spot(1000, 0), 144, 1)).at
  scale = (edge.x - middle.x) / 1000
  expect 0.024 < scale < 0.026

  flown = after(90, still.throw(packed, 144, 1)).at
  expect (flown - middle - vec2(F32(packed.x), F32(packed.y)) * scale).length() < 0.01
}

test "a heavy pellet falls short of a light one, and droops more" {
  light = after(90, still.throw(Spot(900, 0), 96, 1)).at
  heavy = after(90, still.throw(Spot(900, 0), 240, 1)).at
  expect light.x > heavy.x + 3
  expect heavy.y > light.y + 0.5 and light.y > still.at.y + 1
}

test "a low shell has a smaller charge" {
  expect power_at(vec2(80, 30)) == 1 and power_at(vec2(80, 16)) == 1
  expect 0.3 < power_at(vec2(80, 66)) < 0.5
}

test "the wind carries a pellet its way" {
  pellet = still.throw(Spot(0, 0), 144, 1)
  expect after(120, pellet, wind: 4).at.x > 85
  expect after(120, pellet, wind: -4).at.x < 75
}
