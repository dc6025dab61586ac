fn is_read(
  tick: Int = 0,
  slot: Int = 0,
  x: Int = 80,
  y: Int = 30,
  shells: Int = 12,
  cues: Int = 1,
  wind: Str = "1",
) -> Bool {
  cue = "\{\"tick\":{tick},\"slot\":{slot},\"aim\":\{\"stet_version\":2,\"x\":{x},\"y\":{y}}}"
  design = `{"name":"Empty","shell":{"pieces":[],"dividers":[],"load":0}}`
  (rack, timeline) = (List.filled(shells, design).join(","), List.filled(cues, cue).join(","))
  json.try_decode<Show>(`{"rack":[` + rack + `],"cues":[` + timeline + `],"wind":` + wind + "}")
    is not none
}

test "a saved cue is read only if a mortar can reach its aim" {
  expect is_read(x: each(4, 156), y: each(16, 66))
  expect not is_read(x: each(0, 3, 157, 255))
  expect not is_read(y: each(0, 15, 67, 255))
}

test "a saved cue is read only if it's on the timeline, and its shell is in the rack" {
  expect is_read(tick: 2159, slot: 11)
  expect not is_read(tick: each(-1, 2160))
  expect not is_read(slot: each(-1, 12))
}

test "a saved show has 12 shells and at most 60 cues" {
  expect is_read(cues: each(0, 60))
  expect not is_read(cues: 61)
  expect not is_read(shells: each(11, 13))
}

test "a saved wind is a whole number from -8 to 8" {
  expect is_read(wind: each("-8", "0", "8"))
  expect not is_read(wind: each("-9", "9", "1.5", "null", `"3"`, "true", "1e30"))
}
