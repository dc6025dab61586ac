import ./opening_night

test "a surprise is always a well filled shell" (seed: u8) {
  var dice = random.new(seed)
  expect new_shell(edit dice).load >= 35
}

const first_show = opening_night.new_show()

test "a shuffled show fits the timeline, fills it, and has no empty shell" (seed: u32) {
  var dice = random.new(seed)
  cues = new_cues(edit dice, first_show)
  expect 10 <= cues.size <= show.max_cues
  expect cues.any(cue => cue.tick > 28 * 60)
  expect cues.all(cue => first_show.rack[cue.slot].shell.load > 0)
}

test "a rack of empty shells makes an empty show" {
  var dice = random.new(1), bare = copy first_show
  for edit design in bare.rack { design.shell = Shell() }
  expect new_cues(edit dice, bare).is_empty()
}

fn uses_together(packed: Shell) -> Bool {
  packed.pieces.any(
    piece => piece.filling is :shell(inner, fuse) and (fuse == :together or uses_together(inner))
  )
}

test "neither a surprise nor the first show uses together" (seed: u32) {
  var dice = random.new(seed)
  expect not uses_together(new_shell(edit dice))
  expect not first_show.rack.any(design => uses_together(design.shell))
}
