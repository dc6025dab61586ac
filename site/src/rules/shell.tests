// Its radius is 44.
fn pellet_at(x: Int, y: Int) -> Piece {
  Piece { at: Spot(x, y), filling: :pellet(Recipe(:red, :gold, :blue)) }
}

fn shell_of(pieces: [Piece]) -> Shell {
  var shell = Shell()
  for piece in pieces { shell.pack(piece) }
  shell
}

fn nested(shell: Shell, x: Int = 0) -> Piece {
  Piece { at: Spot(x, 0), filling: :shell(shell, :short) }
}

test "pieces may touch each other and the casing, but not overlap" {
  shell = shell_of([pellet_at(0, 0)])
  expect shell.refusal(pellet_at(88, 0)) is none
  expect shell.refusal(pellet_at(87, 0)) == :no_room
  expect shell.refusal(pellet_at(0, -956)) is none
  expect shell.refusal(pellet_at(0, -957)) == :no_room
  expect shell.refusal(pellet_at(700, 700)) == :no_room
  expect shell.refusal(nested(shell, x: 214)) is none
  expect shell.refusal(nested(shell, x: 213)) == :no_room
}

test "shells nest three deep, and their contents are counted" {
  inner = shell_of([pellet_at(0, 0), pellet_at(100, 0)])
  middle = shell_of([nested(inner), nested(inner, x: 400)])
  outer = shell_of([nested(middle), pellet_at(500, 0)])
  expect (outer.depth(), outer.load, outer.mass()) == (3, 8, 5 * 144)
  expect Shell().refusal(nested(outer)) == :too_deep
}

test "a shell that's too full is refused" {
  crowded = shell_of(List.filled_by(196, k => pellet_at(k % 14 * 90 - 585, k / 14 * 90 - 585)))
  triple = shell_of([nested(crowded, x: -400), nested(crowded), nested(crowded, x: 400)])
  full = shell_of([nested(triple), nested(triple, x: 400)])
  expect full.load == 1184
  expect full.refusal(nested(crowded, x: -400)) == :too_full
}

test "a scoop takes out the pieces and dividers that it touches" {
  var shell = shell_of([pellet_at(0, 0), pellet_at(100, 0), pellet_at(200, 0)])
  far = Divider { from: Spot(500, -100), to: Spot(500, 100) }
  shell.divide(Divider { from: Spot(120, -100), to: Spot(120, 100) })
  shell.divide(far)
  expect shell.dividers_before(Spot(600, 0)) == 2

  shell.scoop(Spot(100, 0), 40)
  expect shell.pieces == [pellet_at(0, 0), pellet_at(200, 0)]
  expect shell.dividers == [far]
}

test "a divider has to be new, have a length, and be inside the casing" {
  var shell = Shell()
  shell.divide(Divider { from: Spot(0, 100), to: Spot(100, 0) })
  shell.divide(Divider { from: Spot(100, 0), to: Spot(0, 100) })
  shell.divide(Divider { from: Spot(100, 0), to: Spot(100, 0) })
  shell.divide(Divider { from: Spot(100, 0), to: Spot(900, 900) })
  expect shell.dividers.size == 1

  for x in 0..50 { shell.divide(Divider { from: Spot(x, 0), to: Spot(x, 100) }) }
  expect shell.dividers.size == 36
}
