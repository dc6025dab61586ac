// Its radius is 44.
fn pellet_at(x: Int, y: Int) -> Piece {
  Piece { at: Spot(x, y), filling: :pellet(Recipe(:red, :gold, :blue)) }
}

fn shell_of(pieces: [Piece]) -> Shell {
  var shell = Shell()
  for piece in pieces { shell.pack(piece) }
  shell
}

fn nested(shell: Shell, x: Int = 0) -> Piece {
  Piece { at: Spot(x, 0), filling: :shell(shell, :short) }
}

test "pieces may touch each other and the casing, but not overlap" {
  shell = shell_of([pellet_at(0, 0)])
  expect shell.refusal(pellet_at(88, 0)) is none
  expect shell.refusal(pellet_at(87, 0)) == :no_room
  expect shell.refusal(pellet_at(0, -956)) is none
  expect shell.refusal(pellet_at(0, -957)) == :no_room
  expect shell.refusal(pellet_at(700, 700)) == :no_room
  expect shell.refusal(nested(shell, x: 214)) is none
  expect shell.refusal(nested(shell, x: 213)) == :no_room
}

test "shells nest three deep, and their contents are counted" {
  inner = shell_of([pellet_at(0, 0), pellet_at(100, 0)])
  middle = shell_of([nested(inner), nested(inner, x: 400)])
  outer = shell_of([nested(middle), pellet_at(500, 0)])
  expect (outer.depth(), outer.load, outer.mass()) == (3, 8, 5 * 144)
  expect Shell().refusal(nested(outer)) == :too_deep
}

test "a shell that's too full is refused" {
  crowded = shell_of(List.filled_by(196, k => pellet_at(k % 14 * 90 - 585, k / 14 * 90 - 585)))
  triple = shell_of([nested(crowded, x: -400), nested(crowded), nested(crowded, x: 400)])
  full = shell_of([nested(triple), nested(triple, x: 400)])
  expect full.load == 1184
  expect full.refusal(nested(crowded, x: -400)) == :too_full
}

test "a scoop takes out the pieces and dividers that it touches" {
  var shell = shell_of([pellet_at(0, 0), pellet_at(100, 0), pellet_at(200, 0)])
  far = Divider { from: Spot(500, -100), to: Spot(500, 100) }
  shell.divide(Divider { from: Spot(120, -100), to: Spot(120, 100) })
  shell.divide(far)
  expect shell.dividers_before(Spot(600, 0)) == 2

  shell.scoop(Spot(100, 0), 40)
  expect shell.pieces == [pellet_at(0, 0), pellet_at(200, 0)]
  expect shell.dividers == [far]
}

test "a divider has to be new, have a length, and be inside the casing" {
  var shell = Shell()
  shell.divide(Divider { from: Spot(0, 100), to: Spot(100, 0) })
  shell.divide(Divider { from: Spot(100, 0), to: Spot(0, 100) })
  shell.divide(Divider { from: Spot(100, 0), to: Spot(100, 0) })
  shell.divide(Divider { from: Spot(100, 0), to: Spot(900, 900) })
  expect shell.dividers.size == 1

  for x in 0..50 { shell.divide(Divider { from: Spot(x, 0), to: Spot(x, 100) }) }
  expect shell.dividers.size == 36
}

// These write saved text by hand, since no Shell can break the rules.
fn saved(pieces: [Text] = [], dividers: [Text] = [], load: Int = 0) -> Text {
  `{"pieces":[` + pieces.join(",") + `],"dividers":[` + dividers.join(",") + `],"load":` + "{load}}"
}

fn saved_spot(x: Int, y: Int) -> Text { "\{\"x\":{x},\"y\":{y}}" }

fn saved_pellet(x: Int, y: Int) -> Text {
  `{"at":` + saved_spot(x, y) + `,"filling":{"pellet":{"outer":"red","middle":"red","core":"red"}}}`
}

fn saved_divider(x: Int, y: Int, to_x: Int, to_y: Int) -> Text {
  `{"from":` + saved_spot(x, y) + `,"to":` + saved_spot(to_x, to_y) + "}"
}

fn saved_nest(depth: Int) -> Text {
  var text = saved()
  for load in 1..depth {
    piece = `{"at":{"x":0,"y":0},"filling":{"shell":[` + text + `,"short"]}}`
    text = saved(pieces: [piece], load: load)
  }

  text
}

fn is_read(text: Str) -> Bool { json.try_decode<Shell>(text) is not none }

test "a saved shell is read only if it's at most three deep" {
  expect is_read(saved_nest(each(1, 2, 3)))
  expect not is_read(saved_nest(each(4, 5, 1000)))
}

test "a saved divider is read only if it's new, has a length, and is inside the casing" {
  card = saved_divider(0, 100, 600, 800)
  expect is_read(saved(dividers: [card]))
  expect not is_read(saved(dividers: [card, card]))
  expect not is_read(saved(dividers: [card, saved_divider(600, 800, 0, 100)]))
  expect not is_read(saved(dividers: [saved_divider(0, 100, 0, 100)]))
  expect not is_read(saved(dividers: [saved_divider(0, 100, 600, 801)]))
  expect not is_read(saved(dividers: [saved_divider(600, 801, 0, 100)]))
  expect not is_read(saved(dividers: List.filled(40, saved_divider(1000, 1000, 1000, 1000))))
}

test "a saved shell has at most 36 dividers" {
  cards = List.filled_by(37, x => saved_divider(x, 0, x, 100))
  expect is_read(saved(dividers: cards[..36]))
  expect not is_read(saved(dividers: cards))
}

test "a saved shell's pieces can't overlap, or be miscounted" {
  touching = [saved_pellet(0, 0), saved_pellet(0, 88)]
  expect is_read(saved(pieces: touching, load: 2))
  expect not is_read(saved(pieces: touching, load: each(1, 3)))
  expect not is_read(saved(pieces: [saved_pellet(0, 0), saved_pellet(0, 87)], load: 2))
}
