import ../packing/designs
import ./fuse { Lit }
import ./recipe { Recipe }

const ruby = Recipe(:red, :red, :red)

fn pellet_at(x: Int, y: Int, made_of: Recipe = ruby) -> Piece {
  Piece { at: Spot(x, y), filling: :pellet(made_of) }
}

fn card(x: Int, y: Int, to_x: Int, to_y: Int) -> Divider {
  Divider { from: Spot(x, y), to: Spot(to_x, to_y) }
}

fn shell_of(pieces: List<Piece>, dividers: [Divider] = []) -> Shell {
  var made = designs.packed([pieces])
  for divider in dividers { made.divide(divider) }
  expect made.pieces == pieces and made.dividers == dividers
  made
}

test "a tap finds what's on top, or else the nearest thing within its slack" {
  small = Piece { at: Spot(500, 0), filling: :shell(designs.heart(), :long) }
  selection = Selection(shell_of([pellet_at(0, 0), pellet_at(0, 120), small], dividers: [
    card(-300, 0, 600, 0),
  ]))
  expect selection.part_near(Spot(0, 0).to_unbounded(), 50) == :piece(0)
  expect selection.part_near(Spot(500, 5).to_unbounded(), 50) == :divider(0)
  expect selection.part_near(Spot(500, 30).to_unbounded(), 50) == :piece(2)
  expect selection.part_near(Spot(0, 55).to_unbounded(), 50) == :piece(0)
  expect selection.part_near(Spot(0, 65).to_unbounded(), 50) == :piece(1)
  expect selection.part_near(Spot(-200, 31).to_unbounded(), 20) == :divider(0)
  expect selection.part_near(Spot(-200, 32).to_unbounded(), 20) is none
}

test "a drag takes hold of what's selected, even under something else, and not of its neighbor" {
  var selection =
    Selection(shell_of([pellet_at(0, 0), pellet_at(0, 88)], dividers: [card(-300, 0, 300, 0)]))
  selection.toggle(:divider(0))
  expect selection.is_held_at(Spot(0, 0).to_unbounded(), 50)
    and selection.is_held_at(Spot(200, 60).to_unbounded(), 50)
  expect not selection.is_held_at(Spot(0, 50).to_unbounded(), 50)
  selection.toggle(:divider(0))
  expect selection.count() == 0 and not selection.is_held_at(Spot(0, 0).to_unbounded(), 50)
}

test "a box adds the pieces whose centers are in it, and the dividers with both ends in it" {
  pieces = [pellet_at(0, 0), pellet_at(200, 200), pellet_at(201, 100), pellet_at(-500, 0)]
  cards = [card(0, 200, 200, 0), card(0, 200, 201, 0), card(-1, 50, 100, 50)]
  var selection = Selection(shell_of(pieces, dividers: cards))
  selection.toggle(:piece(3))
  selection.add_within(Area { left: 0, top: 0, right: 200, bottom: 200 })
  expect selection.pieces() == [pieces[0], pieces[1], pieces[3]]
    and selection.dividers() == [cards[0]]
  expect selection.count() == 4
}

test "pellets are alike only if all their colors, their weight and their sparks are" {
  recipes = [
    ruby,
    Recipe { ..ruby, outer: :gold },
    Recipe { ..ruby, middle: :gold },
    Recipe { ..ruby, core: :gold },
    Recipe { ..ruby, weight: :light },
    Recipe { ..ruby, tail: :willow },
  ]

  pieces = List.filled_by(12, k => pellet_at(k * 100 - 600, 0, made_of: recipes[k % 6]))
  var selection = Selection(shell_of(pieces))
  for index in [0, 10] { selection.toggle(:piece(index)) }
  selection.add_alike()
  expect selection.pieces() == [pieces[0], pieces[4], pieces[6], pieces[10]]
}

test "no nested shell is alike another" {
  var selection = Selection(designs.bouquet())
  selection.toggle(:piece(2))
  selection.add_alike()
  expect selection.count() == 1
}

fn only(shell: Shell, part: Part) -> Selection {
  var selection = Selection(shell)
  selection.toggle(part)
  selection
}

fn all_of(shell: Shell) -> Selection {
  var selection = Selection(shell)
  selection.add_all()
  selection
}

fn shift(across: i32, down: i32) -> Change { :move(:shift(across, down)) }

test "a pellet may touch another or the casing, and pass through another, but not overlap" {
  heavy = pellet_at(0, -500, made_of: Recipe { ..ruby, weight: :heavy })
  var selection = only(shell_of([heavy, pellet_at(300, -500)]), :piece(1))
  expect not selection.rework(shift(-210, 0)) and not selection.rework(shift(-201, 0))
  expect selection.rework(shift(-200, 0)) and not selection.rework(:weight(:heavy))
  expect selection.rework(shift(-400, 0))
    and selection.shell.pieces == [heavy, pellet_at(-300, -500)]

  selection = only(selection.shell, :piece(0))
  expect not selection.rework(shift(0, -445)) and selection.rework(shift(0, -444))
  expect selection.rework(shift(0, 1888)) and selection.pieces()[0].at == Spot(0, 944)
}

fn first_catches_at(packed: Shell) -> Int {
  some([:pellet(_, _, catches_at), ..]) = Lit(packed, 0, 0).open(0) else panic("it has a pellet")
  catches_at
}

test "a turn takes a divider's shadow with its pellet, and a flip of the divider takes it off" {
  var selection = all_of(shell_of([pellet_at(0, -500)], dividers: [card(-100, -250, 100, -250)]))
  expect selection.rework(:move(:turn))
  expect selection.shell == shell_of([pellet_at(500, 0)], dividers: [card(250, -100, 250, 100)])
  expect first_catches_at(selection.shell) == 20

  selection.toggle(:piece(0))
  expect selection.rework(:move(:flip))
  expect selection.shell == shell_of([pellet_at(500, 0)], dividers: [card(-250, -100, -250, 100)])
  expect first_catches_at(selection.shell) == 0
}

test "four turns, or two flips, leave a wheel or a bouquet exactly as it was" {
  packed = each(designs.ghost_wheel(), designs.bouquet())
  (times, change) = each((4, Change.move(:turn)), (2, Change.move(:flip)))
  var selection = all_of(packed)
  for time in 1..=times {
    expect selection.rework(change) and (selection.shell == packed) == (time == times)
  }
}

test "a divider can't land on another, either way round, or leave the casing" {
  cards = [
    card(100, 0, 200, 50), card(-200, 50, -100, 0), card(100, 300, 200, 350), card(0, 0, 0, 1000),
  ]
  var selection = only(shell_of([], dividers: cards), :divider(0))
  expect not selection.rework(:move(:flip)) and not selection.rework(shift(0, 300))
  expect selection.rework(shift(0, 301))
  selection = only(selection.shell, :divider(3))
  expect not selection.rework(shift(0, 1)) and not selection.rework(shift(1, 0))
}

test "no change reaches inside a nested shell" (change: Change) {
  var selection = all_of(designs.bouquet())
  _ = selection.rework(change)
  for k, piece in designs.bouquet().pieces[..9] {
    :shell(inner, fuse) = piece.filling else panic("the small shells come first")
    expect selection.shell.pieces[k].filling
      == :shell(inner, if change is :fuse(it) { it } else { fuse })
  }
}

test "removing leaves just what wasn't selected, in order" (taps: List<u8>) {
  wheel = designs.ghost_wheel()
  var selection = Selection(wheel)
  for tap in taps {
    selection.toggle(if tap < 186 { :piece(Int(tap)) } else { :divider(Int(tap) % 15) })
  }

  (rest, pieces, cards) = (selection.rest(), selection.pieces(), selection.dividers())
  expect rest.pieces == wheel.pieces.filter(piece => not pieces.has(piece))
  expect rest.dividers == wheel.dividers.filter(divider => not cards.has(divider))
}
