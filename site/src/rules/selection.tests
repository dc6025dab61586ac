import ../packing/designs
import ./recipe { Recipe }

const ruby = Recipe(:red, :red, :red)

fn pellet_at(x: Int, y: Int, made_of: Recipe = ruby) -> Piece {
  Piece { at: Spot(x, y), filling: :pellet(made_of) }
}

fn card(x: Int, y: Int, to_x: Int, to_y: Int) -> Divider {
  Divider { from: Spot(x, y), to: Spot(to_x, to_y) }
}

fn shell_of(pieces: List<Piece>, dividers: [Divider] = []) -> Shell {
  var made = designs.packed([pieces])
  for divider in dividers { made.divide(divider) }
  expect made.pieces == pieces and made.dividers == dividers
  made
}

test "a tap finds what's on top, or else the nearest thing within its slack" {
  small = Piece { at: Spot(500, 0), filling: :shell(designs.heart(), :long) }
  chosen = Selection(shell_of([pellet_at(0, 0), pellet_at(0, 120), small], dividers: [
    card(-300, 0, 600, 0),
  ]))
  expect chosen.part_near(Spot(0, 0), 50) == :piece(0)
  expect chosen.part_near(Spot(500, 5), 50) == :divider(0)
  expect chosen.part_near(Spot(500, 30), 50) == :piece(2)
  expect chosen.part_near(Spot(0, 55), 50) == :piece(0)
  expect chosen.part_near(Spot(0, 65), 50) == :piece(1)
  expect chosen.part_near(Spot(-200, 31), 20) == :divider(0)
  expect chosen.part_near(Spot(-200, 32), 20) is none
}

test "a drag takes hold of what's selected, even under something else, and not of its neighbor" {
  var chosen =
    Selection(shell_of([pellet_at(0, 0), pellet_at(0, 88)], dividers: [card(-300, 0, 300, 0)]))
  chosen.toggle(:divider(0))
  expect chosen.is_held_at(Spot(0, 0), 50) and chosen.is_held_at(Spot(200, 60), 50)
  expect not chosen.is_held_at(Spot(0, 50), 50)
  chosen.toggle(:divider(0))
  expect chosen.count() == 0 and not chosen.is_held_at(Spot(0, 0), 50)
}

test "a box adds the pieces whose centers are in it, and the dividers with both ends in it" {
  pieces = [pellet_at(0, 0), pellet_at(200, 200), pellet_at(201, 100), pellet_at(-500, 0)]
  cards = [card(0, 200, 200, 0), card(0, 200, 201, 0), card(-1, 50, 100, 50)]
  var chosen = Selection(shell_of(pieces, dividers: cards))
  chosen.toggle(:piece(3))
  chosen.add_within(Area { left: 0, top: 0, right: 200, bottom: 200 })
  expect chosen.pieces() == [pieces[0], pieces[1], pieces[3]] and chosen.dividers() == [cards[0]]
  expect chosen.count() == 4
}

test "pellets are alike only if all their colors, their weight and their sparks are" {
  recipes = [
    ruby,
    Recipe { ..ruby, outer: :gold },
    Recipe { ..ruby, middle: :gold },
    Recipe { ..ruby, core: :gold },
    Recipe { ..ruby, weight: :light },
    Recipe { ..ruby, tail: :willow },
  ]

  pieces = List.filled_by(12, k => pellet_at(k * 100 - 600, 0, made_of: recipes[k % 6]))
  var chosen = Selection(shell_of(pieces))
  for index in [0, 10] { chosen.toggle(:piece(index)) }
  chosen.add_alike()
  expect chosen.pieces() == [pieces[0], pieces[4], pieces[6], pieces[10]]
}

test "no nested shell is alike another" {
  var chosen = Selection(designs.bouquet())
  chosen.toggle(:piece(2))
  chosen.add_alike()
  expect chosen.count() == 1
}
