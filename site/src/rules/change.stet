// What a rework does to one piece or divider.
import ./recipe { Layer, Pigment, Recipe, Tail, Weight }
import ./shell { Filling, Fuse, Piece }
import ./spot { Coordinate, Divider, Spot }

// A turn is a quarter clockwise, and a flip is left to right. Both are about the charge.
pub type Motion = shift(across: i32, down: i32) | turn | flip

pub type Change = move(Motion) | color(Layer, Pigment) | weight(Weight) | tail(Tail) | fuse(Fuse)

// This is none if the spot would be so far outside the casing that there's no such spot.
fn Motion.of_spot(self, at: Spot) -> Spot? {
  match self {
    :shift(across, down) => Spot(try Coordinate.of(at.x + across), try Coordinate.of(at.y + down))
    :turn => Spot(-at.y, at.x)
    :flip => Spot(-at.x, at.y)
  }
}

pub fn Change.of_piece(self, piece: Piece) -> Piece? {
  claim every after: Piece { (result == after) == is_piece_changed(piece, self, after) }

  if self is :move(motion) { return Piece { ..piece, at: try motion.of_spot(piece.at) } }
  Piece { ..piece, filling: @of_filling(piece.filling) }
}

fn Change.of_filling(self, filling: Filling) -> Filling {
  match filling {
    :pellet(recipe) => :pellet(@of_recipe(recipe))
    :shell(inner, fuse) => :shell(inner, if self is :fuse(chosen) { chosen } else { fuse })
  }
}

pub fn Change.of_recipe(self, recipe: Recipe) -> Recipe {
  match self {
    :color(layer, pigment) => recipe.with_pigment(layer, pigment)
    :weight(weight) => Recipe { ..recipe, weight }
    :tail(tail) => Recipe { ..recipe, tail }
    :move(_) | :fuse(_) => recipe
  }
}

pub fn Change.of_divider(self, divider: Divider) -> Divider? {
  claim every after: Divider {
    (result == after) == is_divider_changed(divider, self, after)
  }

  :move(motion) = self else return divider
  Divider { from: try motion.of_spot(divider.from), to: try motion.of_spot(divider.to) }
}

// The rest is for proofs.

// It holds of any two centers or ends, since a rework takes them all by `is_taken_to`.
pub proof fn keeps_distances(change: Change, a: Spot, b: Spot, new_a: Spot, new_b: Spot) {
  require is_taken_to(a, change, new_a) and is_taken_to(b, change, new_b)
  claim new_a.distance_squared(new_b) == a.distance_squared(b)
}

spec fn is_taken_to(at: Spot, change: Change, to: Spot) -> Bool {
  match change {
    :move(:shift(across, down)) => to.x - at.x == across and to.y - at.y == down
    // With y running down, what was above the charge goes to its right, and from there below it.
    :move(:turn) => to.x + at.y == 0 and to.y == at.x
    :move(:flip) => to.x + at.x == 0 and to.y == at.y
    else => to == at
  }
}

pub spec fn is_divider_changed(before: Divider, change: Change, after: Divider) -> Bool {
  is_taken_to(before.from, change, after.from) and is_taken_to(before.to, change, after.to)
}

pub spec fn is_piece_changed(before: Piece, change: Change, after: Piece) -> Bool {
  is_taken_to(before.at, change, after.at) and match (before.filling, after.filling) {
    (:pellet(was), :pellet(now)) => now.outer
        == (if change is :color(:outer, pigment) { pigment } else { was.outer })
      and now.middle == (if change is :color(:middle, pigment) { pigment } else { was.middle })
      and now.core == (if change is :color(:core, pigment) { pigment } else { was.core })
      and now.weight == (if change is :weight(weight) { weight } else { was.weight })
      and now.tail == (if change is :tail(tail) { tail } else { was.tail })
    (:shell(was, old_fuse), :shell(now, fuse)) =>
      now == was and fuse == (if change is :fuse(chosen) { chosen } else { old_fuse })
    else => false
  }
}
