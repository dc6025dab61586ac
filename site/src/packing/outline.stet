// Shapes to lay pellets along.
import math { pi, tau }
import shading { Vec2, cos, direction, floor, fract, modulo, sin, vec2 }
import ../rules/recipe { Recipe }
import ../rules/shell { Filling, Piece }
import ../rules/spot { Spot }

// An outline has this many equal parts. Each gets the same number of pellets, so that it stays
// symmetric and has one on each corner.
pub table Outline | parts: Int {
  ring            | 2
  heart           | 2
  star            | 10
  flower          | 12
}

// The point that's a share `t` of the way around, on an outline that just fits a circle of
// radius 1.
fn Outline.point(self, t: F32) -> Vec2 {
  match self {
    :ring => clock_hand(t)
    :heart => if t <= 0.5 { half_heart(t * 2) } else { half_heart(2 - t * 2) * vec2(-1, 1) }
    :star => star_corner(floor(t * 10)).mix(star_corner(floor(t * 10) + 1), fract(t * 10))
    :flower => clock_hand(t) * (0.8 + cos(t * tau * 6) * 0.2)
  }
}

// A unit vector that points up, and is then turned clockwise.
pub fn clock_hand(turns: F32) -> Vec2 { vec2(sin(turns * tau), -cos(turns * tau)) }

// The right half of a heart is an arc from the notch, and then a line to the tip.
fn half_heart(t: F32) -> Vec2 {
  on_arc = vec2(0.42, -0.3) + direction(pi * (-0.83 + min(t * 2, 1) * 1.08)) * 0.485
  on_arc.mix(vec2(0, 0.86), max(t * 2 - 1, 0))
}

fn star_corner(number: F32) -> Vec2 { clock_hand(number / 10) * (1 - modulo(number, 2) * 0.51) }

pub fn Outline.pellets(self, radius: F32, recipe: Recipe) -> List<Piece> {
  along(recipe, @parts, t => @point(t) * radius)
}

const samples = 240

// Spaces pellets evenly along a path, with a little air between them. Their number is a multiple of
// `parts`.
pub fn along(recipe: Recipe, parts: Int, path: fn(F32) -> Vec2) -> List<Piece> {
  points = List.filled_by(samples + 1, k => path(F32(k) / F32(samples)))
  var lengths: List<F32> = [0]
  for k in 0..samples {
    lengths.push(lengths[k] + (points[k + 1] - points[k]).length())
  }

  room_for = (lengths[samples] / (F32(recipe.weight.radius) * 2.4)).to_int_clamped(0, 1000)
  count = room_for / parts * parts
  List.filled_by(count, number => {
    length = lengths[samples] * F32(number) / F32(count)
    k = lengths.partition_point(so_far => so_far <= length)
    share = (length - lengths[k - 1]) / (lengths[k] - lengths[k - 1])
    piece_at(points[k - 1].mix(points[k], share), :pellet(recipe))
  })
}

pub fn piece_at(point: Vec2, filling: Filling) -> Piece {
  Piece { at: Spot.nearest(point), filling }
}
