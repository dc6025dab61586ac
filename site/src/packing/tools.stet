// What each of the bench's tools does to a shell.
import math { tau }
import shading { Vec2, direction, vec2 }
import ../rules/recipe { Recipe }
import ../rules/shell { Filling, Fuse, Holders, Piece, Refusal, Shell }
import ../rules/spot { Divider, Spot, casing_radius }
import ./outline { Outline, piece_at }

pub type Tool = pellet | ring | heart | star | flower | divider | shell | scoop | select

// Whether the tool works all along a drag. The others wait until it's let go.
pub fn Tool.is_brush(self) -> Bool { self is :pellet | :scoop }

pub type Symmetry = single | mirror | sixfold

pub fn Symmetry.copies(self, point: Vec2) -> List<Vec2> {
  match self {
    :single => [point]
    :mirror => [point, point * vec2(-1, 1)]
    :sixfold => List.filled_by(6, k => point.rotate(direction(F32(k) * tau / 6)))
  }
}

pub const scoop_reach = 90

// All that's chosen on the bench. `nested` and `fuse` are for the tool that packs a smaller shell.
pub data Kit { tool: Tool, symmetry: Symmetry, recipe: Recipe, nested: Shell, fuse: Fuse }

// `via` is where a brush has been on its way.
pub data Stroke { from: Vec2, via: List<Vec2> = [], to: Vec2 }

// Points that are close together, so that a quick drag leaves no gaps.
fn Stroke.points(self) -> List<Vec2> {
  stops = [@from] + @via + [@to]
  List.filled_by(stops.size - 1, k => points_between(stops[k], stops[k + 1])).flatten()
}

fn points_between(from: Vec2, to: Vec2) -> List<Vec2> {
  steps = ((to - from).length() / 12).to_int_clamped(0, 400) + 1
  List.filled_by(steps + 1, k => from.mix(to, F32(k) / F32(steps)))
}

// Packs whatever fits. If no piece does, or a limit cuts the stroke short, this returns why.
pub fn Kit.apply(
  self,
  edit packing: Shell,
  stroke: Stroke,
  holders: Holders = Holders {},
) -> ignorable Refusal? {
  match @tool {
    :pellet => pack_all(edit packing, holders, @copies(stroke.points(), :pellet(@recipe)))
    :shell => pack_all(edit packing, holders, @copies([stroke.to], :shell(@nested, @fuse)))
    :ring => pack_all(edit packing, holders, @stamp(:ring, stroke.to))
    :heart => pack_all(edit packing, holders, @stamp(:heart, stroke.to))
    :star => pack_all(edit packing, holders, @stamp(:star, stroke.to))
    :flower => pack_all(edit packing, holders, @stamp(:flower, stroke.to))
    :divider => @divide(edit packing, stroke)
    :scoop => {
      @scoop(edit packing, stroke)
      none
    }
    :select => none
  }
}

fn pack_all(edit packing: Shell, holders: Holders, pieces: [Piece]) -> Refusal? {
  load = packing.load
  var refusal: Refusal? = none
  for piece in pieces {
    refusal = packing.refusal(piece, holders: holders)
    if refusal is none { packing.pack(piece) }

    // A stroke's pieces are all alike, so no more of them will fit.
    if refusal == :too_full and packing.has_room_for(piece) { return refusal }
  }

  if packing.load == load { refusal } else { none }
}

fn Kit.copies(self, points: [Vec2], filling: Filling) -> List<Piece> {
  points.flat_map(point => @symmetry.copies(point)).map(point => piece_at(point, filling))
}

// An outline is centered on the charge, and grows as the pointer moves away from there.
fn Kit.stamp(self, shape: Outline, pointer: Vec2) -> List<Piece> {
  shape.pellets(pulled_inside(pointer, @recipe.weight.radius).length(), @recipe)
}

fn Kit.divide(self, edit packing: Shell, stroke: Stroke) -> Refusal? {
  var refusal: Refusal? = none
  ends = @symmetry.copies(pulled_inside(stroke.to, 0))
  for k, start in @symmetry.copies(pulled_inside(stroke.from, 0)) {
    card = Divider { from: Spot.nearest(start), to: Spot.nearest(ends[k]) }
    if packing.divide(card) is some(reason) { refusal = reason }
  }

  refusal
}

// Where the scoop and its copies are, for a place of the pointer. A scoop stops at the casing's
// wall until the pointer is too far out for it to reach in.
pub fn Kit.scoops(self, pointer: Vec2) -> List<Vec2> {
  if pointer.length() > F32(casing_radius + scoop_reach) { return [] }
  @symmetry.copies(pulled_inside(pointer, 0))
}

fn Kit.scoop(self, edit packing: Shell, stroke: Stroke) {
  for point in stroke.points().flat_map(point => @scoops(point)) {
    packing.scoop(Spot.nearest(point), scoop_reach)
  }
}

// The nearest point that's `margin` inside the casing, with a unit to spare for rounding.
fn pulled_inside(point: Vec2, margin: Int) -> Vec2 {
  point.normalize_or_zero() * min(point.length(), F32(casing_radius - margin - 1))
}
