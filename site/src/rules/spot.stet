// Places in a shell. The bursting charge is at (0, 0), and y runs down. A place has three shapes,
// and all the conversions between them are here:
// - A Spot is where something can be packed, in whole units.
// - An UnboundedSpot is where a press looks for things. That may be far outside the casing.
// - A Vec2, which is called a point, is for drawing and for working out shapes.
import shading { Vec2, vec2 }

pub const casing_radius = 1000

pub type Coordinate = Int where -casing_radius <= it <= casing_radius
pub data Spot { x: Coordinate, y: Coordinate }

pub const center = Spot { x: 0, y: 0 }

pub fn Spot.new(x: Coordinate, y: Coordinate) -> Spot { Spot { x, y } }

pub fn Spot.distance_squared(self, other: Spot) -> Int {
  (@x - other.x) * (@x - other.x) + (@y - other.y) * (@y - other.y)
}

// Whether a disk here lies wholly inside the casing.
pub fn Spot.is_inside(self, radius: Int) -> Bool {
  @distance_squared(center) <= (casing_radius - radius) * (casing_radius - radius)
}

pub data UnboundedSpot { x: Int, y: Int }

pub fn UnboundedSpot.distance_squared(self, spot: Spot) -> Int {
  (@x - spot.x) * (@x - spot.x) + (@y - spot.y) * (@y - spot.y)
}

pub fn Spot.to_unbounded(self) -> UnboundedSpot { UnboundedSpot { x: @x, y: @y } }

pub fn Spot.to_vec2(self) -> Vec2 { vec2(F32(@x), F32(@y)) }

pub fn Spot.nearest(point: Vec2) -> Spot {
  Spot(
    point.x.round().to_int_clamped(-casing_radius, casing_radius),
    point.y.round().to_int_clamped(-casing_radius, casing_radius),
  )
}

pub fn UnboundedSpot.nearest(point: Vec2) -> UnboundedSpot {
  UnboundedSpot { x: point.x.round().to_int_clamped(), y: point.y.round().to_int_clamped() }
}

// A strip of card. It's thin enough to slide in anywhere, so it takes no room.
pub data Divider { from: Spot, to: Spot }

pub fn Divider.fits(self) -> Bool { @from != @to and @from.is_inside(0) and @to.is_inside(0) }

pub fn Divider.is_same_card(self, other: Divider) -> Bool {
  self == other or self == Divider { from: other.to, to: other.from }
}

// Whether the card stands in the way of a flame that goes straight from the charge to `spot`.
pub fn Divider.shields(self, spot: Spot) -> Bool {
  // By Cramer's rule, the two lines meet `flame / whole` of the way to the spot, and `card / whole`
  // of the way along the card.
  spec whole = spot.x * (@to.y - @from.y) - spot.y * (@to.x - @from.x)
  spec flame = @from.x * @to.y - @from.y * @to.x
  spec card = @from.x * spot.y - @from.y * spot.x
  claim if is_part_of(flame, whole) and is_part_of(card, whole) { result }
  claim if result {
    is_part_of(flame, whole) and (is_part_of(card, whole) or card == 0 or card == whole)
  }

  // An end that's exactly in line counts as being on one side, so the joint of two cards stops the
  // flame just once.
  spans_the_line =
    (turn(center, spot, @from.x, @from.y) > 0) != (turn(center, spot, @to.x, @to.y) > 0)
  spans_the_line and turn(@from, @to, center.x, center.y) * turn(@from, @to, spot.x, spot.y) < 0
}

pub fn Divider.is_within(self, reach: Int, at: UnboundedSpot) -> Bool {
  length_squared = @from.distance_squared(@to)
  along = (at.x - @from.x) * (@to.x - @from.x) + (at.y - @from.y) * (@to.y - @from.y)
  if along <= 0 { return at.distance_squared(@from) <= reach * reach }
  if along >= length_squared { return at.distance_squared(@to) <= reach * reach }
  turn(@from, @to, at.x, at.y).pow(2) <= reach * reach * length_squared
}

// Twice the area of a triangle. Its sign says which side of the line from a to b has (x, y).
fn turn(a: Spot, b: Spot, x: Int, y: Int) -> Int {
  (b.x - a.x) * (y - a.y) - (b.y - a.y) * (x - a.x)
}

// Whether `part / whole` is strictly between 0 and 1.
spec fn is_part_of(part: Int, whole: Int) -> Bool { 0 < part < whole or whole < part < 0 }
