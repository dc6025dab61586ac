// A shell's packing: pellets, smaller shells and dividers in a round casing.
import json { Json }
import ./recipe { Recipe }
import ./spot { Divider, Spot, UnboundedSpot }

// These limits keep a burst small enough to draw smoothly.
pub const max_load = 1200
pub const max_depth = 3
pub const max_dividers = 36

// A shell shrinks to this radius when it's packed in another.
pub const nested_radius = 170

// How long a nested shell's fuse burns, from when the flame reaches it. `together` counts from the
// outermost shell's burst instead. There are 60 ticks in a second.
pub table Fuse | ticks: Int {
  short        | 36
  medium       | 66
  long         | 100
  together     | 90
}

pub type Filling = pellet(Recipe) | shell(Shell, Fuse)
pub data Piece { at: Spot, filling: Filling }

pub fn Piece.radius(self) -> Int {
  match @filling {
    :pellet(recipe) => recipe.weight.radius
    :shell(_, _) => nested_radius
  }
}

pub fn Piece.recipe(self) -> Recipe? {
  if @filling is :pellet(recipe) { recipe } else { none }
}

pub fn Piece.fuse(self) -> Fuse? {
  if @filling is :shell(_, fuse) { fuse } else { none }
}

// How many things this piece puts in the sky, counting itself.
fn Piece.load(self) -> Int {
  if @filling is :shell(inner, _) { inner.load + 1 } else { 1 }
}

// Whether a shell can hold this piece and be at most three deep. The levels are spelled out, and
// `Shell.depth` is proved to agree.
fn Piece.is_shallow(self) -> Bool {
  if @filling is :shell(inner, _) { inner.is_at_most_two_deep() } else { true }
}

fn Shell.is_at_most_two_deep(self) -> Bool {
  not @pieces.any(piece => piece.filling is :shell(inner, _) and not inner.holds_no_shell())
}

fn Shell.holds_no_shell(self) -> Bool { @pieces.all(piece => piece.filling is :pellet(_)) }

// Whether some of the piece is less than `reach` from a place. It takes that place's distance from
// its center, since packing asks this of every pair, and a Spot's distance is quicker to find.
fn Piece.is_reached(self, reach: Int, distance_squared: Int) -> Bool {
  distance_squared < (@radius() + reach) * (@radius() + reach)
}

pub fn Piece.is_within(self, reach: Int, at: UnboundedSpot) -> Bool {
  @is_reached(reach, at.distance_squared(@at))
}

fn are_apart(a: Piece, b: Piece) -> Bool {
  not a.is_reached(b.radius(), a.at.distance_squared(b.at))
}

// `load` counts the pellets and shells inside, however deep they are.
pub type Shell {
  pub readonly pieces: List<Piece>,
  pub readonly dividers: List<Divider>,
  pub readonly load: Size,
}
  // Every piece is inside the casing, and no two overlap.
  claim every piece in @pieces { piece.at.is_inside(piece.radius()) }
  // allow(slow-guard): Only some hundreds of pieces can fit, and the test stops at an overlap.
  claim every later in 0..@pieces.size {
    every earlier in 0..later { are_apart(@pieces[earlier], @pieces[later]) }
  }
  claim @load == @pieces.sum(piece => piece.load()) and @load <= max_load
  claim every piece in @pieces { piece.is_shallow() }
  // Every divider has a length and is inside the casing, and none is there twice.
  claim @dividers.size <= max_dividers
  claim every divider in @dividers { divider.fits() }
  // allow(slow-guard): Their number has been tested already.
  claim every later in 0..@dividers.size {
    every earlier in 0..later { not @dividers[earlier].is_same_card(@dividers[later]) }
  }

// A saved shell that breaks those rules is refused when it's read.
pub Shell is Json

pub fn Shell.new() -> Shell { Shell { pieces: [], dividers: [], load: 0 } }

// The shell that holds just these, or none if that would break a rule.
pub fn Shell.from_parts(pieces: [Piece], dividers: [Divider]) -> Shell? {
  claim if result is some(made) { made.pieces == pieces and made.dividers == dividers }
  claim every other: Shell {
    if other.pieces == pieces and other.dividers == dividers { result is not none }
  }

  load = pieces.sum(piece => piece.load())
  if load > max_load or dividers.size > max_dividers { return none }
  for k, piece in pieces {
    if not piece.is_shallow() or not piece.at.is_inside(piece.radius()) { return none }
    if not pieces[..k].all(earlier => are_apart(earlier, piece)) { return none }
  }

  for k, divider in dividers {
    if not divider.fits() or dividers[..k].any(earlier => earlier.is_same_card(divider)) {
      return none
    }
  }

  Shell { pieces, dividers, load }
}

// A shell that holds no other shell has a depth of 1.
pub fn Shell.depth(self) -> Int {
  claim result >= 1
  claim (result == 1) == @holds_no_shell()
  claim (result <= 2) == @is_at_most_two_deep()

  var deepest = 0
  for piece in @pieces {
    if piece.filling is :shell(inner, _) { deepest = max(deepest, inner.depth()) }
  }

  deepest + 1
}

pub type Refusal = no_room | too_full | too_deep | too_many_dividers

// How many shells are around a nested one, and the load that they have apart from what's in it.
// The limits count from the outermost.
pub data Holders { count: Size = 0, load: Size = 0 }

// Why this piece can't be packed, or none if it can.
pub fn Shell.refusal(self, piece: Piece, holders: Holders = Holders {}) -> Refusal? {
  // A piece that fits is accepted.
  claim (result is none)
    == ((if piece.filling is :shell(inner, _) { is_shallow_under(inner, holders.count + 1) })
      and holders.load + @load + piece.load() <= 1200
      and has_room(self, piece))

  if piece.filling is :shell(inner, _) and holders.count + inner.depth() >= max_depth {
    return :too_deep
  }

  if holders.load + @load + piece.load() > max_load { return :too_full }
  if not @has_room_for(piece) { return :no_room }
  none
}

// Whether the piece would be inside the casing and clear of the others, whatever the limits say.
pub fn Shell.has_room_for(self, piece: Piece) -> Bool {
  claim result == has_room(self, piece)

  piece.at.is_inside(piece.radius()) and @pieces.all(other => are_apart(other, piece))
}

// Adds the piece, unless it's refused.
pub fn Shell.pack(edit self, piece: Piece) {
  claim if old @refusal(piece) is none {
    @pieces == old @pieces + [piece] and @dividers == old @dividers
  } else {
    identical(self, old self)
  }

  if @refusal(piece) is not none { return }
  @load += piece.load()
  @pieces.push(piece)
}

// This shell with a new packing in one of its smaller shells, or none if that's too full or deep.
pub fn Shell.refilled(self, index: Size, inner: Shell) -> Shell? {
  :shell(was, fuse) = @pieces[index].filling else return none
  var pieces = copy @pieces
  pieces[index].filling = :shell(inner, fuse)
  load = @load - was.load + inner.load
  if load > max_load or not pieces[index].is_shallow() { return none }
  Shell { pieces, dividers: @dividers, load }
}

// Adds the divider if it can. One that has no length, or is there already, is no loss, so only the
// limit is given as a reason.
pub fn Shell.divide(edit self, divider: Divider) -> ignorable Refusal? {
  spec is_new = every other in old @dividers { not have_same_ends(other, divider) }
  claim if is_new and is_sound(divider) and old @dividers.size < 36 {
    @dividers == old @dividers + [divider] and @pieces == old @pieces
  } else {
    identical(self, old self)
  }

  // A divider that could have been added is never left out without a word.
  claim if is_new and is_sound(divider) and @dividers.size == old @dividers.size {
    result == :too_many_dividers
  } else {
    result is none
  }

  if not divider.fits() or @dividers.any(other => other.is_same_card(divider)) { return none }
  if @dividers.size >= max_dividers { return :too_many_dividers }
  @dividers.push(divider)
  none
}

// Takes out everything that comes within `reach` of a spot.
pub fn Shell.scoop(edit self, at: Spot, reach: Int) {
  claim identical(@pieces, beyond(old @pieces, at, reach))
  claim @dividers
    == (old @dividers).filter(divider => not divider.is_within(reach, at.to_unbounded()))

  @dividers.retain(divider => not divider.is_within(reach, at.to_unbounded()))
  while @pieces.find_where(it => it.is_reached(reach, it.at.distance_squared(at))) is some(index) {
    invariant identical(beyond(@pieces, at, reach), beyond(old @pieces, at, reach))

    proof leaves_the_rest(@pieces, index, at, reach)
    @take_out(index)
  }
}

fn Shell.take_out(edit self, index: Size) {
  @load -= @pieces[index].load()
  _ = @pieces.remove(index)
}

// How many dividers the flame has to burn through to reach a spot.
pub fn Shell.dividers_before(self, at: Spot) -> Size {
  @dividers.count(divider => divider.shields(at))
}

// The mass of all the pellets inside, however deep they are.
pub fn Shell.mass(self) -> Int {
  claim result == mass_inside(self)

  @pieces.sum(piece => match piece.filling {
    :pellet(recipe) => recipe.weight.mass
    :shell(inner, _) => inner.mass()
  })
}

// The rest is for proofs. It has its own geometry, so that a slip in the code's can't change both.

pub proof fn pieces_fit(packed: Shell) {
  claim packed.load == packed.pieces.sum(piece => 1 + load_inside(piece)) <= 1200
  claim every piece in packed.pieces { is_in_casing(piece) }
  claim every i, a in packed.pieces {
    every j, b in packed.pieces { i == j or not overlap(a, b) }
  }
}

pub proof fn dividers_fit(packed: Shell) {
  claim packed.dividers.size <= 36
  claim every divider in packed.dividers { is_sound(divider) }
  claim every i, a in packed.dividers {
    every j, b in packed.dividers { i == j or not have_same_ends(a, b) }
  }
}

pub spec fn mass_inside(packed: Shell) -> Int { packed.pieces.sum(piece => mass_of(piece)) }

pub spec fn mass_of(piece: Piece) -> Int {
  match piece.filling {
    :pellet(recipe) => recipe.weight.mass
    :shell(inner, _) => mass_inside(inner)
  }
}

pub spec fn Holders.can_hold(self, packed: Shell) -> Bool {
  @load + packed.load <= 1200 and is_shallow_under(packed, @count)
}

// Whether a shell can be inside that many others, and the outermost be at most three deep.
pub spec fn is_shallow_under(packed: Shell, holders: Int) -> Bool {
  holders == 0
    or (holders == 1 and packed.is_at_most_two_deep())
    or (holders == 2 and packed.holds_no_shell())
}

spec fn load_inside(piece: Piece) -> Int {
  if piece.filling is :shell(inner, _) { inner.load } else { 0 }
}

spec fn square(n: Int) -> Int { n * n }

spec fn radius_of(piece: Piece) -> Int {
  if piece.filling is :pellet(recipe) { recipe.weight.radius } else { 170 }
}

spec fn is_in_casing(piece: Piece) -> Bool {
  square(piece.at.x) + square(piece.at.y) <= square(1000 - radius_of(piece))
}

// Whether some of the piece is less than `reach` from a spot.
spec fn reaches(piece: Piece, at: Spot, reach: Int) -> Bool {
  square(piece.at.x - at.x) + square(piece.at.y - at.y) < square(radius_of(piece) + reach)
}

spec fn beyond(pieces: [Piece], at: Spot, reach: Int) -> [Piece] {
  pieces.filter(piece => not reaches(piece, at, reach))
}

proof fn leaves_the_rest(pieces: [Piece], index: Size, at: Spot, reach: Int) {
  require index < pieces.size and reaches(pieces[index], at, reach)
  claim identical(beyond(pieces.without(index), at, reach), beyond(pieces, at, reach))
}

spec fn overlap(a: Piece, b: Piece) -> Bool { reaches(a, b.at, radius_of(b)) }

spec fn has_room(packed: Shell, piece: Piece) -> Bool {
  is_in_casing(piece) and every other in packed.pieces { not overlap(other, piece) }
}

spec fn is_sound(divider: Divider) -> Bool {
  divider.from != divider.to
    and square(divider.from.x) + square(divider.from.y) <= square(1000)
    and square(divider.to.x) + square(divider.to.y) <= square(1000)
}

spec fn have_same_ends(a: Divider, b: Divider) -> Bool {
  (a.from == b.from and a.to == b.to) or (a.from == b.to and a.to == b.from)
}
