// Finding a shell in the show, however deep it's nested, and changing just that one.
import ./shell { Holders, Piece, Shell }
import ./show { Design, Show, Slot, longest_name }
import ./spot { Spot }

// `trail` has the center of each nested shell on the way in, within the one before it.
pub data Place { slot: Slot, trail: List<Spot> = [] }

pub fn Place.is_nested(self) -> Bool { not @trail.is_empty() }

// This is none if there's no shell there.
pub fn Place.shell_in(self, made: Show) -> Shell? { inside(made.rack[@slot].shell, @trail) }

pub fn Place.holders_in(self, made: Show) -> Holders? {
  Holders { count: @trail.size, load: made.rack[@slot].shell.load - (try @shell_in(made)).load }
}

// Gives the shell that's there a new packing. It returns false if there's none, or if the outermost
// shell would be too full or too deep.
pub fn Place.put(self, edit made: Show, packing: Shell) -> Bool {
  claim result == (@holders_in(old made) is some(holders) and holders.can_hold(packing))
  claim if result {
    is_replaced((old made).rack[@slot].shell, @trail, packing, made.rack[@slot].shell)
  } else {
    made == old made
  }

  // The rest of the rack is as it was, and so are the name and the timeline.
  claim every slot, design in made.rack { slot == @slot or design == (old made).rack[slot] }
  claim made.rack[@slot].name == (old made).rack[@slot].name and made.cues == (old made).cues

  made.rack[@slot].shell = replaced(made.rack[@slot].shell, @trail, packing) else return false
  true
}

// Puts a copy of the shell that's there in a slot, or returns false if there's none.
pub fn Place.copy_to(self, edit made: Show, slot: Slot) -> Bool {
  claim result == (@shell_in(old made) is not none)
  claim if result { made.rack[slot].shell == @shell_in(old made) } else { made == old made }
  claim every other, design in made.rack { other == slot or design == (old made).rack[other] }
  claim made.cues == (old made).cues

  packing = @shell_in(made) else return false
  made.rack[slot] = Design { name: name_of_copy(made.rack[@slot].name), shell: packing }
  true
}

fn name_of_copy(original: Str) -> Text {
  var name = ""
  for letter in "{original} copy".chars {
    if name.char_count() < longest_name { name.push_char(letter) }
  }

  name
}

// The index and the packing of the nested shell whose center is at a spot.
fn nested_at(holder: Shell, at: Spot) -> (Size, Shell)? {
  index = try holder.pieces.find_where(piece => piece.at == at)
  if holder.pieces[index].filling is :shell(inner, _) { (index, inner) } else { none }
}

fn inside(outer: Shell, trail: [Spot]) -> Shell? {
  claim every packing: Shell { (result == packing) == leads_to(outer, trail, packing) }

  if trail.is_empty() { return outer }
  (_, inner) = try nested_at(outer, trail[0])
  inside(inner, trail[1..])
}

fn replaced(outer: Shell, trail: [Spot], take packing: Shell) -> Shell? {
  claim if result is some(after) { is_replaced(outer, trail, packing, after) }

  if trail.is_empty() { return packing }
  (index, inner) = try nested_at(outer, trail[0])
  outer.refilled(index, try replaced(inner, trail[1..], packing))
}

// The rest is for proofs.

spec fn leads_to(outer: Shell, trail: [Spot], packing: Shell) -> Bool {
  decreases trail.size

  if trail.is_empty() { return outer == packing }
  any piece in outer.pieces {
    piece.at == trail[0]
      and piece.filling is :shell(inner, _)
      and leads_to(inner, trail[1..], packing)
  }
}

// The trail leads to `packing`, and nothing that's off the trail has changed.
spec fn is_replaced(before: Shell, trail: [Spot], packing: Shell, after: Shell) -> Bool {
  decreases trail.size

  if trail.is_empty() { return after == packing }
  after.dividers == before.dividers
    and after.pieces.size == before.pieces.size
    and every i, piece in before.pieces {
      if piece.at == trail[0] {
        after.pieces[i].at == piece.at
          and piece.filling is :shell(was, old_fuse)
          and after.pieces[i].filling is :shell(now, fuse)
          and fuse == old_fuse
          and is_replaced(was, trail[1..], packing, now)
      } else {
        after.pieces[i] == piece
      }
    }
}
