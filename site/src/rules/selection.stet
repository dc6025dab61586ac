// A shell, and which of its own pieces and dividers are selected.
import ./change { Change, is_divider_changed, is_piece_changed }
import ./shell { Piece, Shell, mass_inside }
import ./spot { Divider, Spot, UnboundedSpot }

// One of a shell's pieces or dividers, by its index.
pub type Part = piece(Size) | divider(Size)

// Half the width that a divider is drawn with.
pub const card_reach = 11

// A box includes its edges.
pub data Area { left: Int, top: Int, right: Int, bottom: Int }

fn Area.has(self, at: Spot) -> Bool { @left <= at.x <= @right and @top <= at.y <= @bottom }

// There's a mark for each piece and each divider, which is true if it's selected.
pub type Selection { pub readonly shell: Shell, piece_marks: List<Bool>, divider_marks: List<Bool> }
  claim @piece_marks.size == @shell.pieces.size and @divider_marks.size == @shell.dividers.size

// Nothing is selected at first.
pub fn Selection.new(shell: Shell) -> Selection {
  Selection {
    shell,
    piece_marks: List.filled(shell.pieces.size, false),
    divider_marks: List.filled(shell.dividers.size, false),
  }
}

pub fn Selection.has(self, part: Part) -> Bool {
  match part {
    :piece(index) => @piece_marks[index]
    :divider(index) => @divider_marks[index]
  }
}

pub fn Selection.pieces(self) -> List<Piece> { those_marked(@shell.pieces, @piece_marks, true) }

pub fn Selection.dividers(self) -> List<Divider> {
  those_marked(@shell.dividers, @divider_marks, true)
}

pub fn Selection.count(self) -> Int {
  @piece_marks.count(it => it) + @divider_marks.count(it => it)
}

fn those_marked<T: Copy + Equal>(items: [T], marks: [Bool], mark: Bool) -> List<T> {
  require marks.size == items.size
  claim result == with_mark(items, marks, mark)

  var found = List<T>()
  for index, item in items {
    if marks[index] == mark { found.push(item) }
  }

  found
}

// The nearest part that's within `slack` of a spot. Of several, it's the one that's drawn on top.
pub fn Selection.part_near(self, at: UnboundedSpot, slack: Int) -> Part? {
  for reach in 0..=slack {
    piece = @shell.pieces.find_where(piece => piece.is_within(reach, at))
    if piece is some(index) and @shell.pieces[index].filling is :pellet(_) { return :piece(index) }
    if @shell.dividers.find_last_where(card => card.is_within(reach + card_reach, at))
        is some(index) {
      return :divider(index)
    }

    if piece is some(index) { return :piece(index) }
  }

  none
}

// Whether a drag from here takes hold of the selection, even if something lies over it there.
pub fn Selection.is_held_at(self, at: UnboundedSpot, slack: Int) -> Bool {
  (@part_near(at, slack) is some(part) and @has(part))
    or @pieces().any(piece => piece.is_within(0, at))
    or @dividers().any(card => card.is_within(card_reach, at))
}

pub fn Selection.toggle(edit self, part: Part) {
  match part {
    :piece(index) => @piece_marks[index] = not @piece_marks[index]
    :divider(index) => @divider_marks[index] = not @divider_marks[index]
  }
}

pub fn Selection.add_all(edit self) {
  @piece_marks.fill(true)
  @divider_marks.fill(true)
}

// Adds the pieces whose centers are in the box, and the dividers with both ends in it.
pub fn Selection.add_within(edit self, box: Area) {
  @piece_marks =
    List.filled_by(@piece_marks.size, i => @piece_marks[i] or box.has(@shell.pieces[i].at))
  @divider_marks = List.filled_by(@divider_marks.size, i => {
    @divider_marks[i] or (box.has(@shell.dividers[i].from) and box.has(@shell.dividers[i].to))
  })
}

// Adds each pellet that's made just as a selected one is.
pub fn Selection.add_alike(edit self) {
  recipes = @pieces().filter_map(piece => piece.recipe())
  @piece_marks = List.filled_by(@piece_marks.size, i => {
    @piece_marks[i] or (@shell.pieces[i].recipe() is some(recipe) and recipes.has(recipe))
  })
}

// Changes all that's selected, which stays selected, or returns false if there's no room.
pub fn Selection.rework(edit self, change: Change) -> Bool {
  claim if result { is_reworked(old self, change, @shell) } else { identical(self, old self) }
  claim @piece_marks == old @piece_marks and @divider_marks == old @divider_marks

  // It's refused only if no shell that keeps the rules of packing could be the outcome.
  claim every wanted: Shell { result or not is_reworked(old self, change, wanted) }

  // A choice of fuse leaves the count of pieces and the mass.
  claim if change is :fuse(_) {
    @shell.load == old @shell.load and mass_inside(@shell) == mass_inside(old @shell)
  }

  pieces = @changed_pieces(change) else return false
  dividers = @changed_dividers(change) else return false
  @shell = Shell.from_parts(pieces, dividers) else return false
  true
}

fn Selection.changed_pieces(self, change: Change) -> List<Piece>? {
  var changed = List<Piece>()
  for index, piece in @shell.pieces {
    changed.push(if @piece_marks[index] { try change.of_piece(piece) } else { piece })
  }

  changed
}

fn Selection.changed_dividers(self, change: Change) -> List<Divider>? {
  var changed = List<Divider>()
  for index, divider in @shell.dividers {
    changed.push(if @divider_marks[index] { try change.of_divider(divider) } else { divider })
  }

  changed
}

// The shell without what's selected.
pub fn Selection.rest(self) -> Shell {
  claim result.pieces == with_mark(@shell.pieces, @piece_marks, false)
  claim result.dividers == with_mark(@shell.dividers, @divider_marks, false)

  pieces = those_marked(@shell.pieces, @piece_marks, false)
  dividers = those_marked(@shell.dividers, @divider_marks, false)
  Shell.from_parts(pieces, dividers) else panic("taking things out breaks no rule")
}

// The rest is for proofs.

spec fn with_mark<T: Copy>(items: [T], marks: [Bool], mark: Bool) -> [T] {
  require marks.size == items.size

  range_list(0, items.size).filter(i => marks[i] == mark).map(i => items[i])
}

// Nothing is added or lost, all that's selected is changed, and nothing else is.
spec fn is_reworked(before: Selection, change: Change, after: Shell) -> Bool {
  after.pieces.size == before.shell.pieces.size
    and after.dividers.size == before.shell.dividers.size
    and (every i, piece in before.shell.pieces {
      if before.piece_marks[i] {
        is_piece_changed(piece, change, after.pieces[i])
      } else {
        after.pieces[i] == piece
      }
    })
    and (every i, divider in before.shell.dividers {
      if before.divider_marks[i] {
        is_divider_changed(divider, change, after.dividers[i])
      } else {
        after.dividers[i] == divider
      }
    })
}
