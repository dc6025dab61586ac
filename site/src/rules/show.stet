// All that a person makes: a rack of shells, a timeline that says when and where to fire them, and
// the wind that they're fired in.
import json { Json }
import ./shell { Shell }

pub const rack_size = 12
pub const length_ticks = 36 * 60
pub const max_cues = 60
pub const longest_name = 16

pub type Slot = Int where 0 <= it < rack_size
pub type Tick = Int where 0 <= it < length_ticks

pub data Design { name: Text, shell: Shell }

// How far a mortar can be aimed each way, in the stage's units, where y runs down.
pub const leftmost = 4
pub const rightmost = 156
pub const ceiling = 16
pub const floor = 66

// Where a shell is to burst.
pub data Aim { x: u8, y: u8 } where leftmost <= x <= rightmost and ceiling <= y <= floor

pub Aim is Json {
  version = 2

  // An aim that's out of reach moves to the nearest one, as a tap there would.
  fn upgrade(take old: AimV1) -> Aim {
    Aim { x: old.x.clamp(leftmost, rightmost), y: old.y.clamp(ceiling, floor) }
  }
}

// An aim as it was saved before it had bounds.
data AimV1 { x: u8, y: u8 }
pub AimV1 is Json

pub data Cue { tick: Tick, slot: Slot, aim: Aim }

pub const strongest_wind = 8

// A wind below 0 blows to the left.
pub type Wind = Int where -strongest_wind <= it <= strongest_wind

// The cues are in no particular order.
pub data Show {
  rack: List<Design>,
  cues: List<Cue> = [],
  title: Text = "Sky Flowers over the Lake",
  wind: Wind = 1,
} where rack.size == rack_size and cues.size <= max_cues

pub Show is Json { is_saved = true }

pub fn Show.is_full(self) -> Bool { @cues.size == max_cues }

// Returns the new cue's index, or none if the timeline is full.
pub fn Show.add_cue(edit self, cue: Cue) -> Size? {
  claim if old @is_full() {
    result is none and identical(self, old self)
  } else {
    result == old @cues.size and @cues == old @cues + [cue]
  }

  if @is_full() { return none }
  @cues.push(cue)
  @cues.size - 1
}

pub fn nearest_tick(tick: Int) -> Tick { tick.clamp(0, length_ticks - 1) }

// A cue that someone has picked, and where it was in the list then. Undo or another tab may have
// changed the list since.
pub data Pick { cue: Cue, index: Size }

// Where the picked cue is now, or none if it has gone.
pub fn Show.index_of(self, pick: Pick) -> Size? {
  claim (result is none) == not @cues.has(pick.cue)
  claim if result is some(index) { @cues.get(index) == pick.cue }

  // Of two cues that are alike, it's the one that was picked.
  claim if @cues.get(pick.index) == pick.cue { result == pick.index }

  if @cues.get(pick.index) == pick.cue { pick.index } else { @cues.find(pick.cue) }
}

pub fn Show.move_cue(edit self, pick: Pick, to: Cue) {
  // No other cue is lost.
  claim every i, other in old @cues { other == pick.cue or @cues.get(i) == other }
  claim if (old @cues).has(pick.cue) { @cues.has(to) } else { @cues == old @cues }
  claim @cues.size == old @cues.size

  if @index_of(pick) is some(index) { @cues[index] = to }
}

pub fn Show.remove_cue(edit self, pick: Pick) {
  // No other cue is lost.
  claim @cues.filter(cue => cue != pick.cue) == (old @cues).filter(cue => cue != pick.cue)
  claim @cues.size == old @cues.size - if (old @cues).has(pick.cue) { 1 } else { 0 }

  if @index_of(pick) is some(index) { _ = @cues.remove(index) }
}
