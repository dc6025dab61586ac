// All that a person makes: a rack of shells, and a timeline that says when and where to fire them.
import json { Json }
import ./shell { Shell }

pub const rack_size = 12
pub const length_ticks = 36 * 60
pub const max_cues = 60

pub type Slot = Int where 0 <= it < rack_size
pub type Tick = Int where 0 <= it < length_ticks

pub data Design { name: Text, shell: Shell }

// Where a shell is to burst, in the stage's units.
pub data Aim { x: u8, y: u8 }

pub data Cue { tick: Tick, slot: Slot, aim: Aim }

// The cues are in no particular order.
pub data Show {
  rack: List<Design>,
  cues: List<Cue> = [],
  title: Text = "Sky Flowers over the Lake",
} where rack.size == rack_size and cues.size <= max_cues

pub Show is Json

pub fn Show.is_full(self) -> Bool { @cues.size == max_cues }

pub fn nearest_tick(tick: Int) -> Tick { tick.clamp(0, length_ticks - 1) }
