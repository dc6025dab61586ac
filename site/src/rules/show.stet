// All that a person makes: a rack of shells.
import json { Json }
import ./shell { Shell }

pub const rack_size = 12
pub type Slot = Int where 0 <= it < rack_size

pub data Design { name: Text, shell: Shell }

pub data Show { rack: List<Design> } where rack.size == rack_size
pub Show is Json
