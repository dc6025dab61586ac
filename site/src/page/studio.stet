// The show that's being made, and which of its shells is on the bench.
import ../packing/opening_night
import ../rules/show { Slot }

pub var work = opening_night.new_show()
pub var slot: Slot = 0
pub live design = @work.rack[@slot]

pub fn pick(chosen: Slot) { @slot = chosen }
