// The part of the night that's always in view. Its origin is at the top left, and y runs down.

pub const width = 160.0
pub const height = 100.0

// The lake's far shore, where the mortars stand.
pub const shore = 82.0

pub const ticks_per_second = 60
pub const tick_seconds = 1.0 / 60.0
