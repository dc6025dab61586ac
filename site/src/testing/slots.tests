// Where the first show's shells are in its rack.
import ../packing/opening_night

pub const heart = 0
pub const star = 3
pub const saturn = 5
pub const smile = 6
pub const wheel = 9
pub const bouquet = 10

// This one is empty, and is the last.
pub const your_own = 11

test "each slot is named for the shell that's in it" {
  rack = opening_night.new_show().rack
  expect [heart, star, saturn, smile, wheel, bouquet, your_own].map(slot => rack[slot].name)
    == ["Heart", "Star", "Saturn", "Smile", "Wheel", "Bouquet", "Your own"]
}
