// Shells and timelines that are made up at random.
import random { Rng }
import ../rules/recipe { Pigment, Recipe, Tail }
import ../rules/shell { Piece, Shell }
import ../rules/show { Aim, Cue, Show, Slot, length_ticks, rack_size }
import ./designs
import ./outline { Outline, along, clock_hand, piece_at }

// A shell of three figures, one inside another.
pub fn new_shell(edit dice: Rng) -> Shell {
  designs.packed([
    outer_figure(edit dice),
    one_of(edit dice, Outline.all).pellets(F32(dice.between(380, 520)), new_recipe(edit dice)),
    Outline.ring.pellets(F32(dice.between(110, 180)), new_recipe(edit dice)),
  ])
}

fn outer_figure(edit dice: Rng) -> List<Piece> {
  made_of = new_recipe(edit dice)
  count = dice.between(5, 10)
  turns = List.filled_by(count, k => F32(k) / F32(count))
  match dice.below(4) {
    0 => turns.map(turn => {
      piece_at(
        clock_hand(turn) * 800,
        :shell(designs.floret(made_of.outer), one_of(edit dice, designs.staggered_fuses)),
      )
    })
    1 => {
      twist = F32(dice.between(-2, 2)) * 0.1
      turns.flat_map(turn => along(made_of, 1, t => clock_hand(turn + t * twist) * (950 - t * 520)))
    }
    else => {
      shape = one_of(edit dice, Outline.all)
      shape.pellets(950, made_of) + shape.pellets(720, made_of)
    }
  }
}

// Neighbors in the list of pigments go well together.
fn new_recipe(edit dice: Rng) -> Recipe {
  first = dice.below(Pigment.all.size)
  tail = one_of(edit dice, [Tail.clean, :clean, :glitter, :willow, :crackle])
  Recipe(
    Pigment.all[first],
    Pigment.all[(first + 1) % Pigment.all.size],
    one_of(edit dice, Pigment.all),
    tail: tail,
  )
}

// A timeline of phrases, which take the rack's shells in a shuffled order and skip the empty ones.
pub fn new_cues(edit dice: Rng, work: Show) -> List<Cue> {
  var slots = List<Slot>(), cues = List<Cue>(), tick = 0
  for slot in 0..rack_size {
    if work.rack[slot].shell.load > 0 { slots.push(slot) }
  }

  if slots.is_empty() { return [] }
  loop {
    dice.shuffle(edit slots)
    for slot in slots {
      aims = phrase(edit dice)
      if tick + aims.size * beat_ticks > length_ticks - rest_ticks { return cues }
      for aim in aims {
        cues.push(Cue { tick, slot, aim })
        tick += beat_ticks
      }

      tick += rest_ticks
    }
  }
}

const beat_ticks = 32
const rest_ticks = 90

// One high shell, a mirrored pair, or a low row.
fn phrase(edit dice: Rng) -> List<Aim> {
  (x, y) = (u8(dice.between(26, 56)), u8(dice.between(28, 52)))
  match dice.below(6) {
    0..=2 => [Aim { x: u8(dice.between(35, 125)), y: u8(dice.between(24, 34)) }]
    3..=4 => [Aim { x, y }, Aim { x: 160 - x, y }]
    else => List.filled_by(5, k => Aim { x: u8(20 + k * 30), y: u8(64 - k % 2 * 6) })
  }
}

fn one_of<T: Copy>(edit dice: Rng, choices: [T]) -> T { choices[dice.below(choices.size)] }
