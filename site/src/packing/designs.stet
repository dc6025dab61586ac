// The shells that are in the rack to begin with.
import math { tau }
import shading { abs, cos, sin, vec2 }
import ../rules/recipe { Pigment, Recipe }
import ../rules/shell { Fuse, Piece, Shell }
import ../rules/spot { Divider, Spot }
import ./outline { Outline, along, clock_hand, piece_at }

// The fuses that ready-made and random shells use.
pub const staggered_fuses = [Fuse.short, :medium, :long]

// Packs each group in turn, and leaves out whatever has no room.
pub fn packed(groups: [List<Piece>]) -> Shell {
  var result = Shell()
  for group in groups {
    for piece in group { result.pack(piece) }
  }

  result
}

pub fn heart() -> Shell {
  packed([
    Outline.heart.pellets(940, Recipe(:red, :red, :pink)),
    Outline.heart.pellets(650, Recipe(:pink, :violet, :silver)),
    Outline.heart.pellets(330, Recipe(:gold, :gold, :red, tail: :glitter)),
  ])
}

pub fn peony() -> Shell {
  packed([
    Outline.ring.pellets(950, Recipe(:blue, :violet, :pink)),
    Outline.ring.pellets(850, Recipe(:blue, :violet, :silver, tail: :crackle)),
    Outline.ring.pellets(600, Recipe(:aqua, :green, :aqua)),
    Outline.ring.pellets(300, Recipe(:gold, :orange, :red, weight: :light)),
    Outline.ring.pellets(160, Recipe(:gold, :orange, :red, weight: :light)),
  ])
}

pub fn willow() -> Shell {
  frond = Recipe(:gold, :gold, :orange, weight: :heavy, tail: :willow)

  // Turning by the golden angle spreads the pellets as evenly as a sunflower's seeds.
  packed([
    List.filled_by(110, k => {
      piece_at(clock_hand(F32(k) * 0.381966) * (F32(k + 4).sqrt() * 88), :pellet(frond))
    }),
  ])
}

pub fn star() -> Shell {
  packed([
    Outline.star.pellets(950, Recipe(:silver, :gold, :gold, tail: :glitter)),
    Outline.star.pellets(520, Recipe(:blue, :aqua, :silver)),
  ])
}

pub fn blossom() -> Shell {
  packed([
    Outline.flower.pellets(950, Recipe(:violet, :pink, :silver)),
    Outline.flower.pellets(680, Recipe(:pink, :red, :orange)),
    Outline.ring.pellets(220, Recipe(:green, :gold, :gold, tail: :crackle)),
  ])
}

pub fn saturn() -> Shell {
  tilt = clock_hand(0.18)
  dust = Recipe(:aqua, :blue, :silver, tail: :glitter)
  packed([
    along(dust, 2, t => (clock_hand(t) * vec2(950, 260)).rotate(tilt)),
    Outline.ring.pellets(480, Recipe(:orange, :orange, :red)),
    Outline.ring.pellets(380, Recipe(:gold, :orange, :red)),
    Outline.ring.pellets(140, Recipe(:gold, :gold, :orange)),
  ])
}

pub fn smile() -> Shell {
  eye = Recipe(:aqua, :aqua, :silver)
  packed([
    Outline.ring.pellets(900, Recipe(:gold, :gold, :green)),
    along(eye, 1, t => vec2(-310, -260) + clock_hand(t) * 90),
    along(eye, 1, t => vec2(310, -260) + clock_hand(t) * 90),
    along(Recipe(:red, :pink, :red), 1, t => clock_hand(0.32 + t * 0.39) * 580),
  ])
}

pub fn galaxy() -> Shell {
  arms = [
    Recipe(:green, :aqua, :blue, tail: :glitter),
    Recipe(:blue, :violet, :pink, tail: :glitter),
    Recipe(:aqua, :silver, :violet, tail: :glitter),
  ]

  packed(List.filled_by(arms.size, k => {
    along(arms[k], 1, t => clock_hand(F32(k) / 3 + t * 0.9) * (90 + t * 870))
  }))
}

pub fn butterfly() -> Shell {
  packed([
    along(Recipe(:gold, :gold, :silver, tail: :glitter), 1, t => vec2(0, t * 900 - 380)),
    along(Recipe(:aqua, :blue, :violet), 2, t => clock_hand(t) * (wing(t) * 930)),
    along(Recipe(:orange, :orange, :pink), 2, t => clock_hand(t) * (wing(t) * 600)),
  ])
}

// There are four lobes, and the upper two are larger.
fn wing(turns: F32) -> F32 {
  0.26 + abs(sin(turns * tau * 2)) * (0.6 + cos(turns * tau) * 0.2)
}

// Its dividers spiral outward, so the flame meets one more in each sixth of a turn, and the light
// sweeps around the wheel.
pub fn ghost_wheel() -> Shell {
  var wheel = packed([
    Outline.ring.pellets(955, Recipe(:green, :aqua, :blue, weight: :light)),
    Outline.ring.pellets(870, Recipe(:aqua, :blue, :violet, weight: :light)),
    Outline.ring.pellets(785, Recipe(:gold, :orange, :red, weight: :light, tail: :glitter)),
  ])

  for lap in 1..6 {
    radius = 120 + F32(lap) * 110
    for sixth in lap..6 {
      wheel.divide(Divider {
        from: Spot.nearest(clock_hand(F32(sixth) / 6) * radius),
        to: Spot.nearest(clock_hand(F32(sixth + 1) / 6) * radius),
      })
    }
  }

  wheel
}

pub fn bouquet() -> Shell {
  colors: [Pigment; _] = [:red, :aqua, :violet, :green, :pink, :blue, :orange, :aqua, :violet]
  flowers = List.filled_by(colors.size, k => {
    piece_at(
      clock_hand(F32(k) / F32(colors.size)) * 790,
      :shell(floret(colors[k]), staggered_fuses[k % 3]),
    )
  })

  packed([flowers, Outline.ring.pellets(420, Recipe(:gold, :gold, :silver, tail: :glitter))])
}

pub fn floret(color: Pigment) -> Shell {
  petal = Recipe(color, color, :silver, weight: :light)
  packed([
    List.filled_by(24, k => {
      piece_at(clock_hand(F32(k) / 24) * F32(940 - k % 2 * 300), :pellet(petal))
    }),
  ])
}
