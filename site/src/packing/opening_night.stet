// The show that a first visit begins with.
import ../flight/stage
import ../rules/shell { Shell }
import ../rules/show { Aim, Cue, Design, Show }
import ./designs

pub fn new_show() -> Show { Show { rack: rack(), cues: cues() } }

table Starter | title: Str {
  heart       | "Heart"
  peony       | "Peony"
  willow      | "Willow"
  star        | "Star"
  blossom     | "Blossom"
  saturn      | "Saturn"
  smile       | "Smile"
  galaxy      | "Galaxy"
  butterfly   | "Butterfly"
  wheel       | "Wheel"
  bouquet     | "Bouquet"
  blank       | "Your own"
}

fn Starter.packing(self) -> Shell {
  match self {
    :heart => designs.heart()
    :peony => designs.peony()
    :willow => designs.willow()
    :star => designs.star()
    :blossom => designs.blossom()
    :saturn => designs.saturn()
    :smile => designs.smile()
    :galaxy => designs.galaxy()
    :butterfly => designs.butterfly()
    :wheel => designs.ghost_wheel()
    :bouquet => designs.bouquet()
    :blank => Shell()
  }
}

fn rack() -> List<Design> {
  Starter.all.map(starter => Design { name: starter.title, shell: starter.packing() })
}

fn cue(seconds: F64, starter: Starter, x: u8, y: u8) -> Cue {
  tick = (seconds * F64(stage.ticks_per_second)).round().to_int_clamped()
  Cue { tick, slot: Int(starter), aim: Aim { x, y } }
}

fn cues() -> List<Cue> {
  [
    cue(0.0, :heart, 80, 30),
    cue(2.2, :blossom, 38, 50),
    cue(2.6, :blossom, 122, 50),
    cue(4.6, :peony, 80, 26),
    cue(6.8, :saturn, 30, 30),
    cue(8.2, :galaxy, 130, 30),
    cue(10.0, :star, 58, 50),
    cue(10.4, :star, 102, 50),
    cue(12.2, :wheel, 80, 30),
    cue(15.2, :butterfly, 34, 38),
    cue(16.6, :smile, 126, 40),
    cue(18.6, :bouquet, 80, 30),
    cue(22.4, :heart, 16, 62),
    cue(22.9, :butterfly, 48, 64),
    cue(23.4, :heart, 80, 62),
    cue(23.9, :butterfly, 112, 64),
    cue(24.4, :heart, 144, 62),
    cue(26.0, :peony, 28, 30),
    cue(26.7, :peony, 132, 30),
    cue(28.4, :galaxy, 80, 44),
    cue(30.0, :bouquet, 40, 40),
    cue(30.7, :bouquet, 120, 40),
    cue(32.4, :willow, 30, 24),
    cue(33.1, :willow, 130, 24),
    cue(33.8, :willow, 80, 20),
  ]
}
