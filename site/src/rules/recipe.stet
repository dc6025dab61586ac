// What a pellet is made of: three layers of color, a weight, and a kind of spark.

pub type Pigment = red | orange | gold | green | aqua | blue | violet | pink | silver

// The layers are listed from the outside in.
pub type Layer = outer | middle | core

// A mass is a number of sparks. A radius is in the units of a casing, whose own radius is 1,000.
pub table Weight | mass: Int | radius: Int {
  light          | 96        | 36
  medium         | 144       | 44
  heavy          | 240       | 56
}

// How a pellet's sparks behave once they've been shed.
pub type Tail = clean | glitter | willow | crackle

pub data Recipe {
  outer: Pigment,
  middle: Pigment,
  core: Pigment,
  weight: Weight = :medium,
  tail: Tail = :clean,
}

pub fn Recipe.new(
  outer: Pigment,
  middle: Pigment,
  core: Pigment,
  weight: Weight = :medium,
  tail: Tail = :clean,
) -> Recipe {
  Recipe { outer, middle, core, weight, tail }
}

pub fn Recipe.pigment(self, layer: Layer) -> Pigment {
  match layer {
    :outer => @outer
    :middle => @middle
    :core => @core
  }
}

pub fn Recipe.with_pigment(self, layer: Layer, pigment: Pigment) -> Recipe {
  match layer {
    :outer => Recipe { ..self, outer: pigment }
    :middle => Recipe { ..self, middle: pigment }
    :core => Recipe { ..self, core: pigment }
  }
}
