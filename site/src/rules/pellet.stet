// A pellet as it burns. Other modules can only change one by `shed_spark`, so the rules here hold
// whatever they do.
import ./recipe { Layer, Pigment, Recipe }

pub type Pellet { pub readonly recipe: Recipe, pub readonly shed: Size, pub readonly left: Size }
  // A pellet's mass is the sparks that it has shed plus what's left.
  claim @recipe.weight.mass == @shed + @left

pub fn Pellet.new(recipe: Recipe) -> Pellet {
  claim result.recipe == recipe and result.shed == 0

  Pellet { recipe, shed: 0, left: recipe.weight.mass }
}

// The layer that's on the surface now. Each holds a third of the mass.
pub fn Pellet.layer(self) -> Layer {
  claim (result == :outer) == (3 * @shed < @recipe.weight.mass)
  claim (result == :core) == (3 * @left <= @recipe.weight.mass)

  if @left > 2 * @shed { :outer } else if 2 * @left > @shed { :middle } else { :core }
}

pub fn Pellet.pigment(self) -> Pigment {
  claim if @layer() == :outer { result == @recipe.outer }
  claim if @layer() == :middle { result == @recipe.middle }
  claim if @layer() == :core { result == @recipe.core }

  @recipe.pigment(@layer())
}

// Turns one unit of the surface into a spark, and returns its color.
pub fn Pellet.shed_spark(edit self) -> Pigment? {
  claim @recipe == old @recipe
  claim if old @left == 0 { result is none and @shed == old @shed }
  claim if old @left > 0 { result == old @pigment() and @shed == old @shed + 1 }

  // The fire never goes back to a layer, and never skips one.
  claim 0 <= Int(@layer()) - Int(old @layer()) <= 1

  if @left == 0 { return none }
  pigment = @pigment()
  @left -= 1
  @shed += 1
  pigment
}
