// Shells for tests to use, and what comes of firing one.
import shading { vec2 }
import ../flight/sky { News, Sky }
import ../packing/designs
import ../rules/recipe { Recipe }
import ../rules/shell { Piece, Shell }
import ../rules/spot { Spot }

// A shell of 1,001 to 1,200 pieces, which are all in five smaller shells near its bottom.
pub fn loaded_with(load: Int) -> Shell {
  pellets = List.filled_by(load - 1001, k => Piece {
    at: Spot(k % 15 * 72 - 500, k / 15 * 72 - 500),
    filling: :pellet(Recipe(:red, :red, :red, weight: :light)),
  })

  inner = List.filled(4, designs.bouquet()) + [designs.packed([pellets])]
  spots = [Spot(-680, 400), Spot(-340, 700), Spot(340, 700), Spot(680, 400), Spot(0, 800)]
  designs.packed([List.filled_by(5, k => Piece { at: spots[k], filling: :shell(inner[k], :long) })])
}

// How many sparks a shell sheds, with its rising comet.
pub fn sparks_of(packing: Shell) -> Int {
  var sky = Sky(), news = News {}
  sky.fire(packing, vec2(80, 30))
  while not sky.is_empty() { sky.step(0, edit news) }
  news.sparks.size
}
