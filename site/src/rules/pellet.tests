import ./recipe { Weight }

test "a pellet sheds its whole mass, a third in each color, from the outside in" (weight: Weight) {
  var pellet = Pellet(Recipe(:red, :green, :blue, weight: weight)), sparks = List<Pigment>()
  while pellet.shed_spark() is some(pigment) { sparks.push(pigment) }

  third = weight.mass / 3
  expect sparks == [Pigment.red, :green, :blue].flat_map(pigment => List.filled(third, pigment))
  expect (pellet.shed, pellet.left) == (weight.mass, 0)
}
