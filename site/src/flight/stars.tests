import shading { vec2 }

fn star_at(x: F32, made_of: Recipe, catches_at: Int) -> Star {
  body = Body { at: vec2(x, 30), velocity: vec2(0, 6), drag: 0, gravity: 0 }
  Star { body, pellet: Pellet(made_of), catches_at, run: 0 }
}

// The claims leave out where a spark is, so this tells the stars apart by that.
test "each star sheds its own colors from where it is, and flies while it's still dark" {
  var loose = Stars(), sparks = List<Spark>()
  loose.add(star_at(10, Recipe(:red, :green, :blue, weight: :light), 1))
  loose.add(star_at(20, Recipe(:gold, :pink, :aqua, weight: :heavy), 21))
  for now in 1..=260 { sparks.append(loose.burn(now, 0)) }

  expect loose.all.is_empty()
  expect sparks.filter(spark => spark.at.x == 10).map(spark => spark.pigment)
    == [Pigment.red, :green, :blue].flat_map(pigment => List.filled(32, pigment))
  expect sparks.filter(spark => spark.at.x == 20).map(spark => spark.pigment)
    == [Pigment.gold, :pink, :aqua].flat_map(pigment => List.filled(80, pigment))
  for spark in sparks {
    expect (spark.at.y - 30 - F32(spark.born) / 10).abs() < 0.01 and spark.velocity == vec2(0, 6)
  }
}
