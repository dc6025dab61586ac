import shading { vec2 }
import ../rules/recipe { Pigment }
import ../rules/shell { Fuse, Piece }
import ../rules/spot { Divider, Spot }

const aim = vec2(80, 30)

// `wrap` puts all that has been packed so far inside a new shell.
type Step = pellet(Spot, Recipe) | divider(Spot, Spot) | wrap(Spot, Fuse)

// Spots are halved, so that most of them are inside the casing.
fn halved(spot: Spot) -> Spot { Spot(spot.x / 2, spot.y / 2) }

fn packed_by(steps: [Step]) -> Shell {
  var packed = Shell()
  for step in steps {
    match step {
      :pellet(at, made_of) => packed.pack(Piece { at: halved(at), filling: :pellet(made_of) })
      :divider(from, to) => packed.divide(Divider { from: halved(from), to: halved(to) })
      :wrap(at, length) => {
        inner = replace(edit packed, Shell())
        packed.pack(Piece { at: halved(at), filling: :shell(inner, length) })
      }
    }
  }

  packed
}

fn play_out(edit sky: Sky) -> News {
  var news = News {}
  while not sky.is_empty() { sky.step(0, edit news) }
  news
}

test "all the mass that's packed comes out as sparks" (steps: List<Step>) {
  var sky = Sky()
  sky.fire(packed_by(steps), aim)
  expect play_out(edit sky).sparks.size == packed_by(steps).mass() + rising_comet.weight.mass
}

test "shells inside shells open in turn, and only then does the innermost pellet burn" {
  steps: List<Step> = [
    :pellet(Spot(0, 0), Recipe(:red, :green, :blue)),
    :wrap(Spot(0, -1000), :long),
    :wrap(Spot(1000, 0), :short),
  ]

  var sky = Sky()
  sky.fire(packed_by(steps), aim)
  news = play_out(edit sky)
  [outer, middle, inner] = news.bursts else panic("there should be three bursts")
  expect (outer.born, middle.born, inner.born) == (96, 96 + 36, 96 + 36 + 100)
  expect (outer.at - aim).length() < 0.01 and middle.at.x > aim.x + 5

  sparks = news.sparks.filter(spark => spark.tail == :clean)
  expect sparks[0].born == inner.born
  expect sparks.map(spark => spark.pigment)
    == [Pigment.red, :green, :blue].flat_map(pigment => List.filled(48, pigment))
}

test "a pellet behind a divider flies dark for a while" {
  steps: List<Step> = [
    :pellet(Spot(1000, 0), Recipe(:red, :red, :red)),
    :pellet(Spot(-1000, 0), Recipe(:blue, :blue, :blue)),
    :divider(Spot(400, -400), Spot(400, 400)),
  ]

  var sky = Sky()
  sky.fire(packed_by(steps), aim)
  sparks = play_out(edit sky).sparks
  expect sparks.first_where(spark => spark.pigment == :blue)?.born == 96
  expect sparks.first_where(spark => spark.pigment == :red)?.born == 116
}

test "when the sky is crowded, shells wait their turn and none is lost" {
  ruby = Recipe(:red, :red, :red, weight: :light)
  big = packed_by(
    List.filled_by(144, k => Step.pellet(Spot(k % 12 * 150 - 900, k / 12 * 150 - 900), ruby))
  )
  var sky = Sky(), news = News {}
  for _ in 0..24 { sky.fire(big, aim) }
  sky.step(0, edit news)
  expect news.launches.size == 21 and sky.is_backed_up()
  expect play_out(edit sky).bursts.size == 24
}

test "a shell that has only just been loaded doesn't hold up the next" {
  var sky = Sky()
  sky.fire(Shell(), aim)
  expect not sky.is_backed_up()
}
