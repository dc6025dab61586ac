import shading { vec2 }
import ../packing/designs
import ../rules/recipe { Pigment }
import ../rules/selection { Selection }
import ../rules/shell { Fuse, Piece }
import ../rules/spot { Divider, Spot }

const aim = vec2(80, 30)

// `wrap` puts all that has been packed so far inside a new shell.
type Step = pellet(Spot, Recipe) | divider(Spot, Spot) | wrap(Spot, Fuse)

// Spots are halved, so that most of them are inside the casing.
fn halved(spot: Spot) -> Spot { Spot(spot.x / 2, spot.y / 2) }

fn packed_by(steps: [Step]) -> Shell {
  var packed = Shell()
  for step in steps {
    match step {
      :pellet(at, made_of) => packed.pack(Piece { at: halved(at), filling: :pellet(made_of) })
      :divider(from, to) => packed.divide(Divider { from: halved(from), to: halved(to) })
      :wrap(at, length) => {
        inner = replace(edit packed, Shell())
        packed.pack(Piece { at: halved(at), filling: :shell(inner, length) })
      }
    }
  }

  packed
}

fn play_out(edit sky: Sky) -> News {
  var news = News {}
  while not sky.is_empty() { sky.step(0, edit news) }
  news
}

test "all the mass that's packed comes out as sparks" (steps: List<Step>) {
  var sky = Sky()
  sky.fire(packed_by(steps), aim)
  expect play_out(edit sky).sparks.size == packed_by(steps).mass() + rising_comet.weight.mass
}

test "shells inside shells open in turn, and only then does the innermost pellet burn" {
  steps: List<Step> = [
    :pellet(Spot(0, 0), Recipe(:red, :green, :blue)),
    :wrap(Spot(0, -1000), :long),
    :wrap(Spot(1000, 0), :short),
  ]

  var sky = Sky()
  sky.fire(packed_by(steps), aim)
  news = play_out(edit sky)
  [outer, middle, inner] = news.bursts else panic("there should be three bursts")
  expect (outer.born, middle.born, inner.born) == (96, 96 + 36, 96 + 36 + 100)
  expect (outer.at - aim).length() < 0.01 and middle.at.x > aim.x + 5

  sparks = news.sparks.filter(spark => spark.tail == :clean)
  expect sparks[0].born == inner.born
  expect sparks.map(spark => spark.pigment)
    == [Pigment.red, :green, :blue].flat_map(pigment => List.filled(48, pigment))
}

test "a pellet behind a divider flies dark for a while" {
  steps: List<Step> = [
    :pellet(Spot(1000, 0), Recipe(:red, :red, :red)),
    :pellet(Spot(-1000, 0), Recipe(:blue, :blue, :blue)),
    :divider(Spot(400, -400), Spot(400, 400)),
  ]

  var sky = Sky()
  sky.fire(packed_by(steps), aim)
  sparks = play_out(edit sky).sparks
  expect sparks.first_where(spark => spark.pigment == :blue)?.born == 96
  expect sparks.first_where(spark => spark.pigment == :red)?.born == 116
}

test "when the sky is crowded, shells wait their turn and none is lost" {
  ruby = Recipe(:red, :red, :red, weight: :light)
  big = packed_by(
    List.filled_by(144, k => Step.pellet(Spot(k % 12 * 150 - 900, k / 12 * 150 - 900), ruby))
  )
  var sky = Sky(), news = News {}
  for _ in 0..24 { sky.fire(big, aim) }
  sky.step(0, edit news)
  expect news.launches.size == 21 and sky.is_backed_up()
  expect sky.fired == 24 * 145 * 96
  expect play_out(edit sky).bursts.size == 24
  expect sky.stars.shed == 24 * 145 * 96
}

test "a shell that has only just been loaded doesn't hold up the next" {
  var sky = Sky()
  sky.fire(Shell(), aim)
  expect not sky.is_backed_up()
}

// A plain model, which works out all that a shell will do without running a clock.
data Forecast { bursts: List<Int> = [], sparks: List<(Int, Int)> = [] }

fn Forecast.add_pellet(edit self, made_of: Recipe, tick: Int) {
  third = made_of.weight.mass / 3
  for layer, pigment in [made_of.outer, made_of.middle, made_of.core] {
    for k in 0..third { @sparks.push((tick + layer * third + k, Int(pigment))) }
  }
}

// `crash` is 1.5 seconds after the outermost shell's burst.
fn Forecast.add_shell(edit self, packed: Shell, tick: Int, crash: Int) {
  @bursts.push(tick)
  for piece in packed.pieces {
    reached = tick + 20 * packed.dividers.count(divider => divider.shields(piece.at))
    match piece.filling {
      :pellet(made_of) => @add_pellet(made_of, reached)
      :shell(inner, :together) =>
        @add_shell(inner, if tick < crash { crash } else { tick + 1 }, crash)
      :shell(inner, length) => @add_shell(inner, reached + length.ticks, crash)
    }
  }
}

type FewSteps = List<Step> where it.size <= 8

test "two shells that are up together do what the model says" (
  first: FewSteps,
  second: FewSteps,
  gap: u8,
) {
  var twins = packed_by(second)
  for x in [-800, 800] {
    twins.pack(Piece { at: Spot(x, 0), filling: :shell(packed_by(first), :short) })
  }

  var sky = Sky(), news = News {}, model = Forecast {}
  for packed in [twins, packed_by(first)] {
    sky.fire(packed, aim)
    model.add_pellet(rising_comet, sky.now + 1)
    model.add_shell(packed, sky.now + 96, sky.now + 96 + 90)
    for _ in 0..gap { sky.step(2, edit news) }
  }

  while not sky.is_empty() { sky.step(2, edit news) }
  expect news.bursts.map(burst => burst.born) == model.bursts.sorted()
  expect news.sparks.map(spark => (spark.born, Int(spark.pigment))).sorted()
    == model.sparks.sorted()
}

// Where the pellet of one color is at a tick.
fn place(news: News, pigment: Pigment, tick: Int) -> Vec2 {
  news.sparks.first_where(spark => spark.pigment == pigment and spark.born == tick)?.at
    else panic("it should be alight")
}

test "a burst opens in the shape that was packed, and a nested one is smaller" {
  var steps: List<Step> = [
    :pellet(Spot(0, 0), Recipe(:red, :red, :red)),
    :pellet(Spot(800, -400), Recipe(:blue, :blue, :blue)),
    :pellet(Spot(-800, 0), Recipe(:green, :green, :green, weight: :heavy)),
  ]

  (is_nested, opens_at, size) = each((false, 96, F32(1)), (true, 96 + 36, F32(0.42)))
  if is_nested { steps.push(:wrap(Spot(1000, 0), :short)) }
  var sky = Sky()
  sky.fire(packed_by(steps), aim)
  news = play_out(edit sky)
  expect (place(news, :blue, opens_at) - news.bursts[news.bursts.size - 1].at).length() < 0.5

  middle = place(news, :red, opens_at + 90)
  expect (place(news, :blue, opens_at + 90) - middle - vec2(10, -5) * size).length() < 0.2
  if not is_nested {
    expect 7 < middle.x - place(news, :green, opens_at + 90).x < 8.5
  }
}

test "the sky's wind carries pellets and nested shells" {
  way = each(F32(-1), F32(1))
  var sky = Sky(), news = News {}
  sky.fire(
    packed_by([:pellet(Spot(0, 0), Recipe(:red, :red, :red)), :wrap(Spot(0, 0), :long)]),
    aim,
  )
  while not sky.is_empty() { sky.step(4 * way, edit news) }
  expect (news.bursts[1].at.x - aim.x) * way > 3
  expect (place(news, :red, 196 + 120).x - news.bursts[1].at.x) * way > 3
}

type Event = fire(FewSteps) | wait(u8) | begin_run
type Events = List<Event> where it.size <= 10

test "each run is given just the shells that were fired in it, and the sky burns as before" (
  events: Events,
) {
  var sky = Sky(), news = News {}, undisturbed = Sky(), usual = News {}
  var fired = List<(Int, Int)>(), run = 0
  for event in events {
    match event {
      :fire(steps) => {
        sky.fire(packed_by(steps), aim)
        undisturbed.fire(packed_by(steps), aim)
        fired.push((run, packed_by(steps).mass() + 96))
      }
      :wait(ticks) => for _ in 0..ticks {
        sky.step(0, edit news)
        undisturbed.step(0, edit usual)
      }
      :begin_run => {
        sky.begin_run()
        run += 1
      }
    }
  }

  while not sky.is_empty() { sky.step(0, edit news) }
  while not undisturbed.is_empty() { undisturbed.step(0, edit usual) }
  expect news.sparks.map(spark => Spark { ..spark, run: 0 }) == usual.sparks
  expect news.launches.map(launch => launch.run) == fired.map(shot => shot.0)
  for number in 0..=run {
    expect news.sparks.count(spark => spark.run == number)
      == fired.filter(shot => shot.0 == number).sum(shot => shot.1)
  }
}

fn all_on(length: Fuse, packed: Shell) -> Shell {
  var selection = Selection(packed)
  selection.add_all()
  expect selection.rework(:fuse(length))
  selection.shell
}

fn nested(x: Int, y: Int, inner: Shell, length: Fuse) -> Piece {
  Piece { at: Spot(x, y), filling: :shell(inner, length) }
}

fn fired_alone(packed: Shell) -> News {
  var sky = Sky()
  sky.fire(packed, aim)
  play_out(edit sky)
}

// Each tick on which shells burst, counted from the first, and how many do.
fn crashes(news: News) -> List<(Int, Int)> {
  var counts = Map<Int, Int>()
  for burst in news.bursts {
    counts.get_or_insert(burst.born - news.bursts[0].born, 0) += 1
  }

  counts.map((tick, count) => (tick, count))
}

// The ticks on which pellets of this mass shed their first spark, counted from the first burst.
fn lightings(news: News, mass: Int) -> List<Int> {
  ticks = news.sparks
    .filter(spark => spark.left == mass - 1)
    .map(spark => spark.born - news.bursts[0].born)
  ticks.filter(tick => tick >= 0)
}

test "a bouquet opens three at a time, or in one crash on together" {
  expect crashes(fired_alone(designs.bouquet())) == [(0, 1), (36, 3), (66, 3), (100, 3)]
  finale = all_on(:together, designs.bouquet())
  news = fired_alone(finale)
  expect crashes(news) == [(0, 1), (90, 9)]
  expect (finale.load, finale.mass(), news.sparks.size) == (249, 24192, 24288)
}

test "one shell of a bouquet on together leaves the others' times" {
  var selection = Selection(designs.bouquet())
  selection.toggle(
    selection.part_near(Spot(778, -137).to_unbounded(), 0) else panic("the violet shell is there")
  )
  expect selection.rework(:fuse(:together))
  expect crashes(fired_alone(selection.shell)) == [(0, 1), (36, 3), (66, 3), (90, 1), (100, 2)]
}

test "dividers don't hold up a shell on together, and still hold up a pellet behind it" {
  (length, star_at, heart_at) = each((Fuse.medium, 66, 106), (Fuse.together, 90, 90))
  var packed = designs.packed([
    [
      nested(0, -500, designs.heart(), length),
      nested(0, 500, designs.star(), length),
      Piece { at: Spot(0, -800), filling: :pellet(Recipe(:red, :red, :red)) },
    ],
  ])

  for y in [-200, -250] {
    packed.divide(Divider { from: Spot(-100, y), to: Spot(100, y) })
  }

  news = fired_alone(packed)
  expect news.bursts.map(burst => burst.born - 96) == [0, star_at, heart_at]
  expect lightings(news, 144) == [40] + List.filled(90, star_at) + List.filled(98, heart_at)
  expect news.sparks.size == 27312
}

test "shells on together open on one tick, whatever their depth" {
  finale = all_on(:together, designs.bouquet())
  packed = designs.packed([
    [
      nested(0, -500, finale, :short),
      nested(0, 500, finale, :medium),
      nested(500, 0, designs.heart(), :together),
    ],
  ])

  news = fired_alone(packed)
  expect crashes(news) == [(0, 1), (36, 1), (66, 1), (90, 19)]
  expect (packed.load, packed.mass(), news.sparks.size) == (599, 62496, 62592)
}

test "shells on together whose holder is late open on the tick after it" {
  (length, holder_at) = each((Fuse.together, 90), (Fuse.long, 100))
  news =
    fired_alone(designs.packed([[nested(0, -500, all_on(:together, designs.bouquet()), length)]]))
  expect crashes(news) == [(0, 1), (holder_at, 1), (holder_at + 1, 9)] and news.sparks.size == 24288
}

test "a wheel on together still sweeps around" {
  news = fired_alone(designs.packed([[nested(0, -500, designs.ghost_wheel(), :together)]]))
  expect crashes(news) == [(0, 1), (90, 1)]
  expect Set.of(lightings(news, 96)) == Set.of([90, 110, 130, 150, 170, 190])
}

test "each shell that's fired keeps its own time for together" {
  var sky = Sky(), news = News {}
  for _ in 0..2 {
    sky.fire(all_on(:together, designs.bouquet()), aim)
    for _ in 0..30 { sky.step(0, edit news) }
  }

  expect crashes(play_out(edit sky)) == [(0, 1), (30, 1), (90, 9), (120, 9)]
}

test "together counts from the burst of a shell that had to wait in its mortar" {
  var sky = Sky()
  for _ in 0..31 { sky.fire(designs.heart(), aim) }
  expect sky.is_backed_up()
  sky.fire(all_on(:together, designs.bouquet()), aim)
  [(0, 31), (late, 1), crash] =
    crashes(play_out(edit sky)) else panic("it should burst after the hearts")
  expect late > 90 and crash == (late + 90, 9)
}

test "no choice of fuse changes a shell's pieces, mass or sparks" (steps: FewSteps, length: Fuse) {
  before = packed_by(steps)
  after =
    packed_by(steps.map(step => if step is :wrap(at, _) { Step.wrap(at, length) } else { step }))
  expect (after.load, after.mass()) == (before.load, before.mass())
  expect fired_alone(after).sparks.size == fired_alone(before).sparks.size
}
