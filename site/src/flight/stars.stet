// The pellets that are in the air, which firework makers call stars, and the sparks that they shed.
import shading { Vec2 }
import ../rules/pellet { Pellet }
import ../rules/recipe { Pigment, Recipe, Tail }
import ./motion { Body }

// A star flies dark until the tick `catches_at`. It and its sparks have the `run` of its shell.
pub data Star { body: Body, pellet: Pellet, catches_at: Int, run: Int }

// One unit of a pellet's mass, with the pellet's place and velocity, and the mass that it had
// `left`.
pub data Spark {
  at: Vec2,
  velocity: Vec2,
  pigment: Pigment,
  tail: Tail,
  left: Size,
  born: Int,
  run: Int,
}

// `mass` is that of every pellet that was ever added, and `shed` counts their sparks.
pub type Stars { pub readonly all: List<Star>, pub readonly mass: Int, pub readonly shed: Int }
  // No mass goes missing, so no star is dropped before it has burned out.
  claim @mass == @shed + mass_left(@all)

pub fn Stars.new() -> Stars { Stars { all: [], mass: 0, shed: 0 } }

pub spec fn mass_left(stars: [Star]) -> Int { stars.sum(star => star.pellet.left) }

pub fn Stars.add(edit self, star: Star) {
  claim @mass == old @mass + star.pellet.recipe.weight.mass
  claim @shed == old @shed + star.pellet.shed
  claim states(@all) == states(old @all) + [star.state()]

  @mass += star.pellet.recipe.weight.mass
  @shed += star.pellet.shed
  @all.push(star)
}

// Moves every star on by a tick, and returns the sparks of those that are alight.
pub fn Stars.burn(edit self, now: Int, wind: F32) -> List<Spark> {
  claim @mass == old @mass and @shed == old @shed + result.size

  // Each star that's alight sheds one spark, in the color that it has burned down to.
  claim result.map(spark => spark.look()) == states(old @all).flat_map(state => state.sparks(now))

  // Each is kept until its last spark, and is otherwise the same pellet.
  claim states(@all) == states(old @all).flat_map(state => state.remains(now))

  var sparks = List<Spark>(), burning = List<Star>()
  for i in 0..@all.size {
    invariant sparks.size + mass_left(burning) == mass_left(@all[..i])

    var star = @all[i]
    star.body.fly(wind)
    if star.shed_spark(now) is some(spark) { sparks.push(spark) }
    if star.pellet.left > 0 { burning.push(star) }
  }

  @shed += sparks.size
  @all = burning
  sparks
}

pub fn Star.is_alight(self, now: Int) -> Bool { now >= @catches_at }

fn Star.shed_spark(edit self, now: Int) -> Spark? {
  claim (result is none) == (now < @catches_at or old @pellet.left == 0)
  claim if result is some(spark) { spark.pigment == old @pellet.pigment() }

  if not @is_alight(now) { return none }
  pigment = try @pellet.shed_spark()
  Spark {
    at: @body.at,
    velocity: @body.velocity,
    pigment,
    tail: @pellet.recipe.tail,
    left: @pellet.left,
    born: now,
    run: @run,
  }
}

// The rest is for proofs: what a tick does to a star, leaving out where it is.

pub spec data StarState { recipe: Recipe, shed: Int, catches_at: Int, run: Int }
pub spec data SparkLook { pigment: Pigment, tail: Tail, left: Int, born: Int, run: Int }

pub spec fn Star.state(self) -> StarState {
  StarState { recipe: @pellet.recipe, shed: @pellet.shed, catches_at: @catches_at, run: @run }
}

pub spec fn states(stars: [Star]) -> [StarState] { stars.map(star => star.state()) }

pub spec fn Spark.look(self) -> SparkLook {
  SparkLook { pigment: @pigment, tail: @tail, left: @left, born: @born, run: @run }
}

spec fn StarState.sheds(self, now: Int) -> Bool {
  now >= @catches_at and @shed < @recipe.weight.mass
}

// The first third of a pellet's sparks have its outer color, and the last third its core's.
pub spec fn StarState.sparks(self, now: Int) -> [SparkLook] {
  if not @sheds(now) { return [] }
  mass = @recipe.weight.mass
  pigment = if 3 * @shed < mass {
    @recipe.outer
  } else if 3 * @shed < 2 * mass {
    @recipe.middle
  } else {
    @recipe.core
  }

  [SparkLook { pigment, tail: @recipe.tail, left: mass - @shed - 1, born: now, run: @run }]
}

// The star after this tick, or nothing if it has burned out.
pub spec fn StarState.remains(self, now: Int) -> [StarState] {
  shed = if @sheds(now) { @shed + 1 } else { @shed }
  if shed < @recipe.weight.mass { [StarState { ..self, shed }] } else { [] }
}
