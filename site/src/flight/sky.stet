// Everything that's in the air, moved on a tick at a time.
import shading { Vec2 }
import ../rules/fuse { Lit, LitState }
import ../rules/pellet { Pellet }
import ../rules/recipe { Recipe }
import ../rules/shell { Piece, Shell, mass_inside, mass_of }
import ./motion { Body }
import ./stage
import ./stars { Spark, Star, StarState, Stars, mass_left, states }

// A shell waits in its mortar while this many pellets are up, in shells or out of them.
const crowd = 3000

// A pellet on the outside of each shell marks its way up.
const rising_comet = Recipe(:gold, :gold, :orange, weight: :light, tail: :glitter)

// A nested shell flies as a pellet of this mass would, and bursts with this share of its holder's
// power.
const nested_mass = 110
const nested_power = 0.42

// A shell in flight. The largest bursts have a `power` of 1.
pub data Rocket { body: Body, lit: Lit, power: F32 }

pub data Burst { at: Vec2, power: F32, born: Int }

pub data Launch { at: Vec2, run: Int }

// What has happened that can be seen or heard.
pub data News { sparks: List<Spark> = [], bursts: List<Burst> = [], launches: List<Launch> = [] }

pub data Order { shell: Shell, aim: Vec2, run: Int }

// `blown` is how far the wind has carried the air since the start, and `fired` is the mass of all
// that has been loaded into mortars. `run` numbers the runs of the show. A shell takes that number
// as it's loaded, and passes it on to all that comes of it.
pub type Sky {
  pub readonly now: Int = 0,
  pub readonly wind: F32 = 0,
  pub readonly blown: F32 = 0,
  pub readonly rockets: List<Rocket> = [],
  pub readonly stars: Stars = Stars(),
  pub readonly fired: Int = 0,
  pub readonly run: Int = 0,
  waiting: List<Order> = [],
}
  // All of that mass is in a mortar, in a flying shell or in a pellet, or has been shed as sparks.
  claim @fired
    == mass_waiting(@waiting) + mass_flying(@rockets) + mass_left(@stars.all) + @stars.shed
  // Nothing belongs to a run that has yet to begin.
  claim every order in @waiting { order.run <= @run }
  claim every lit in fuses(@rockets) { lit.run <= @run }
  claim every star in states(@stars.all) { star.run <= @run }

pub fn Sky.new() -> Sky { Sky {} }

pub fn Sky.begin_run(edit self) {
  // Nothing is put out.
  claim identical(self, Sky { ..old self, run: old @run + 1 })

  // Nothing that's in the sky or a mortar belongs to the new run.
  claim every order in @waiting { order.run != @run }
  claim every lit in fuses(@rockets) { lit.run != @run }
  claim every star in states(@stars.all) { star.run != @run }

  @run += 1
}

// Loads a mortar, which fires as soon as there's room in the sky.
pub fn Sky.fire(edit self, shell: Shell, aim: Vec2) {
  claim @fired == old @fired + mass_with_comet(shell)
  claim identical(@waiting, old @waiting + [Order { shell, aim, run: @run }])
  claim identical(@rockets, old @rockets) and identical(@stars, old @stars) and @now == old @now
  claim @run == old @run

  @fired += shell.mass() + rising_comet.weight.mass
  @waiting.push(Order { shell, aim, run: @run })
}

// Whether a shell that was fired now would have to wait.
pub fn Sky.is_backed_up(self) -> Bool {
  spec in_shells =
    @orders().sum(order => order.shell.load) + fuses(@rockets).sum(lit => lit.shell.load)
  claim result == (in_shells + @stars.all.size >= 3000)

  @load() + @waiting.sum(order => order.shell.load) >= crowd
}

pub fn Sky.is_empty(self) -> Bool {
  claim result == (@waiting.size + @rockets.size + @stars.all.size == 0)
  claim if result { @stars.shed == @fired }

  @waiting.is_empty() and @rockets.is_empty() and @stars.all.is_empty()
}

pub fn Sky.seconds(self) -> F32 { F32(@now) * stage.tick_seconds }

// Moves on by one tick, and adds what happens to `news`.
pub fn Sky.step(edit self, breeze: F32, edit news: News) {
  claim @now == old @now + 1 and @run == old @run

  // The only mass that leaves the sky is the sparks in the news.
  claim @fired == old @fired
  claim news.sparks.size - old news.sparks.size == @stars.shed - old @stars.shed

  // Shells leave the mortars in the order that they were loaded, and never wait for an empty sky.
  claim identical(old @waiting, launched(old self, self) + @waiting)
  claim if old @rockets.is_empty() and old @stars.all.is_empty() {
    @waiting.size < old @waiting.size or @waiting.is_empty()
  }

  // Each is announced once, with its run.
  claim news.launches.map(launch => launch.run)
    == (old news.launches).map(launch => launch.run)
      + launched(old self, self).map(order => order.run)

  // Each shell that's due bursts once, and gives way to the shells inside it. The rest stay shut.
  claim news.bursts.size
    == old news.bursts.size + in_flight(old self, self).count(lit => lit.opens_at <= @now)
  claim identical(
    fuses(@rockets),
    in_flight(old self, self).flat_map(lit => shells_after(lit, @now)),
  )
  claim every rocket in @rockets { rocket.lit.opens_at > @now }

  // Each of their pellets joins the stars once, and then all the stars burn.
  claim states(@stars.all) == let_loose(old self, self).flat_map(star => star.remains(@now))
  claim news.sparks.map(spark => spark.look())
    == (old news.sparks).map(spark => spark.look())
      + let_loose(old self, self).flat_map(star => star.sparks(@now))

  @launch_waiting(edit news)
  @now += 1
  @wind = breeze * motion.gust(@seconds())
  @blown += @wind * stage.tick_seconds
  for edit rocket in @rockets { rocket.body.fly(@wind) }
  prove identical(fuses(@rockets), in_flight(old self, self))
  @open_due(edit news)
  news.sparks.append(@stars.burn(@now, @wind))
}

fn Sky.load(self) -> Int { @stars.all.size + @rockets.sum(rocket => rocket.lit.load()) }

fn Sky.launch_waiting(edit self, edit news: News) {
  claim identical(old @waiting, launched(old self, self) + @waiting)
  claim if old @rockets.is_empty() and old @stars.all.is_empty() {
    @waiting.size < old @waiting.size or @waiting.is_empty()
  }

  claim news.launches.map(launch => launch.run)
    == (old news.launches).map(launch => launch.run)
      + launched(old self, self).map(order => order.run)
  claim identical(fuses(@rockets), fuses(old @rockets) + rising(launched(old self, self), @now))
  claim states(@stars.all) == states(old @stars.all) + comets(launched(old self, self), @now)

  while not @waiting.is_empty() and @load() < crowd {
    order = @waiting.remove(0)
    body = motion.lift(order.aim)
    lit = Lit(order.shell, @now + motion.rise_ticks, order.run)
    @rockets.push(Rocket { body, lit, power: motion.power_at(order.aim) })
    @stars.add(Star { body, pellet: Pellet(rising_comet), catches_at: @now, run: order.run })
    news.launches.push(Launch { at: body.at, run: order.run })
  }
}

fn Sky.open_due(edit self, edit news: News) {
  claim news.bursts.size
    == old news.bursts.size + fuses(old @rockets).count(lit => lit.opens_at <= @now)
  claim identical(fuses(@rockets), fuses(old @rockets).flat_map(lit => shells_after(lit, @now)))
  claim every rocket in @rockets { rocket.lit.opens_at > @now }
  claim states(@stars.all)
    == states(old @stars.all) + fuses(old @rockets).flat_map(lit => stars_from(lit, @now))

  flying = replace(edit @rockets, [])
  for i, rocket in take flying {
    invariant @stars.mass + mass_flying(@rockets)
      == old @stars.mass + mass_flying((old @rockets)[..i])

    if rocket.burst(@now, edit @stars, edit @rockets) {
      news.bursts.push(Burst { at: rocket.body.at, power: rocket.power, born: @now })
    } else {
      @rockets.push(rocket)
    }
  }
}

// Scatters all that the shell holds, or returns false if it isn't due.
fn Rocket.burst(self, now: Int, edit loose: Stars, edit rockets: List<Rocket>) -> Bool {
  claim result == (@lit.opens_at <= now)
  claim loose.shed == old loose.shed
  claim loose.mass + mass_flying(rockets)
    == old loose.mass
      + mass_flying(old rockets)
      + if result { mass_inside(@lit.state().shell) } else { 0 }
  claim states(loose.all) == states(old loose.all) + stars_from(@lit.state(), now)
  claim if result {
    identical(fuses(rockets), fuses(old rockets) + shells_after(@lit.state(), now))
  } else {
    identical(rockets, old rockets)
  }

  claim if every rocket in old rockets { rocket.lit.opens_at > now } {
    every rocket in rockets { rocket.lit.opens_at > now }
  }

  contents = @lit.open(now) else return false
  spec lit = @lit.state()
  for i, thing in contents {
    invariant loose.mass + mass_flying(rockets)
      == old loose.mass
        + mass_flying(old rockets)
        + lit.shell.pieces[..i].sum(piece => mass_of(piece))
    invariant states(loose.all)
      == states(old loose.all) + lit.shell.pieces[..i].flat_map(piece => as_star(lit, piece, now))
    invariant identical(
      fuses(rockets),
      fuses(old rockets) + lit.shell.pieces[..i].flat_map(piece => as_shell(lit, piece, now)),
    )

    match thing {
      :pellet(at, pellet, catches_at) => {
        body = @body.throw(at, pellet.recipe.weight.mass, @power)
        loose.add(Star { body, pellet, catches_at, run: @lit.run })
      }
      :shell(at, inner) => {
        body = @body.throw(at, nested_mass, @power)
        rockets.push(Rocket { body, lit: inner, power: @power * nested_power })
      }
    }
  }

  true
}

// The rest is for proofs: what a tick does to the shells, leaving out where they are.

pub spec fn mass_with_comet(packed: Shell) -> Int { mass_inside(packed) + rising_comet.weight.mass }

pub spec fn Sky.orders(self) -> [Order] { @waiting }

spec fn mass_waiting(orders: [Order]) -> Int { orders.sum(order => mass_with_comet(order.shell)) }

spec fn mass_flying(rockets: [Rocket]) -> Int {
  rockets.sum(rocket => mass_inside(rocket.lit.state().shell))
}

spec fn fuses(rockets: [Rocket]) -> [LitState] { rockets.map(rocket => rocket.lit.state()) }

// The shells that left their mortars during a tick.
spec fn launched(before: Sky, after: Sky) -> [Order] {
  before.waiting[..max(before.waiting.size - after.waiting.size, 0)]
}

// The shells that could burst in that tick.
spec fn in_flight(before: Sky, after: Sky) -> [LitState] {
  fuses(before.rockets) + rising(launched(before, after), before.now)
}

// The stars that could burn in it.
spec fn let_loose(before: Sky, after: Sky) -> [StarState] {
  states(before.stars.all)
    + comets(launched(before, after), before.now)
    + in_flight(before, after).flat_map(lit => stars_from(lit, after.now))
}

spec fn rising(orders: [Order], now: Int) -> [LitState] {
  orders.map(order => LitState {
    shell: order.shell,
    opens_at: now + motion.rise_ticks,
    outermost_at: now + motion.rise_ticks,
    run: order.run,
  })
}

spec fn comets(orders: [Order], now: Int) -> [StarState] {
  orders.map(order => StarState { recipe: rising_comet, shed: 0, catches_at: now, run: order.run })
}

spec fn shells_after(lit: LitState, now: Int) -> [LitState] {
  if now < lit.opens_at { return [lit] }
  lit.shell.pieces.flat_map(piece => as_shell(lit, piece, now))
}

spec fn stars_from(lit: LitState, now: Int) -> [StarState] {
  if now < lit.opens_at { return [] }
  lit.shell.pieces.flat_map(piece => as_star(lit, piece, now))
}

spec fn as_shell(holder: LitState, piece: Piece, now: Int) -> [LitState] {
  :shell(inner, length) = piece.filling else return []
  [
    LitState {
      shell: inner,
      opens_at: holder.due_tick(piece, length, now),
      outermost_at: holder.outermost_at,
      run: holder.run,
    },
  ]
}

spec fn as_star(holder: LitState, piece: Piece, now: Int) -> [StarState] {
  :pellet(made_of) = piece.filling else return []
  [
    StarState {
      recipe: made_of,
      shed: 0,
      catches_at: holder.flame_tick(piece, now),
      run: holder.run,
    },
  ]
}
