// Everything that's in the air, moved on a tick at a time.
import shading { Vec2 }
import ../rules/fuse { Freed, Lit }
import ../rules/pellet { Pellet }
import ../rules/recipe { Recipe }
import ../rules/shell { Shell }
import ./motion { Body }
import ./stage
import ./stars { Spark, Star, Stars }

// A shell waits in its mortar while this many pellets are up, in shells or out of them.
const crowd = 3000

// A pellet on the outside of each shell marks its way up.
const rising_comet = Recipe(:gold, :gold, :orange, weight: :light, tail: :glitter)

// A nested shell flies as a pellet of this mass would, and bursts with this share of its holder's
// power.
const nested_mass = 110
const nested_power = 0.42

// A shell in flight. The largest bursts have a `power` of 1.
pub data Rocket { body: Body, lit: Lit, power: F32 }

pub data Burst { at: Vec2, power: F32, born: Int }

// What has happened that can be seen or heard.
pub data News { sparks: List<Spark> = [], bursts: List<Burst> = [], launches: List<Vec2> = [] }

data Order { shell: Shell, aim: Vec2 }

// `blown` is how far the wind has carried the air since the start.
pub type Sky {
  pub readonly now: Int = 0,
  pub readonly wind: F32 = 0,
  pub readonly blown: F32 = 0,
  pub readonly rockets: List<Rocket> = [],
  pub readonly stars: Stars = Stars(),
  waiting: List<Order> = [],
}

pub fn Sky.new() -> Sky { Sky {} }

// Loads a mortar, which fires as soon as there's room in the sky.
pub fn Sky.fire(edit self, shell: Shell, aim: Vec2) { @waiting.push(Order { shell, aim }) }

// Whether a shell that was fired now would have to wait.
pub fn Sky.is_backed_up(self) -> Bool { @load() + @waiting.sum(order => order.shell.load) >= crowd }

pub fn Sky.is_empty(self) -> Bool {
  @waiting.is_empty() and @rockets.is_empty() and @stars.all.is_empty()
}

pub fn Sky.seconds(self) -> F32 { F32(@now) * stage.tick_seconds }

// Moves on by one tick, and adds what happens to `news`.
pub fn Sky.step(edit self, breeze: F32, edit news: News) {
  @launch_waiting(edit news)
  @now += 1
  @wind = breeze * motion.gust(@seconds())
  @blown += @wind * stage.tick_seconds
  for edit rocket in @rockets { rocket.body.fly(@wind) }
  @open_due(edit news)
  news.sparks.append(@stars.burn(@now, @wind))
}

fn Sky.load(self) -> Int { @stars.all.size + @rockets.sum(rocket => rocket.lit.load()) }

fn Sky.launch_waiting(edit self, edit news: News) {
  while not @waiting.is_empty() and @load() < crowd {
    order = @waiting.remove(0)
    body = motion.lift(order.aim)
    lit = Lit(order.shell, @now + motion.rise_ticks)
    @rockets.push(Rocket { body, lit, power: motion.power_at(order.aim) })
    @stars.add(Star { body, pellet: Pellet(rising_comet), catches_at: @now })
    news.launches.push(body.at)
  }
}

fn Sky.open_due(edit self, edit news: News) {
  flying = replace(edit @rockets, [])
  for rocket in take flying {
    if rocket.lit.open(@now) is some(contents) {
      news.bursts.push(Burst { at: rocket.body.at, power: rocket.power, born: @now })
      for thing in contents { @scatter(thing, rocket) }
    } else {
      @rockets.push(rocket)
    }
  }
}

fn Sky.scatter(edit self, thing: Freed, holder: Rocket) {
  match thing {
    :pellet(at, pellet, catches_at) => {
      body = holder.body.throw(at, pellet.recipe.weight.mass, holder.power)
      @stars.add(Star { body, pellet, catches_at })
    }
    :shell(at, lit) => {
      body = holder.body.throw(at, nested_mass, holder.power)
      @rockets.push(Rocket { body, lit, power: holder.power * nested_power })
    }
  }
}
