// Sparks, as the GPU draws them. Each is sent there once, and its age then says where it is.
import gpu
import graphics { RenderPass }
import math { tau }
import shading { Quad, Rgb, Vec2, direction, exp, fract, random, saturate, sin, vec2 }
import ../flight/motion
import ../flight/stage { tick_seconds }
import ../flight/stars { Spark }
import ../rules/recipe { Tail }
import ./ink
import ./lens { Lens, soft_dot }

// `at`, `velocity` and `left` were the pellet's, and `luck` is a random number from 0 to 1.
pub data Ember {
  at: Vec2,
  velocity: Vec2,
  left: F32,
  color: Rgb,
  tail: Tail,
  wind: F32,
  born: u32,
  luck: F32,
}

pub fn from_sparks(sparks: [Spark], wind: F32) -> List<Ember> {
  List.filled_by(sparks.size, k => {
    spark = sparks[k]
    Ember {
      at: spark.at,
      velocity: spark.velocity,
      left: F32(spark.left),
      color: ink.light(spark.pigment),
      tail: spark.tail,
      wind: motion.wind_at(spark.at.y, wind),
      born: u32.wrap(spark.born),
      luck: random(spark.born * 7919 + k),
    }
  })
}

// `life` is the most seconds that a spark lasts. `spray` and `fall` are speeds.
data Habit { life: F32, spray: F32, fall: F32 }

table habit(tail: Tail) -> Habit {
  :clean   => Habit { life: 1.1, spray: 0.35, fall: 0.8 }
  :glitter => Habit { life: 1.9, spray: 2.4, fall: 2.2 }
  :willow  => Habit { life: 3, spray: 0.6, fall: 0.7 }
  :crackle => Habit { life: 1.4, spray: 6.5, fall: 1.4 }
}

const longest_life_ticks = 180

pub fn Ember.life(self) -> F32 { habit(@tail).life * (0.55 + @luck * 0.45) }

fn Ember.age(self, now: u32) -> F32 { F32(now -% @born) * tick_seconds }

// A spark soon loses its own speed, and then drifts with the air and sinks.
pub fn Ember.place(self, age: F32) -> Vec2 {
  start = @at - @velocity * tick_seconds
  spray = direction(fract(@luck * 977) * tau) * (fract(@luck * 59) * habit(@tail).spray)
  coasting = (1 - exp(age * -3)) / 3
  start
    + (@velocity * 0.1 + spray) * coasting
    + vec2(@wind * 0.7, habit(@tail).fall) * (age - coasting)
}

fn Ember.brightness(self, age: F32) -> F32 {
  heat = saturate(1 - age / @life())
  match @tail {
    :clean => heat * heat * 1.1
    :glitter => heat * (0.25 + saturate(sin(age * 22 + @luck * 500)).powi(10) * 3.5)
    :willow => heat * (0.55 + sin(age * 9 + @luck * 500) * 0.25)
    :crackle => heat * 0.25 + exp(-((heat - 0.15) * 16).powi(2)) * fract(@luck * 313).powi(4) * 18
  }
}

// Sparks are kept in batches, and a batch is dropped once all of its sparks have gone out.
data Batch { embers: gpu.Buffer<Ember>, sent_at: Int }

const batch_size = 2000

pub type Embers { batches: List<Batch> = [], newest: List<Ember> = [] }

pub fn Embers.new() -> Embers { Embers {} }

pub fn Embers.add(edit self, fresh: [Ember], now: Int) {
  @newest.retain(ember => u32.wrap(now) -% ember.born < longest_life_ticks)
  @batches.retain(batch => now - batch.sent_at < longest_life_ticks)
  @newest.extend(fresh)
  if @newest.size >= batch_size {
    @batches.push(Batch { embers: gpu.Buffer.of(@newest), sent_at: now })
    @newest.clear()
  }
}

pub fn Embers.draw(self, edit pass: RenderPass, view: Lens, now: Int) {
  for batch in @batches { draw_batch(edit pass, batch.embers, view, u32.wrap(now)) }
  draw_batch(edit pass, gpu.Buffer.of(@newest), view, u32.wrap(now))
}

const radius = 0.24

// A smooth tail's sparks are stretched along the pellet's path, so that they join up in a line.
fn Ember.streak(self, age: F32, view: Lens) -> Quad {
  if @tail is :glitter | :crackle { return Quad.square(@place(age), view.widened(radius)) }
  reach = @velocity * tick_seconds
  Quad.stroke(@place(age) - reach, @place(age) + reach, view.widened(radius))
}

fn draw_batch(edit pass: RenderPass, embers: gpu.Buffer<Ember>, view: Lens, now: u32) {
  pass.draw_quads(
    embers,
    :add,
    ember => {
      age = ember.age(now)
      if age < ember.life() { ember.streak(age, view) } else { Quad.square(ember.at, 0) }
    },
    (pixel, ember) => {
      strength = ember.brightness(ember.age(now)) * view.dimming(radius)
      (ember.color * (strength * soft_dot(pixel.uv))).opaque()
    },
  )
}
