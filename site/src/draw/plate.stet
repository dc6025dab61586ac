// A photographic plate whose shutter stays open. Every spark marks it once, as it's shed.
import browser
import gpu
import graphics { Frame, RenderPass, Sampler, Texture }
import shading { Quad, black, fract, saturate, sqrt, transparent }
import ../flight/stage { tick_seconds }
import ./embers { Ember }
import ./glow { Glow }
import ./heavens
import ./lake
import ./land
import ./lens { Lens, soft_dot }

pub const width = 1920
pub const height = 1200

pub type Plate { light: Texture, pub readonly sparks: Int = 0 }

pub fn Plate.new() -> Plate {
  sampler = Sampler { repeats: false }
  Plate {
    light: graphics.create_texture_by_drawing(
      width,
      height,
      transparent,
      (edit _) => {},
      sampler: sampler,
    ),
  }
}

pub fn Plate.expose(edit self, fresh: [Ember]) {
  if fresh.is_empty() { return }
  @sparks += fresh.size
  marks = gpu.Buffer.of(fresh)
  @light.redraw(none, (edit pass) => {
    pass.camera = Lens(width, height).camera
    trace_paths(edit pass, marks)
    scatter_specks(edit pass, marks)
  })
}

// Each spark stands for one tick of its pellet's path. Where a pellet is slow the marks pile up, so
// the shape of a burst is brighter than the rays that lead to it.
fn trace_paths(edit pass: RenderPass, sparks: gpu.Buffer<Ember>) {
  pass.draw_quads(
    sparks,
    :add,
    spark => {
      reach = spark.velocity * (tick_seconds * 1.3)
      Quad.stroke(spark.at - reach, spark.at + reach, 0.16)
    },
    (pixel, spark) => {
      strength = saturate(spark.left / 70) * 1.7 / (spark.velocity.length() + 1.5)
      (spark.color * (soft_dot(pixel.uv) * strength)).opaque()
    },
  )
}

// Some of a rough tail's sparks flash brightly enough to leave specks of their own.
fn scatter_specks(edit pass: RenderPass, sparks: gpu.Buffer<Ember>) {
  pass.draw_quads(
    sparks,
    :add,
    spark => {
      shows = spark.tail is :glitter | :crackle and fract(spark.luck * 313) > 0.9
      Quad.square(spark.place(spark.life() * 0.7), if shows { 0.16 } else { 0 })
    },
    (pixel, spark) => (spark.color * (soft_dot(pixel.uv) * 0.8)).opaque(),
  )
}

// A plate that has had little light is printed brighter, and a crowded one darker.
fn Plate.gain(self) -> F32 { sqrt(480_000 / F32(@sparks + 20_000)) }

// All that's needed to draw a plate's picture in one frame.
type Print { view: Lens, above: Texture }

fn Plate.make_print(self, edit frame: Frame) -> Print {
  view = Lens(frame.width, frame.height)
  Print { view, above: @above_the_shore(edit frame, view) }
}

fn Print.draw(self, edit pass: RenderPass) { lake.draw(edit pass, @above, @view, 0, 0) }

pub fn Plate.print(self, canvas: HTMLCanvasElement) {
  var frame = Frame.new(canvas)
  print = @make_print(edit frame)
  frame.render_to_screen(black, (edit pass) => print.draw(edit pass))
}

// Prints the plate, and waits for the print's pixels to come back from the GPU.
pub fn Plate.print_and_read(self, canvas: HTMLCanvasElement) -> List<u32> {
  var frame = Frame.new(canvas)
  print = @make_print(edit frame)
  sheet = graphics.create_texture_by_drawing(
    frame.width,
    frame.height,
    black.opaque(),
    (edit pass) => print.draw(edit pass),
  )
  frame.render_to_screen(black, (edit pass) => pass.fill(pixel => sheet.sample(pixel.uv).rgb()))
  await sheet.read()
}

// The plate's light over the scenery. In so long an exposure the stars turn into arcs.
fn Plate.above_the_shore(self, edit frame: Frame, view: Lens) -> Texture {
  shine = Glow.new(edit frame, @light)
  gain = @gain()
  frame.render_to_texture(frame.width, frame.height, transparent, (edit pass) => {
    pass.camera = view.camera
    pass.fill(pixel => {
      (at, uv) = (pixel.position_2d(), pixel.uv)
      overhead = heavens.dusk(at) + heavens.star_trails(at, view.pixel)
      scenery = land.over(overhead, at, shine.on_ground(uv) * (gain * 0.4), view.pixel)
      scenery + (pixel.sample(@light, uv).rgb() + shine.halo(uv) * 0.2) * gain
    })
  })
}
