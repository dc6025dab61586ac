// The page. It moves the night on 60 times a second, and draws it on each frame.
import browser
import gpu
import shading { vec2 }
import widgets/toasts
import widgets/tooltips
import ./draw/cutaway
import ./draw/lens { Lens }
import ./draw/scene { Scene }
import ./flight/stage
import ./page/bench { Bench }
import ./page/hand
import ./page/night
import ./page/rack { Rack }

// A hidden tab gets no frames, so there's a limit to how much one frame catches up.
const most_ticks_in_a_frame = 15.5

var has_gpu: Bool? = none
var sky_canvas: HTMLCanvasElement? = none

// A browser may take its GPU away, as after a long sleep, and then have none for a while.
task find_gpu {
  loop {
    @has_gpu = await gpu.start()
    if @has_gpu == true {
      await gpu.lost()
      @has_gpu = none
    }

    await sleep(2s)
  }
}

task play {
  run while @has_gpu == true and @sky_canvas is some(canvas)

  var picture = Scene()
  var last_frame = await Window.next_frame(), ticks_owed = 0.25
  loop {
    now = await Window.next_frame()
    ticks_owed =
      min(ticks_owed + (now - last_frame) / 1000.0 / stage.tick_seconds, most_ticks_in_a_frame)
    last_frame = now
    ticks = ticks_owed.to_int_clamped(0, 60)
    ticks_owed -= F64(ticks)

    news = night.advance(ticks)
    picture.take_in(news, night.air)
    picture.draw(canvas, night.air)
    if bench.canvas is some(surface) {
      cutaway.draw(surface, hand.packing, hand.sketch, night.air.seconds())
    }
  }
}

fn fire_at(event: PointerEvent) {
  view = Lens(event.width.to_int_clamped(1, 16384), event.height.to_int_clamped(1, 16384))
  night.fire(view.camera.top_left + vec2(F32(event.x), F32(event.y)) * view.pixel)
}

view Page() {
  <main class="dark">
    <Bench/>
    <div class="sky">
      <canvas
        id="sky"
        role="img"
        aria-label="Fireworks over a lake. Tap the sky to fire a shell there."
        on.mount={@sky_canvas = element}
        on.pointerdown={fire_at(event)}
      ></canvas>
      if @has_gpu == false {
        <p class="alert">"This page needs a browser that has WebGPU."</p>
      }
    </div>
    <section class="desk" aria-label="The show"><Rack/></section>
    <toasts.ToastList/>
    <tooltips.Tooltips/>
  </main>
}
