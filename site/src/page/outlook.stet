// The view of the sky, and what's laid over it.
import browser
import shading { vec2 }
import ../draw/lens { Lens }
import ../flight/stage
import ../rules/show { Aim }
import ./night

pub var canvas: HTMLCanvasElement? = none

fn aim_of(event: PointerEvent) -> Aim {
  framing = Lens(event.width.to_int_clamped(1, 16384), event.height.to_int_clamped(1, 16384))
  stage.nearest_aim(framing.camera.top_left + vec2(F32(event.x), F32(event.y)) * framing.pixel)
}

pub view Outlook(lacks_gpu: Bool) {
  <section class="outlook" aria-label="The sky">
    <canvas
      id="sky"
      role="img"
      aria-label="Fireworks over a lake. Tap the sky to fire a shell there."
      on.mount={@canvas = element}
      on.pointerdown={if event.button == 0 { night.fire(aim_of(event)) }}
    ></canvas>
    <div class="captions">
      <p>"Tap the sky to fire the shell on the bench."</p>
      <Ledger/>
    </div>
    if lacks_gpu { <p class="alert">"This page needs a browser that has WebGPU."</p> }
  </section>
}

view Ledger() {
  live mass = night.air.stars.mass
  live shed = night.air.stars.shed
  live left = night.air.stars.all.sum(star => star.pellet.left)

  <p class="ledger">"Mass {@mass.with_commas()} = {@shed.with_commas()} sparks + {@left.with_commas()} left"</p>
}
