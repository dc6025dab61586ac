// The view of the sky, and what's laid over it.
import browser
import icons { Icon }
import shading { vec2 }
import ../draw/lens { Lens }
import ../flight/motion
import ../flight/stage
import ../rules/show { Aim, Cue }
import ./buttons { IconButton }
import ./cue_handle { CueHandle }
import ./cues
import ./night
import ./poster { Poster }
import ./press { Position, Press, can_scroll }

pub var canvas: HTMLCanvasElement? = none

// Whether the bench and the desk are put away.
pub var fills_window = false

// The fingers and pens that are on the sky, by their pointers' ids. `aim` is where one landed.
data Touch { press: Press, aim: Aim }

var touches = Map<Int, Touch>()

fn aim_of(event: PointerEvent) -> Aim {
  framing = Lens(event.width.to_int_clamped(1, 16384), event.height.to_int_clamped(1, 16384))
  stage.nearest_aim(framing.camera.top_left + vec2(F32(event.x), F32(event.y)) * framing.pixel)
}

fn fire(aim: Aim) {
  cues.choose_none()
  night.fire(aim)
}

// A finger may be about to scroll the page, so it doesn't fire until it lifts.
fn land(event: PointerEvent) {
  if event.button != 0 { return }
  if can_scroll(event) {
    @touches[event.id] = Touch { press: Press(Position(event)), aim: aim_of(event) }
  } else {
    fire(aim_of(event))
  }
}

fn follow(event: PointerEvent) {
  if edit @touches.get(event.id) is some(touch) { touch.press.follow(Position(event)) }
}

fn lift(event: PointerEvent) {
  if @touches.swap_remove(event.id) is some(touch) and not touch.press.has_strayed {
    fire(touch.aim)
  }
}

fn drag(event: PointerEvent) {
  (cue, middle) = cues.follow(event) else return
  cues.drag_to(cue.tick, stage.place_of(aim_of(middle)))
}

live hint = if cues.chosen_cue is not none {
  "Drag the faint shell to aim it."
} else if night.is_recording and night.leader.is_at_end() {
  "The timeline has ended. Recording goes on when the show repeats."
} else if night.is_recording {
  "Recording. Each shell that you fire goes on the timeline."
} else {
  "Tap the sky to fire the shell on the bench."
}

pub view Outlook(lacks_gpu: Bool) {
  <section class="outlook" aria-label="The sky" on.pointermove={drag(event)}>
    <canvas
      id="sky"
      role="img"
      aria-label="Fireworks over a lake. Tap the sky to fire a shell there."
      on.mount={@canvas = element}
      on.pointerdown={land(event)}
      on.pointermove={follow(event)}
      on.pointerup={lift(event)}
      on.pointercancel={_ = @touches.swap_remove(event.id)}
    ></canvas>
    if cues.chosen_index is some(index) and cues.shown(index) is some(cue) {
      <div class="stage"><Marker index={index} cue={cue}/></div>
    }
    <div class="captions">
      <p>{@hint}</p>
      <Ledger/>
    </div>
    <div class="expand">
      <IconButton
        label={if @fills_window { "Back to the bench" } else { "Just watch" }}
        on.click={@fills_window = not @fills_window}
      >
        <Icon name={if @fills_window { icons.minimize } else { icons.maximize }}/>
      </IconButton>
    </div>
    if lacks_gpu {
      <p class="alert">"This page needs a browser that has WebGPU."</p>
    } else {
      <Poster/>
    }
  </section>
}

// Shows where a cue will burst, and about how large it will be.
view Marker(index: Int, cue: Cue) {
  <CueHandle
    index={index}
    cue={cue}
    across={2}
    class="plain marker"
    aria-label="Where the chosen shell bursts"
    style.left="{F64(cue.aim.x) * 100.0 / stage.width}%"
    style.top="{F64(cue.aim.y) * 100.0 / stage.height}%"
    style.width="{motion.power_at(stage.place_of(cue.aim)) * 30}%"
  />
}

view Ledger() {
  live mass = night.sky.stars.mass
  live shed = night.sky.stars.shed
  live left = night.sky.stars.all.sum(star => star.pellet.left)

  <p class="ledger">
    "Mass {@mass.with_commas()} = {@shed.with_commas()} sparks + {@left.with_commas()} left"
  </p>
}
