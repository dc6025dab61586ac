// The show's cues. Time runs to the right, and a cue that's higher up bursts higher in the sky.
import shading { mix, vec2 }
import ../flight/stage
import ../rules/show { Cue, length_ticks }
import ./cue_handle { CueHandle }
import ./cues
import ./night
import ./slider { Slider }
import ./studio

fn percent_along(tick: Int) -> F64 { F64(tick) * 100.0 / F64(length_ticks) }

fn percent_down(cue: Cue) -> F64 {
  F64(Int(cue.aim.y) - show.ceiling) * 100.0 / F64(show.floor - show.ceiling)
}

fn describe(cue: Cue) -> Text {
  "{studio.work.rack[cue.slot].name} at {(F64(cue.tick) * stage.tick_seconds).to_fixed(1)} s"
}

fn tick_under(event: PointerEvent) -> Int {
  (event.x / event.width * F64(length_ticks)).round().to_int_clamped(0, length_ticks)
}

fn height_under(event: PointerEvent) -> F32 {
  mix(F32(show.ceiling), F32(show.floor), F32(event.y / event.height))
}

fn drag(event: PointerEvent) {
  (cue, middle) = cues.follow(event) else return
  cues.drag_to(tick_under(middle), vec2(F32(cue.aim.x), height_under(middle)))
}

pub view Timeline() {
  <div class="timeline" role="group" aria-label="Timeline">
    <Ruler/>
    <div
      id="lane"
      role="presentation"
      on.click={
        if event.target_is_self { cues.add_at_height(tick_under(event), height_under(event)) }
      }
      on.pointermove={drag(event)}
    >
      if studio.work.cues.is_empty() { <p>"Tap here to put the bench's shell in the show."</p> }
      <div class="playhead" style.left="{percent_along(night.leader.tick)}%"></div>
      for index in 0..studio.work.cues.size {
        if cues.shown(index) is some(cue) { <Chip index={index} cue={cue}/> }
      }
    </div>
  </div>
}

view Chip(index: Int, cue: Cue) {
  <CueHandle
    index={index}
    cue={cue}
    ticks={12}
    class="plain cue"
    aria-label={describe(cue)}
    aria-pressed={cues.chosen_index == index}
    style.left="{percent_along(cue.tick)}%"
    style.top="{percent_down(cue)}%"
    on.click={cues.choose(index)}
    on.press={cues.choose(index)}
  />
}

view Ruler() {
  <div class="ruler">
    for tick in 0..length_ticks by 5 * stage.ticks_per_second {
      <span style.left="{percent_along(tick)}%">"{tick / stage.ticks_per_second} s"</span>
    }
    <Slider
      class="time"
      aria-label="Time in the show"
      max={length_ticks / stage.ticks_per_second}
      shown={night.leader.tick / stage.ticks_per_second}
      on.slide={night.seek(value * stage.ticks_per_second)}
    />
  </div>
}
