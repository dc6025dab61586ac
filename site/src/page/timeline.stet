// The show's cues. Time runs to the right, and a cue that's higher up bursts higher in the sky.
import ../flight/stage
import ../rules/show { Cue, length_ticks }
import ./night
import ./studio
import ./thumbnail { Thumbnail }

fn percent_along(tick: Int) -> F64 { F64(tick) * 100.0 / F64(length_ticks) }

fn percent_down(cue: Cue) -> F64 {
  F64(Int(cue.aim.y) - stage.ceiling) * 100.0 / F64(stage.floor - stage.ceiling)
}

fn describe(cue: Cue) -> Text {
  "{studio.work.rack[cue.slot].name} at {(F64(cue.tick) * stage.tick_seconds).to_fixed(1)} s"
}

pub view Timeline() {
  <div class="timeline">
    <Ruler/>
    <div id="lane" role="group" aria-label="Timeline">
      <div class="playhead" style.left="{percent_along(night.leader.tick)}%"></div>
      for index, cue in studio.work.cues key index {
        <button
          class="plain cue"
          aria-label={describe(cue)}
          style.left="{percent_along(cue.tick)}%"
          style.top="{percent_down(cue)}%"
          on.click={studio.pick(cue.slot)}
        >
          <Thumbnail packing={studio.work.rack[cue.slot].shell}/>
        </button>
      }
    </div>
  </div>
}

view Ruler() {
  <div class="ruler">
    for tick in 0..length_ticks by 5 * stage.ticks_per_second {
      <span style.left="{percent_along(tick)}%">"{tick / stage.ticks_per_second} s"</span>
    }
    <input
      type="range"
      aria-label="Time in the show"
      max={length_ticks / stage.ticks_per_second}
      value={night.leader.tick / stage.ticks_per_second}
      on.input={night.seek(value * stage.ticks_per_second)}
    />
  </div>
}
