// Plays a show's timeline.
import ../rules/show { Show, Tick, length_ticks }
import ./sky { Sky }
import ./stage

// `tick` is the next one to be played.
pub data Conductor { tick: Int = 0 }

// Fires the cues of one tick. While the sky is too full, the show waits for it.
pub fn Conductor.step(edit self, played: Show, edit air: Sky) {
  if @tick >= length_ticks or air.is_backed_up() { return }
  for cue in played.cues {
    if cue.tick == @tick {
      air.fire(played.rack[cue.slot].shell, stage.place_of(cue.aim))
    }
  }

  @tick += 1
}

// A show isn't over until its last pellet has burned out.
pub fn Conductor.is_over(self, air: Sky) -> Bool { @tick >= length_ticks and air.is_empty() }
