// Plays a show's timeline.
import ../rules/show { Show, Tick, length_ticks }
import ./sky { Order, Sky, mass_with_comet }
import ./stage

// `tick` is the next one to be played.
pub data Conductor { tick: Int = 0 }

// Fires the cues of one tick. While the sky is too full, the show waits for it.
pub fn Conductor.step(edit self, played: Show, edit air: Sky) {
  // It either waits and fires nothing, or moves on and fires the mass of just that tick's cues.
  spec waits = old @tick >= length_ticks or old air.is_backed_up()
  spec due = played.cues.filter(cue => cue.tick == old @tick)
  claim if waits {
    @tick == old @tick and identical(air, old air)
  } else {
    @tick == old @tick + 1
      and air.fired == old air.fired + due.sum(cue => mass_with_comet(played.rack[cue.slot].shell))
  }

  // Each of those cues loads its own shell once, at its own aim.
  claim waits
    or identical(
      air.orders(),
      old air.orders() + due.map(cue => Order {
        shell: played.rack[cue.slot].shell,
        aim: stage.place_of(cue.aim),
        run: old air.run,
      }),
    )

  if @tick >= length_ticks or air.is_backed_up() { return }
  for cue in played.cues {
    if cue.tick == @tick {
      air.fire(played.rack[cue.slot].shell, stage.place_of(cue.aim))
    }
  }

  @tick += 1
}

// A show isn't over until its last pellet has burned out.
pub fn Conductor.is_over(self, air: Sky) -> Bool { @tick >= length_ticks and air.is_empty() }
