// Plays a show's timeline.
import ../rules/show { Aim, Cue, Show, Slot, Tick, length_ticks }
import ./recording { Recording, without_one_of_each }
import ./sky { Order, Sky, mass_with_comet }
import ./stage

// Plays one run, and keeps its record. `tick` is the next one to be played, and `has_passed_cue` is
// whether a move of the playhead has skipped or repeated any. What's `recorded` isn't fired again,
// unless the playhead is moved back. `fired_before` is the mass that earlier runs had fired.
pub type Conductor {
  pub readonly tick: Int = 0,
  has_passed_cue: Bool = false,
  recorded: Recording = Recording(),
  fired_before: Int = 0,
}

// Conducts the first run, under a new sky.
pub fn Conductor.new() -> Conductor { Conductor {} }

pub fn Conductor.start_over(edit self, edit sky: Sky) {
  sky.begin_run()
  self = Conductor { fired_before: sky.fired }
}

// Moves the playhead.
pub fn Conductor.seek(edit self, tick: Int, played: Show) {
  claim @tick == tick
  claim if tick < old @tick { @recorded.cues.is_empty() } else { @recorded == old @recorded }

  // A move is harmless just if it leaves the same cues to be played.
  claim @has_passed_cue == (old @has_passed_cue or not leave_the_same(old self, self, played))

  if tick < @tick {
    if played.cues.any(cue => cue.tick >= tick and (cue.tick < @tick or @recorded.cues.has(cue))) {
      @has_passed_cue = true
    }

    @recorded = Recording()
  } else if without_one_of_each(played.cues, @recorded.cues).any(cue => @tick <= cue.tick < tick) {
    @has_passed_cue = true
  }

  @tick = tick
}

// Fires the cues of one tick. While the sky is too full, the show waits for it.
pub fn Conductor.step(edit self, played: Show, edit sky: Sky) {
  // It either waits and fires nothing, or moves on and fires the mass of just that tick's cues,
  // but for those that have gone up already.
  spec waits = old @tick >= length_ticks or old sky.is_backed_up()
  spec due =
    without_one_of_each(played.cues, old @recorded.cues).filter(cue => cue.tick == old @tick)
  claim if waits {
    @tick == old @tick and identical(sky, old sky)
  } else {
    @tick == old @tick + 1
      and sky.fired == old sky.fired + due.sum(cue => mass_with_comet(played.rack[cue.slot].shell))
  }

  // It stays in the same run, and forgets no move of the playhead and nothing that was recorded.
  claim sky.run == old sky.run and @has_passed_cue == old @has_passed_cue
  claim @recorded == old @recorded

  // Each of those cues loads its own shell once, at its own aim.
  claim waits
    or identical(
      sky.orders(),
      old sky.orders() + due.map(cue => Order {
        shell: played.rack[cue.slot].shell,
        aim: stage.place_of(cue.aim),
        run: old sky.run,
      }),
    )

  if @is_at_end() or sky.is_backed_up() { return }
  for cue in without_one_of_each(played.cues, @recorded.cues) {
    if cue.tick == @tick {
      sky.fire(played.rack[cue.slot].shell, stage.place_of(cue.aim))
    }
  }

  @tick += 1
}

// Puts a shell that has just been fired by hand on the timeline, at the last tick that was played.
pub fn Conductor.record(edit self, edit played: Show, slot: Slot, aim: Aim) {
  require not played.is_full()
  claim played.cues == old played.cues + [Cue { tick: show.nearest_tick(@tick - 1), slot, aim }]
  claim @tick == old @tick and @has_passed_cue == old @has_passed_cue

  // The run has neither more nor less to fire than it had.
  claim every cue: Cue {
    times_to_come(self, played, cue) == times_to_come(old self, old played, cue)
  }

  made = Cue { tick: show.nearest_tick(@tick - 1), slot, aim }
  played.cues.push(made)
  @recorded.add(made, played.cues)
}

// This has to hear of each change to the timeline.
pub fn Conductor.follow(edit self, played: Show) { @recorded.follow(played.cues) }

pub fn Conductor.is_at_end(self) -> Bool { @tick >= length_ticks }

// A show isn't over until its last pellet has burned out.
pub fn Conductor.is_over(self, sky: Sky) -> Bool { @is_at_end() and sky.is_empty() }

// Whether a run that's over can be kept as the last whole show, given how many sparks its poster
// has. One that passed a cue can't, and nor can one whose poster is blank or lacks some sparks.
pub fn Conductor.is_whole(self, sky: Sky, sparks_exposed: Int) -> Bool {
  mass = sky.fired - @fired_before
  not @has_passed_cue and mass > 0 and sparks_exposed == mass
}

spec fn leave_the_same(a: Conductor, b: Conductor, played: Show) -> Bool {
  every cue in played.cues {
    times_to_come(a, played, cue) == times_to_come(b, played, cue)
  }
}

// How many cues just like this one the run has yet to fire.
spec fn times_to_come(leader: Conductor, played: Show, cue: Cue) -> Int {
  if cue.tick < leader.tick { return 0 }
  max(0, played.cues.count(it => it == cue) - leader.recorded.cues.count(it => it == cue))
}
