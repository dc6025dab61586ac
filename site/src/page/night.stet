// The state of the sky, and how far the show has got.
import ../flight/conductor { Conductor }
import ../flight/sky { News, Sky }
import ../flight/stage
import ../rules/show { Aim }
import ./darkroom
import ./poster
import ./refusals
import ./studio
import ./wind

const head_start_ticks = 135

pub var sky = Sky()
pub var leader = Conductor()
pub var is_playing = true
pub var is_recording = false

pub fn toggle_playing() { @is_playing = not @is_playing }

pub fn toggle_recording() { @is_recording = not @is_recording }

pub fn seek(tick: Int) { @leader.seek(tick, studio.work) }

pub fn follow_timeline() { @leader.follow(studio.work) }

pub fn start_over() {
  darkroom.discard_current()
  @leader.start_over(edit @sky)
  @is_playing = true
}

// A tap is ignored while the sky is too full, or shells would go on rising long after the last one.
pub fn fire(aim: Aim) {
  if @sky.is_backed_up() { return }
  @sky.fire(studio.design.shell, stage.place_of(aim))
  if @is_recording and not @leader.is_at_end() { record(aim) }
}

fn record(aim: Aim) {
  studio.change(it => {
    if it.is_full() { return refusals.explain_full_timeline() }
    @leader.record(edit it, studio.slot, aim)
  })
}

pub fn fire_overhead() { fire(Aim { x: 80, y: 30 }) }

// A visit begins some ticks in, so that its first picture has a burst. This is none once the night
// has begun, or if the show doesn't begin with a shell.
pub fn head_start() -> Int? {
  if @sky.now == 0 and studio.work.cues.any(cue => cue.tick == 0) { head_start_ticks } else { none }
}

pub fn advance(ticks: Int) -> News {
  // A new run would replace the picture that someone is about to save.
  if @is_playing and @leader.is_over(@sky) and not poster.is_open { repeat_show() }

  var news = News {}
  for _ in 0..ticks {
    if @is_playing { @leader.step(studio.work, edit @sky) }
    @sky.step(F32(wind.speed), edit news)
  }

  news
}

fn repeat_show() {
  if @leader.is_whole(@sky, darkroom.current?.plate.sparks else 0) { darkroom.keep_current() }
  start_over()
}
