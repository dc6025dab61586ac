// The page. It moves the night on 60 times a second, and draws it on each frame.
import browser
import gpu
import widgets/dialog
import widgets/toasts
import widgets/tooltips
import ./draw/cutaway
import ./draw/embers
import ./draw/scene { Scene }
import ./flight/sky { News }
import ./flight/stage
import ./page/bench { Bench }
import ./page/darkroom
import ./page/desk { Desk }
import ./page/keys
import ./page/night
import ./page/outlook { Outlook }
import ./page/poster
import ./page/preview
import ./page/sound

// A hidden tab gets no frames, so there's a limit to how much one frame catches up.
const most_ticks_in_a_frame = 15.5

var has_gpu: Bool? = none

// A browser may take its GPU away, as after a long sleep, and then have none for a while.
task find_gpu {
  loop {
    @has_gpu = await gpu.start()
    if @has_gpu == true {
      await gpu.lost()
      @has_gpu = none
      darkroom.discard_all()
      poster.stop_waiting_for_gpu()
    }

    await sleep(2s)
  }
}

task play {
  run while @has_gpu == true and outlook.canvas is some(canvas)

  var picture = Scene()
  var last_frame = await Window.next_frame(), ticks_owed = 0.25
  loop {
    now = await Window.next_frame()
    ticks_owed =
      min(ticks_owed + (now - last_frame) / 1000.0 / stage.tick_seconds, most_ticks_in_a_frame)
    last_frame = now
    ticks = ticks_owed.to_int_clamped(0, 60)
    ticks_owed -= F64(ticks)

    show_frame(edit picture, canvas, night.advance(night.head_start() else ticks))
  }
}

fn show_frame(edit picture: Scene, canvas: HTMLCanvasElement, news: News) {
  fresh = embers.from_sparks(news.sparks, night.sky.wind)
  picture.take_in(fresh, news.bursts, night.sky)
  picture.draw(canvas, night.sky)
  darkroom.expose(news, fresh, night.sky.run)
  poster.draw()
  sound.play(news)
  if not outlook.fills_window and bench.canvas is some(surface) {
    cutaway.draw(surface, preview.packing, preview.sketch, night.sky.seconds())
  }
}

view Page() {
  <main class="dark" class.watching={outlook.fills_window} on.keydown={keys.press(event)}>
    if not outlook.fills_window { <Bench/> }
    <Outlook lacks_gpu={@has_gpu == false}/>
    if not outlook.fills_window { <Desk/> }
    <dialog.ConfirmDialog/>
    <toasts.ToastList/>
    <tooltips.Tooltips/>
  </main>
}
