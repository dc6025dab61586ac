// The poster: a small print in the corner of the sky, which opens into a large one.
import browser
import widgets/dialog
import widgets/tabs
import widgets/toasts
import ../draw/paper
import ../draw/plate
import ./darkroom
import ./fields { SavedField }
import ./studio

table Edition | title: Str {
  current     | "Exposing now"
  finished    | "Last whole show"
}

pub var is_open = false
var wanted_edition = Edition.finished
var small_print: HTMLCanvasElement? = none
var large_print: HTMLCanvasElement? = none
var is_waiting_for_gpu = false

// The last whole show may be lost with the GPU while it's being looked at.
live edition = if darkroom.finished is none { Edition.current } else { @wanted_edition }
live shown = if @edition == :finished { darkroom.finished } else { darkroom.current }

pub fn open() { (@wanted_edition, @is_open) = (:finished, true) }

fn close() { (@is_open, @large_print) = (false, none) }

pub fn draw() {
  if @small_print is some(canvas) and darkroom.current is some(exposure) {
    exposure.plate.print(canvas)
  }

  if @large_print is some(canvas) and @shown is some(exposure) { exposure.plate.print(canvas) }
}

action save() {
  skip if running

  canvas = @large_print else return
  exposure = @shown else return apologize()
  @is_waiting_for_gpu = true
  pixels = await exposure.plate.print_and_read(canvas)
  @is_waiting_for_gpu = false
  picture = await paper.to_png(pixels, studio.work.title, exposure.caption()) catch _ {
    return apologize()
  }

  Files.download(picture)
}

// A GPU that's lost never answers. A save that already has its pixels can go on without it.
pub fn stop_waiting_for_gpu() {
  if save.running and @is_waiting_for_gpu {
    save.stop()
    apologize()
  }
}

fn apologize() { toasts.show("The picture couldn't be saved.") }

pub view Poster() {
  <button class="plain corner" on.click={open()}>
    <canvas
      id="small-print"
      width="320"
      height="200"
      aria-hidden="true"
      on.mount={@small_print = element}
    ></canvas>
    "Poster"
  </button>
  if @is_open { <Enlargement/> }
}

view Enlargement() {
  <dialog.Dialog class="enlargement" aria-label="The poster" on.close={close()}>
    <div class="bar">
      <tabs.Tabs
        id="editions"
        aria-label="Which exposure"
        items={Edition.all}
        selected={@edition}
        disabled={if darkroom.finished is none { [Int(Edition.finished)] } else { [] }}
        on.select={@wanted_edition = value}
      >
        view label(choice) { {choice.title} }
      </tabs.Tabs>
      <button class="primary end" on.click={save()}>"Save as a picture"</button>
      <button on.click={close()}>"Close"</button>
    </div>
    <tabs.Panel id="editions">
      <figure>
        <canvas
          id="print"
          width={plate.width}
          height={plate.height}
          role="img"
          aria-label="A long exposure of the show"
          on.mount={@large_print = element}
        ></canvas>
        <SavedField
          class="title"
          aria-label="Title of the poster"
          maxlength="40"
          saved={studio.work.title}
          on.save={studio.add_to_step(it => it.title = value)}
        />
        <figcaption>{@shown?.caption() else ""}</figcaption>
      </figure>
    </tabs.Panel>
  </dialog.Dialog>
}
