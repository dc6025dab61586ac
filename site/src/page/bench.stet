// The workbench, where the chosen shell lies open.
import browser
import icons { Icon }
import ../draw/cutaway
import ../packing/surprise
import ../rules/show { Design, longest_name }
import ./bench_pointer
import ./buttons { IconButton }
import ./copying { CopyMenu }
import ./crosshair
import ./fields { SavedField }
import ./keys { Help }
import ./night
import ./preview
import ./rework { Trail }
import ./studio
import ./toolbox { Toolbox }

pub var canvas: HTMLCanvasElement? = none

fn pack_a_surprise() {
  var dice = studio.new_dice()
  made_up = Design { name: "Surprise", shell: surprise.new_shell(edit dice) }
  studio.change(it => it.rack[studio.slot] = made_up)
  night.fire_overhead()
}

pub view Bench() {
  <section class="bench" aria-label="Workbench">
    <header>
      <h1>"Pack a Sky Flower"</h1>
      <IconButton
        label="Undo"
        disabled={not studio.history.can_undo()}
        on.click={studio.step_back()}
      >
        <Icon name={icons.undo_2}/>
      </IconButton>
      <IconButton
        label="Redo"
        disabled={not studio.history.can_redo()}
        on.click={studio.step_forward()}
      >
        <Icon name={icons.redo_2}/>
      </IconButton>
      <Help/>
    </header>
    if studio.is_unreadable {
      <div class="alert" role="alert">
        "Your saved show couldn't be read, so this is the first one. If you change it, the browser will set yours aside."
      </div>
    }
    <OpenShell/>
    <Label/>
    <Toolbox/>
    <footer>
      <button class="primary" on.click={night.fire_overhead()}>
        <Icon name={icons.flame}/>"Fire"
      </button>
      <button disabled={studio.place.is_nested()} on.click={pack_a_surprise()}>
        "Surprise me"
      </button>
      <button on.click={studio.empty_shell()}>"Empty"</button>
      <CopyMenu/>
    </footer>
  </section>
}

fn percent_across(coordinate: Int) -> F64 { 50.0 + F64(coordinate) * 50.0 / cutaway.reach }

view OpenShell() {
  <div class="open-shell">
    <canvas
      id="bench"
      role="application"
      tabindex="0"
      aria-label="The open shell"
      aria-describedby="bench-keys"
      on.mount={@canvas = element}
      on.pointerdown={bench_pointer.land(event)}
      on.pointermove={bench_pointer.move(event)}
      on.pointerup={bench_pointer.lift(event)}
      on.pointerleave={bench_pointer.leave(event)}
      on.pointercancel={bench_pointer.leave(event)}
      on.keydown={crosshair.press_key(event)}
      on.keyup={crosshair.release_key(event)}
      on.blur={crosshair.lose_focus()}
    ></canvas>
    <span
      class="crosshair"
      style.left="{percent_across(crosshair.at.x)}%"
      style.top="{percent_across(crosshair.at.y)}%"
    >
      <Icon name={icons.crosshair}/>
    </span>
    <p class="verdict" role="status">
      if preview.fits is some(fits) {
        <span class={if fits { "success" } else { "danger" }}>
          if fits { "It fits here." } else { "It doesn't fit here." }
        </span>
      }
    </p>
    <p id="bench-keys">"Arrows move, finely with Shift. Tap or hold Space."</p>
  </div>
}

view Label() {
  <div class="label">
    if studio.place.is_nested() {
      <Trail/>
    } else {
      <SavedField
        class="name"
        aria-label="Name of the shell"
        maxlength={longest_name}
        key={studio.slot}
        saved={studio.design.name}
        needs_text={true}
        on.save={studio.add_to_step(it => it.rack[studio.slot].name = value)}
      />
    }
    <p class="contents">
      "{preview.packing.load.with_noun("piece", "pieces")} · mass {preview.packing.mass().with_commas()}"
    </p>
  </div>
}
