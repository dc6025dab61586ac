// The firing desk, under the sky: the rack, the show's controls and the timeline.
import icons { Icon }
import widgets/dialog
import ../packing/surprise
import ./buttons { IconButton }
import ./cues
import ./night
import ./rack { Rack }
import ./sound
import ./studio
import ./timeline { Timeline }
import ./wind { WindSlider }

fn shuffle() {
  var dice = studio.new_dice()
  cues.replace_all(surprise.new_cues(edit dice, studio.work))
  night.start_over()
}

fn reset() {
  detail = "Your own shells and timeline will be replaced."
  if await dialog.confirm(
    "Go back to the first show?",
    detail: detail,
    accept: "Replace them",
    is_destructive: true,
  ) {
    cues.choose_none()
    studio.restore()
    night.start_over()
  }
}

pub view Desk() {
  <section class="desk" aria-label="The show">
    <Rack/>
    <div class="controls">
      <IconButton
        label={if night.is_playing { "Pause the show" } else { "Play the show" }}
        on.click={night.toggle_playing()}
      >
        <Icon name={if night.is_playing { icons.pause } else { icons.play }}/>
      </IconButton>
      <IconButton label="Start over" on.click={night.start_over()}>
        <Icon name={icons.skip_back}/>
      </IconButton>
      <button
        class="ghost small record"
        aria-pressed={night.is_recording}
        data-tip="Put each shell that you fire on the timeline"
        on.click={night.toggle_recording()}
      >
        <Icon name={icons.circle_dot}/>"Record"
      </button>
      <IconButton
        label="Remove from the timeline"
        disabled={cues.chosen_cue is none}
        on.click={cues.remove_chosen()}
      >
        <Icon name={icons.trash}/>
      </IconButton>
      <button class="ghost small" on.click={cues.replace_all([])}>"Clear"</button>
      <button
        class="ghost small"
        data-tip="Make up a new timeline from these shells"
        on.click={shuffle()}
      >
        "Shuffle"
      </button>
      <button class="ghost small" on.click={await reset()}>"Reset"</button>
      <label data-tip="Wind">
        <Icon name={icons.wind}/>
        <WindSlider/>
      </label>
      <IconButton
        label={if sound.is_on { "Turn sound off" } else { "Turn sound on" }}
        on.click={sound.toggle()}
      >
        <Icon name={if sound.is_on { icons.volume_2 } else { icons.volume_x }}/>
      </IconButton>
    </div>
    <Timeline/>
  </section>
}
