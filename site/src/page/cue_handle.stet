// A button by which a cue is dragged or nudged, on the timeline or in the sky.
import shading { vec2 }
import ../rules/show { Cue }
import ./cues
import ./studio
import ./thumbnail { Thumbnail }

// Right moves the cue on by `ticks` in time and by `across` on the stage, and Left moves it back.
// Up and Down aim it higher and lower. `on.press` is heard just before the chosen cue is grabbed.
pub view CueHandle(index: Int, cue: Cue, ticks: Int = 0, across: F32 = 0, on.press, ...button) {
  // The empty `on.pointermove` makes the button capture the pointer. The moves then bubble to the
  // lane or the sky, which knows what they mean.
  <button
    on.pointerdown={
      on.press()
      cues.grab(event)
    }
    on.pointermove={}
    on.pointerup={cues.drop(event)}
    on.pointercancel={cues.drop(event)}
    on.keydown.left.prevent={cues.nudge(index, event, -ticks, vec2(-across, 0))}
    on.keydown.right.prevent={cues.nudge(index, event, ticks, vec2(across, 0))}
    on.keydown.up.prevent={cues.nudge(index, event, 0, vec2(0, -2))}
    on.keydown.down.prevent={cues.nudge(index, event, 0, vec2(0, 2))}
    ...
  >
    <Thumbnail packing={studio.work.rack[cue.slot].shell}/>
  </button>
}
