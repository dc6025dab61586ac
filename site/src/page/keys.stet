// Keyboard shortcuts, and the help sheet that lists them.
import icons { Icon }
import widgets/dialog
import widgets/shortcuts { Command }
import ./buttons { IconButton }
import ./cues
import ./night
import ./studio

type Shortcut = fire | play | remove | undo | redo

live commands = [
  Command { id: Shortcut.fire, label: "Fire the shell on the bench", keys: "f" },
  Command { id: Shortcut.play, label: "Play or pause the show", keys: "p" },
  Command { id: Shortcut.remove, label: "Remove from the timeline", keys: "backspace" },
  Command { id: Shortcut.undo, label: "Undo", keys: "mod+z" },
  Command { id: Shortcut.redo, label: "Redo", keys: "mod+shift+z" },
]

var listener = shortcuts.Listener()

pub fn press(event: KeyEvent) {
  shortcut = @listener.press(event, @commands) else return
  match shortcut {
    :fire => night.fire_overhead()
    :play => night.toggle_playing()
    :remove => cues.remove_chosen()
    :undo => studio.step_back()
    :redo => studio.step_forward()
  }
}

pub view Help() {
  var is_open = false

  <IconButton label="Help" on.click={@is_open = true}><Icon name={icons.info}/></IconButton>
  if @is_open {
    <dialog.Dialog aria-label="How it works" on.close={@is_open = false}>
      <div class="stack">
        // Or the focus would go to Close, and a phone would open the sheet at its end.
        <h2 tabindex="-1" autofocus>"How it works"</h2>
        <p>
          "The farther a pellet is from the charge in the middle, the farther it flies. It burns from its outer layer to its core. A heavy one lasts longer, falls short and droops."
        </p>
        <p>
          "Each divider between the charge and a piece makes it light a third of a second later. Any shell in the rack can be packed inside another."
        </p>
        <p>
          "A short, medium or long fuse starts when the flame reaches it. Shells on the together fuse all open 1.5 seconds after the outermost shell bursts, whatever their depth or the dividers in front of them. One that's still shut inside another by then opens just after that one does."
        </p>
        <p>
          "To rework a shell, take the Select tool. Tap a piece or a divider to add it or take it out, drag a box around several, or tap nothing to start again. Select alike adds the pellets that match a selected one."
        </p>
        <p>
          "Drag something that's selected to move it all, or Turn, Flip or Remove it. A color, weight, spark or fuse that you choose changes just that. If there's no room, nothing changes."
        </p>
        <p>
          "Select one smaller shell and press Open to work inside it. The trail under it leads back out, and Fire still sends up the whole shell. Copy to… puts the shell on the bench in another slot of the rack."
        </p>
        <p>
          "Tap the timeline to add the bench's shell, or turn on Record and tap the sky. Everything that's fired goes on the poster, until the show starts again."
        </p>
        <p>
          "To pack or select with the keyboard, Tab to the open shell. The arrows move the tool, and Space presses it down. Hold Space and use the arrows to drag."
        </p>
        <shortcuts.Sheet commands={@commands}/>
        <button on.click={@is_open = false}>"Close"</button>
      </div>
    </dialog.Dialog>
  }
}
