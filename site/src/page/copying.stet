// Copying the shell on the bench to another slot of the rack.
import widgets/dialog
import widgets/menus
import widgets/toasts
import ../rules/shell { Shell }
import ../rules/show { Slot }
import ./studio
import ./thumbnail { Thumbnail }

action copy_to(slot: Slot) {
  skip if running

  // Another tab may send the bench back out while the page is asking.
  source = studio.place
  replaced = studio.newest().rack[slot]
  if replaced.shell != Shell() {
    agrees = await dialog.confirm(
      "Replace {replaced.name}?",
      detail: "The copy will take its place in the rack and on the timeline.",
      accept: "Replace it",
      is_destructive: true,
    )

    if not agrees { return }
  }

  var is_copied = false
  studio.change(it => is_copied = source.copy_to(edit it, slot))
  if is_copied {
    studio.take_from_rack(slot)
  } else {
    toasts.show("That shell has gone, so nothing was copied.")
  }
}

pub view CopyMenu() {
  <menus.Menu popup_label="Slot to copy to">
    view label() { "Copy to…" }
    for slot, design in studio.work.rack key slot {
      if slot == studio.slot { continue }
      <menus.MenuItem on.click={copy_to(slot)}>
        <span class="option"><Thumbnail packing={design.shell}/>{design.name}</span>
      </menus.MenuItem>
    }
  </menus.Menu>
}
