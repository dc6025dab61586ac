// Saving the show, also beside another tab.
import test_tabs { open_tab }
import ../packing/designs
import ../rules/shell { Piece }
import ../rules/spot { Divider, Spot }
import ../testing/pages { open_page, open_with }
import ../testing/reading { contents }
import ../testing/slots
import ../testing/steps { click_each, save_elsewhere }

with test_tabs

test "the show is still there after a reload" {
  tab = open_tab("/")
  tab.click("Empty")
  tab.reload()
  expect contents(tab) == "0 pieces · mass 0"
  tab.click("Bouquet")
  expect contents(tab) == "249 pieces · mass 24,192"
}

test "two tabs keep each other's changes, and neither can undo the other's" {
  (first, second) = (open_tab("/"), open_tab("/"))
  first.click("Empty")
  second.click("Peony")
  second.click("Empty")
  expect first.is_disabled("Undo")
  for name in ["Heart", "Peony"] {
    first.click(name)
    expect contents(first) == "0 pieces · mass 0"
  }
}

test "a shell that's at the limits of depth and dividers is still there after a reload" {
  var deep = Shell()
  deep.pack(Piece { at: Spot(0, 0), filling: :shell(designs.bouquet(), :long) })
  for x in 0..36 {
    deep.divide(Divider { from: Spot(x, 0), to: Spot(600, 800) })
  }

  expect (deep.depth(), deep.dividers.size) == (3, 36)

  tab = open_with(deep)
  tab.click("Clear")
  tab.reload()
  expect contents(tab) == "250 pieces · mass 24,192"
}

test "a tab that missed another's save doesn't erase it" {
  set_time_limit(20m)
  tab = open_tab("/")
  click_each(tab, ["Clear", "Shuffle", "Undo"])
  var theirs = opening_night.new_show()
  theirs.rack[slots.saturn].name = "Theirs"
  save_elsewhere(tab, theirs, is_heard: false)

  button = each("Empty", "Undo", "Redo")
  tab.click(button)
  tab.reload()
  expect tab.is_visible("Theirs at 6.8 s")
  expect tab.is_visible("0 pieces · mass 0") == (button == "Empty")
}

test "changes that found the storage full are saved with the next one" {
  set_time_limit(20m)
  tab = open_tab("/")
  tab.click("Shuffle")
  tab.set_storage_full(true)
  click_each(tab, ["Empty", "Peony", "Empty"])
  tab.set_storage_full(false)
  tab.click("Clear")
  tab.reload()
  for name in ["Heart", "Peony"] {
    tab.click(name)
    expect contents(tab) == "0 pieces · mass 0"
  }
}

// A field that's removed, or whose page is closed, gets no last event to save in.
test "whatever a text field shows is already saved, after every key" {
  set_time_limit(20m)
  tab = open_page()
  tab.click("Poster")
  for field in ["Title of the poster", "Name of the shell"] {
    tab.type(field, "Zq")
    for key in ["7", "space", "j", "backspace", "k"] {
      tab.press(key)
      shown = "\"{tab.value(field).trim()}\""
      expect (tab.stored(:local, "show") else "").contains(shown)
    }

    expect tab.value(field) == "Zq7 k"
    tab.press("escape")
  }
}
