import test_tabs { BrowserTab, open_tab, role }
import ../packing/designs
import ../packing/opening_night
import ../rules/recipe { Recipe }
import ../rules/shell { Piece }
import ../rules/show { Design }
import ../rules/spot { Divider, Spot }
import ../testing/reading { contents, saved_shell, saved_show, selected }
import ../testing/slots
import ../testing/steps { click_each, enter_nested, save_elsewhere, violet }

with test_tabs

fn copy_onto(tab: BrowserTab, name: Str) {
  tab.click("Copy to…")
  tab.click(role(:menuitem, name))
}

test "a copy of the butterfly is made green, and the butterfly stays as it was" {
  set_time_limit(20m)
  tab = open_tab("/")
  click_each(tab, ["Butterfly", "Select", "Select all"])
  copy_onto(tab, "Your own")
  expect tab.value("Name of the shell") == "Butterfly copy" and selected(tab) == "0 selected"
  click_each(tab, ["Select all", "Outer green"])
  tab.reload()
  tab.click("Butterfly copy")
  expect contents(tab) == "80 pieces · mass 11,520"

  green = designs.butterfly().pieces.map(piece => {
    made_of = piece.recipe() else panic("it has only pellets")
    Piece { ..piece, filling: :pellet(Recipe { ..made_of, outer: :green }) }
  })

  expect saved_shell(tab, slots.your_own).pieces == green
  expect saved_show(tab).rack[..slots.your_own] == opening_night.new_show().rack[..slots.your_own]
}

test "copying over the heart asks first, takes over its cues, and is one step to undo" {
  set_time_limit(20m)
  tab = open_tab("/")
  tab.click("Butterfly")
  copy_onto(tab, "Heart")
  expect tab.is_visible("Replace Heart?")
  tab.click("Cancel")
  expect tab.value("Name of the shell") == "Butterfly" and tab.is_disabled("Undo")

  copy_onto(tab, "Heart")
  tab.click("Replace it")
  expect saved_show(tab).rack[slots.heart]
    == Design { name: "Butterfly copy", shell: designs.butterfly() }
  for time in ["0.0", "22.4", "23.4", "24.4"] {
    expect tab.is_visible("Butterfly copy at {time} s")
  }

  tab.click("Undo")
  expect saved_show(tab) == opening_night.new_show() and tab.is_disabled("Undo")
  expect tab.value("Name of the shell") == "Heart"
}

test "it asks about a shell that has only a divider, or that was filled unheard" {
  set_time_limit(20m)
  var theirs = opening_night.new_show()
  theirs.rack[slots.your_own].shell.divide(Divider { from: Spot(0, 0), to: Spot(0, 100) })
  tab = open_tab("/")
  save_elsewhere(tab, theirs, is_heard: each(true, false))
  tab.press_in("Copy to…", "enter")
  expect tab.count(role(:menuitem)) == 11 and not tab.is_visible(role(:menuitem, "Heart"))
  for key in ["end", "enter"] { tab.press(key) }
  expect tab.is_visible("Replace Your own?") and saved_show(tab) == theirs
}

test "a copy keeps its together fuses" {
  set_time_limit(20m)
  tab = open_tab("/")
  click_each(tab, ["Bouquet", "Select", "Select all", "together"])
  copy_onto(tab, "Your own")
  tab.click("Select all")
  expect tab.value("Name of the shell") == "Bouquet copy"
  expect tab.attribute("together", "aria-pressed") == "true"
}

test "a nested shell is copied by itself, under the outermost one's name" {
  set_time_limit(20m)
  tab = open_tab("/")
  tab.click("Bouquet")
  enter_nested(tab, violet)
  click_each(tab, ["Select all", "heavy"])
  copy_onto(tab, "Your own")
  expect tab.value("Name of the shell") == "Bouquet copy"
    and contents(tab) == "24 pieces · mass 5,760"
  click_each(tab, ["Empty", "Bouquet"])
  expect contents(tab) == "249 pieces · mass 27,648"
}

test "nothing is copied if the nested shell goes while the page is asking" {
  set_time_limit(20m)
  tab = open_tab("/")
  tab.click("Bouquet")
  enter_nested(tab, violet)
  copy_onto(tab, "Heart")
  var theirs = opening_night.new_show()
  theirs.rack[slots.bouquet].shell.scoop(Spot(violet.0, violet.1), 10)
  save_elsewhere(tab, theirs, is_heard: each(true, false))
  tab.click("Replace it")
  expect saved_show(tab) == theirs and tab.is_visible("That shell has gone, so nothing was copied.")
}
