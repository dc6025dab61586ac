import json
import test_tabs { BrowserTab, css, open_tab, role, wait }
import ../packing/designs
import ../rules/recipe { Recipe }
import ../rules/shell { Piece }
import ../rules/spot { Divider, Spot }
import ../testing/looking { bench_color, is_blue, level, look }
import ../testing/pages { open_page, open_stored, open_with }
import ../testing/reading { contents, ledger, saved_shell, saved_show, selected, times_said }
import ../testing/slots
import ../testing/steps {
  click_each, drag_on_bench, enter_nested, point_on_bench, save_elsewhere, tap_on_bench,
  tools_but_select, violet,
}

with test_tabs

test "the show is still there after a reload" {
  tab = open_tab("/")
  tab.click("Empty")
  tab.reload()
  expect contents(tab) == "0 pieces · mass 0"
  tab.click("Bouquet")
  expect contents(tab) == "249 pieces · mass 24,192"
}

test "two tabs keep each other's changes, and neither can undo the other's" {
  (first, second) = (open_tab("/"), open_tab("/"))
  first.click("Empty")
  second.click("Peony")
  second.click("Empty")
  expect first.is_disabled("Undo")
  for name in ["Heart", "Peony"] {
    first.click(name)
    expect contents(first) == "0 pieces · mass 0"
  }
}

test "a saved shell with a pellet outside its casing isn't read" {
  var packed = Shell()
  packed.pack(Piece { at: Spot(900, 0), filling: :pellet(Recipe(:red, :red, :red)) })
  text = json.encode_deep(packed)
  expect json.try_decode<Shell>(text) == packed
  expect json.try_decode<Shell>(text.replace("900", "990")) is none
}

// A show of one cue, with each shell the same.
fn open_saved(packing: Str, aim: Str) -> BrowserTab {
  rack = List.filled(12, `{"name":"Mine","shell":` + packing + "}").join(",")
  open_stored(`{"rack":[` + rack + `],"cues":[{"tick":60,"slot":0,"aim":` + aim + "}]}")
}

const bare = `{"pieces":[],"dividers":[],"load":0}`

test "a show that was saved before aims had bounds is kept, with its aims in reach" {
  (before, after) = each((`"x":40,"y":30`, `"x":40,"y":30`), (`"x":0,"y":255`, `"x":4,"y":66`))
  tab = open_saved(bare, "\{{before}}")
  expect tab.value("Name of the shell") == "Mine"
  tab.click("Surprise me")
  expect (tab.stored(:local, "show") else "").contains(`"aim":{"stet_version":2,` + after + "}")
  tab.reload()
  expect tab.is_visible("Surprise at 1.0 s")
}

test "a saved show that breaks a rule is set aside, and the first show opens" {
  dot = `"dividers":[{"from":{"x":1000,"y":1000},"to":{"x":1000,"y":1000}}]`
  tab = if each(true, false) {
    open_saved(bare.replace(`"dividers":[]`, dot), `{"x":80,"y":30}`)
  } else {
    open_saved(bare, `{"stet_version":2,"x":80,"y":90}`)
  }

  broken = tab.stored(:local, "show")
  expect tab.value("Name of the shell") == "Heart"
  tab.click("Empty")
  expect broken is not none and tab.stored(:local, "show.unread") == broken
}

test "a shell that's at the limits of depth and dividers is still there after a reload" {
  var deep = Shell()
  deep.pack(Piece { at: Spot(0, 0), filling: :shell(designs.bouquet(), :long) })
  for x in 0..36 {
    deep.divide(Divider { from: Spot(x, 0), to: Spot(600, 800) })
  }

  expect (deep.depth(), deep.dividers.size) == (3, 36)

  tab = open_with(deep)
  tab.click("Clear")
  tab.reload()
  expect contents(tab) == "250 pieces · mass 24,192"
}

test "a tab that missed another's save doesn't erase it" {
  set_time_limit(20m)
  tab = open_tab("/")
  click_each(tab, ["Clear", "Shuffle", "Undo"])
  var theirs = opening_night.new_show()
  theirs.rack[slots.saturn].name = "Theirs"
  save_elsewhere(tab, theirs, is_heard: false)

  button = each("Empty", "Undo", "Redo")
  tab.click(button)
  tab.reload()
  expect tab.is_visible("Theirs at 6.8 s")
  expect tab.is_visible("0 pieces · mass 0") == (button == "Empty")
}

test "changes that found the storage full are saved with the next one" {
  set_time_limit(20m)
  tab = open_tab("/")
  tab.click("Shuffle")
  tab.set_storage_full(true)
  click_each(tab, ["Empty", "Peony", "Empty"])
  tab.set_storage_full(false)
  tab.click("Clear")
  tab.reload()
  for name in ["Heart", "Peony"] {
    tab.click(name)
    expect contents(tab) == "0 pieces · mass 0"
  }
}

// A field that's removed, or whose page is closed, gets no last event to save in.
test "whatever a text field shows is already saved, after every key" {
  set_time_limit(20m)
  tab = open_page()
  tab.click("Poster")
  for field in ["Title of the poster", "Name of the shell"] {
    tab.type(field, "Zq")
    for key in ["7", "space", "j", "backspace", "k"] {
      tab.press(key)
      shown = "\"{tab.value(field).trim()}\""
      expect (tab.stored(:local, "show") else "").contains(shown)
    }

    expect tab.value(field) == "Zq7 k"
    tab.press("escape")
  }
}

test "the page says when it can't read the saved show" {
  set_time_limit(20m)
  tab = open_saved(bare, `{"x":80,"y":30}`)
  expect not tab.has_text(css("main"), "couldn't be read")
  tab.store(:local, "show", `{"rack":[]}`)
  expect tab.has_text(css("main"), "couldn't be read")
  tab.reload()
  expect tab.has_text(css("main"), "couldn't be read")
  tab.click("Empty")
  expect not tab.has_text(css("main"), "couldn't be read")
}

test "a show that was saved without a wind opens with all that it had, and a wind of 1" {
  tab = open_saved(bare, `{"stet_version":2,"x":80,"y":30}`)
  expect tab.is_visible("Mine at 1.0 s") and tab.value("Wind") == "1"
  expect not tab.has_text(css("main"), "couldn't be read")

  tab.type("Wind", "8")
  text = tab.stored(:local, "show") else panic("it should be saved")
  tab.store(:local, "show", text.replace(`"wind":8`, `"wind":9`))
  tab.reload()
  expect tab.has_text(css("main"), "couldn't be read") and tab.value("Wind") == "1"
}

// The page wrote this text when there were only three fuses.
test "a shell that was saved before there was a together fuse opens as it was" {
  pellet = `{"outer":"red","middle":"red","core":"red","weight":"medium","tail":"clean"}`
  small =
    `{"pieces":[{"at":{"x":0,"y":0},"filling":{"pellet":` + pellet + `}}],"dividers":[],"load":1}`
  middle = `{"pieces":[{"at":{"x":0,"y":0},"filling":{"shell":[`
    + small
    + `,"long"]}}],"dividers":[],"load":2}`
  upper = `{"at":{"x":0,"y":-500},"filling":{"shell":[` + middle + `,"short"]}}`
  lower = `{"at":{"x":0,"y":500},"filling":{"shell":[` + bare + `,"medium"]}}`
  text = `{"pieces":[` + upper + "," + lower + `],"dividers":[],"load":4}`
  tab = open_saved(text, `{"x":80,"y":30}`)
  expect contents(tab) == "4 pieces · mass 144"
  expect json.encode_deep(saved_shell(tab, slots.heart)) == text
}

fn pack_nested(tab: BrowserTab, name: Str, at: (Int, Int)) {
  click_each(tab, ["Smaller shell", "single", "Shell to pack inside"])
  tab.click(role(:option, name))
  tap_on_bench(tab, at.0, at.1)
}

fn trail(tab: BrowserTab) -> List<Text> { tab.texts(css(".trail > button, .trail > span")) }

test "an open shell has its own count and mass, and only it changes, but the outermost is fired" {
  set_time_limit(20m)
  tab = open_page()
  click_each(tab, ["Bouquet", "Select", "Fire"])
  for at in [(0, -420), (0, -420), (0, -790), violet] {
    expect tab.is_disabled("Open") == (at != violet)
    tap_on_bench(tab, at.0, at.1)
  }

  expect tab.is_disabled("Open")
  tap_on_bench(tab, 0, -790)
  tab.click("Open")
  expect contents(tab) == "24 pieces · mass 2,304" and trail(tab) == ["Bouquet", "2 deep"]
  expect selected(tab) == "0 selected"
    and tab.is_disabled("Surprise me")
    and tab.is_disabled("Undo")
  look(tab)
  expect is_blue(bench_color(tab, 20, -940)) and level(bench_color(tab, 0, -420)) < 90

  click_each(tab, ["Select all", "heavy", "Fire"])
  expect contents(tab) == "24 pieces · mass 5,760"
  wait(12s)

  // The first bouquet sheds 24,288, and the second 27,744.
  expect ledger(tab) == "Mass 52,032 = 52,032 sparks + 0 left"
  tab.click("Back out to Bouquet")
  expect contents(tab) == "249 pieces · mass 27,648" and selected(tab) == "0 selected"
  enter_nested(tab, (-508, -605))
  expect contents(tab) == "24 pieces · mass 2,304"
}

test "a smaller shell is packed on together, and keeps the fuses that are inside it" {
  set_time_limit(20m)
  tab = open_tab("/")
  click_each(tab, ["Bouquet", "Select", "Select all", "together", "Your own", "Smaller shell"])
  for (fuse, name, at) in [
    ("short", "Bouquet", (0, -500)), ("medium", "Bouquet", (0, 500)),
    ("together", "Heart", (500, 0)),
  ] {
    tab.click(fuse)
    pack_nested(tab, name, at)
  }

  expect contents(tab) == "599 pieces · mass 62,496"
  rack = saved_show(tab).rack
  expect rack[slots.bouquet].shell.pieces.count(piece => piece.fuse() == :together) == 9
  expect rack[slots.your_own].shell.pieces.map(piece => piece.filling) == [
    :shell(rack[slots.bouquet].shell, :short),
    :shell(rack[slots.bouquet].shell, :medium),
    :shell(rack[slots.heart].shell, :together),
  ]
}

test "the limits count from the outermost shell" {
  set_time_limit(20m)
  too_full = "A shell holds at most 1,200 pieces."
  tab = open_tab("/")
  tab.click("Your own")
  for at in [(0, -600), (600, 0), (0, 600), (-600, 0)] { pack_nested(tab, "Bouquet", at) }
  expect saved_shell(tab, slots.your_own).load == 1000
  enter_nested(tab, (0, -600))
  pack_nested(tab, "Willow", (0, 0))
  tab.click("Back out to Your own")
  expect contents(tab).starts_with("1,111 pieces")

  enter_nested(tab, (600, 0))
  pack_nested(tab, "Willow", (0, 0))
  expect times_said(tab, too_full) == 1 and contents(tab) == "249 pieces · mass 24,192"
  enter_nested(tab, violet)
  pack_nested(tab, "Smile", (0, 0))
  expect tab.is_visible("Shells only nest 3 deep.")
    and trail(tab) == ["Your own", "2 deep", "3 deep"]

  wait(10s)
  click_each(tab, ["Lay pellets", "light"])
  point_on_bench(tab, -440, -440)
  tab.pointer_down()
  for y in -440..=440 by 80 {
    for x in [-440, 440] { point_on_bench(tab, x, y) }
  }

  expect contents(tab).starts_with("113 pieces") and times_said(tab, too_full) == 0
  tab.pointer_up()
  expect contents(tab).starts_with("113 pieces") and times_said(tab, too_full) == 1
  tab.click("Back out to 2 deep")
  expect contents(tab).starts_with("338 pieces") and trail(tab) == ["Your own", "2 deep"]
  tab.click("Your own")
  expect contents(tab).starts_with("1,200 pieces") and trail(tab).is_empty()
  tab.click("Bouquet")
  expect contents(tab) == "249 pieces · mass 24,192"
}

test "a shell stays open until Undo or another tab leaves none in its place" {
  set_time_limit(20m)
  (tab, other) = (open_tab("/"), open_tab("/"))
  tab.click("Your own")
  pack_nested(tab, "Heart", (0, -500))
  pack_nested(tab, "Star", (0, 500))
  enter_nested(tab, (0, 500))
  tab.click("Empty")
  expect contents(tab) == "0 pieces · mass 0" and saved_shell(tab, slots.your_own).load == 100
  tab.click("Undo")
  expect contents(tab) == "90 pieces · mass 12,960"
  tab.click("Undo")
  expect contents(tab) == "99 pieces · mass 14,112" and trail(tab).is_empty()
  tab.click("Redo")
  expect contents(tab) == "190 pieces · mass 27,072"

  enter_nested(tab, (0, 500))
  tab.click("Select all")
  click_each(other, ["Your own", "Scoop out"])
  tap_on_bench(other, 0, -500)
  expect contents(tab) == "90 pieces · mass 12,960" and selected(tab) == "90 selected"
  tap_on_bench(other, 0, 500)
  expect contents(tab) == "0 pieces · mass 0" and trail(tab).is_empty()
  other.click("Undo")
  expect contents(tab) == "91 pieces · mass 12,960" and selected(tab) == "0 selected"
}

test "Reset leaves a shell open only if the first show has one in its place" {
  set_time_limit(20m)
  tab = open_tab("/")
  tab.click("Bouquet")
  for at in [violet, (0, 0)] {
    pack_nested(tab, "Smile", (0, 0))
    enter_nested(tab, at)
    click_each(tab, ["Empty", "Reset", "Replace them"])
    expect contents(tab)
      == if at == violet { "24 pieces · mass 2,304" } else { "249 pieces · mass 24,192" }
    tab.click("Bouquet")
  }
}

test "a drag is dropped when its shell goes, even if the shell comes back" {
  set_time_limit(20m)
  tab = open_tab("/")
  tab.click("Your own")
  pack_nested(tab, "Smile", (0, 500))
  packed = saved_show(tab)
  enter_nested(tab, (0, 500))
  tab.click("Lay pellets")
  point_on_bench(tab, 0, 0)
  tab.pointer_down()
  tab.press("ctrl+z")
  expect contents(tab) == "0 pieces · mass 0"
  tab.press("ctrl+shift+z")
  point_on_bench(tab, 0, -300)
  tab.pointer_up()
  expect saved_show(tab) == packed and trail(tab).is_empty()
}

test "what's meant for a nested shell that has gone unheard never lands on the outermost" {
  set_time_limit(20m)
  tab = open_tab("/")
  tab.click("Bouquet")
  enter_nested(tab, violet)
  tab.click("Select all")
  var theirs = opening_night.new_show()
  theirs.rack[slots.bouquet].shell.scoop(Spot(violet.0, violet.1), 10)
  button = each("Empty", "Remove", "Turn", "Lay pellets")
  save_elsewhere(tab, theirs, is_heard: false)
  tab.click(button)
  if button == "Lay pellets" { tap_on_bench(tab, 0, 0) }
  expect saved_show(tab) == theirs and contents(tab) == "224 pieces · mass 21,888"
}

test "every tool does in a nested shell what it does in the rack" {
  set_time_limit(20m)
  tab = open_tab("/")
  tab.click("Your own")
  pack_nested(tab, "Heart", (0, 0))
  before = saved_show(tab)
  for tool in tools_but_select {
    for is_nested in [true, false] {
      if is_nested { enter_nested(tab, (0, 0)) } else { tab.click("Heart") }
      tab.click(tool)
      drag_on_bench(tab, (300, 100), (0, -825))
    }

    after = saved_show(tab)
    expect after != before
    expect after.rack[slots.your_own].shell.pieces.map(it => it.filling)
      == [:shell(after.rack[slots.heart].shell, :medium)]
    click_each(tab, ["Undo", "Undo", "Your own"])
  }
}

test "a recorded shot and a chosen cue leave a nested shell open, and cue the outermost" {
  set_time_limit(20m)
  tab = open_tab("/")
  tab.click("Bouquet")
  enter_nested(tab, violet)
  click_each(tab, ["Select all", "Record", "Fire", "Bouquet at 18.6 s"])
  expect saved_show(tab).cues[25].slot == slots.bouquet and selected(tab) == "24 selected"
  tab.click("Saturn at 6.8 s")
  expect trail(tab).is_empty() and tab.value("Name of the shell") == "Saturn"
}

test "no run of clicks breaks the page, from a selection in a nested shell" {
  set_time_limit(20m)
  tab = open_tab("/")
  tab.click("Bouquet")
  enter_nested(tab, violet)
  tab.click("Select all")
  tab.run_random_steps(80)
  expect not tab.has_text(css("main"), "couldn't be read")
}
