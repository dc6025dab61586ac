// Packing smaller shells, and working inside them.
import test_tabs { BrowserTab, css, open_tab, role, wait }
import ../packing/opening_night
import ../rules/spot { Spot }
import ../testing/looking { bench_color, is_blue, level, look }
import ../testing/pages { open_page }
import ../testing/reading { contents, ledger, saved_shell, saved_show, selected, times_said }
import ../testing/slots
import ../testing/steps {
  click_each, drag_on_bench, enter_nested, point_on_bench, save_elsewhere, tap_on_bench,
  tools_but_select, violet,
}

with test_tabs

fn pack_nested(tab: BrowserTab, name: Str, at: (Int, Int)) {
  click_each(tab, ["Smaller shell", "single", "Shell to pack inside"])
  tab.click(role(:option, name))
  tap_on_bench(tab, at.0, at.1)
}

fn trail(tab: BrowserTab) -> List<Text> { tab.texts(css(".trail > button, .trail > span")) }

test "an open shell has its own count and mass, and only it changes, but the outermost is fired" {
  set_time_limit(20m)
  tab = open_page()
  click_each(tab, ["Bouquet", "Select", "Fire"])
  for at in [(0, -420), (0, -420), (0, -790), violet] {
    expect tab.is_disabled("Open") == (at != violet)
    tap_on_bench(tab, at.0, at.1)
  }

  expect tab.is_disabled("Open")
  tap_on_bench(tab, 0, -790)
  tab.click("Open")
  expect contents(tab) == "24 pieces · mass 2,304" and trail(tab) == ["Bouquet", "2 deep"]
  expect selected(tab) == "0 selected"
    and tab.is_disabled("Surprise me")
    and tab.is_disabled("Undo")
  look(tab)
  expect is_blue(bench_color(tab, 20, -940)) and level(bench_color(tab, 0, -420)) < 90

  click_each(tab, ["Select all", "heavy", "Fire"])
  expect contents(tab) == "24 pieces · mass 5,760"
  wait(12s)

  // The first bouquet sheds 24,288, and the second 27,744.
  expect ledger(tab) == "Mass 52,032 = 52,032 sparks + 0 left"
  tab.click("Back out to Bouquet")
  expect contents(tab) == "249 pieces · mass 27,648" and selected(tab) == "0 selected"
  enter_nested(tab, (-508, -605))
  expect contents(tab) == "24 pieces · mass 2,304"
}

test "a smaller shell is packed on together, and keeps the fuses that are inside it" {
  set_time_limit(20m)
  tab = open_tab("/")
  click_each(tab, ["Bouquet", "Select", "Select all", "together", "Your own", "Smaller shell"])
  for (fuse, name, at) in [
    ("short", "Bouquet", (0, -500)), ("medium", "Bouquet", (0, 500)),
    ("together", "Heart", (500, 0)),
  ] {
    tab.click(fuse)
    pack_nested(tab, name, at)
  }

  expect contents(tab) == "599 pieces · mass 62,496"
  rack = saved_show(tab).rack
  expect rack[slots.bouquet].shell.pieces.count(piece => piece.fuse() == :together) == 9
  expect rack[slots.your_own].shell.pieces.map(piece => piece.filling) == [
    :shell(rack[slots.bouquet].shell, :short),
    :shell(rack[slots.bouquet].shell, :medium),
    :shell(rack[slots.heart].shell, :together),
  ]
}

test "the limits count from the outermost shell" {
  set_time_limit(20m)
  too_full = "A shell holds at most 1,200 pieces."
  tab = open_tab("/")
  tab.click("Your own")
  for at in [(0, -600), (600, 0), (0, 600), (-600, 0)] { pack_nested(tab, "Bouquet", at) }
  expect saved_shell(tab, slots.your_own).load == 1000
  enter_nested(tab, (0, -600))
  pack_nested(tab, "Willow", (0, 0))
  tab.click("Back out to Your own")
  expect contents(tab).starts_with("1,111 pieces")

  enter_nested(tab, (600, 0))
  pack_nested(tab, "Willow", (0, 0))
  expect times_said(tab, too_full) == 1 and contents(tab) == "249 pieces · mass 24,192"
  enter_nested(tab, violet)
  pack_nested(tab, "Smile", (0, 0))
  expect tab.is_visible("Shells only nest 3 deep.")
    and trail(tab) == ["Your own", "2 deep", "3 deep"]

  wait(10s)
  click_each(tab, ["Lay pellets", "light"])
  point_on_bench(tab, -440, -440)
  tab.pointer_down()
  for y in -440..=440 by 80 {
    for x in [-440, 440] { point_on_bench(tab, x, y) }
  }

  expect contents(tab).starts_with("113 pieces") and times_said(tab, too_full) == 0
  tab.pointer_up()
  expect contents(tab).starts_with("113 pieces") and times_said(tab, too_full) == 1
  tab.click("Back out to 2 deep")
  expect contents(tab).starts_with("338 pieces") and trail(tab) == ["Your own", "2 deep"]
  tab.click("Your own")
  expect contents(tab).starts_with("1,200 pieces") and trail(tab).is_empty()
  tab.click("Bouquet")
  expect contents(tab) == "249 pieces · mass 24,192"
}

test "a shell stays open until Undo or another tab leaves none in its place" {
  set_time_limit(20m)
  (tab, other) = (open_tab("/"), open_tab("/"))
  tab.click("Your own")
  pack_nested(tab, "Heart", (0, -500))
  pack_nested(tab, "Star", (0, 500))
  enter_nested(tab, (0, 500))
  tab.click("Empty")
  expect contents(tab) == "0 pieces · mass 0" and saved_shell(tab, slots.your_own).load == 100
  tab.click("Undo")
  expect contents(tab) == "90 pieces · mass 12,960"
  tab.click("Undo")
  expect contents(tab) == "99 pieces · mass 14,112" and trail(tab).is_empty()
  tab.click("Redo")
  expect contents(tab) == "190 pieces · mass 27,072"

  enter_nested(tab, (0, 500))
  tab.click("Select all")
  click_each(other, ["Your own", "Scoop out"])
  tap_on_bench(other, 0, -500)
  expect contents(tab) == "90 pieces · mass 12,960" and selected(tab) == "90 selected"
  tap_on_bench(other, 0, 500)
  expect contents(tab) == "0 pieces · mass 0" and trail(tab).is_empty()
  other.click("Undo")
  expect contents(tab) == "91 pieces · mass 12,960" and selected(tab) == "0 selected"
}

test "Reset leaves a shell open only if the first show has one in its place" {
  set_time_limit(20m)
  tab = open_tab("/")
  tab.click("Bouquet")
  for at in [violet, (0, 0)] {
    pack_nested(tab, "Smile", (0, 0))
    enter_nested(tab, at)
    click_each(tab, ["Empty", "Reset", "Replace them"])
    expect contents(tab)
      == if at == violet { "24 pieces · mass 2,304" } else { "249 pieces · mass 24,192" }
    tab.click("Bouquet")
  }
}

test "a drag is dropped when its shell goes, even if the shell comes back" {
  set_time_limit(20m)
  tab = open_tab("/")
  tab.click("Your own")
  pack_nested(tab, "Smile", (0, 500))
  packed = saved_show(tab)
  enter_nested(tab, (0, 500))
  tab.click("Lay pellets")
  point_on_bench(tab, 0, 0)
  tab.pointer_down()
  tab.press("ctrl+z")
  expect contents(tab) == "0 pieces · mass 0"
  tab.press("ctrl+shift+z")
  point_on_bench(tab, 0, -300)
  tab.pointer_up()
  expect saved_show(tab) == packed and trail(tab).is_empty()
}

test "what's meant for a nested shell that has gone unheard never lands on the outermost" {
  set_time_limit(20m)
  tab = open_tab("/")
  tab.click("Bouquet")
  enter_nested(tab, violet)
  tab.click("Select all")
  var theirs = opening_night.new_show()
  theirs.rack[slots.bouquet].shell.scoop(Spot(violet.0, violet.1), 10)
  button = each("Empty", "Remove", "Turn", "Lay pellets")
  save_elsewhere(tab, theirs, is_heard: false)
  tab.click(button)
  if button == "Lay pellets" { tap_on_bench(tab, 0, 0) }
  expect saved_show(tab) == theirs and contents(tab) == "224 pieces · mass 21,888"
}

test "every tool does in a nested shell what it does in the rack" {
  set_time_limit(20m)
  tab = open_tab("/")
  tab.click("Your own")
  pack_nested(tab, "Heart", (0, 0))
  before = saved_show(tab)
  for tool in tools_but_select {
    for is_nested in [true, false] {
      if is_nested { enter_nested(tab, (0, 0)) } else { tab.click("Heart") }
      tab.click(tool)
      drag_on_bench(tab, (300, 100), (0, -825))
    }

    after = saved_show(tab)
    expect after != before
    expect after.rack[slots.your_own].shell.pieces.map(it => it.filling)
      == [:shell(after.rack[slots.heart].shell, :medium)]
    click_each(tab, ["Undo", "Undo", "Your own"])
  }
}

test "a recorded shot and a chosen cue leave a nested shell open, and cue the outermost" {
  set_time_limit(20m)
  tab = open_tab("/")
  tab.click("Bouquet")
  enter_nested(tab, violet)
  click_each(tab, ["Select all", "Record", "Fire", "Bouquet at 18.6 s"])
  expect saved_show(tab).cues[25].slot == slots.bouquet and selected(tab) == "24 selected"
  tab.click("Saturn at 6.8 s")
  expect trail(tab).is_empty() and tab.value("Name of the shell") == "Saturn"
}

test "no run of clicks breaks the page, from a selection in a nested shell" {
  set_time_limit(20m)
  tab = open_tab("/")
  tab.click("Bouquet")
  enter_nested(tab, violet)
  tab.click("Select all")
  tab.run_random_steps(80)
  expect not tab.has_text(css("main"), "couldn't be read")
}
