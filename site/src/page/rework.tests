import test_tabs { BrowserTab, css, open_tab }
import ../packing/designs
import ../packing/opening_night
import ../rules/recipe { Recipe }
import ../rules/shell { Fuse }
import ../rules/spot { Spot }
import ../testing/looking { bench_color, is_blue, is_green, is_red, level, look }
import ../testing/pages { open_page, open_phone, open_touch_screen }
import ../testing/reading { contents, saved_shell, saved_show, selected, times_said }
import ../testing/shells { sparks_of }
import ../testing/slots
import ../testing/steps {
  click_each, drag_on_bench, on_bench, point_on_bench, save_elsewhere, slide, tap_on_bench,
}

with test_tabs

test "taps and boxes select, whatever Repeat says, and are no step to undo" {
  set_time_limit(20m)
  tab = open_tab("/")
  click_each(tab, ["Smile", "sixfold", "Select"])
  expect selected(tab) == "0 selected" and tab.is_disabled("Select alike")
  tap_on_bench(tab, -310, -350)
  expect selected(tab) == "1 selected"
  drag_on_bench(tab, (450, -150), (150, -400))
  expect selected(tab) == "6 selected"
  tap_on_bench(tab, 310, -350)
  expect selected(tab) == "5 selected"
  tab.click("Select alike")
  expect selected(tab) == "10 selected"
  tap_on_bench(tab, 0, 0)
  expect selected(tab) == "0 selected"

  // The wheel has 186 pellets and 15 dividers.
  click_each(tab, ["Wheel", "Select all"])
  expect selected(tab) == "201 selected"
  tap_on_bench(tab, 1100, 0)
  drag_on_bench(tab, (-1100, -1100), (1100, 1100))
  expect selected(tab) == "201 selected"
  expect tab.is_disabled("Undo") and tab.stored(:local, "show") is none
}

test "what's selected is ringed, and so is what a box is about to add" {
  set_time_limit(20m)
  tab = open_page()
  click_each(tab, ["Smile", "Select"])
  tap_on_bench(tab, -310, -350)
  point_on_bench(tab, 150, -450)
  tab.pointer_down()
  point_on_bench(tab, 450, -320)
  look(tab)

  // Only white has much red in it, since the eyes are aqua.
  expect bench_color(tab, -310, -405).r > 180 and bench_color(tab, 310, -405).r > 180
  expect bench_color(tab, 200, -450).r > 180
  expect bench_color(tab, 363, -139).r < 120
}

// A layer is under two pixels wide on an ordinary screen, so this one has twice as many.
fn open_sharp_page() -> BrowserTab {
  tab = open_page()
  tab.resize(1100, 720, pixel_ratio: 2.0)
  tab
}

test "each selected pellet of the butterfly shows the outer color that's chosen" {
  set_time_limit(20m)
  tab = open_sharp_page()
  click_each(tab, ["Butterfly", "Select", "Select all"])
  for button in ["Outer green", "Outer red"] {
    tab.click(button)
    look(tab)
    expect selected(tab) == "80 selected"
    for piece in designs.butterfly().pieces {
      for (across, down) in [(36, 0), (0, 36), (-36, 0), (0, -36)] {
        color = bench_color(tab, piece.at.x + across, piece.at.y + down)
        expect if button == "Outer green" { is_green(color) } else { is_red(color) }
      }
    }
  }
}

test "no ring covers a layer of a selected pellet, not even a neighbor's or a divider's" {
  set_time_limit(20m)
  tab = open_sharp_page()
  click_each(tab, ["Your own", "single", "Outer red", "Middle green", "Core blue"])
  for x in [-89, 0, 89] { tap_on_bench(tab, x, -500) }
  tab.click("Divider")
  drag_on_bench(tab, (-300, -500), (300, -500))
  click_each(tab, ["Select", "Select all"])
  look(tab)
  expect selected(tab) == "4 selected"
  for (across, down) in [(1, 0), (0, 1), (-1, 0), (0, -1)] {
    expect is_blue(bench_color(tab, across * 7, down * 7 - 500))
    expect is_green(bench_color(tab, across * 22, down * 22 - 500))
    expect is_red(bench_color(tab, across * 36, down * 36 - 500))
  }

  // A dark line parts the pellet from its white ring.
  (gap, ring) = (bench_color(tab, 0, -545), bench_color(tab, 0, -555))
  expect level(gap) < 90 and min(ring.r, min(ring.g, ring.b)) > 230
}

test "a finger that wobbles and just misses still taps" {
  set_time_limit(20m)
  tab = open_touch_screen()
  click_each(tab, ["Smile", "Select"])
  for count in ["1 selected", "0 selected"] {
    slide(tab, :finger, css("#bench"), on_bench(tab, 310, -420), [(5.0, 0.0)])
    expect selected(tab) == count
  }
}

test "Undo, Redo, another tool, another shell and a new packing each clear the selection" {
  set_time_limit(20m)
  tab = open_tab("/")
  click_each(tab, ["Clear", "Select"])
  ways: List<List<Str>> = [
    ["Undo"],
    ["Redo"],
    ["Divider", "Select"],
    ["Peony", "Heart"],
    ["Surprise me"],
    ["Empty"],
  ]

  for buttons in ways {
    click_each(tab, ["Select all", "Select", tab.value("Name of the shell"), "Fire"])
    expect selected(tab) != "0 selected"
    click_each(tab, buttons)
    expect selected(tab) == "0 selected"
  }
}

test "another tab clears the selection by changing this shell, and not by changing another" {
  set_time_limit(20m)
  (tab, other) = (open_tab("/"), open_tab("/"))
  click_each(tab, ["Select", "Select all"])
  click_each(other, ["Peony", "Empty", "Shuffle"])
  expect selected(tab) == "98 selected"
  click_each(other, ["Heart", "Empty", "Undo"])
  expect selected(tab) == "0 selected" and contents(tab) == "98 pieces · mass 14,112"
}

test "a box selects nothing if the tool or the shell is changed under it" {
  set_time_limit(20m)
  tab = open_tab("/")
  for button in ["Divider", "Peony"] {
    tab.click("Select")
    point_on_bench(tab, -1100, -1100)
    tab.pointer_down()
    point_on_bench(tab, 1100, 1100)
    tab.press_in(button, "enter")
    tab.pointer_up()
    tab.click("Select")
    expect selected(tab) == "0 selected" and tab.is_disabled("Undo")
  }
}

const no_room = "There's no room there."

test "a heart's outline can't be made heavy, and can be made light or removed" {
  set_time_limit(20m)
  tab = open_tab("/")
  tab.click("Select")
  tap_on_bench(tab, 0, 808)
  click_each(tab, ["Select alike", "heavy"])
  expect selected(tab) == "48 selected" and times_said(tab, no_room) == 1
  expect contents(tab) == "98 pieces · mass 14,112" and tab.is_disabled("Undo")

  tab.click("light")
  expect selected(tab) == "48 selected" and contents(tab) == "98 pieces · mass 11,808"
  expect sparks_of(saved_shell(tab, slots.heart)) == 11904
  tab.click("Undo")
  expect contents(tab) == "98 pieces · mass 14,112" and tab.is_disabled("Undo")

  tap_on_bench(tab, 0, 808)
  click_each(tab, ["Select alike", "Remove"])
  tab.reload()
  expect contents(tab) == "50 pieces · mass 7,200"
}

fn pressed(tab: BrowserTab) -> List<Text> {
  tab.texts(css(".settings .segmented [aria-pressed=true]"))
}

test "each choice changes just that in the selection, and not what the brush packs" {
  tab = open_tab("/")
  click_each(tab, ["Bouquet", "Select", "Select all"])
  expect pressed(tab) == ["medium", "glitter"]
  expect tab.attribute("Middle gold", "aria-pressed") == "true"
  click_each(tab, ["Outer red", "Middle green", "Core blue", "light", "willow", "long"])
  expect pressed(tab) == ["light", "willow", "long"] and selected(tab) == "33 selected"

  after = saved_shell(tab, slots.bouquet).pieces
  for k, before in designs.bouquet().pieces {
    expect after[k].at == before.at
      and after[k].filling == match before.filling {
        :shell(inner, _) => :shell(inner, :long)
        :pellet(_) => :pellet(Recipe(:red, :green, :blue, weight: :light, tail: :willow))
      }
  }

  tab.click("Lay pellets")
  expect pressed(tab) == ["medium", "clean", "mirror"]
  for _ in 0..6 { tab.click("Undo") }
  expect saved_show(tab) == opening_night.new_show() and tab.is_disabled("Undo")
}

test "together is chosen, undone, redone and saved as any fuse is" {
  set_time_limit(20m)
  tab = open_tab("/")
  click_each(tab, ["Bouquet", "Select", "Select all"])
  expect tab.texts(css("[aria-label=Fuse] button")) == ["short", "medium", "long", "together"]
  tab.click("together")
  expect contents(tab) == "249 pieces · mass 24,192"
  expect saved_shell(tab, slots.bouquet).pieces.filter_map(piece => piece.fuse())
    == List.filled(9, Fuse.together)

  tab.click("Undo")
  expect saved_show(tab) == opening_night.new_show() and tab.is_disabled("Undo")
  tab.click("Redo")
  tab.reload()
  click_each(tab, ["Bouquet", "Select", "Select all"])
  expect pressed(tab) == ["medium", "glitter", "together"]
}

test "Turn goes clockwise and Flip left to right, and the wheel comes back as it was" {
  tab = open_tab("/")
  click_each(tab, ["Wheel", "Select"])
  expect tab.is_disabled("Turn") and tab.is_disabled("Flip") and tab.is_disabled("Remove")
  click_each(tab, ["Select all", "Turn"])
  expect saved_shell(tab, slots.wheel).pieces[0].at.x == 955
  tab.click("Flip")
  expect saved_shell(tab, slots.wheel).pieces[0].at.x == -955
  click_each(tab, ["Flip", "Turn", "Turn", "Turn"])
  expect saved_show(tab) == opening_night.new_show() and selected(tab) == "201 selected"
}

test "a rework does nothing to a shell whose change this tab had missed" {
  tab = open_tab("/")
  click_each(tab, ["Select", "Select all"])
  var theirs = opening_night.new_show()
  theirs.rack[slots.heart].shell = designs.smile()
  save_elsewhere(tab, theirs, is_heard: false)
  tab.click(each("Turn", "Remove", "Outer green"))
  expect saved_show(tab) == theirs and selected(tab) == "0 selected"
}

fn spots_in(tab: BrowserTab, slot: Int) -> List<Spot> {
  saved_shell(tab, slot).pieces.map(piece => piece.at)
}

test "an eye moves as one, even to where some of it was, and stays put if it would hit the ring" {
  set_time_limit(20m)
  tab = open_tab("/")
  click_each(tab, ["Smile", "Select"])
  drag_on_bench(tab, (150, -400), (450, -150))
  expect selected(tab) == "5 selected"
  drag_on_bench(tab, (310, -350), (310, -250))
  lowered = designs.smile().pieces.map(piece => {
    is_in_eye = 150 <= piece.at.x <= 450 and -400 <= piece.at.y <= -150
    if is_in_eye { Spot(piece.at.x, piece.at.y + 100) } else { piece.at }
  })

  expect spots_in(tab, slots.smile) == lowered
    and lowered.has(Spot(310, -250))
    and times_said(tab, no_room) == 0
  drag_on_bench(tab, (310, -250), (810, -250))
  expect spots_in(tab, slots.smile) == lowered
    and selected(tab) == "5 selected"
    and times_said(tab, no_room) == 1
  tab.click("Undo")
  expect saved_show(tab) == opening_night.new_show() and tab.is_disabled("Undo")
}

test "a move shows where it would land and whether it fits, and one that comes back is no step" {
  set_time_limit(20m)
  tab = open_page()
  click_each(tab, ["Smile", "Select"])
  tap_on_bench(tab, 310, -350)
  tab.pointer_down()
  point_on_bench(tab, 0, 200)
  look(tab)
  expect is_green(bench_color(tab, 0, 145)) and bench_color(tab, 15, 200).b > 90
  expect tab.is_visible("It fits here.")

  point_on_bench(tab, 0, -1040)
  look(tab)
  expect is_red(bench_color(tab, 0, -1095)) and tab.is_visible("It doesn't fit here.")

  point_on_bench(tab, 310, -350)
  tab.pointer_up()
  expect not tab.is_visible("It fits here.") and selected(tab) == "1 selected"
  expect tab.is_disabled("Undo")
}

// Steers the crosshair along one axis.
fn steer(tab: BrowserTab, by: Int, back: Str, on: Str) {
  arrow = if by < 0 { back } else { on }
  for _ in 0..by.abs() / 50 { tab.press(arrow) }
  for _ in 0..by.abs() % 50 / 10 { tab.press("shift+{arrow}") }
}

type Way = mouse | finger | keys

// `crosshair` is where the keyboard last left the tool.
fn drag_by(
  way: Way,
  tab: BrowserTab,
  edit crosshair: (Int, Int),
  from: (Int, Int),
  to: (Int, Int),
) {
  match way {
    :mouse => drag_on_bench(tab, from, to)
    :finger => drag_on_bench(tab, from, to, pointer: :finger)
    :keys => {
      tab.focus(css("#bench"))
      for k, stop in [from, to] {
        steer(tab, stop.0 - crosshair.0, "left", "right")
        steer(tab, stop.1 - crosshair.1, "up", "down")
        crosshair = stop
        if k == 0 { tab.key_down("space") } else { tab.key_up("space") }
      }
    }
  }
}

test "by mouse, finger or keys, a pellet can be dropped just where it fits" {
  set_time_limit(20m)
  way = each(Way.all)
  tab = if way == :finger { open_touch_screen() } else { open_tab("/") }
  var crosshair = (0, -500)
  click_each(tab, ["Your own", "single", "heavy"])
  drag_by(way, tab, edit crosshair, (0, -500), (0, -500))
  tab.click("medium")
  drag_by(way, tab, edit crosshair, (300, -500), (300, -500))
  tab.click("Select")
  drag_by(way, tab, edit crosshair, (300, -500), (300, -500))

  drag_by(way, tab, edit crosshair, (300, -500), (90, -500))
  expect spots_in(tab, slots.your_own) == [Spot(0, -500), Spot(300, -500)]
    and tab.is_visible(no_room)
  drag_by(way, tab, edit crosshair, (300, -500), (100, -500))
  tab.press_in("heavy", "enter")
  expect spots_in(tab, slots.your_own) == [Spot(0, -500), Spot(100, -500)]
    and contents(tab) == "2 pieces · mass 384"
  drag_by(way, tab, edit crosshair, (100, -500), (-300, -500))
  expect spots_in(tab, slots.your_own) == [Spot(0, -500), Spot(-300, -500)]

  drag_by(way, tab, edit crosshair, (-200, -300), (-200, -300))
  drag_by(way, tab, edit crosshair, (-200, -300), (100, -600))
  drag_by(way, tab, edit crosshair, (0, -500), (0, -950))
  expect spots_in(tab, slots.your_own) == [Spot(0, -500), Spot(-300, -500)]
  drag_by(way, tab, edit crosshair, (0, -500), (0, -940))
  expect spots_in(tab, slots.your_own) == [Spot(0, -940), Spot(-300, -500)]
}

test "a move does nothing if another tab changes the shell under it" {
  set_time_limit(20m)
  tab = open_tab("/")
  click_each(tab, ["Smile", "Select"])
  tap_on_bench(tab, 310, -350)
  tab.pointer_down()
  point_on_bench(tab, 0, 0)
  var theirs = opening_night.new_show()
  theirs.rack[slots.smile].shell.scoop(Spot(0, -900), 10)
  save_elsewhere(tab, theirs, is_heard: each(true, false))
  tab.pointer_up()
  expect saved_show(tab) == theirs and selected(tab) == "0 selected"
}

test "a near miss outside the casing's edge takes the nearest pellet" {
  set_time_limit(20m)
  tab = open_phone()
  click_each(tab, ["Wheel", "Select"])
  for (x, y, count) in [
    (505, -875, 200), (0, -1010, 200), (0, 1010, 200), (1010, 0, 200), (-1010, 0, 200),
    (0, -1100, 0),
  ] {
    tab.click("Select all")
    tab.scroll_by(css("#sky"), 0.0, -2000.0)
    slide(tab, :finger, css("#bench"), on_bench(tab, x, y), [])
    expect selected(tab) == "{count} selected"
  }

  slide(tab, :finger, css("#bench"), on_bench(tab, 0, -1010), [])
  expect selected(tab) == "1 selected"
  tab.click("Select all")
  tap_on_bench(tab, 0, -1005)
  expect selected(tab) == "200 selected"
}

test "Space held through an arrow and back is a drag, and Space alone is a tap" {
  set_time_limit(20m)
  tab = open_tab("/")
  click_each(tab, ["Smile", "Select", "Select all"])
  tab.focus(css("#bench"))
  tab.key_down("space")
  for key in ["right", "left"] { tab.press(key) }
  tab.key_up("space")
  expect selected(tab) == "75 selected"
  tab.press("space")
  expect selected(tab) == "0 selected" and tab.is_disabled("Undo")
}

test "an arrow that can't move the tool any farther leaves Space a tap" {
  set_time_limit(20m)
  tab = open_tab("/")
  click_each(tab, ["Smile", "Select", "Select all"])
  tab.focus(css("#bench"))
  steer(tab, -500, "up", "down")
  tab.key_down("space")
  tab.press("up")
  tab.key_up("space")
  expect selected(tab) == "0 selected"
}
