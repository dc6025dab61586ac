import test_tabs { BrowserTab, css, open_tab, role, wait }
import ../packing/designs
import ../rules/spot { Divider, Spot }
import ../testing/looking { bench_color, is_blue, is_green, is_red, level, look }
import ../testing/pages { open_page, open_touch_screen, open_with }
import ../testing/reading { contents, saved_shell, times_said }
import ../testing/shells { loaded_with }
import ../testing/slots
import ../testing/steps {
  click_each, drag_on_bench, enter_nested, point_on_bench, tools_but_select, violet,
}

with test_tabs

test "the bench shows the chosen shell's casing, pellets, dividers and nested shells" {
  set_time_limit(20m)
  tab = open_page()
  look(tab)
  expect bench_color(tab, -1045, 0).r > 120
  expect is_red(bench_color(tab, 22, 808))
  expect level(bench_color(tab, 0, -808)) < 80

  tab.click("Wheel")
  look(tab)
  expect bench_color(tab, -485, 0).g > 150

  // The first sixth of the wheel is lit by the charge, and the last is in the dividers' shadow.
  expect bench_color(tab, 325, -563).r > bench_color(tab, -325, -563).r + 12

  tab.click("Bouquet")
  look(tab)
  expect bench_color(tab, -163, -790).r > 120
  expect contents(tab) == "249 pieces · mass 24,192"
}

test "a pellet is sketched under the pointer, and then packed with its layers in order" {
  set_time_limit(20m)
  tab = open_page()
  click_each(tab, ["Your own", "Outer red", "Middle green", "Core blue", "heavy"])

  point_on_bench(tab, 500, -300)
  look(tab)
  sketched = level(bench_color(tab, 500, -300))
  expect sketched > 90
  expect contents(tab) == "0 pieces · mass 0"

  drag_on_bench(tab, (500, -300), (500, -300))
  look(tab)
  (core, middle, outer) =
    (bench_color(tab, 500, -300), bench_color(tab, 528, -300), bench_color(tab, 546, -300))
  expect is_blue(core) and is_green(middle) and is_red(outer)
  expect level(core) > sketched + 30
  expect is_blue(bench_color(tab, -500, -300))
  expect contents(tab) == "2 pieces · mass 480"
}

test "a whole drag is undone and redone at once" {
  set_time_limit(20m)
  tab = open_tab("/")
  tab.click("Empty")
  tab.click("single")
  drag_on_bench(tab, (-400, 100), (400, 100))
  expect contents(tab) == "9 pieces · mass 1,296"
  tab.click("Undo")
  expect contents(tab) == "0 pieces · mass 0"
  tab.click("Redo")
  expect contents(tab) == "9 pieces · mass 1,296"
}

test "a smaller shell is packed where there's room, and can be scooped out" {
  set_time_limit(20m)
  tab = open_tab("/")
  click_each(tab, ["Your own", "Smaller shell", "single", "Shell to pack inside"])

  tab.click(role(:option, "Bouquet"))
  drag_on_bench(tab, (0, 950), (0, 950))
  expect tab.is_visible("There's no room there.")

  drag_on_bench(tab, (0, 950), (0, 500))
  expect contents(tab) == "250 pieces · mass 24,192"

  tab.click("Scoop out")
  drag_on_bench(tab, (0, 0), (0, 400))
  expect contents(tab) == "0 pieces · mass 0"
}

test "a shell can be renamed" {
  tab = open_tab("/")
  tab.type("Name of the shell", "For Mina")
  tab.press("enter")
  expect tab.texts(css(".rack button"))[..2] == ["For Mina", "Peony"]
}

test "a second finger doesn't disturb a drag" {
  set_time_limit(20m)
  tab = open_touch_screen()
  click_each(tab, ["Your own", "single"])
  tab.finger_down(css("#bench"), 80.0, 100.0)
  tab.finger_down(css("#bench"), 150.0, 100.0, finger: 2)
  tab.finger_move(css("#bench"), 150.0, 160.0, finger: 2)
  tab.finger_up(finger: 2)
  tab.finger_up()
  expect contents(tab) == "1 piece · mass 144"
}

test "a name that's being typed is kept when a cue of another shell is pressed" {
  set_time_limit(20m)
  tab = open_tab("/")
  tab.type("Name of the shell", "For Mina")
  tab.click("Saturn at 6.8 s")
  expect tab.texts(css(".rack button"))[0] == "For Mina"
}

test "each renaming is undone at once, and a blank name leaves the old one" {
  set_time_limit(20m)
  tab = open_tab("/")
  tab.click("Empty")
  for name in [" For Mina ", "", "For Jo"] {
    tab.type("Name of the shell", name)
    tab.press("enter")
  }

  for name in ["For Jo", "For Mina", "Heart"] {
    expect tab.value("Name of the shell") == name
    expect contents(tab) == "0 pieces · mass 0"
    tab.click("Undo")
  }

  expect tab.is_disabled("Undo")
}

test "a drag keeps what another tab packs in the same shell meanwhile" {
  set_time_limit(20m)
  (tab, other) = (open_tab("/"), open_tab("/"))
  click_each(tab, ["Empty", "single"])
  point_on_bench(tab, 0, -900)
  tab.pointer_down()
  drag_on_bench(other, (500, 0), (500, 0))
  tab.pointer_up()
  expect contents(tab) == "3 pieces · mass 432"
}

test "the tools that these tests go through are all but Select" {
  expect open_tab("/").count(css(".tools > button")) == tools_but_select.size + 1
}

test "with any tool, a change during a drag comes out as if it had been made before" {
  set_time_limit(20m)
  tab = open_tab("/")
  tab.click("Empty")
  emptied = tab.stored(:local, "show")
  tab.click("Undo")
  packed = tab.stored(:local, "show")
  for k, tool in tools_but_select {
    tab.click(tool)
    tab.store(:local, "show", packed)
    drag_on_bench(tab, (300, 100), (0, -825))
    expected = tab.stored(:local, "show")
    expect expected != packed

    tab.store(:local, "show", emptied)
    point_on_bench(tab, 300, 100)
    tab.pointer_down()
    point_on_bench(tab, 0, -825)
    tab.store(:local, "show", packed, is_heard: k % 2 == 1)
    tab.pointer_up()
    expect tab.stored(:local, "show") == expected
  }
}

test "a scoop on the casing's wall takes the pellet under its edge" {
  set_time_limit(20m)
  tab = open_tab("/")
  click_each(tab, ["Your own", "single"])
  drag_on_bench(tab, (940, 0), (940, 0))
  expect contents(tab) == "1 piece · mass 144"
  tab.click("Scoop out")
  drag_on_bench(tab, (1015, 0), (1015, 0))
  expect contents(tab) == "0 pieces · mass 0"
}

test "a pellet can be packed with only a keyboard" {
  set_time_limit(20m)
  tab = open_tab("/")
  tab.press_in("Empty", "enter")
  tab.press_in("Help", "tab")
  tab.press("space")
  expect contents(tab) == "1 piece · mass 144"
}

test "every tool does the same by keyboard as by pointer" {
  set_time_limit(20m)
  tab = open_tab("/")
  for tool in tools_but_select {
    tab.reload()
    tab.click(tool)
    point_on_bench(tab, 0, -500)
    tab.pointer_down()
    for step in 1..=7 { point_on_bench(tab, 0, -500 - step * 50) }
    for (x, y) in [(-50, -850), (-50, -840), (0, -840), (0, -830)] { point_on_bench(tab, x, y) }
    tab.pointer_up()
    by_pointer = saved_shell(tab, slots.heart)
    tab.click("Undo")

    tab.press_in("Help", "tab")
    tab.key_down("space")
    for key in List.filled(7, "up") + ["left", "shift+down", "right", "shift+down"] {
      tab.press(key)
      tab.key_repeat("space")
    }

    tab.key_up("space")
    by_keys = saved_shell(tab, slots.heart)
    expect (by_keys.load, by_keys.dividers) == (by_pointer.load, by_pointer.dividers)

    // A pointer's place is worked out from pixels, so it may be rounded the other way.
    for k, piece in by_keys.pieces {
      expect piece.at.distance_squared(by_pointer.pieces[k].at) <= 2
    }

    tab.click("Undo")
  }
}

const divider_limit = "A shell holds at most 36 dividers."

// The heart is given this many dividers, and the sixfold divider is in hand.
fn open_divided(count: Int) -> BrowserTab {
  var heart = designs.heart()
  for x in 0..count {
    heart.divide(Divider { from: Spot(x, 0), to: Spot(600, 800) })
  }

  tab = open_with(heart)
  click_each(tab, ["Divider", "sixfold"])
  tab
}

fn drag_a_divider(tab: BrowserTab, by_keys: Bool) {
  if not by_keys { return drag_on_bench(tab, (0, -500), (100, -500)) }
  tab.focus(css("#bench"))
  tab.key_down("space")
  for _ in 0..2 { tab.press("right") }
  tab.key_up("space")
}

test "each drag that loses dividers to the limit says so once, and adds those that fit" {
  set_time_limit(20m)
  by_keys = each(false, true)
  tab = open_divided(34)
  drag_a_divider(tab, by_keys)
  full = saved_shell(tab, slots.heart)
  expect full.dividers.size == 36 and times_said(tab, divider_limit) == 1

  wait(10s)
  expect not tab.is_visible(divider_limit)
  drag_a_divider(tab, by_keys)
  expect saved_shell(tab, slots.heart) == full and times_said(tab, divider_limit) == 1
}

test "a drag whose dividers just fit says nothing" {
  set_time_limit(20m)
  tab = open_divided(30)
  drag_a_divider(tab, each(false, true))
  expect saved_shell(tab, slots.heart).dividers.size == 36 and not tab.is_visible(divider_limit)
}

test "a drag that the 1,200 cuts short says so once, and one that just fits says nothing" {
  set_time_limit(20m)
  spare = each(4, 5)
  tab = open_with(loaded_with(1200 - spare))
  tab.click("single")
  tab.focus(css("#bench"))
  tab.key_down("space")

  // It lays five pellets on its way out, and none on its way back.
  for key in List.filled(8, "right") + ["left", "left"] { tab.press(key) }
  tab.key_up("space")
  expect saved_shell(tab, slots.heart).load == 1200
  expect times_said(tab, "A shell holds at most 1,200 pieces.") == 5 - spare
}

test "the bench fits a phone and a laptop, three deep in a shell with a long name" {
  set_time_limit(20m)
  tab = open_with(loaded_with(1200))
  (width, height) = each((320, 640), (1100, 720))
  tab.resize(width, height)
  tab.type("Name of the shell", "WWWWWWWWWWWWWWWW")
  for at in [(680, 400), violet] { enter_nested(tab, at) }
  tab.click("Select all")
  expect tab.is_visible("3 deep") and tab.is_visible("24 selected")
  for part in ["html", ".bench", ".bench > footer", ".trail", ".reworking"] {
    expect not tab.overflows_horizontally(css(part))
  }
}

test "the four fuses fit in one row on a phone, for the tool and for a selection" {
  set_time_limit(20m)
  tab = open_tab("/")
  tab.resize(320, 640)
  ways: List<List<Str>> = [["Smaller shell"], ["Bouquet", "Select", "Select all"]]
  for buttons in ways {
    click_each(tab, buttons + ["together"])
    boxes = tab.bounding_boxes(css("[aria-label=Fuse] button"))
    expect boxes.size == 4 and boxes.all(box => box.y == boxes[0].y)
    for part in ["html", ".bench", "[aria-label=Fuse]", "[aria-label=Fuse] > :last-child"] {
      expect not tab.overflows_horizontally(css(part))
    }
  }
}

test "each tool has just the rows that it uses" {
  tab = open_tab("/")
  pellet: List<Text> = ["Outer", "Middle", "Core", "Weight", "Sparks"]
  cases: List<(List<Text>, List<Text>)> = [
    (["Lay pellets"], pellet + ["Repeat"]),
    (["Ring of pellets", "Heart of pellets", "Star of pellets", "Flower of pellets"], pellet),
    (["Divider", "Scoop out"], ["Repeat"]),
    (["Smaller shell"], ["Shell", "Fuse", "Repeat"]),
    (["Select"], []),
    (["Select all"], pellet + ["Fuse"]),
  ]

  tab.click("Bouquet")
  for (buttons, rows) in cases {
    for button in buttons {
      tab.click(button)
      expect tab.texts(css(".settings > span")) == rows
    }
  }
}
