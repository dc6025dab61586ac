import test_tabs { BrowserTab, css, open_tab }
import ../testing/looking { flame_near, is_red, look }
import ../testing/pages { open_page, open_touch_screen }
import ../testing/reading { contents }
import ../testing/steps { click_each, tap_sky }

with test_tabs

// Where a wind is along the slider, whose thumb stops short of each end.
fn along_slider(tab: BrowserTab, to: Int) -> F64 {
  8.0 + (tab.bounding_box(css(`input[aria-label="Wind"]`)).width - 16.0) * F64(to + 8) / 16.0
}

fn point_at_wind(tab: BrowserTab, to: Int) {
  tab.point_at(css(`input[aria-label="Wind"]`), along_slider(tab, to), 8.0)
}

fn drag_wind(tab: BrowserTab, from: Int, through: [Int]) {
  point_at_wind(tab, from)
  tab.pointer_down()
  for to in through { point_at_wind(tab, to) }
  tab.pointer_up()
}

// Undoes every step, and gives the wind before each.
fn undo_all(tab: BrowserTab) -> List<Text> {
  var winds = List<Text>()
  while tab.is_enabled("Undo") {
    tab.click("Undo")
    winds.push(tab.value("Wind"))
  }

  winds
}

test "a drag of the wind is undone at once, and the wind outlasts all but a reset" {
  set_time_limit(20m)
  tab = open_tab("/")
  drag_wind(tab, 1, [-1, -4, -6])
  expect tab.value("Wind") == "-6"
  expect undo_all(tab) == ["1"]
  tab.click("Redo")
  expect tab.value("Wind") == "-6"

  click_each(tab, ["Shuffle", "Clear"])
  tab.reload()
  expect tab.value("Wind") == "-6"
  click_each(tab, ["Reset", "Replace them"])
  expect tab.value("Wind") == "1"
  expect undo_all(tab) == ["-6"]
}

test "each drag, held arrow or other setting of the wind is a step of its own" {
  set_time_limit(20m)
  tab = open_tab("/")
  tab.click("Empty")
  drag_wind(tab, 1, [3, 5])
  drag_wind(tab, 5, [0, 5])
  drag_wind(tab, 5, [0, -2])
  for (key, repeats) in [("right", 0), ("right", 2), ("left", 14)] {
    tab.focus("Wind")
    tab.key_down(key)
    for _ in 0..repeats { tab.key_repeat(key) }
    tab.key_up(key)
  }

  for to in ["7", "8"] { tab.type("Wind", to) }
  tab.press("ctrl+z")
  expect tab.value("Wind") == "7"
  expect undo_all(tab) == ["-8", "2", "-1", "-2", "5", "1", "1"]
}

test "a finger's drag of the wind is one step" {
  set_time_limit(20m)
  tab = open_touch_screen()
  slider = css(`input[aria-label="Wind"]`)
  tab.finger_down(slider, along_slider(tab, 3), 8.0)
  tab.finger_move(slider, along_slider(tab, -8), 8.0)
  tab.finger_up()
  expect tab.value("Wind") == "-8"
  expect undo_all(tab) == ["1"]
}

test "a shell that's recorded, or another tab's change, during a drag of the wind is kept" {
  set_time_limit(20m)
  (tab, other) = (open_tab("/"), open_tab("/"))
  click_each(tab, ["Clear", "Record"])
  point_at_wind(tab, 1)
  tab.pointer_down()
  point_at_wind(tab, -2)
  other.click("Empty")
  tab.press("f")
  point_at_wind(tab, -6)
  tab.pointer_up()
  expect other.value("Wind") == "-6"
  tab.click("Undo")
  expect tab.value("Wind") == "1" and tab.count(css(".cue")) == 1
  expect contents(tab) == "0 pieces · mass 0"
}

test "the saved wind blows after a reload" {
  set_time_limit(20m)
  tab = open_page()
  tab.type("Wind", "-6")
  tab.reload()
  look(tab)
  tap_sky(tab, 80.0, 30.0)
  look(tab, after: 3s)
  expect is_red(flame_near(tab, 74.6, 51.2))
  expect not is_red(flame_near(tab, 81.5, 51.2))
}
