import test_tabs { BrowserTab, css, open_tab, wait }
import ../packing/opening_night
import ../testing/pages { open_page, open_small_page, open_touch_screen }
import ../testing/reading { contents, ledger, saved_show, times_said }
import ../testing/slots
import ../testing/steps { click_each, in_sky, play_to, save_elsewhere, tap_sky }

with test_tabs

const heart = Cue { tick: 600, slot: slots.heart, aim: show.Aim { x: 40, y: 30 } }

fn expect_marker_at(tab: BrowserTab, x: F64, y: F64) {
  (marker, sky) = (tab.bounding_box(css(".marker")), tab.bounding_box(css("#sky")))
  (left, top) = in_sky(tab, x, y)
  expect (marker.x + marker.width / 2.0 - sky.x - left).abs() < 1.0
  expect (marker.y + marker.height / 2.0 - sky.y - top).abs() < 1.0
}

fn point_in_lane(tab: BrowserTab, along: F64, down: F64) {
  lane = tab.bounding_box(css("#lane"))
  tab.point_at(css("#lane"), lane.width * along, lane.height * down)
}

test "a tap on the timeline cues the bench's shell, which can be dragged and removed" {
  set_time_limit(20m)
  tab = open_page()
  tab.click("Willow")
  point_in_lane(tab, 0.5, 0.5)
  tab.pointer_down()
  tab.pointer_up()
  expect_marker_at(tab, 80.0, 41.0)

  tab.hover("Willow at 18.0 s")
  tab.pointer_down()
  point_in_lane(tab, 0.25, 0.0)
  tab.pointer_up()
  expect_marker_at(tab, 80.0, 16.0)

  tab.click("Remove from the timeline")
  expect tab.count(css(".cue")) == 0
  tab.click("Undo")
  expect tab.is_visible("Willow at 9.0 s")
}

test "a cue is aimed by dragging its marker, or by the arrow keys" {
  set_time_limit(20m)
  tab = open_page(cues: [heart])
  tab.click("Heart at 10.0 s")
  tab.hover(css(".marker"))
  tab.pointer_down()
  (left, top) = in_sky(tab, 120.0, 50.0)
  tab.point_at(css("#sky"), left, top)
  tab.pointer_up()
  tab.press_in(css(".marker"), "left")
  tab.press_in(css(".cue"), "up")
  tab.press_in(css(".cue"), "right")
  expect_marker_at(tab, 118.0, 48.0)
  expect tab.is_visible("Heart at 10.2 s")
}

test "taps on the sky go on the timeline while it's recording" {
  set_time_limit(20m)
  tab = open_page()
  tap_sky(tab, 80.0, 30.0)
  tab.click("Record")
  wait(1900ms)
  tap_sky(tab, 30.0, 50.0)
  expect tab.count(css(".cue")) == 1
  tab.click("Heart at 2.0 s")
  expect_marker_at(tab, 30.0, 50.0)
}

test "a full timeline says so" {
  set_time_limit(20m)
  tab = open_page(cues: List.filled(60, heart))
  tab.set_frame_rate(4)
  tab.click("Record")
  tap_sky(tab, 80.0, 30.0)
  full = "The timeline holds at most 60 shells."
  expect tab.is_visible(full)

  wait(10s)
  expect not tab.is_visible(full)
  tab.click(css("#lane"))
  expect times_said(tab, full) == 1 and tab.count(css(".cue")) == 60 and tab.is_disabled("Undo")
}

test "after an undo, Backspace removes the cue that was chosen" {
  set_time_limit(20m)
  tab = open_tab("/")
  tab.click("Heart at 0.0 s")
  tab.press("backspace")
  tab.click("Saturn at 6.8 s")
  tab.press("ctrl+z")
  tab.press("backspace")
  expect tab.is_visible("Peony at 4.6 s") and not tab.is_visible("Saturn at 6.8 s")
}

test "a cue that's dragged while another tab removes an earlier one replaces no other" {
  set_time_limit(20m)
  (tab, other) = (open_tab("/"), open_tab("/"))
  tab.hover("Saturn at 6.8 s")
  tab.pointer_down()
  point_in_lane(tab, 0.5, 1.0)
  other.press_in("Heart at 0.0 s", "enter")
  other.press("backspace")
  tab.pointer_up()
  tab.reload()
  expect tab.is_visible("Galaxy at 8.2 s") and tab.is_visible("Saturn at 18.0 s")
  expect not tab.is_visible("Saturn at 6.8 s")
}

test "of two fingers on two cues, the later one drags its own" {
  set_time_limit(20m)
  tab = open_touch_screen()
  lane = tab.bounding_box(css("#lane"))
  tab.finger_down("Saturn at 6.8 s", 14.0, 14.0)
  tab.finger_down("Wheel at 12.2 s", 14.0, 14.0, finger: 2)
  tab.finger_move(css("#lane"), lane.width * 0.1, 20.0)
  tab.finger_up()
  expect tab.is_visible("Wheel at 12.2 s")

  tab.finger_move(css("#lane"), lane.width * 0.5, 20.0, finger: 2)
  tab.finger_up(finger: 2)
  tab.reload()
  expect tab.is_visible("Saturn at 6.8 s") and tab.is_visible("Wheel at 18.0 s")
}

test "an arrow moves the cue that has the focus, and not the one that was chosen before" {
  set_time_limit(20m)
  tab = open_tab("/")
  tab.click("Saturn at 6.8 s")
  tab.press("tab")
  tab.press("right")
  expect tab.is_visible("Saturn at 6.8 s") and tab.is_visible("Galaxy at 8.4 s")
}

test "whichever cue is chosen, each arrow moves just the focused one" {
  set_time_limit(20m)
  tab = open_tab("/")
  var expected = opening_night.new_show().cues
  for first in ["Heart", "Saturn at 6.8 s", css(`.cue[aria-label^="Wheel"]`)] {
    for (key, tick, y) in [
      ("right", 744, 30), ("down", 744, 32), ("left", 732, 32), ("up", 732, 30),
    ] {
      tab.press_in(first, "enter")
      tab.press_in(css(`.cue[aria-label^="Wheel"]`), key)
      expected[8] = Cue { tick, slot: slots.wheel, aim: show.Aim { x: 80, y: u8(y) } }
      expect saved_show(tab).cues == expected
    }
  }
}

test "an emptied shell can be brought back after an arrow has been held down" {
  set_time_limit(20m)
  tab = open_tab("/")
  tab.click("Empty")
  tab.focus("Saturn at 6.8 s")
  tab.key_down("right")
  for _ in 0..100 { tab.key_repeat("right") }
  tab.key_up("right")
  expect tab.is_visible("Saturn at 27.0 s")

  while tab.is_enabled("Undo") { tab.press("ctrl+z") }
  tab.click("Heart")
  expect contents(tab) == "98 pieces · mass 14,112"
}

test "each press of an arrow is one step to undo, however long it's held" {
  set_time_limit(20m)
  tab = open_tab("/")
  tab.press_in("Saturn at 6.8 s", "down")
  before = tab.stored(:local, "show")
  for target in [css(`.cue[aria-pressed="true"]`), css(".marker")] {
    for repeats, key in ["left", "right", "up", "down", "left"] {
      tab.focus(target)
      tab.key_down(key)
      for _ in 0..repeats { tab.key_repeat(key) }
      tab.key_up(key)
      expect tab.stored(:local, "show") != before
      tab.press("ctrl+z")
      expect tab.stored(:local, "show") == before
      tab.press_in("Saturn at 6.8 s", "enter")
    }
  }
}

test "each edit of the timeline goes by the newest save, even one that the tab missed" {
  set_time_limit(20m)
  tab = open_tab("/")
  first = opening_night.new_show()
  for count in [0, 59, 60] {
    for way in ["tap", "right", "backspace"] {
      save_elsewhere(tab, first)
      tab.press_in("Saturn at 6.8 s", "enter")
      newest = show.Show { ..first, cues: List.filled(count, heart) }
      save_elsewhere(tab, newest, is_heard: false)
      if way == "tap" {
        point_in_lane(tab, 0.57, 0.5)
        tab.pointer_down()
        tab.pointer_up()
      } else {
        tab.press(way)
      }

      added = if way == "tap" and count < 60 { 1 } else { 0 }
      expect tab.count("Heart at 10.0 s") == count and tab.count(css(".cue")) == count + added
      expect tab.count(css(`.cue[aria-pressed="true"][aria-label="Saturn at 20.5 s"]`)) == added
    }
  }
}

const recording_hint = "Recording. Each shell that you fire goes on the timeline."
const ended_hint = "The timeline has ended. Recording goes on when the show repeats."

fn hint_of(tab: BrowserTab) -> Text { tab.texts(css(".captions > p"))[0] }

// The last second has more frames, so that the playhead doesn't overshoot.
fn play_exactly_to(tab: BrowserTab, second: Int) {
  play_to(tab, second - 1)
  tab.set_frame_rate(30)
  while tab.value("Time in the show") != "{second}" { wait(20ms) }
  tab.set_frame_rate(4)
}

test "shells that are fired after the timeline's end go up, and aren't recorded" {
  set_time_limit(20m)
  tab = open_small_page()
  click_each(tab, ["Record", "Start over"])
  play_exactly_to(tab, 35)
  for _ in 0..4 {
    tab.press("f")
    wait(2s)
    expect tab.count(css(".cue")) == 1 and tab.is_visible("Heart at 35.0 s")
    expect hint_of(tab) == ended_hint
  }

  play_to(tab, 0)
  expect ledger(tab) == "Mass 56,832 = 56,832 sparks + 0 left"
  expect hint_of(tab) == recording_hint
  play_exactly_to(tab, 5)
  tab.click("Fire")
  expect tab.count(css(".cue")) == 2 and tab.is_visible("Heart at 5.0 s")
}

// With no GPU the show stands still, so only the slider moves the playhead.
test "however a shell is fired, it's recorded at the playhead or the page says that it can't be" {
  set_time_limit(20m)
  tab = open_tab("/")
  click_each(tab, ["Your own", "Record"])
  for way in ["sky", "f", "Fire", "Surprise me"] {
    for second in [0, 1, 35, 36, 20, 36] {
      tab.click("Clear")
      tab.type("Time in the show", "{second}")
      match way {
        "sky" => tap_sky(tab, 80.0, 20.0)
        "f" => tab.press_in("Clear", "f")
        else => tab.click(way)
      }

      is_on_timeline = second < 36
      expect tab.count(css(".cue")) == if is_on_timeline { 1 } else { 0 }
      expect tab.count(css(`.cue[aria-label$=" at ` + "{second}" + `.0 s"]`))
        == tab.count(css(".cue"))
      expect hint_of(tab) == if is_on_timeline { recording_hint } else { ended_hint }
    }
  }

  tab.click("Record")
  expect hint_of(tab) == "Tap the sky to fire the shell on the bench."
}

test "cues that are added on the timeline are spread across the sky" {
  set_time_limit(20m)
  tab = open_tab("/")
  tab.click("Clear")
  for along in [0.25, 0.5, 0.75] {
    point_in_lane(tab, along, 0.5)
    tab.pointer_down()
    tab.pointer_up()
  }

  expect saved_show(tab).cues.map(cue => (cue.aim.x, cue.aim.y)) == [(80, 41), (38, 41), (106, 41)]
  for second in [9, 18, 27] { expect tab.is_visible("Heart at {second}.0 s") }
}

test "a cue stays chosen through Fire, but not through a tap on the sky" {
  set_time_limit(20m)
  tab = open_tab("/")
  click_each(tab, ["Bouquet at 18.6 s", "Fire"])
  expect tab.attribute("Bouquet at 18.6 s", "aria-pressed") == "true"
  expect tab.is_visible(css(".marker")) and tab.is_enabled("Remove from the timeline")

  tap_sky(tab, 20.0, 50.0)
  expect not tab.is_visible(css(".marker")) and tab.is_disabled("Remove from the timeline")
  expect tab.count(css(".cue")) == 25 and tab.value("Name of the shell") == "Bouquet"
}

test "an arrow that moves nothing is no step, and just the last 100 steps can be undone" {
  set_time_limit(20m)
  tab = open_tab("/")
  tab.press_in("Heart at 0.0 s", "left")
  expect tab.is_disabled("Undo")
  for _ in 0..101 { tab.press("right") }
  expect tab.is_visible("Heart at 20.2 s")

  for _ in 0..100 { tab.click("Undo") }
  expect tab.is_disabled("Undo") and tab.is_visible("Heart at 0.2 s")
}

test "a press on a cue puts its shell on the bench, and a press on its marker doesn't" {
  set_time_limit(20m)
  tab = open_tab("/")
  click_each(tab, ["Bouquet at 18.6 s", "Peony", css(".marker")])
  expect tab.value("Name of the shell") == "Peony"
  tab.hover("Bouquet at 18.6 s")
  tab.pointer_down()
  expect tab.value("Name of the shell") == "Bouquet"
}
