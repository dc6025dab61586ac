import test_tabs { BrowserTab, css, wait }
import ../looking { in_sky, open_page, tap_sky }

with test_tabs

const heart = Cue { tick: 600, slot: 0, aim: Aim { x: 40, y: 30 } }

fn expect_marker_at(tab: BrowserTab, x: F64, y: F64) {
  (marker, sky) = (tab.bounding_box(css(".marker")), tab.bounding_box(css("#sky")))
  (left, top) = in_sky(tab, x, y)
  expect (marker.x + marker.width / 2.0 - sky.x - left).abs() < 1.0
  expect (marker.y + marker.height / 2.0 - sky.y - top).abs() < 1.0
}

fn point_in_lane(tab: BrowserTab, along: F64, down: F64) {
  lane = tab.bounding_box(css("#lane"))
  tab.point_at(css("#lane"), lane.width * along, lane.height * down)
}

test "a tap on the timeline cues the bench's shell, which can be dragged and removed" {
  set_time_limit(20m)
  tab = open_page()
  tab.click("Willow")
  point_in_lane(tab, 0.5, 0.5)
  tab.pointer_down()
  tab.pointer_up()
  expect_marker_at(tab, 80.0, 41.0)

  tab.hover("Willow at 18.0 s")
  tab.pointer_down()
  point_in_lane(tab, 0.25, 0.0)
  tab.pointer_up()
  expect_marker_at(tab, 80.0, 16.0)

  tab.click("Remove from the timeline")
  expect tab.count(css(".cue")) == 0
  tab.click("Undo")
  expect tab.is_visible("Willow at 9.0 s")
}

test "a cue is aimed by dragging its marker, or by the arrow keys" {
  set_time_limit(20m)
  tab = open_page(cues: [heart])
  tab.click("Heart at 10.0 s")
  tab.hover(css(".marker"))
  tab.pointer_down()
  (left, top) = in_sky(tab, 120.0, 50.0)
  tab.point_at(css("#sky"), left, top)
  tab.pointer_up()
  tab.press_in(css(".marker"), "left")
  tab.press_in(css(".cue"), "up")
  tab.press_in(css(".cue"), "right")
  expect_marker_at(tab, 118.0, 48.0)
  expect tab.is_visible("Heart at 10.2 s")
}

test "taps on the sky go on the timeline while it's recording" {
  set_time_limit(20m)
  tab = open_page()
  tap_sky(tab, 80.0, 30.0)
  tab.click("Record")
  wait(1900ms)
  tap_sky(tab, 30.0, 50.0)
  expect tab.count(css(".cue")) == 1
  tab.click("Heart at 2.0 s")
  expect_marker_at(tab, 30.0, 50.0)
}

test "a full timeline says so" {
  set_time_limit(20m)
  tab = open_page(cues: List.filled(60, heart))
  tab.click("Record")
  tap_sky(tab, 80.0, 30.0)
  expect tab.is_visible("The timeline holds at most 60 shells.")
}
