// Things that a test does on the page.
import test_tabs { BrowserTab, becomes_true, css }

pub fn click_each(tab: BrowserTab, buttons: [Str]) {
  for button in buttons { tab.click(button) }
}

// Puts a finger on a point of an element, slides it to each of the offsets from there, and lifts
// it.
pub fn slide_finger(tab: BrowserTab, target: Str, from: (F64, F64), offsets: [(F64, F64)]) {
  tab.finger_down(target, from.0, from.1)
  for (across, down) in offsets { tab.finger_move(target, from.0 + across, from.1 + down) }
  tab.finger_up()
}

// The small page is scrolled up to the sky first. Painting the timeline at each frame is so slow
// without a real GPU that the backlog can keep the next test's page from loading.
pub fn play_to(tab: BrowserTab, second: Int) {
  tab.focus("Poster")
  expect becomes_true(60s, () => tab.value("Time in the show") == "{second}")
}

// Where a place on the stage is, in the pixels of the sky's canvas.
pub fn in_sky(tab: BrowserTab, x: F64, y: F64) -> (F64, F64) {
  box = tab.bounding_box(css("#sky"))
  scale = min(box.width / 160.0, box.height / 100.0)
  (box.width / 2.0 + (x - 80.0) * scale, box.height - (100.0 - y) * scale)
}

pub fn tap_sky(tab: BrowserTab, x: F64, y: F64) {
  (left, top) = in_sky(tab, x, y)
  tab.point_at(css("#sky"), left, top)
  tab.pointer_down()
  tab.pointer_up()
}

// Where a spot in the open shell is, in the pixels of the bench's canvas.
pub fn on_bench(tab: BrowserTab, x: Int, y: Int) -> (F64, F64) {
  half = tab.bounding_box(css("#bench")).width / 2.0
  (half * (1.0 + F64(x) / 1120.0), half * (1.0 + F64(y) / 1120.0))
}

pub fn point_on_bench(tab: BrowserTab, x: Int, y: Int) {
  (left, top) = on_bench(tab, x, y)
  tab.point_at(css("#bench"), left, top)
}

pub fn drag_on_bench(tab: BrowserTab, from: (Int, Int), to: (Int, Int)) {
  point_on_bench(tab, from.0, from.1)
  tab.pointer_down()
  point_on_bench(tab, to.0, to.1)
  tab.pointer_up()
}

pub fn tap_on_bench(tab: BrowserTab, x: Int, y: Int) { drag_on_bench(tab, (x, y), (x, y)) }
