// Things that a test does on the page.
import json
import test_tabs { BrowserTab, becomes_true, css }
import ../rules/show { Show }

pub const tools_but_select: List<Text> = [
  "Lay pellets", "Ring of pellets", "Heart of pellets", "Star of pellets", "Flower of pellets",
  "Divider", "Smaller shell", "Scoop out",
]

pub fn click_each(tab: BrowserTab, buttons: [Str]) {
  for button in buttons { tab.click(button) }
}

pub type Pointer = mouse | finger

// Presses a point of an element, slides to each of the offsets from there, and lets go.
pub fn slide(
  tab: BrowserTab,
  pointer: Pointer,
  target: Str,
  from: (F64, F64),
  offsets: [(F64, F64)],
) {
  stops = offsets.map(((across, down)) => (from.0 + across, from.1 + down))
  match pointer {
    :mouse => {
      tab.point_at(target, from.0, from.1)
      tab.pointer_down()
      for (x, y) in stops { tab.point_at(target, x, y) }
      tab.pointer_up()
    }
    :finger => {
      tab.finger_down(target, from.0, from.1)
      for (x, y) in stops { tab.finger_move(target, x, y) }
      tab.finger_up()
    }
  }
}

// The small page is scrolled up to the sky first. Painting the timeline at each frame is so slow
// without a real GPU that the backlog can keep the next test's page from loading.
pub fn play_to(tab: BrowserTab, second: Int) {
  tab.focus("Poster")
  expect becomes_true(60s, () => tab.value("Time in the show") == "{second}")
}

// Where a place on the stage is, in the pixels of the sky's canvas.
pub fn in_sky(tab: BrowserTab, x: F64, y: F64) -> (F64, F64) {
  box = tab.bounding_box(css("#sky"))
  scale = min(box.width / 160.0, box.height / 100.0)
  (box.width / 2.0 + (x - 80.0) * scale, box.height - (100.0 - y) * scale)
}

pub fn tap_sky(tab: BrowserTab, x: F64, y: F64) {
  slide(tab, :mouse, css("#sky"), in_sky(tab, x, y), [])
}

// Where a spot in the open shell is, in the pixels of the bench's canvas.
pub fn on_bench(tab: BrowserTab, x: Int, y: Int) -> (F64, F64) {
  half = tab.bounding_box(css("#bench")).width / 2.0
  (half * (1.0 + F64(x) / 1120.0), half * (1.0 + F64(y) / 1120.0))
}

pub fn point_on_bench(tab: BrowserTab, x: Int, y: Int) {
  (left, top) = on_bench(tab, x, y)
  tab.point_at(css("#bench"), left, top)
}

pub fn drag_on_bench(tab: BrowserTab, from: (Int, Int), to: (Int, Int), pointer: Pointer = :mouse) {
  (start, end) = (on_bench(tab, from.0, from.1), on_bench(tab, to.0, to.1))
  slide(tab, pointer, css("#bench"), start, [(end.0 - start.0, end.1 - start.1)])
}

pub fn tap_on_bench(tab: BrowserTab, x: Int, y: Int) { drag_on_bench(tab, (x, y), (x, y)) }

// The center of the violet shell in Bouquet.
pub const violet = (778, -137)

// Puts the smaller shell that's there on the bench.
pub fn enter_nested(tab: BrowserTab, at: (Int, Int)) {
  tab.click("Select")
  tap_on_bench(tab, at.0, at.1)
  tab.click("Open")
}

// Saves a show as another tab would. A tab that's frozen, or in the browser's Back list, doesn't
// hear of that.
pub fn save_elsewhere(tab: BrowserTab, made: Show, is_heard: Bool = true) {
  tab.store(:local, "show", json.encode_deep(made), is_heard: is_heard)
}
