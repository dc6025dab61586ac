// Helpers for the tests that open the page and look at its pictures.
import json
import shading { vec2 }
import test_tabs { BrowserTab, TestColor, becomes_true, css, open_blank_tab, wait }
import ./flight/sky { News, Sky }
import ./packing/designs
import ./packing/opening_night
import ./rules/recipe { Recipe }
import ./rules/shell { Piece, Shell }
import ./rules/show { Cue, Show }
import ./rules/spot { Spot }

// Drawing is slow without a real GPU, so it's off until `look`, and there are ten frames a second.
pub fn open_page(cues: [Cue] = []) -> BrowserTab {
  tab = open_blank_tab()
  tab.store(:local, "show", json.encode_deep(Show { ..opening_night.new_show(), cues }))
  tab.add_gpu()
  tab.resize(1100, 720)
  tab.set_frame_rate(10)
  tab.set_gpu_drawing(false)
  tab.visit("/")
  wait(100ms)
  tab
}

// For whole runs of a show, this has as few and as small frames as will keep time.
pub fn open_small_page(cues: [Cue] = []) -> BrowserTab {
  tab = open_page(cues: cues)
  tab.resize(400, 300)
  tab.set_frame_rate(4)
  tab
}

// With no GPU the show stands still, and the test is much quicker.
pub fn open_phone(has_gpu: Bool = false) -> BrowserTab {
  tab = open_blank_tab()
  tab.add_touch_screen()
  if has_gpu { tab.add_gpu() }
  tab.resize(390, 800)
  tab.set_frame_rate(4)
  if has_gpu { tab.set_gpu_drawing(false) }
  tab.visit("/")
  tab
}

// Puts a finger on a point of an element, slides it to each of the offsets from there, and lifts
// it.
pub fn slide_finger(tab: BrowserTab, target: Str, from: (F64, F64), offsets: [(F64, F64)]) {
  tab.finger_down(target, from.0, from.1)
  for (across, down) in offsets { tab.finger_move(target, from.0 + across, from.1 + down) }
  tab.finger_up()
}

// The small page is scrolled up to the sky first. Painting the timeline at each frame is so slow
// without a real GPU that the backlog can keep the next test's page from loading.
pub fn play_to(tab: BrowserTab, second: Int) {
  tab.focus("Poster")
  expect becomes_true(60s, () => tab.value("Time in the show") == "{second}")
}

// Lets some time pass, and draws its last frame.
pub fn look(tab: BrowserTab, after: Duration = 100ms) {
  wait(after - 100ms)
  tab.set_gpu_drawing(true)
  wait(100ms)
  tab.set_gpu_drawing(false)
}

// Where a place on the stage is, in the pixels of the sky's canvas.
pub fn in_sky(tab: BrowserTab, x: F64, y: F64) -> (F64, F64) {
  box = tab.bounding_box(css("#sky"))
  scale = min(box.width / 160.0, box.height / 100.0)
  (box.width / 2.0 + (x - 80.0) * scale, box.height - (100.0 - y) * scale)
}

pub fn tap_sky(tab: BrowserTab, x: F64, y: F64) {
  (left, top) = in_sky(tab, x, y)
  tab.point_at(css("#sky"), left, top)
  tab.pointer_down()
  tab.pointer_up()
}

pub fn sky_color(tab: BrowserTab, x: F64, y: F64) -> TestColor {
  (left, top) = in_sky(tab, x, y)
  tab.color_at(css("#sky"), left, top)
}

// Where a spot in the open shell is, in the pixels of the bench's canvas.
pub fn on_bench(tab: BrowserTab, x: Int, y: Int) -> (F64, F64) {
  half = tab.bounding_box(css("#bench")).width / 2.0
  (half * (1.0 + F64(x) / 1120.0), half * (1.0 + F64(y) / 1120.0))
}

pub fn point_on_bench(tab: BrowserTab, x: Int, y: Int) {
  (left, top) = on_bench(tab, x, y)
  tab.point_at(css("#bench"), left, top)
}

pub fn drag_on_bench(tab: BrowserTab, from: (Int, Int), to: (Int, Int)) {
  point_on_bench(tab, from.0, from.1)
  tab.pointer_down()
  point_on_bench(tab, to.0, to.1)
  tab.pointer_up()
}

pub fn bench_color(tab: BrowserTab, x: Int, y: Int) -> TestColor {
  (left, top) = on_bench(tab, x, y)
  tab.color_at(css("#bench"), left, top)
}

// The pixels on a short upright line through a place on the stage.
pub fn colors_near(tab: BrowserTab, x: F64, y: F64) -> List<TestColor> {
  (left, top) = in_sky(tab, x, y)
  List.filled_by(7, k => tab.color_at(css("#sky"), left, top + F64(k - 3)))
}

// The middle of a flame is nearly white, so this averages all of its bright pixels. It's black if
// there's no flame.
pub fn flame_near(tab: BrowserTab, x: F64, y: F64) -> TestColor {
  bright = colors_near(tab, x, y).filter(color => level(color) > 150)
  count = max(bright.size, 1)
  TestColor {
    r: bright.sum(color => color.r) / count,
    g: bright.sum(color => color.g) / count,
    b: bright.sum(color => color.b) / count,
  }
}

pub fn level(color: TestColor) -> Int { max(color.r, max(color.g, color.b)) }

pub fn is_red(color: TestColor) -> Bool { color.r > 150 and color.r > max(color.g, color.b) + 30 }

pub fn is_green(color: TestColor) -> Bool { is_red(TestColor { ..color, r: color.g, g: color.r }) }

pub fn is_blue(color: TestColor) -> Bool { is_red(TestColor { ..color, r: color.b, b: color.r }) }

// A shell of 1,001 to 1,200 pieces, which are all in five smaller shells near its bottom.
pub fn loaded_with(load: Int) -> Shell {
  pellets = List.filled_by(load - 1001, k => Piece {
    at: Spot(k % 15 * 72 - 500, k / 15 * 72 - 500),
    filling: :pellet(Recipe(:red, :red, :red, weight: :light)),
  })

  inner = List.filled(4, designs.bouquet()) + [designs.packed([pellets])]
  spots = [Spot(-680, 400), Spot(-340, 700), Spot(340, 700), Spot(680, 400), Spot(0, 800)]
  designs.packed([List.filled_by(5, k => Piece { at: spots[k], filling: :shell(inner[k], :long) })])
}

// The first show, with this packing in place of the heart's.
pub fn open_with(packing: Shell) -> BrowserTab {
  var made = opening_night.new_show()
  made.rack[0].shell = packing
  tab = open_blank_tab()
  tab.store(:local, "show", json.encode_deep(made))
  tab.visit("/")
  tab
}

pub fn contents(tab: BrowserTab) -> Text { tab.texts(css(".contents")).join("") }

// How many toasts say this.
pub fn times_said(tab: BrowserTab, text: Str) -> Int {
  tab.count(css("[data-kind]"), showing: text)
}

pub fn tap_on_bench(tab: BrowserTab, x: Int, y: Int) { drag_on_bench(tab, (x, y), (x, y)) }

pub fn click_each(tab: BrowserTab, buttons: [Str]) {
  for button in buttons { tab.click(button) }
}

pub fn selected(tab: BrowserTab) -> Text { tab.texts(css(".count")).join("") }

pub fn saved_show(tab: BrowserTab) -> Show {
  text = tab.stored(:local, "show") else return opening_night.new_show()
  json.try_decode<Show>(text) else panic("it should be readable")
}

// How many sparks a shell sheds, with its rising comet.
pub fn sparks_of(packing: Shell) -> Int {
  var air = Sky(), news = News {}
  air.fire(packing, vec2(80, 30))
  while not air.is_empty() { air.step(0, edit news) }
  news.sparks.size
}
