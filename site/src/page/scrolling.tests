// On a phone, a swipe that scrolls the page does nothing else.
import test_tabs { BrowserTab, css, wait }
import ../testing/pages { open_phone }
import ../testing/reading { ledger, saved_show }
import ../testing/steps { click_each, in_sky, play_to, slide }

with test_tabs

const sky = css("#sky")
const slider = css(`input[aria-label="Wind"]`)
const ruler = css(`input[aria-label="Time in the show"]`)

// This falls as the page is scrolled down.
fn top_of_page(tab: BrowserTab) -> F64 { tab.bounding_box(css("main")).y }

// The page starts from the end that leaves it room to scroll.
fn swipe(tab: BrowserTab, target: Str, from: (F64, F64), down: F64) {
  tab.scroll_by(sky, 0.0, down * 20.0)
  tab.finger_down(target, from.0, from.1)
  top = top_of_page(tab)
  tab.finger_move(target, from.0, from.1 + down)
  tab.finger_up()
  expect (top_of_page(tab) - top) * down > 0.0
}

fn total_mass(tab: BrowserTab) -> Int {
  ledger(tab).words().list()[1].replace(",", "").to_int() else panic("it's a number")
}

test "a swipe from the sky scrolls the page, and only a tap fires a shell" {
  set_time_limit(20m)
  tab = open_phone(has_gpu: true)
  wait(500ms)
  click_each(tab, ["Pause the show", "Record"])
  wait(2s)
  mass = total_mass(tab)

  swipe(tab, sky, (150.0, 60.0), 160.0)
  swipe(tab, sky, (150.0, 220.0), -160.0)
  wait(2s)
  expect tab.count(css(".cue")) == 25 and total_mass(tab) == mass
  expect tab.is_disabled("Undo")

  slide(tab, :finger, sky, (150.0, 100.0), [(2.0, 0.0)])
  wait(2s)
  expect tab.count(css(".cue")) == 26 and total_mass(tab) == mass + 14_208
}

test "a swipe from the wind or the ruler scrolls the page, and leaves the run whole" {
  set_time_limit(80m)
  tab = open_phone(has_gpu: true)
  play_to(tab, 2)
  tab.click("Pause the show")
  swipe(tab, slider, (4.0, 8.0), 100.0)
  expect tab.value("Wind") == "1" and tab.is_disabled("Undo")
  swipe(tab, ruler, (165.0, 8.0), 100.0)
  expect tab.value("Time in the show") == "2"

  tab.click("Play the show")
  tab.resize(400, 300)
  for second in [36, 0] { play_to(tab, second) }
  click_each(tab, ["Poster", "Last whole show"])
  expect tab.texts(css("figcaption")) == ["25 shells and 436,560 sparks in one exposure"]
  tab.click("Close")

  tab.resize(390, 800)
  slide(tab, :finger, slider, (4.0, 8.0), [])
  expect tab.value("Wind") == "-8"
  tab.click("Undo")
  expect tab.value("Wind") == "1" and tab.is_disabled("Undo")
}

// What's saved, where the playhead is, and whether a cue is chosen.
fn state_of(tab: BrowserTab) -> (Text?, F64, Int) {
  (tab.stored(:local, "show"), tab.bounding_box(css(".playhead")).x, tab.count(css(".marker")))
}

// Straight down, at a slant, at exactly 45 degrees, and with a start to one side.
const swipes: List<List<(F64, F64)>> = [
  [(0.0, 48.0)],
  [(-32.0, 48.0)],
  [(48.0, 48.0)],
  [(11.0, 0.0), (11.0, 48.0)],
]

// Only the open shell, a cue and its marker keep a finger from scrolling.
test "wherever a swipe that scrolls begins, nothing else changes at any point of it" {
  set_time_limit(20m)
  tab = open_phone()
  click_each(tab, ["Clear", "Record", "Fire", "Heart at 0.0 s"])
  tab.scroll_by(sky, 0.0, 2000.0)
  (before, screen, top) = (state_of(tab), tab.screen(), top_of_page(tab))
  sky_height = tab.bounding_box(sky).height
  for (targets, paths) in [
    ("#sky, input, #lane", swipes),
    ("button:not(.cue, .marker)", swipes[..1]),
  ] {
    for box in tab.bounding_boxes(css(targets)) {
      (x, y) = (box.x + box.width * 0.2, box.y + box.height * 0.3)

      // Some buttons are off to the side, or have scrolled under the sky.
      if x > 340.0 or (box.y != 0.0 and y < sky_height) { continue }
      for path in paths {
        tab.finger_down(css("main"), x, y - top)
        expect state_of(tab) == before
        for (across, down) in path {
          tab.finger_move(css("main"), x + across, y - top + down)
          expect state_of(tab) == before
        }

        expect tab.screen() == screen
        tab.finger_up()
        expect top_of_page(tab) > top and state_of(tab) == before and tab.screen() == screen
        tab.scroll_by(sky, 0.0, 2000.0)
      }
    }
  }
}

test "each finger fires as it lifts, aimed where it landed, unless it has strayed" {
  set_time_limit(20m)
  tab = open_phone()
  click_each(tab, ["Clear", "Record"])
  for offsets in [[(9.0, 0.0), (0.0, 0.0)], [(0.0, 4.0), (0.0, 9.0)]] {
    slide(tab, :finger, sky, in_sky(tab, 40.0, 20.0), offsets)
  }

  (first, second) = (in_sky(tab, 40.0, 20.0), in_sky(tab, 120.0, 24.0))
  tab.finger_down(sky, first.0, first.1)
  tab.cancel_touch()
  tab.finger_down(sky, first.0, first.1)
  tab.finger_down(sky, second.0, second.1, finger: 2)
  expect tab.count(css(".cue")) == 0
  tab.finger_up(finger: 2)
  tab.finger_up()
  slide(tab, :finger, sky, in_sky(tab, 80.0, 20.0), [(8.0, 0.0)])
  expect saved_show(tab).cues.map(cue => (cue.aim.x, cue.aim.y)) == [(120, 24), (40, 20), (80, 20)]
}

test "a finger's tap or sideways drag sets the time, and so do the keys after a swipe" {
  set_time_limit(20m)
  tab = open_phone()
  tab.scroll_by(sky, 0.0, 2000.0)
  slide(tab, :finger, ruler, (165.0, 8.0), [(2.0, 2.0)])
  expect tab.value("Time in the show") == "18"

  tab.finger_down(ruler, 100.0, 8.0)
  tab.finger_move(ruler, 252.0, 12.0)
  expect tab.value("Time in the show") == "28"
  tab.finger_move(ruler, 52.0, 60.0)
  tab.finger_up()
  expect tab.value("Time in the show") == "5"

  swipe(tab, ruler, (165.0, 8.0), 100.0)
  tab.press_in("Time in the show", "right")
  expect tab.value("Time in the show") == "6"
  swipe(tab, ruler, (165.0, 8.0), 100.0)
  tab.type("Time in the show", "9")
  expect tab.value("Time in the show") == "9"
}
