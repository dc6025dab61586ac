import test_tabs { BrowserTab, TestColor, becomes_true, css, wait }
import ../packing/opening_night
import ../rules/show { Aim, Cue }
import ../testing/looking { flame_near, is_red, level, look }
import ../testing/pages { open_page, open_small_page }
import ../testing/reading { contents, ledger, saved_show }
import ../testing/slots
import ../testing/steps { click_each, drag_on_bench, play_to, slide, tap_sky }

with test_tabs

const heart = Cue { tick: 6, slot: slots.heart, aim: Aim { x: 110, y: 30 } }

// The color of a print at a place on the stage.
fn print_color(tab: BrowserTab, print: Str, x: F64, y: F64) -> TestColor {
  scale = tab.bounding_box(css(print)).width / 160.0
  tab.color_at(css(print), x * scale, y * scale)
}

// Whether a print has red trails on the way to the heart's tip.
fn has_heart(tab: BrowserTab, print: Str) -> Bool {
  colors = List.filled_by(6, k => print_color(tab, print, 110.0 + F64(k) * 0.25, 46.0))
  colors.any(color => color.r > 110 and color.r > color.g + 50)
}

// The plate is only exposed while the tab draws, so this draws every frame of the heart's burst.
fn watch_heart() -> BrowserTab {
  tab = open_page(cues: [heart])
  wait(1500ms)
  tab.set_frame_rate(4)
  tab.set_gpu_drawing(true)
  wait(2750ms)
  tab.set_gpu_drawing(false)
  tab.set_frame_rate(10)
  wait(2s)
  tab
}

test "the poster keeps a burst after it has gone from the sky, and after the show has ended" {
  set_time_limit(80m)
  tab = watch_heart()
  look(tab)
  expect level(flame_near(tab, 110.4, 46.0)) == 0
  expect has_heart(tab, "#small-print")

  tab.type("Time in the show", "36")
  look(tab, after: 500ms)
  expect not has_heart(tab, "#small-print")

  tab.click("Poster")
  look(tab)
  expect has_heart(tab, "#print")
  expect level(print_color(tab, "#print", 50.0, 30.0)) < 70
  expect tab.texts(css("figcaption")) == ["1 shell and 14,208 sparks in one exposure"]

  tab.click("Exposing now")
  look(tab)
  expect not has_heart(tab, "#print")
}

test "the poster is saved as a picture" {
  set_time_limit(20m)
  tab = open_page()
  tab.click("Poster")
  tab.set_gpu_drawing(true)
  tab.click("Save as a picture")
  tab.set_gpu_drawing(false)
  expect becomes_true(10s, () => tab.downloads().size == 1)

  // A PNG's header has its width and height. Blank paper would take far fewer bytes than this.
  png = tab.downloads()[0].body
  expect png.be32(16) == 2048 and png.be32(20) == 1464
  expect png.size > 400_000
}

test "a title that's being typed is kept when Escape closes the poster" {
  set_time_limit(20m)
  tab = open_page()
  tab.click("Poster")
  tab.type("Title of the poster", "For Mina")
  tab.press("escape")
  tab.click("Poster")
  expect tab.value("Title of the poster") == "For Mina"
}

// An empty shell sheds just the 96 sparks of its comet.
test "the open poster keeps its picture when the show ends" {
  set_time_limit(20m)
  tab = open_page()
  tab.set_frame_rate(4)
  tab.type("Time in the show", "35")
  click_each(tab, ["Your own", "Fire", "Poster"])
  wait(3s)
  expect tab.texts(css("figcaption")) == ["1 shell and 96 sparks in one exposure"]
}

test "both exposures last for as long as the poster is open, and then the show repeats" {
  set_time_limit(20m)
  tab = open_page(cues: [Cue { ..heart, tick: 2130, slot: slots.your_own }])
  tab.set_frame_rate(4)
  click_each(tab, ["Your own", "Fire"])
  tab.type("Time in the show", "35")
  wait(3s)
  tab.type("Time in the show", "35")
  tab.click("Poster")
  for _ in 0..3 {
    wait(3s)
    tab.click("Last whole show")
    expect tab.texts(css("figcaption")) == ["2 shells and 192 sparks in one exposure"]
    tab.click("Exposing now")
    expect tab.texts(css("figcaption")) == ["1 shell and 96 sparks in one exposure"]
  }

  tab.click("Close")
  wait(500ms)
  expect tab.value("Time in the show") == "0"
}

// The caption of one of the poster's editions, or none if that can't be chosen.
fn caption_of(tab: BrowserTab, title: Str) -> Text? {
  tab.click("Poster")
  var caption: Text? = none
  if tab.is_enabled(title) {
    tab.click(title)
    caption = tab.texts(css("figcaption"))[0]
  }

  tab.click("Close")
  caption
}

fn let_run_end(tab: BrowserTab) {
  play_to(tab, 36)
  play_to(tab, 0)
}

const one_heart = "1 shell and 14,208 sparks in one exposure"
const first_show = "25 shells and 436,560 sparks in one exposure"

test "a shell from before Start over bursts in the sky, and leaves the new poster alone" {
  set_time_limit(20m)
  tab = open_page()
  tab.resize(640, 420)
  tab.click("Bouquet")
  tap_sky(tab, 50.0, 30.0)
  wait(500ms)
  click_each(tab, ["Start over", "Heart"])
  tap_sky(tab, 110.0, 30.0)
  wait(1500ms)
  tab.set_frame_rate(4)
  tab.set_gpu_drawing(true)
  wait(750ms)
  expect is_red(flame_near(tab, 50.0, 6.1))
  wait(2s)
  tab.set_gpu_drawing(false)
  wait(7750ms)
  expect ledger(tab) == "Mass 38,496 = 38,496 sparks + 0 left"

  tab.click("Poster")
  tab.set_frame_rate(10)
  look(tab, after: 400ms)
  expect tab.texts(css("figcaption")) == [one_heart]
  expect has_heart(tab, "#print")
  for x in 25..75 { expect level(print_color(tab, "#print", F64(x), 30.0)) < 90 }
}

test "a run that's begun under the last one's finale has just its own sparks" {
  set_time_limit(80m)
  tab = open_small_page(cues: opening_night.new_show().cues)
  play_to(tab, 31)
  tab.click("Start over")
  let_run_end(tab)
  expect caption_of(tab, "Last whole show") == first_show
}

// The three bouquets have burst, are rising, and are in the mortar. An empty shell follows them.
test "however a run is begun, its poster has just the shells fired since, and the sky has all" {
  set_time_limit(20m)
  tab = open_small_page(cues: [Cue { ..heart, slot: slots.bouquet }])
  tab.click("Bouquet")
  for delay in [1500ms, 500ms] {
    wait(delay)
    tab.click("Fire")
  }

  buttons: List<Str> = each(["Start over"], ["Shuffle"], ["Reset", "Replace them"])
  click_each(tab, buttons + ["Pause the show"])
  wait(500ms)
  expect caption_of(tab, "Exposing now") == "0 shells and 0 sparks in one exposure"

  click_each(tab, ["Your own", "Fire"])
  wait(6s)
  expect caption_of(tab, "Exposing now") == "1 shell and 96 sparks in one exposure"
  expect ledger(tab) == "Mass 72,960 = 72,960 sparks + 0 left"
}

test "runs whose playhead is moved past a cue, either way, leave the last whole show alone" {
  set_time_limit(80m)
  tab = open_small_page(cues: opening_night.new_show().cues)
  let_run_end(tab)
  for (from, to, shells) in [(8, "33", 7), (12, "4", 30)] {
    play_to(tab, from)
    tab.type("Time in the show", to)
    play_to(tab, 36)
    expect (caption_of(tab, "Exposing now") else "").starts_with("{shells} shells and")
    play_to(tab, 0)
    expect caption_of(tab, "Last whole show") == first_show
  }
}

test "a run that loses its picture with the GPU isn't a whole show, and the next one is" {
  set_time_limit(80m)
  tab = open_small_page(cues: opening_night.new_show().cues)
  play_to(tab, 27)
  tab.lose_gpu(missing_for: 1s)
  let_run_end(tab)
  expect caption_of(tab, "Last whole show") is none
  let_run_end(tab)
  expect caption_of(tab, "Last whole show") == first_show
}

test "when the GPU takes the open poster, what's left isn't called the last whole show" {
  set_time_limit(20m)
  tab = open_small_page(cues: [Cue { ..heart, slot: slots.your_own }])
  wait(1s)
  tab.type("Time in the show", "36")
  play_to(tab, 1)
  tab.click("Poster")
  expect tab.texts(css(`[role="tab"][aria-selected="true"]`)) == ["Last whole show"]
  tab.lose_gpu(missing_for: 1s)
  wait(3s)
  expect tab.texts(css(`[role="tab"][aria-selected="true"]`)) == ["Exposing now"]
}

type Step = play(to: Int) | move(to: Int) | press(Text) | lose_gpu

// The timeline has one empty shell, at 1.5 s. Each run ends with a skip over its empty ending.
test "a run is whole unless a move passed a cue, or some of its picture was lost" {
  set_time_limit(20m)
  one = "1 shell and 96 sparks in one exposure"
  two = "2 shells and 192 sparks in one exposure"
  cases: List<(List<Step>, Text?)> = [
    ([:move(1), :play(3), :move(2)], one),
    ([:play(2), :press("Pause the show"), :press("Fire"), :press("Play the show")], two),
    ([:lose_gpu, :play(2)], one),
    ([:play(2), :lose_gpu, :press("Start over"), :play(2)], one),
    ([:press("Fire"), :move(2), :press("Start over"), :play(2)], one),
    ([:press("Fire"), :move(2)], none),
    ([:play(2), :move(1), :play(2)], none),
    ([:move(2), :move(1), :play(2)], none),
    ([:play(2), :lose_gpu, :press("Fire")], none),
    ([:play(2), :press("Clear"), :move(0), :play(1)], one),
  ]

  tab = open_small_page(cues: [Cue { ..heart, tick: 90, slot: slots.your_own }])
  for (steps, expected) in cases {
    tab.reload()
    tab.click("Your own")
    for step in steps + [:move(36), :play(0)] {
      match step {
        :play(second) => play_to(tab, second)
        :move(second) => tab.type("Time in the show", "{second}")
        :press(button) => tab.click(button)
        :lose_gpu => tab.lose_gpu(missing_for: 1s)
      }
    }

    expect caption_of(tab, "Last whole show") == expected
  }
}

test "a shell that's recorded at 0 s goes up once, and the cues that were there still fire" {
  set_time_limit(40m)
  star = Cue { tick: 0, slot: slots.star, aim: Aim { x: 58, y: 50 } }
  cases: List<(List<Cue>, Text, Text)> = [
    ([], one_heart, one_heart),
    (
      [star],
      "3 shells and 40,320 sparks in one exposure",
      "2 shells and 27,264 sparks in one exposure",
    ),
  ]

  (cues, first_run, next_run) = each(cases)
  tab = open_small_page(cues: cues)
  tab.click("Start over")
  play_to(tab, 2)
  tab.click("Pause the show")
  tab.type("Time in the show", "0")
  click_each(tab, ["Heart", "Record", "Fire", "Play the show"])
  play_to(tab, 8)
  expect tab.count(css(".cue")) == cues.size + 1 and tab.count("Heart at 0.0 s") == 1
  expect caption_of(tab, "Exposing now") == first_run

  tab.click("Start over")
  play_to(tab, 8)
  expect caption_of(tab, "Exposing now") == next_run
}

// An empty shell sheds just the 96 sparks of its comet.
test "a recorded shell doesn't go up again in its run when it's retimed, or undone and redone" {
  set_time_limit(20m)
  tab = open_small_page()
  click_each(tab, ["Start over", "Pause the show", "Your own", "Record", "Fire", "Undo", "Redo"])

  tab.press_in("Your own at 0.0 s", "right")
  tab.click("Play the show")
  play_to(tab, 3)
  expect tab.is_visible("Your own at 0.2 s")
  expect caption_of(tab, "Exposing now") == "1 shell and 96 sparks in one exposure"
}

test "a move over a recorded cue that has gone up skips nothing, so the run is whole" {
  set_time_limit(20m)
  tab = open_small_page(cues: opening_night.new_show().cues)
  click_each(tab, ["Clear", "Start over"])
  play_to(tab, 2)
  click_each(tab, ["Pause the show", "Record", "Fire"])
  recorded_at = saved_show(tab).cues[0].tick
  for _ in 0..10 { tab.press_in(css(".cue"), "right") }
  expect saved_show(tab).cues.map(cue => cue.tick) == [recorded_at + 120]

  tab.type("Time in the show", "6")
  tab.click("Play the show")
  play_to(tab, 13)
  tab.type("Time in the show", "36")
  play_to(tab, 0)
  expect caption_of(tab, "Last whole show") == one_heart
}

fn title_of(tab: BrowserTab) -> Text {
  tab.click("Poster")
  title = tab.value("Title of the poster")
  tab.press("escape")
  title
}

test "an empty title is kept, undone, redone and saved as any other is" {
  set_time_limit(20m)
  tab = open_small_page(cues: opening_night.new_show().cues)
  tab.click("Poster")
  tab.type("Title of the poster", "")
  tab.press("escape")
  expect title_of(tab) == ""
  tab.click("Undo")
  expect title_of(tab) == "Sky Flowers over the Lake"
  tab.click("Redo")
  tab.reload()
  expect title_of(tab) == ""
}

test "README.md's example works as shown" {
  set_time_limit(40m)
  tab = open_page(cues: opening_night.new_show().cues)
  tab.set_frame_rate(4)
  click_each(tab, ["Clear", "Your own", "Ring of pellets"])
  drag_on_bench(tab, (0, 0), (1100, 0))
  expect contents(tab) == "56 pieces · mass 8,064"

  tab.click("Fire")
  slide(tab, :mouse, css("#lane"), (tab.bounding_box(css("#lane")).width * 5.0 / 36.0, 20.0), [])
  expect tab.is_visible("Your own at 5.0 s")

  click_each(tab, ["Start over", "Poster", "Exposing now"])
  wait(10s)
  expect tab.texts(css("figcaption")) == ["1 shell and 8,160 sparks in one exposure"]
  tab.click("Save as a picture")
  expect becomes_true(10s, () => tab.downloads().size == 1)
}
