import test_tabs { BrowserTab, css, open_tab }
import ../packing/designs
import ../packing/opening_night
import ../rules/shell { Piece }
import ../rules/spot { Spot }
import ../testing/pages { open_phone }
import ../testing/reading { contents, saved_shell, saved_show, selected }
import ../testing/slots
import ../testing/steps { Pointer, click_each, drag_on_bench, on_bench, slide, tap_on_bench }

with test_tabs

const bouquet = "Bouquet at 18.6 s"

test "a tap that wobbles chooses a cue without moving it, and a drag moves it" {
  set_time_limit(20m)
  tab = open_phone()
  for pixels in [2.0, 7.0] {
    tab.click("Wheel at 12.2 s")
    slide(tab, :finger, bouquet, (14.0, 14.0), [(pixels, 0.0)])
    slide(tab, :finger, css(".marker"), (30.0, 30.0), [(pixels, 0.0)])
    expect tab.attribute(bouquet, "aria-pressed") == "true" and tab.is_disabled("Undo")
  }

  slide(tab, :mouse, bouquet, (17.0, 17.0), [(2.0, 0.0)])
  expect saved_show(tab) == opening_night.new_show() and tab.is_disabled("Undo")

  slide(tab, :finger, bouquet, (17.0, 17.0), [(20.0, 0.0)])
  expect tab.is_visible("Bouquet at 20.8 s")
  tab.click("Undo")
  expect saved_show(tab) == opening_night.new_show() and tab.is_disabled("Undo")
}

test "a tap that wobbles packs no divider, and a drag packs two" {
  set_time_limit(20m)
  tab = open_phone()
  click_each(tab, ["Your own", "Divider", "mirror"])
  tab.scroll_by(css("#sky"), 0.0, -2000.0)
  slide(tab, :finger, css("#bench"), on_bench(tab, 0, -100), [(2.0, 0.0)])
  expect saved_show(tab) == opening_night.new_show() and tab.is_disabled("Undo")

  drag_on_bench(tab, (100, -200), (400, -200), pointer: :finger)
  expect saved_shell(tab, slots.your_own).dividers.size == 2
}

type Pressed = cue | marker | divider | select

// Presses something in a shell that has one pellet, and returns whether that counted as a drag.
fn is_drag(tab: BrowserTab, pointer: Pointer, pressed: Pressed, offsets: [(F64, F64)]) -> Bool {
  click_each(tab, if pressed is :cue | :marker { [bouquet] } else { ["Your own", "Divider"] })
  if pressed == :select { tab.click("Select") }
  tab.scroll_by(css("#sky"), 0.0, if pressed == :cue { 2000.0 } else { -2000.0 })
  (target, from) = match pressed {
    :cue => (css(`.cue[aria-pressed="true"]`), (17.0, 17.0))
    :marker => (css(".marker"), (30.0, 30.0))
    :divider | :select => (css("#bench"), on_bench(tab, 15, 15))
  }

  before = saved_show(tab)
  slide(tab, pointer, target, from, offsets)

  // A tap selects the pellet, and a box from beside its center doesn't.
  if pressed == :select { return selected(tab) == "0 selected" }
  if saved_show(tab) == before { return false }
  tab.click("Undo")
  expect saved_show(tab) == before
  true
}

test "whatever is pressed, it's a tap until it strays over 3 pixels, or 8 for a finger" {
  set_time_limit(20m)
  tab = open_phone()
  click_each(tab, ["Your own", "single"])
  tab.scroll_by(css("#sky"), 0.0, -2000.0)
  tap_on_bench(tab, 0, 0)
  for pressed in Pressed.all {
    for (pointer, wobble) in [(Pointer.mouse, 3.0), (Pointer.finger, 8.0)] {
      paths: List<List<(F64, F64)>> = [
        [],
        [(wobble, 0.0)],
        [(-2.0, 0.0), (0.0, wobble)],
        [(wobble + 1.0, 0.0)],
        [(wobble - 1.0, wobble - 1.0)],
        [(20.0, 0.0), (2.0, 0.0)],
      ]

      for path in paths {
        strays = path.any(((across, down)) => across * across + down * down > wobble * wobble)
        expect is_drag(tab, pointer, pressed, path) == strays
      }
    }
  }
}

test "a smaller shell is packed where the press ends, even if that only wobbled" {
  set_time_limit(20m)
  tab = open_tab("/")
  tab.resize(1200, 800)
  click_each(tab, ["Your own", "Smaller shell", "single"])
  slide(tab, :mouse, css("#bench"), on_bench(tab, 0, -500), [(2.0, 0.0)])
  expect saved_shell(tab, slots.your_own).pieces
    == [Piece { at: Spot(14, -500), filling: :shell(designs.star(), :medium) }]
  expect contents(tab) == "91 pieces · mass 12,960"
}

test "the bench and the sky ignore the right button" {
  set_time_limit(20m)
  tab = open_tab("/")
  click_each(tab, ["Your own", "Record"])
  for target in [css("#bench"), css("#sky")] { tab.right_click(target) }
  expect contents(tab) == "0 pieces · mass 0" and tab.count(css(".cue")) == 25
  expect tab.is_disabled("Undo")

  click_each(tab, [css("#bench"), css("#sky")])
  expect contents(tab) == "1 piece · mass 144" and tab.count(css(".cue")) == 26
}
