// Ways to open the page for a test.
import json
import test_tabs { BrowserTab, open_blank_tab, wait }
import ../packing/opening_night
import ../rules/shell { Shell }
import ../rules/show { Cue, Show }
import ./slots

// Drawing is slow without a real GPU, so it's off until `look`, and there are ten frames a second.
pub fn open_page(cues: [Cue] = []) -> BrowserTab {
  tab = open_blank_tab()
  tab.store(:local, "show", json.encode_deep(Show { ..opening_night.new_show(), cues }))
  tab.add_gpu()
  tab.resize(1100, 720)
  tab.set_frame_rate(10)
  tab.set_gpu_drawing(false)
  tab.visit("/")
  wait(100ms)
  tab
}

// For whole runs of a show, this has as few and as small frames as will keep time.
pub fn open_small_page(cues: [Cue] = []) -> BrowserTab {
  tab = open_page(cues: cues)
  tab.resize(400, 300)
  tab.set_frame_rate(4)
  tab
}

// With no GPU the show stands still, and the test is much quicker.
pub fn open_phone(has_gpu: Bool = false) -> BrowserTab {
  tab = blank_touch_screen()
  if has_gpu { tab.add_gpu() }
  tab.resize(390, 800)
  tab.set_frame_rate(4)
  if has_gpu { tab.set_gpu_drawing(false) }
  tab.visit("/")
  tab
}

// This one has a window of the usual size.
pub fn open_touch_screen() -> BrowserTab {
  tab = blank_touch_screen()
  tab.visit("/")
  tab
}

fn blank_touch_screen() -> BrowserTab {
  tab = open_blank_tab()
  tab.add_touch_screen()
  tab
}

// The browser has this text as its saved show.
pub fn open_stored(text: Str) -> BrowserTab {
  tab = open_blank_tab()
  tab.store(:local, "show", text)
  tab.visit("/")
  tab
}

// The first show, with this packing in place of the heart's.
pub fn open_with(packing: Shell) -> BrowserTab {
  var made = opening_night.new_show()
  made.rack[slots.heart].shell = packing
  open_stored(json.encode_deep(made))
}
