import json
import test_tabs { BrowserTab, css, open_blank_tab, open_tab }
import ../looking { open_page }
import ../rules/recipe { Recipe }
import ../rules/shell { Piece }
import ../rules/spot { Divider, Spot }

with test_tabs

test "the show is still there after a reload" {
  tab = open_tab("/")
  tab.click("Empty")
  tab.reload()
  expect tab.texts(css(".contents")) == ["0 pieces · mass 0"]
  tab.click("Bouquet")
  expect tab.texts(css(".contents")) == ["249 pieces · mass 24,192"]
}

test "two tabs keep each other's changes, and neither can undo the other's" {
  (first, second) = (open_tab("/"), open_tab("/"))
  first.click("Empty")
  second.click("Peony")
  second.click("Empty")
  expect first.is_disabled("Undo")
  for name in ["Heart", "Peony"] {
    first.click(name)
    expect first.texts(css(".contents")) == ["0 pieces · mass 0"]
  }
}

test "a saved shell with a pellet outside its casing isn't read" {
  var packing = Shell()
  packing.pack(Piece { at: Spot(900, 0), filling: :pellet(Recipe(:red, :red, :red)) })
  text = json.encode_deep(packing)
  expect json.try_decode<Shell>(text) == packing
  expect json.try_decode<Shell>(text.replace("900", "990")) is none
}

// A show of one cue, with each shell the same.
fn open_saved(packing: Str, aim: Str) -> BrowserTab {
  rack = List.filled(12, `{"name":"Mine","shell":` + packing + "}").join(",")
  tab = open_blank_tab()
  tab.store(
    :local,
    "show",
    `{"rack":[` + rack + `],"cues":[{"tick":60,"slot":0,"aim":` + aim + "}]}",
  )
  tab.visit("/")
  tab
}

const bare = `{"pieces":[],"dividers":[],"load":0}`

test "a show that was saved before aims had bounds is kept, with its aims in reach" {
  (before, after) = each((`"x":40,"y":30`, `"x":40,"y":30`), (`"x":0,"y":255`, `"x":4,"y":66`))
  tab = open_saved(bare, "\{{before}}")
  expect tab.value("Name of the shell") == "Mine"
  tab.click("Surprise me")
  expect (tab.stored(:local, "show") else "").contains(`"aim":{"stet_version":2,` + after + "}")
  tab.reload()
  expect tab.is_visible("Surprise at 1.0 s")
}

test "a saved show that breaks a rule is set aside, and the first show opens" {
  dot = `"dividers":[{"from":{"x":1000,"y":1000},"to":{"x":1000,"y":1000}}]`
  tab = if each(true, false) {
    open_saved(bare.replace(`"dividers":[]`, dot), `{"x":80,"y":30}`)
  } else {
    open_saved(bare, `{"stet_version":2,"x":80,"y":90}`)
  }

  broken = tab.stored(:local, "show")
  expect tab.value("Name of the shell") == "Heart"
  tab.click("Empty")
  expect broken is not none and tab.stored(:local, "show.unread") == broken
}

test "a shell that's at the limits of depth and dividers is still there after a reload" {
  var made = opening_night.new_show(), deep = Shell()
  deep.pack(Piece { at: Spot(0, 0), filling: :shell(made.rack[10].shell, :long) })
  for x in 0..36 {
    deep.divide(Divider { from: Spot(x, 0), to: Spot(600, 800) })
  }

  expect (deep.depth(), deep.dividers.size) == (3, 36)
  made.rack[0].shell = deep

  tab = open_blank_tab()
  tab.store(:local, "show", to_json(made))
  tab.visit("/")
  tab.click("Clear")
  tab.reload()
  expect tab.texts(css(".contents")) == ["250 pieces · mass 24,192"]
}

// A tab that's frozen, or in the browser's Back list, doesn't hear of a save.
test "a tab that missed another's save doesn't erase it" {
  set_time_limit(20m)
  tab = open_tab("/")
  for button in ["Clear", "Shuffle", "Undo"] { tab.click(button) }
  var theirs = opening_night.new_show()
  theirs.rack[5].name = "Theirs"
  tab.store(:local, "show", to_json(theirs), is_heard: false)

  button = each("Empty", "Undo", "Redo")
  tab.click(button)
  tab.reload()
  expect tab.is_visible("Theirs at 6.8 s")
  expect tab.is_visible("0 pieces · mass 0") == (button == "Empty")
}

test "changes that found the storage full are saved with the next one" {
  set_time_limit(20m)
  tab = open_tab("/")
  tab.click("Shuffle")
  tab.set_storage_full(true)
  for button in ["Empty", "Peony", "Empty"] { tab.click(button) }
  tab.set_storage_full(false)
  tab.click("Clear")
  tab.reload()
  for name in ["Heart", "Peony"] {
    tab.click(name)
    expect tab.texts(css(".contents")) == ["0 pieces · mass 0"]
  }
}

// A field that's removed, or whose page is closed, gets no last event to save in.
test "whatever a text field shows is already saved, after every key" {
  set_time_limit(20m)
  tab = open_page()
  tab.click("Poster")
  for field in ["Title of the poster", "Name of the shell"] {
    tab.type(field, "Zq")
    for key in ["7", "space", "j", "backspace", "k"] {
      tab.press(key)
      shown = "\"{tab.value(field).trim()}\""
      expect (tab.stored(:local, "show") else "").contains(shown)
    }

    expect tab.value(field) == "Zq7 k"
    tab.press("escape")
  }
}

test "the page says when it can't read the saved show" {
  set_time_limit(20m)
  tab = open_saved(bare, `{"x":80,"y":30}`)
  expect not tab.has_text(css("main"), "couldn't be read")
  tab.store(:local, "show", `{"rack":[]}`)
  expect tab.has_text(css("main"), "couldn't be read")
  tab.reload()
  expect tab.has_text(css("main"), "couldn't be read")
  tab.click("Empty")
  expect not tab.has_text(css("main"), "couldn't be read")
}

test "a show that was saved without a wind opens with all that it had, and a wind of 1" {
  tab = open_saved(bare, `{"stet_version":2,"x":80,"y":30}`)
  expect tab.is_visible("Mine at 1.0 s") and tab.value("Wind") == "1"
  expect not tab.has_text(css("main"), "couldn't be read")

  tab.type("Wind", "8")
  text = tab.stored(:local, "show") else panic("it should be saved")
  tab.store(:local, "show", text.replace(`"wind":8`, `"wind":9`))
  tab.reload()
  expect tab.has_text(css("main"), "couldn't be read") and tab.value("Wind") == "1"
}
