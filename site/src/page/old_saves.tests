// Reading a show that an older page saved, or that breaks a rule.
import json
import test_tabs { BrowserTab, css }
import ../rules/recipe { Recipe }
import ../rules/shell { Piece, Shell }
import ../rules/spot { Spot }
import ../testing/pages { open_stored }
import ../testing/reading { contents, saved_shell }
import ../testing/slots

with test_tabs

test "a saved shell with a pellet outside its casing isn't read" {
  var packed = Shell()
  packed.pack(Piece { at: Spot(900, 0), filling: :pellet(Recipe(:red, :red, :red)) })
  text = json.encode_deep(packed)
  expect json.try_decode<Shell>(text) == packed
  expect json.try_decode<Shell>(text.replace("900", "990")) is none
}

// A show of one cue, with each shell the same.
fn open_saved(packing: Str, aim: Str) -> BrowserTab {
  rack = List.filled(12, `{"name":"Mine","shell":` + packing + "}").join(",")
  open_stored(`{"rack":[` + rack + `],"cues":[{"tick":60,"slot":0,"aim":` + aim + "}]}")
}

const bare = `{"pieces":[],"dividers":[],"load":0}`

test "a show that was saved before aims had bounds is kept, with its aims in reach" {
  (before, after) = each((`"x":40,"y":30`, `"x":40,"y":30`), (`"x":0,"y":255`, `"x":4,"y":66`))
  tab = open_saved(bare, "\{{before}}")
  expect tab.value("Name of the shell") == "Mine"
  tab.click("Surprise me")
  expect (tab.stored(:local, "show") else "").contains(`"aim":{"stet_version":2,` + after + "}")
  tab.reload()
  expect tab.is_visible("Surprise at 1.0 s")
}

test "a saved show that breaks a rule is set aside, and the first show opens" {
  dot = `"dividers":[{"from":{"x":1000,"y":1000},"to":{"x":1000,"y":1000}}]`
  tab = if each(true, false) {
    open_saved(bare.replace(`"dividers":[]`, dot), `{"x":80,"y":30}`)
  } else {
    open_saved(bare, `{"stet_version":2,"x":80,"y":90}`)
  }

  broken = tab.stored(:local, "show")
  expect tab.value("Name of the shell") == "Heart"
  tab.click("Empty")
  expect broken is not none and tab.stored(:local, "show.unread") == broken
}

test "the page says when it can't read the saved show" {
  set_time_limit(20m)
  tab = open_saved(bare, `{"x":80,"y":30}`)
  expect not tab.has_text(css("main"), "couldn't be read")
  tab.store(:local, "show", `{"rack":[]}`)
  expect tab.has_text(css("main"), "couldn't be read")
  tab.reload()
  expect tab.has_text(css("main"), "couldn't be read")
  tab.click("Empty")
  expect not tab.has_text(css("main"), "couldn't be read")
}

test "a show that was saved without a wind opens with all that it had, and a wind of 1" {
  tab = open_saved(bare, `{"stet_version":2,"x":80,"y":30}`)
  expect tab.is_visible("Mine at 1.0 s") and tab.value("Wind") == "1"
  expect not tab.has_text(css("main"), "couldn't be read")

  tab.type("Wind", "8")
  text = tab.stored(:local, "show") else panic("it should be saved")
  tab.store(:local, "show", text.replace(`"wind":8`, `"wind":9`))
  tab.reload()
  expect tab.has_text(css("main"), "couldn't be read") and tab.value("Wind") == "1"
}

// The page wrote this text when there were only three fuses.
test "a shell that was saved before there was a together fuse opens as it was" {
  pellet = `{"outer":"red","middle":"red","core":"red","weight":"medium","tail":"clean"}`
  small =
    `{"pieces":[{"at":{"x":0,"y":0},"filling":{"pellet":` + pellet + `}}],"dividers":[],"load":1}`
  middle = `{"pieces":[{"at":{"x":0,"y":0},"filling":{"shell":[`
    + small
    + `,"long"]}}],"dividers":[],"load":2}`
  upper = `{"at":{"x":0,"y":-500},"filling":{"shell":[` + middle + `,"short"]}}`
  lower = `{"at":{"x":0,"y":500},"filling":{"shell":[` + bare + `,"medium"]}}`
  text = `{"pieces":[` + upper + "," + lower + `],"dividers":[],"load":4}`
  tab = open_saved(text, `{"x":80,"y":30}`)
  expect contents(tab) == "4 pieces · mass 144"
  expect json.encode_deep(saved_shell(tab, slots.heart)) == text
}
