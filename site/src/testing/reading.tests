// Reading back what the page says, and what it has saved.
import json
import test_tabs { BrowserTab, css }
import ../packing/opening_night
import ../rules/shell { Shell }
import ../rules/show { Show, Slot }

pub fn contents(tab: BrowserTab) -> Text { tab.texts(css(".contents")).join("") }

pub fn ledger(tab: BrowserTab) -> Text { tab.texts(css(".ledger")).join("") }

pub fn selected(tab: BrowserTab) -> Text { tab.texts(css(".count")).join("") }

// How many toasts say this.
pub fn times_said(tab: BrowserTab, text: Str) -> Int {
  tab.count(css("[data-kind]"), showing: text)
}

// This is the first show until something has been saved.
pub fn saved_show(tab: BrowserTab) -> Show {
  text = tab.stored(:local, "show") else return opening_night.new_show()
  json.try_decode<Show>(text) else panic("it should be readable")
}

pub fn saved_shell(tab: BrowserTab, slot: Slot) -> Shell {
  expect tab.stored(:local, "show") is not none
  saved_show(tab).rack[slot].shell
}
