import test_tabs { open_tab, wait }
import ../packing/opening_night
import ../rules/show { Aim, Cue }
import ../testing/looking { flame_near, is_red, look }
import ../testing/pages { open_page }
import ../testing/reading { ledger }
import ../testing/slots
import ../testing/steps { click_each }

with test_tabs

// With its rising comet, a bouquet has a mass of 24,288.
const bouquet = Cue { tick: 120, slot: slots.bouquet, aim: Aim { x: 80, y: 30 } }

test "the first picture of a first visit has a heart opening" {
  set_time_limit(20m)
  tab = open_page(cues: opening_night.new_show().cues)
  look(tab)
  expect is_red(flame_near(tab, 80.4, 46.0))
}

test "a cue fires on time, its mass is counted as it burns, and the show repeats" {
  set_time_limit(80m)
  tab = open_page(cues: [bouquet])
  wait(1400ms)
  expect ledger(tab) == "Mass 0 = 0 sparks + 0 left"
  wait(1s)
  expect ledger(tab) == "Mass 96 = 30 sparks + 66 left"
  wait(10s)
  expect ledger(tab) == "Mass 24,288 = 24,288 sparks + 0 left"

  tab.type("Time in the show", "35")
  wait(12s)
  expect ledger(tab) == "Mass 48,576 = 48,576 sparks + 0 left"
}

test "a paused show fires nothing, but a shell can still be fired by hand" {
  set_time_limit(20m)
  tab = open_page(cues: [bouquet])
  click_each(tab, ["Pause the show", "Your own", "Fire"])
  wait(5s)
  expect ledger(tab) == "Mass 96 = 96 sparks + 0 left"
  expect tab.value("Time in the show") == "0"

  tab.click("Play the show")
  wait(3s)
  expect tab.value("Time in the show") == "3"
  tab.click("Start over")
  expect tab.value("Time in the show") == "0"
}

// A heart has 98 pellets, so 31 fill the sky. With its comet, each has a mass of 14,208.
test "once the sky is full, firing by hand is ignored" {
  set_time_limit(80m)
  tab = open_page()
  for _ in 0..35 { tab.click("Fire") }
  wait(6s)
  expect ledger(tab) == "Mass 440,448 = 440,448 sparks + 0 left"
}

test "a surprise and a shuffle change the show, and a reset brings the first one back" {
  tab = open_tab("/")
  tab.click("Surprise me")
  expect tab.value("Name of the shell") == "Surprise"
  tab.click("Shuffle")
  expect not tab.is_visible("98 pieces · mass 14,112") and not tab.is_visible("Saturn at 6.8 s")

  tab.click("Reset")
  tab.click("Replace them")
  expect tab.is_visible("98 pieces · mass 14,112") and tab.is_visible("Saturn at 6.8 s")

  tab.click("Clear")
  expect tab.is_visible("Tap here to put the bench's shell in the show.")
}
