import test_tabs { open_tab }

with test_tabs

test "keys pause the show, remove a cue, undo and redo" {
  tab = open_tab("/")
  tab.press("p")
  expect tab.is_visible("Play the show")

  tab.press_in("Saturn at 6.8 s", "enter")
  tab.press("backspace")
  expect not tab.is_visible("Saturn at 6.8 s")
  tab.press("ctrl+z")
  expect tab.is_visible("Saturn at 6.8 s")
  tab.press("ctrl+shift+z")
  expect not tab.is_visible("Saturn at 6.8 s")
}

test "the help lists the keys" {
  tab = open_tab("/")
  tab.click("Help")
  expect tab.is_visible("Fire the shell on the bench")
}
