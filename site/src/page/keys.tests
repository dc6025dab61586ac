import test_tabs { css, open_tab }

with test_tabs

test "keys pause the show, remove a cue, undo and redo" {
  tab = open_tab("/")
  tab.press("p")
  expect tab.is_visible("Play the show")

  tab.press_in("Saturn at 6.8 s", "enter")
  tab.press("backspace")
  expect not tab.is_visible("Saturn at 6.8 s")
  tab.press("ctrl+z")
  expect tab.is_visible("Saturn at 6.8 s")
  tab.press("ctrl+shift+z")
  expect not tab.is_visible("Saturn at 6.8 s")
}

test "the help lists the keys" {
  tab = open_tab("/")
  tab.click("Help")
  expect tab.is_visible("Fire the shell on the bench")
}

test "the help explains the together fuse" {
  tab = open_tab("/")
  tab.click("Help")
  expect tab.has_text(css("dialog"), "together fuse all open 1.5 seconds after the outermost shell")
}

test "the help explains reworking, and opens at its top on a phone" {
  tab = open_tab("/")
  tab.resize(320, 640)
  tab.click("Help")
  for words in ["Select alike", "Turn, Flip or Remove", "press Open", "Copy to…", "Hold Space"] {
    expect tab.has_text(css("dialog"), words)
  }

  expect tab.bounding_box(css("dialog h2")).y > 0.0
}
