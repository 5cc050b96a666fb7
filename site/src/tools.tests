import test_tabs { BrowserTab, css }

import ./pages {
  blank, dot, guidance, headings, link, link_each, open_ramble, picked_count, saved_text,
  set_compasses, track_count, track_of,
}

with test_tabs

test "Undo and Redo go a move at a time, and a refused track is no move" {
  tab = open_ramble()
  expect tab.is_disabled("Undo") and tab.is_disabled("Redo") and tab.is_disabled("Clear")
  link(tab, "1/2", "1/4")
  link(tab, "3/2", "2/2")
  link(tab, "3/5", "3/6")
  tab.click("Undo")
  expect track_count(tab) == 1 and tab.count(track_of("1/2", "1/4")) == 1
  tab.click("Redo")
  expect track_count(tab) == 2 and tab.is_disabled("Redo")
  tab.reload()
  expect track_count(tab) == 2
}

test "Undo brings back what a compass or Clear rubbed out" {
  tab = open_ramble()
  set_compasses(tab)
  link(tab, "1/2", "1/4")
  tab.click(each("In the thaw, west and south-west", "Clear"))
  expect track_count(tab) == 0
  tab.click("Undo")
  expect track_count(tab) == 1
  expect headings(tab) == ["East and north-east", "South-west and south-east"]
}

test "a wedge and Clear each say what they did, and two presses of Undo take both back" {
  tab = open_ramble()
  tracks: List<(Text, Text)> = [("3/2", "2/2"), ("3/5", "1/5"), ("1/4", "2/4")]
  link_each(tab, tracks)
  tab.click("In the thaw, west and south-west")
  expect guidance(tab)
    == "In the thaw, you have the herd going west and south-west. "
      + "That rubbed out 2 tracks going another way."
  tab.click("Clear")
  expect guidance(tab) == "The map is clear. Undo brings your marks back."
  for _ in 0..2 { tab.click("Undo") }
  expect track_count(tab) == 3 and tracks.all(((from, to)) => tab.count(track_of(from, to)) == 1)
  expect headings(tab) == [blank, blank]
}

test "the keys undo, redo and choose a season" {
  tab = open_ramble()
  link(tab, "1/2", "1/4")
  tab.click(dot("3/2"))
  tab.press("ctrl+z")
  expect track_count(tab) == 0 and picked_count(tab) == 0
  tab.press("ctrl+shift+z")
  expect track_count(tab) == 1
  tab.press("2")
  expect tab.count(css(".dot.aside .april")) == 7
  tab.press("3")
  expect tab.count(css(".dot.aside")) == 0
}

test "holding H down points out one hint, and doesn't play the herd" {
  tab = open_ramble()
  tab.key_down("h")
  for _ in 0..40 { tab.key_repeat("h") }
  tab.key_up("h")
  expect tab.is_visible("Show me") and track_count(tab) == 0 and tab.count(css(".lit")) == 0
}

// Whatever the key does when it goes down, holding it there does nothing more.
fn expect_no_repeat(tab: BrowserTab, key: Str) {
  tab.key_down(key)
  pressed = (tab.screen(), saved_text(tab))
  for _ in 0..2 {
    tab.key_repeat(key)
    expect (tab.screen(), saved_text(tab)) == pressed
  }

  tab.key_up(key)
}

test "a shortcut that's held down acts once, unless it's Undo or Redo" {
  tab = open_ramble()
  for command in commands {
    if command.id is not (:undo | :redo) { expect_no_repeat(tab, command.keys) }
  }
}

test "Enter or Space that's held down on any kind of control acts once" {
  key = each("enter", "space")
  tab = open_ramble()
  link(tab, "3/2", "2/2")
  wedge = "In the thaw, east and north-east"
  for control in [
    dot("1/2"),
    track_of("3/2", "2/2"),
    wedge,
    "Hint",
    "Just thaw",
    "Clear",
    "Following herd",
  ] {
    tab.focus(control)
    expect_no_repeat(tab, key)
  }
}

test "Undo and Redo go on for as long as their keys are held" {
  tab = open_ramble()
  link_each(tab, pages.thaw_answer)
  tab.key_down("ctrl")
  tab.key_down("z")
  for _ in 0..4 { tab.key_repeat("z") }
  tab.key_up("z")
  expect track_count(tab) == 2
  tab.key_down("shift")
  tab.key_down("z")
  for _ in 0..2 { tab.key_repeat("z") }
  expect track_count(tab) == 5
}
