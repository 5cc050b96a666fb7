import test_tabs { css }

import ./pages { dot, link, open_ramble, set_compasses, track_count, track_of }

with test_tabs

test "Undo and Redo go a move at a time, and a refused track is no move" {
  tab = open_ramble()
  expect tab.is_disabled("Undo") and tab.is_disabled("Redo") and tab.is_disabled("Clear")
  link(tab, 12, 14)
  link(tab, 32, 22)
  link(tab, 35, 36)
  tab.click("Undo")
  expect track_count(tab) == 1 and tab.count(track_of(12, 14)) == 1
  tab.click("Redo")
  expect track_count(tab) == 2 and tab.is_disabled("Redo")
  tab.reload()
  expect track_count(tab) == 2
}

test "Undo brings back what a compass or Clear rubbed out" {
  tab = open_ramble()
  set_compasses(tab)
  link(tab, 12, 14)
  tab.click(each("In the thaw, west and south-west", "Clear"))
  expect track_count(tab) == 0
  tab.click("Undo")
  expect track_count(tab) == 1
  expect tab.texts(css(".heading")) == ["East and north-east", "South-west and south-east"]
}

test "the keys undo, redo and choose a season" {
  tab = open_ramble()
  link(tab, 12, 14)
  tab.click(dot(32))
  tab.press("ctrl+z")
  expect track_count(tab) == 0 and tab.count(css(".dot[aria-pressed=true]")) == 0
  tab.press("ctrl+shift+z")
  expect track_count(tab) == 1
  tab.press("2")
  expect tab.count(css(".dot.aside .april")) == 7
  tab.press("3")
  expect tab.count(css(".dot.aside")) == 0
}

test "holding H down points out one hint, and doesn't play the herd" {
  tab = open_ramble()
  tab.key_down("h")
  for _ in 0..40 { tab.key_repeat("h") }
  tab.key_up("h")
  expect tab.is_visible("Show me") and track_count(tab) == 0 and tab.count(css(".lit")) == 0
}
