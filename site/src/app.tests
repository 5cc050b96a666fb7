import test_tabs { css, open_tab }

import ./pages {
  dot, expect_in_view, guidance, link, open_ramble, open_touch_screen, picked_count, picked_dot,
  track_count, track_of,
}

with test_tabs

test "the map shows three surveys of the herd, and its clues" {
  tab = open_ramble()
  expect tab.count(css(".map .tile")) == 61
  expect tab.count(css(".dot .april")) == 7
  expect tab.count(css(".dot .july")) == 7
  expect tab.count(css(".dot .october")) == 7
  expect tab.texts(css(".dot .size-tag")) == ["11", "9", "9", "8"]
  expect tab.name_of(dot("6/3")) == "April, row 6, cell 3, rolls 3"
  expect tab.count(dot("6/3", part: ".pips-tag circle")) == 3
  expect tab.attribute(dot("3/5"), "transform") == "translate(100.0 -173.2)"
}

test "the example in README.md works as shown" {
  tab = open_ramble()
  link(tab, "1/2", "1/4")
  expect guidance(tab) == "Linked: 2 cells east in the thaw."
  link(tab, "3/2", "2/2")
  expect guidance(tab) == "Linked: 1 cell north-east in the thaw. That sets the compass."
  link(tab, "3/5", "3/6")
  expect guidance(tab) == "A ball never shrinks, so 11 cm can't become 9 cm."
  tab.click("Hint")
  expect tab.name_of(css(".dot:has(.ring)")) == "July, row 1, cell 5"
  tab.click("Show me")
  expect track_count(tab) == 3 and tab.count(track_of("3/5", "1/5")) == 1
}

test "two taps draw a track from the earlier dot, whichever is tapped first" {
  tab = open_ramble()
  tab.click(dot("1/5"))
  expect tab.attribute(dot("1/5"), "aria-pressed") == "true"
  tab.click(dot("3/5"))
  expect guidance(tab) == "Linked: 2 cells north-east in the thaw."
  expect tab.attribute(track_of("3/5", "1/5"), "transform") == "translate(100.0 -173.2) rotate(-60)"
  expect tab.attribute(css(".track .thaw .bed"), "d") == "M0 0H200"
  expect tab.attribute(dot("1/5"), "aria-pressed") == "false"
}

test "a track is rubbed out by linking its ends again, or by a click on it" {
  tab = open_ramble()
  link(tab, "1/2", "1/4")
  link(tab, "1/4", "1/2")
  expect track_count(tab) == 0
  link(tab, "1/2", "1/4")
  tab.click(track_of("1/2", "1/4"))
  expect track_count(tab) == 0 and guidance(tab) == "Track rubbed out."
}

test "a dot is let go by a second tap, by Escape, or for another of its survey" {
  tab = open_ramble()
  link(tab, "1/2", "1/2")
  expect picked_count(tab) == 0
  link(tab, "1/2", "3/2")
  expect tab.name_of(picked_dot) == "April, row 3, cell 2, rolls 1"
  tab.press("escape")
  expect picked_count(tab) == 0 and track_count(tab) == 0
}

test "a track that breaks a rule is refused, with the reason" {
  (from, to, reason) = each(
    ("1/2", "2/4", "A track joins one survey to the next: April to July, or July to October."),
    ("1/2", "3/6", "A ball rolls in a straight line, and those two dots aren't on one."),
    ("3/4", "8/6", "That's 5 cells, and a ball rolls 3 at most."),
    ("3/2", "3/4", "That ball rolled exactly 1 cell, and not 2."),
    ("3/5", "3/6", "A ball never shrinks, so 11 cm can't become 9 cm."),
    ("1/2", "1/5", "Another ball's dot is in the way, so their tracks would cross."),
  )
  tab = open_ramble()
  link(tab, from, to)
  expect guidance(tab) == reason and track_count(tab) == 0
}

test "a dot that's in the way is ringed" {
  tab = open_ramble()
  link(tab, "1/2", "1/5")
  expect tab.name_of(css(".dot:has(.ring)")) == "July, row 1, cell 4"
}

test "a track that strays from the herd is refused, and the other is pointed out" {
  tab = open_ramble()
  link(tab, "1/2", "1/4")
  link(tab, "3/5", "3/4")
  expect guidance(tab).starts_with("Another track goes east,")
  expect tab.count(css(".track .glow")) == 1 and track_count(tab) == 1
}

test "a Tangle rings both sizes when a ball would shrink, even one that's put aside" {
  tab = open_tab(pages.tangle)
  link(tab, "6/4", "9/1")
  tab.click("Just thaw")
  link(tab, "6/2", "6/4")
  expect guidance(tab) == "A ball never shrinks, so 11 cm can't become 5 cm."
  expect tab.texts(css(".pointed-out:has(.ring) .size-tag")) == ["11", "5"]
  expect tab.count(css(".ring")) == 2 and track_count(tab) == 1
}

test "a dot's new track replaces its old one" {
  tab = open_ramble()
  link(tab, "3/5", "3/4")
  link(tab, "3/5", "1/5")
  expect track_count(tab) == 1 and tab.count(track_of("3/5", "1/5")) == 1
}

test "the largest herd fits a phone, a tablet and a small laptop" {
  (width, height) = each((340, 700), (390, 800), (850, 1100), (1280, 720))
  tab = open_tab("/?level=stampede&herd=1")
  tab.resize(width, height)
  expect not tab.overflows_horizontally(css("html"))
  map = tab.bounding_box(css(".map"))
  stage = tab.bounding_box(css(".stage"))
  expect map.y + map.height <= F64(height)
  expect map.width <= stage.width + 0.5 and map.height <= stage.height + 0.5
}

test "a phone shows the levels, the whole map, the guidance, Hint and Undo, with no scrolling" {
  set_time_limit(120s)
  tab = open_touch_screen("/?level={each("stroll", "ramble", "trek", "stampede", "tangle")}&herd=1")
  expect tab.bounding_box(css(".map")).width > 370.8
  for button in ["Hint", "Show me", "Hint"] {
    expect_in_view(tab, [
      css("h1"),
      css(".levels a"),
      css(".map"),
      css(".dot"),
      css(".guide"),
      button,
      "Undo",
    ])
    tab.tap(button)
  }
}

test "a phone on its side shows the whole map, and a finger beside it scrolls the page" {
  tab = open_touch_screen("/?level=stampede&herd=1", window: (640, 360))
  tab.finger_down(css(".stage"), 60.0, 150.0)
  before = tab.bounding_box(css(".map"))
  tab.finger_move(css(".stage"), 60.0, 20.0)
  tab.finger_up()
  expect tab.bounding_box(css(".map")).y < before.y - 50.0
  expect before.height <= 360.0
}

// A finger on the map draws tracks, so it needs some other place to scroll by.
test "in a window of any shape, the whole map can be seen with a finger's width to spare" {
  set_time_limit(120s)
  finger = 44.0
  tab = open_tab("/?level={each("stroll", "stampede")}&herd=1")
  for width in [320, 480, 640, 830, 850, 1280] {
    for height in [300, 375, 480, 520, 600, 900] {
      tab.resize(width, height)
      map = tab.bounding_box(css(".map"))
      (across, down) = (F64(width) - map.width, F64(height) - map.height)
      expect across >= 0.0 and down >= 0.0
      expect across >= 2.0 * finger or down >= finger

      // Nor is that bought by making the map small.
      expect map.width >= 0.7 * F64(min(width, height)) or map.width >= 400.0
    }
  }
}

test "random clicks and keys never break the page" {
  set_time_limit(120s)
  open_tab("/").run_random_steps(80)
}
