import test_tabs { css, role }

import ./helpers
import ./pages { link, open_ramble, track_count }
import ./rules { Objection }

test "the pictures keep the rules, apart from the one that's marked as wrong" {
  for lesson in lessons {
    tracks = lesson.pairs.map(((from, to)) => rules.track_between(from, to))
    expect tracks.any(a => tracks.any(b => rules.conflict(:apart, a, b) is not none))
      == lesson.is_wrong
  }
}

test "the help opens and closes, and the game's keys wait meanwhile" with test_tabs {
  tab = open_ramble()
  link(tab, "1/2", "1/4")
  tab.click("How to play")
  expect tab.count(css("dialog > .lessons figure .trail")) == 9
  expect tab.count(css("dialog > .lessons figure .arrowhead")) == 9
  tab.press("ctrl+z")
  tab.press("escape")
  expect not tab.is_visible(role(:dialog)) and track_count(tab) == 1
}

test "the help says that both ends rub a track out, outside its part on keys" with test_tabs {
  tab = open_ramble()
  tab.click("How to play")
  expect tab.has_text(css("dialog > p"), "To rub a track out, tap or click both of its ends")
}

test "the help says that the tracks can set a compass" with test_tabs {
  tab = open_ramble()
  tab.click("How to play")
  expect tab.has_text(css("dialog > p"), "on each compass, or let the tracks set it")
}

test "Tangle's pictures show a track over a dot, and one that an April size rules out" {
  [over, ahead] = tangle_lessons.map(
    lesson => lesson.pairs.map(((from, to)) => helpers.track(from, to))
  ) else panic("there aren't two pictures")
  expect rules.conflict(:tangled, over[0], over[1]) is none
    and over[0].rolls_through(over[1].from.cell)
  expect rules.conflict(:tangled, ahead[0], ahead[1])
    == Objection.shrinks(ahead[0].from, ahead[1].to)

  // The mark that forbids a track is in the middle of the picture.
  expect ahead[0].rolls_through(hex.center) and not ahead[1].covers(hex.center)
}

test "the help explains Tangle with two pictures" with test_tabs {
  tab = open_ramble()
  tab.click("How to play")
  part = "dialog [aria-label=Tangle]"
  expect tab.texts(css("{part} strong")) == ["A ball may roll over a dot", "Look ahead to October"]
  expect tab.count(css("{part} figure:first-child .overpass")) == 1
  expect tab.texts(css("{part} figure:has(.forbidden) .size-tag")) == ["9", "7"]
}

test "the rules beside the map are the open level's, and a herd opens as it was left"
    with test_tabs {
  tab = open_ramble()
  link(tab, "1/2", "1/4")
  tab.click("Tangle 10 balls")
  link(tab, "5/2", "5/5")
  expect tab.texts(css(".brief li"))[2..] == [
    "A ball may roll over a dot, but a season's tracks never cross or run together.",
    "A ball never shrinks, from April to October.",
  ]

  tab.click("Ramble 7 balls")
  expect tab.texts(css(".brief li"))[2..]
    == ["A season's tracks never cross or touch.", "A ball never shrinks."]
  expect track_count(tab) == 1 and tab.count(pages.track_of("1/2", "1/4")) == 1
  link(tab, "1/2", "1/5")
  expect pages.guidance(tab) == "Another ball's dot is in the way, so their tracks would cross."
}
