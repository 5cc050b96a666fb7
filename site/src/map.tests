import test_tabs { BoundingBox, BrowserTab, css, open_tab }

import ./helpers { place_of }
import ./pages {
  dot, expect_in_view, laptop, link, open_sized, open_touch_screen, phone, set_compasses,
  track_count,
}
import ./setter { set_puzzle }
import ./words

with test_tabs

fn is_inside(inner: BoundingBox, outer: BoundingBox) -> Bool {
  outer.x <= inner.x <= outer.x + outer.width - inner.width
    and outer.y <= inner.y <= outer.y + outer.height - inner.height
}

test "a size is large enough to read, and leaves most of its ball in its survey's color" {
  tab = open_sized("/?level=stampede&herd=1", each(phone, laptop))
  for (size, survey) in [(14, "july"), (10, "july"), (4, "october"), (7, "october")] {
    measured = ".dot[aria-label$=', {size} cm']"
    expect tab.texts(css("{measured} .size-tag")) == ["{size}"]
    ball = tab.bounding_box(css("{measured} .{survey} .coat"))
    tag = tab.bounding_box(css("{measured} .size-tag"))
    expect tag.height >= 11.0 and tag.width * tag.height < 0.5 * ball.width * ball.height
  }
}

// Stampede 51 has a dot with both two digits and three pips.
test "pips stay on their ball" {
  tab = open_sized(each(pages.ramble, "/?level=stampede&herd=51"), each(phone, laptop))
  balls = tab.bounding_boxes(css(".dot:has(.pips-tag) .coat"))
  for at, pips in tab.bounding_boxes(css(".dot .pips-tag")) { expect is_inside(pips, balls[at]) }
}

test "a one-cell track has a large arrowhead, which nothing covers" {
  set_time_limit(120s)
  tab = open_sized(pages.ramble, each(phone, laptop))
  set_compasses(tab)
  link(tab, "3/2", "2/2")
  link(tab, "7/5", "6/6")
  for end in ["-150.0 -259.8", "150.0 86.6"] {
    expect tab.count(css(".arrowhead.thaw[transform='translate({end}) rotate(-60)']")) == 1
  }

  cell = tab.bounding_box(css(".map")).width / 9.4
  for head in tab.bounding_boxes(css(".arrow")) { expect min(head.width, head.height) > 0.4 * cell }

  // Neither a hint's rings nor a picked dot's marks are drawn after an arrowhead.
  for target in ["Hint", dot("2/2")] {
    tab.click(target)
    expect tab.count(css(".map > .tip")) == 2 and tab.count(css(".tip ~ :not(.tip)")) == 0
  }
}

test "a tap on an arrowhead's tip picks the dot under it, and both ends rub the track out" {
  tab = open_touch_screen(pages.ramble)
  for end in ["3/2", "2/2", "7/5", "6/6"] { tab.tap(dot(end)) }
  expect track_count(tab) == 2
  tab.finger_down(css(".map"), -166.0, -232.0)
  tab.finger_up()
  tab.tap(dot("3/2"))
  expect track_count(tab) == 1
  for end in ["7/5", "6/6"] { tab.tap(dot(end)) }
  expect track_count(tab) == 0 and tab.count(css(".arrowhead")) == 0
}

test "a whisker steps aside for a track, unless that track is put aside" {
  tab = pages.open_ramble()
  set_compasses(tab)
  south_west = css(".whisker[transform='translate(-150.0 -259.8) rotate(-240)']")
  south_east = css(".whisker[transform='translate(-150.0 -259.8) rotate(-300)']")
  expect tab.attribute(south_west, "d") == "M41 -8l9 8l-9 8"
  link(tab, "3/2", "2/2")
  expect tab.attribute(south_west, "d") == "M41 26l9 8l-9 8"
  expect tab.attribute(south_east, "d") == "M41 -8l9 8l-9 8"
  tab.click("Just frost")
  expect tab.attribute(south_west, "d") == "M41 -8l9 8l-9 8" and tab.count(css(".tip.aside")) == 1
}

test "on a phone, a nearly finished Tangle is all in view, and a tap picks a dot under a track" {
  set_time_limit(120s)
  puzzle = set_puzzle(:tangle, 1)
  drawn = puzzle.answer.tracks[..19]
  tab = open_touch_screen(pages.tangle)
  for end in drawn.flat_map(track => [track.from, track.to]) {
    tab.tap(dot(place_of(end, :tangle)))
  }

  expect tab.count(css(".levels a")) == 5 and tab.count(css(".dot")) == 30
  for it in puzzle.dots {
    expect tab.name_of(dot(place_of(it, :tangle))) == words.name_of(it, 5)
  }

  expect_in_view(tab, [css(".levels a"), css(".dot"), css(".guide"), "Hint", "Undo"])
  expect tab.count(css(".map > .tip")) == 19 and tab.count(css(".tip ~ :not(.tip)")) == 0

  rolled_over = puzzle.dots.filter(it => drawn.any(track => track.rolls_through(it.cell)))
  expect rolled_over.size == 7 and tab.count(css(".dot .overpass")) == 7
  for under in rolled_over {
    tab.tap(dot(place_of(under, :tangle)))
    expect tab.attribute(dot(place_of(under, :tangle)), "aria-pressed") == "true"
      and track_count(tab) == 19
    tab.press("escape")
  }
}

test "a track goes on right across a ball, over its moss and under its pips" {
  tab = open_sized(pages.tangle, each(phone, laptop))
  link(tab, "6/8", "6/6")
  expect tab.name_of(dot("6/7")) == "April, row 6, cell 7, rolls 1"
  expect tab.count(css(".overpass")) == 1
  expect tab.count(dot("6/7", part: ".april + .overpass.frost ~ g .pips-tag")) == 1
  ball = tab.bounding_box(dot("6/7", part: ".coat"))
  lane = tab.bounding_box(dot("6/7", part: ".lane"))
  expect lane.x < ball.x and lane.x + lane.width > ball.x + ball.width
  expect lane.height < 0.25 * ball.height
}

test "a track goes round a size, on the side that the dot's own track leaves free" {
  tab = open_tab(pages.tangle)
  lane = css(".dot[aria-label$='10 cm'] .lane")
  link(tab, "5/6", "8/4")
  expect tab.attribute(lane, "d") == "M-54 0Q-40 0 -35 -12A37 37 0 0 1 35 -12Q40 0 54 0"
  link(tab, "6/8", "6/6")
  expect tab.attribute(lane, "d") == "M-54 0Q-40 0 -35 12A37 37 0 0 0 35 12Q40 0 54 0"
  tab.click("Just thaw")
  expect tab.count(lane) == 0
}
