import test_tabs { BrowserTab, css, open_blank_tab, open_tab, wait }

import ./helpers { place_of }
import ./pages {
  dot, guidance, link_all, link_each, open_ramble, open_touch_screen, set_compasses, track_count,
}
import ./setter

with test_tabs

const cheer = "You found the herd!"

fn solve(tab: BrowserTab) {
  set_compasses(tab)
  link_all(tab)
}

fn has_mouse_at(tab: BrowserTab, place: Str) -> Bool {
  tab.count(css(".mouse[transform='translate({place})']")) == 1
}

test "linking every dot is enough, with no wedge picked" {
  tab = open_ramble()
  link_all(tab)
  expect tab.is_visible(cheer)
  tab.press("ctrl+z")
  expect not tab.is_visible(cheer) and track_count(tab) == 13
}

test "a Tangle is solved on a phone's first screen, and stays solved" {
  set_time_limit(120s)
  tab = open_touch_screen(pages.tangle)
  map = tab.bounding_box(css(".map"))
  for track in setter.set_puzzle(:tangle, 1).answer.tracks {
    expect tab.bounding_box(css(".map")) == map
    pages.expect_in_view(tab, [css(".map"), css(".guide"), "Undo"])
    for end in [track.from, track.to] { tab.tap(dot(place_of(end, :tangle))) }
  }

  expect tab.is_visible(cheer)
  tab.tap("Start over")
  expect track_count(tab) == 0 and tab.is_visible("Solved")
}

// A wrong dot is nearer for 1/2, 3/5, 6/3 and 6/5 in the thaw, and for 1/5, 2/2, 3/6 and 6/4 in
// the frost.
test "the result counts the hints, and the tracks that the nearest dot gets wrong" {
  tab = open_ramble()
  tab.click("Hint")
  tab.click("Show me")
  tab.click("Undo")
  solve(tab)
  expect tab.texts(css(".ending p")) == [
    "All 7 balls are tracked, with 1 hint. "
      + "Going by the nearest dot would have got at least 8 of these 14 tracks wrong.",
  ]
}

fn glance_at_hint(tab: BrowserTab) {
  tab.click("Hint")
  tab.press("escape")
}

fn verdict(tab: BrowserTab) -> Text { tab.texts(css(".ending p")).join("").cut('.').0 }

test "a second look at a hint is free, even after a reload" {
  set_time_limit(120s)
  tab = open_ramble()
  for _ in 0..3 { glance_at_hint(tab) }
  tab.reload()
  glance_at_hint(tab)
  solve(tab)
  expect verdict(tab) == "All 7 balls are tracked, with 1 hint"
}

test "a hint isn't counted again after Undo or Start over, which keep the count" {
  set_time_limit(120s)
  tab = open_ramble()
  for button in ["Hint", "Show me", "Undo", "Hint", "Show me", "Hint", "Show me"] {
    tab.click(button)
  }

  tab.click("In the frost, south-west and south-east")
  link_each(tab, pages.thaw_answer[1..] + pages.frost_answer)
  expect verdict(tab) == "All 7 balls are tracked, with 2 hints"
  tab.click("Start over")
  glance_at_hint(tab)
  solve(tab)
  expect verdict(tab) == "All 7 balls are tracked, with 2 hints"
}

test "a count that the first release saved stays, and new hints add to it" {
  set_time_limit(120s)
  tab = pages.open_with(pages.saved_ramble)
  expect verdict(tab) == "All 7 balls are tracked, with 1 hint"
  tab.click("Start over")
  for _ in 0..2 { glance_at_hint(tab) }
  solve(tab)
  expect verdict(tab) == "All 7 balls are tracked, with 2 hints"
}

test "the herd rolls to its October dots, and the slider takes it back" {
  tab = open_ramble()
  tab.set_frame_rate(20)
  solve(tab)
  wait(6s)

  // This follows the ball that goes from 3/5 to 1/5 to 4/8.
  expect tab.count(css(".mouse")) == 7 and has_mouse_at(tab, "350.0 -86.6")
  expect tab.count(css(".past .trail")) == 14 and tab.count(css(".past .arrowhead")) == 14
  expect tab.count(css(".past [transform='translate(100.0 -173.2) rotate(-60)'] [d='M0 0H200']"))
    == 1
  tab.type("Month", "3")
  expect has_mouse_at(tab, "200.0 -346.4") and tab.attribute("Month", "aria-valuetext") == "July"
  tab.type("Month", "1.5")
  wait(1s)
  expect has_mouse_at(tab, "150.0 -259.8")
  tab.click("Watch again")
  wait(6s)
  expect has_mouse_at(tab, "350.0 -86.6")
}

test "with reduced motion, the herd starts where it ends" {
  tab = open_blank_tab()
  tab.set_reduced_motion(true)
  tab.visit(pages.ramble)
  solve(tab)
  expect has_mouse_at(tab, "350.0 -86.6")
}

test "a solved herd can be started over, or left for the next" {
  tab = open_ramble()
  solve(tab)
  tab.click("Start over")
  expect track_count(tab) == 0 and not tab.is_visible(cheer)
  tab.click("Undo")
  tab.click("Next herd")
  expect tab.texts(css(".picker h2")) == ["Ramble 2"] and tab.count(css(".dot")) == 21
}

test "hints solve a Tangle, across a reload, and some speak of the clues" {
  set_time_limit(120s)
  tab = open_tab(pages.tangle)
  var about_clues = 0
  for count in 0..22 {
    if count == 11 { tab.reload() }
    tab.click("Hint")
    if guidance(tab).ends_with("rule out the rest.") {
      about_clues += 1
      tab.press("escape")
      tab.click("Hint")
    }

    tab.click("Show me")
  }

  expect verdict(tab) == "All 10 balls are tracked, with 22 hints" and about_clues > 0
  expect tab.count(css(".past .overpass .lane[d='M-50 0H50']")) == 7
  tab.click("Next herd")
  expect tab.texts(css(".picker h2")) == ["Tangle 2"] and track_count(tab) == 0
}
