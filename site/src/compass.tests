import test_tabs { css }

import ./pages {
  blank, dot, guidance, headings, link, link_each, open_ramble, picked_count, saved_text,
  set_compasses, track_count, track_of,
}

with test_tabs

test "a wedge lights its two needles, and a second press clears it" {
  tab = open_ramble()
  tab.click("In the frost, south-west and south-east")
  expect headings(tab) == [blank, "South-west and south-east"]
  expect tab.count(css(".lit")) == 2
  expect tab.count(css(".frost .lit[transform='rotate(-240)']")) == 1
  expect tab.count(css(".frost .lit[transform='rotate(-300)']")) == 1
  expect tab.attribute(css(".wedge[aria-pressed=true]"), "d") == "M0.0 0.0L-37.0 64.1L37.0 64.1Z"
  tab.click("In the frost, south-west and south-east")
  expect tab.count(css(".lit")) == 0
}

test "the guide leads on from the thaw to the frost" {
  tab = open_ramble()
  if each(true, false) { tab.click("In the thaw, east and north-east") }
  link_each(tab, pages.thaw_answer)
  expect guidance(tab).starts_with("Set the compass for the frost.")
  tab.click("In the frost, south-west and south-east")
  tab.press("escape")
  expect guidance(tab).starts_with("Link each July dot to its October dot.")
}

test "each season counts its own tracks" {
  tab = open_ramble()
  link(tab, "1/2", "1/4")
  link(tab, "3/2", "2/2")
  link(tab, "1/4", "2/4")
  expect tab.texts(css(".tally")) == ["2 of 7 tracks", "1 of 7 tracks"]
  expect tab.count(css(".thaw progress[max='7']")) == 1
  expect tab.value(css(".thaw progress")) == "2"
}

test "the compass refuses a track that goes against it, and rubs out those that did" {
  tab = open_ramble()
  link(tab, "1/2", "1/4")
  link(tab, "3/2", "2/2")
  tab.click("In the thaw, north-east and north-west")
  expect guidance(tab).ends_with("That rubbed out 1 track going another way.")
  expect track_count(tab) == 1 and tab.count(track_of("3/2", "2/2")) == 1
  expect headings(tab) == ["North-east and north-west", blank]
  link(tab, "1/2", "1/4")
  expect guidance(tab)
    == "Your compass has the herd going north-east and north-west in that season."
}

test "a dot has whiskers until it has rolled" {
  tab = open_ramble()
  set_compasses(tab)
  expect tab.count(css(".whisker.thaw")) == 14 and tab.count(css(".whisker.frost")) == 14
  for turn in [0, -60] {
    expect tab.count(css(".whisker[transform='translate(100.0 -173.2) rotate({turn})']")) == 1
  }

  link(tab, "1/2", "1/4")
  expect tab.count(css(".whisker.thaw")) == 12 and tab.count(css(".whisker.frost")) == 14
}

test "a picked dot shows where it could have come from, and where it could go" {
  tab = open_ramble()
  tab.click(dot("5/5"))
  expect tab.count(css(".reach.frost")) == 18 and tab.count(css(".reach.thaw")) == 0
  set_compasses(tab)
  tab.click(dot("2/2"))

  // One cell lies to its west, and three to its south-west.
  expect tab.count(css(".reach.thaw")) == 4 and tab.count(css(".reach.frost")) == 6
  expect tab.count(css(".reach.thaw[transform='translate(-250.0 -259.8)']")) == 1
  expect tab.count(css(".reach.frost[transform='translate(0.0 0.0)']")) == 1
}

test "showing one season puts the other's dots and tracks aside, and lets go of a picked dot" {
  tab = open_ramble()
  link(tab, "1/4", "2/4")
  tab.click(dot("5/5"))
  tab.click("Just thaw")
  expect tab.count(css(".dot.aside")) == 7 and tab.count(css(".dot.aside .october")) == 7
  expect tab.count(css(".track.aside")) == 1
  expect picked_count(tab) == 0
  tab.click("Both seasons")
  expect tab.count(css(".aside")) == 0
}

test "tracks in two directions set the compass, which looks like a picked one" {
  tab = open_ramble()
  link(tab, "1/2", "1/4")
  expect headings(tab) == [blank, blank] and tab.count(css(".whisker")) == 0
  link(tab, "3/2", "2/2")
  expect guidance(tab) == "Linked: 1 cell north-east in the thaw. That sets the compass."
  expect headings(tab) == ["East and north-east", blank]
  expect tab.name_of(css(".wedge[aria-pressed=true]")) == "In the thaw, east and north-east"
  expect tab.count(css(".thaw .lit")) == 2 and tab.count(css(".frost .lit")) == 0
  expect tab.count(css(".whisker.thaw")) == 10 and tab.count(css(".whisker.frost")) == 0
  link(tab, "3/5", "1/5")
  expect guidance(tab) == "Linked: 2 cells north-east in the thaw."
  tab.press("escape")
  expect guidance(tab).starts_with("Link each April dot to its July dot.")
  tab.click(dot("6/3"))
  expect tab.count(css(".reach")) == 6
}

test "a compass comes and goes with its tracks, through Undo, Redo and a reload" {
  tab = open_ramble()
  link(tab, "1/2", "1/4")
  link(tab, "3/2", "2/2")
  tab.click("Undo")
  expect track_count(tab) == 1 and headings(tab) == [blank, blank]
  tab.click("Redo")
  expect track_count(tab) == 2 and headings(tab) == ["East and north-east", blank]
  tab.reload()
  expect headings(tab) == ["East and north-east", blank]
  link(tab, "1/2", "1/4")
  expect track_count(tab) == 1 and headings(tab) == [blank, blank]
}

test "a picked wedge outlasts the tracks, until it's picked again" {
  tab = open_ramble()
  tab.click("In the thaw, east and north-east")
  link(tab, "1/2", "1/4")
  link(tab, "3/2", "2/2")
  expect guidance(tab) == "Linked: 1 cell north-east in the thaw."
  tab.reload()
  link(tab, "1/2", "1/4")
  link(tab, "3/2", "2/2")
  expect track_count(tab) == 0 and headings(tab) == ["East and north-east", blank]
  tab.click("In the thaw, east and north-east")
  expect headings(tab) == [blank, blank]
}

test "a track that replaces another may turn a compass that wasn't picked" {
  tab = open_ramble()
  link(tab, "1/5", "4/8")
  link(tab, "6/6", "8/4")
  expect headings(tab) == [blank, "South-west and south-east"]
  link(tab, "2/2", "2/4")
  expect guidance(tab).starts_with("Another track goes south-west,") and track_count(tab) == 2
  link(tab, "6/6", "6/8")
  expect track_count(tab) == 2 and tab.count(track_of("6/6", "6/8")) == 1
  expect headings(tab) == [blank, "South-east and east"]
  expect guidance(tab) == "Linked: 2 cells east in the frost. That sets the compass."
}

test "a track that blanks the compass doesn't say that it sets it" {
  tab = open_ramble()
  link(tab, "1/5", "4/8")
  link(tab, "6/6", "8/4")
  link(tab, "6/6", "8/6")
  expect headings(tab) == [blank, blank]
  expect guidance(tab) == "Linked: 2 cells south-east in the frost."
}

test "the tracks of an older game set its compass, in every tab" {
  first = pages.open_with(`{"entries":{"Ramble 1":{"links":[[0,1],[5,3]]}}}`)
  second = open_ramble()
  for tab in [first, second] { expect headings(tab) == ["East and north-east", blank] }
  (from, to) = each(("1/2", "1/4"), ("3/2", "2/2"))
  link(second, from, to)
  for tab in [first, second] {
    expect track_count(tab) == 1 and headings(tab) == [blank, blank]
  }
}

test "a season's last track says so if it sets the compass" {
  tab = open_ramble()
  link_each(tab, pages.thaw_answer[1..])
  expect headings(tab) == [blank, blank]
  link(tab, "1/2", "1/4")
  expect guidance(tab) == "Linked: 2 cells east in the thaw. That sets the compass."
}

test "picking the wedge that the tracks hold changes nothing, whether or not it was picked" {
  was_picked = each(true, false)
  tab = open_ramble()
  if was_picked { tab.click("In the thaw, east and north-east") }
  link(tab, "1/2", "1/4")
  link(tab, "3/2", "2/2")
  saved = saved_text(tab)
  tab.click("In the thaw, east and north-east")
  expect guidance(tab) == "The thaw's compass stays as it is, since the tracks hold it there."
  expect track_count(tab) == 2 and headings(tab) == ["East and north-east", blank]
  expect saved_text(tab) == saved

  // It was no move, so Undo takes back the track.
  tab.click("Undo")
  expect track_count(tab) == 1
  expect headings(tab)[0] == if was_picked { "East and north-east" } else { blank }
}
