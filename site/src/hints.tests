import test_tabs { css, open_tab }

import ./pages {
  blank, dot, guidance, headings, link, open_ramble, picked_count, set_compasses, track_count,
  track_of,
}
import ./setter { Level, set_puzzle }

type Attempt = link(from: u8, choice: u8) | pick_wedge(Season, Wedge)

// Makes marks that keep the rules, though many of them are wrong.
fn scribble(edit board: Board, attempt: Attempt) {
  match attempt {
    :pick_wedge(season, wedge) => board.pick_wedge(season, wedge)
    :link(from, choice) => {
      end = copy board.dots[Int(from) % board.dots.size]
      tracks = deduce.options(board, end, if end.survey == :april { :thaw } else { :frost })
      if tracks.is_empty() { return }
      track = tracks[Int(choice) % tracks.size]
      board.link(track.from, track.to) catch _ { panic("an option was refused") }
    }
  }
}

test "hints lead from any position to the answer" (
  number: u8,
  attempts: List<Attempt>,
  season: Season,
) {
  set_time_limit(120s)
  puzzle = set_puzzle(Level.all[Int(number) % Level.all.size], number)
  var board = Board(puzzle.spacing, puzzle.dots)
  for attempt in attempts { scribble(edit board, attempt) }

  // At worst, every mark has to be taken back and then made again.
  for _ in 0..2 * (puzzle.answer.tracks.size + 2) {
    hint = hint_for(puzzle, board, season) else break
    before = board.marks.shown_wedge(hint.season())
    hint.apply(puzzle, edit board)

    // The guidance counts on a hint's track never setting a compass.
    after = board.marks.shown_wedge(hint.season())
    if hint is :step(:link(_, _)) { expect after == before }
    if hint is :step(:pick_wedge(_, _)) { expect before is none }
    if hint is :wrong_compass(_) { expect after is none }
  }

  expect board.is_solved()
}

// In some puzzles, such as Ramble 3, a few tracks are forced before the wedge is.
test "the dots that a compass hint rings leave only the true wedge" {
  puzzle = set_puzzle(each(Level.all), each(1..4))
  var board = Board(puzzle.spacing, puzzle.dots), checked = 0
  while hint_for(puzzle, board, :thaw) is some(hint) {
    if hint is :step(:pick_wedge(season, wedge)) {
      dots = witnesses(board, season)
      left = Wedge.all.filter(it => dots.all(end => deduce.wedges_for(board, end, season).has(it)))
      expect left == [wedge] and dots.size <= 3
      checked += 1
    }

    hint.apply(puzzle, edit board)
  }

  expect checked == 2
}

test "a hint first points, and only makes the move when it's asked again" with test_tabs {
  tab = open_ramble()
  tab.click("Hint")
  expect guidance(tab) == "Only one wedge of the thaw's compass gives every ringed dot a partner."
  expect tab.count(css(".ring")) == 2 and tab.count(css(".lit")) == 0
  tab.click("Show me")
  expect headings(tab)[0] == "East and north-east"
  tab.press("h")
  expect guidance(tab) == "The ringed April dot has only one July dot that it could have become."
  expect tab.name_of(css(".dot:has(.ring)")) == "April, row 1, cell 2"
  tab.press("h")
  expect track_count(tab) == 1 and tab.count(track_of("1/2", "1/4")) == 1
}

test "a hint finds a wrong track, even in the season that's put aside" with test_tabs {
  tab = open_ramble()
  link(tab, "1/2", "1/4")
  link(tab, "6/4", "5/5")
  tab.click("Just thaw")
  tab.click("Hint")
  expect guidance(tab) == "The glowing track keeps the rules, but it isn't where that ball went."
  expect tab.count(css(".track:not(.aside) .glow")) == 1
  tab.click("Show me")
  expect track_count(tab) == 1 and tab.count(track_of("1/2", "1/4")) == 1
}

test "a hint is about the season that's showing" with test_tabs {
  tab = open_ramble()
  tab.click("Just frost")
  tab.click("Hint")
  tab.click("Show me")
  expect headings(tab) == [blank, "South-west and south-east"]
}

test "a hint finds a wrong compass" with test_tabs {
  tab = open_ramble()
  tab.click("In the frost, east and north-east")
  tab.click("Hint")
  expect guidance(tab) == "Your compass for the frost is wrong. The herd didn't go that way."
  tab.click("Show me")
  expect tab.count(css(".lit")) == 0
}

test "a hint doesn't ask for a compass that the tracks have set" with test_tabs {
  tab = open_ramble()
  link(tab, "1/2", "1/4")
  link(tab, "3/2", "2/2")
  tab.click("Hint")
  expect guidance(tab) == "The ringed July dot has only one April dot that it could have been."
  tab.click("Show me")
  expect track_count(tab) == 3 and tab.count(track_of("3/5", "1/5")) == 1
}

test "a wrong compass that the tracks hold is traced to a wrong track first" with test_tabs {
  was_picked = each(true, false)
  tab = open_ramble()
  if was_picked { tab.click("In the frost, south-east and east") }
  link(tab, "1/5", "4/8")
  link(tab, "6/6", "6/8")
  tab.click("Hint")
  expect guidance(tab) == "The glowing track keeps the rules, but it isn't where that ball went."
  tab.click("Show me")
  expect track_count(tab) == 1 and tab.count(track_of("1/5", "4/8")) == 1
  if was_picked {
    tab.click("Hint")
    tab.click("Show me")
    expect guidance(tab) == "The compass for the frost is clear again."
  }

  expect tab.count(css(".lit")) == 0
}

test "a hint lets go of a picked dot" with test_tabs {
  tab = open_ramble()
  tab.click(dot("1/2"))
  expect picked_count(tab) == 1
  tab.click("Hint")
  expect picked_count(tab) == 0
}

test "a hint is forgotten once the player has moved on" with test_tabs {
  tab = open_ramble()
  set_compasses(tab)
  tab.click("Hint")
  expect tab.is_visible("Show me")
  link(tab, "1/2", "1/4")
  expect tab.is_visible("Hint") and not tab.is_visible("Show me")
}

test "a hint is withdrawn by Escape, though no mark has changed" with test_tabs {
  tab = open_ramble()
  tab.click("Hint")
  expect tab.is_visible("Show me")
  tab.press("escape")
  expect tab.is_visible("Hint") and not tab.is_visible("Show me")
}

test "a Tangle's hint puts corners round clues, even in the survey that's put aside"
    with test_tabs {
  set_time_limit(120s)
  tab = open_tab(pages.tangle)
  tab.resize(390, 664)
  for _ in 0..24 { tab.press("h") }
  guide = tab.bounding_box(css(".guide"))
  tab.press("1")
  tab.press("h")
  expect guidance(tab)
    == "The ringed April dot has only one July dot that it could have become. "
      + "The clues in purple corners rule out the rest."
  expect tab.name_of(css(".dot:has(.ring)")) == "April, row 6, cell 2, 11 cm"
  expect tab.count(css(".corners")) == 2
  expect tab.count(dot("6/2", part: ".corners")) == 1
  expect tab.name_of(css(".aside.pointed-out:has(.corners)")) == "October, row 9, cell 1, 5 cm"

  // The longer words move nothing.
  expect tab.bounding_box(css(".guide")).height == guide.height
  for _ in 0..2 { tab.press("h") }
  expect tab.count(css(".corners")) == 0 and not guidance(tab).contains("clues")
}
