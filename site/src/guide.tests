import test_tabs { BrowserTab, open_tab }

import ./board { Board }
import ./helpers { place_of, tracks_at }
import ./pages {
  blank, dot, guidance, headings, link, link_each, open_ramble, saved_text, track_count,
}
import ./setter { set_puzzle }
import ./survey { Marks, Season, Track }

with test_tabs

const link_april =
  "Link each April dot to its July dot. Start with one that has only one way to go."

const link_july =
  "Link each July dot to its October dot. Start with one that has only one way to go."

const set_frost_compass =
  "Set the compass for the frost. Dots at the edge of the herd say the most."

test "the guide opens with the aim, and says which partner a picked dot needs" {
  (place, wanted) = each(
    ("1/2", "Now pick the July dot that this ball became."),
    ("1/4", "Now pick the April dot that it was, or the October dot that it became."),
    ("2/4", "Now pick the July dot that this ball was."),
  )
  tab = open_ramble()
  expect guidance(tab) == pages.opening_words
  tab.click(dot(place))
  expect guidance(tab) == wanted
}

// The three April dots that are left each have two ways to go, and only the frost can decide them.
fn open_knotted_thaw() -> BrowserTab {
  tab = open_tab(pages.tangle)
  link_each(tab, [
    ("2/3", "5/6"), ("5/2", "5/5"), ("5/4", "8/5"), ("6/7", "6/8"), ("3/7", "6/10"),
    ("10/1", "10/2"), ("5/7", "5/9"),
  ])
  tab.press("escape")
  expect track_count(tab) == 7
  tab
}

test "when no April dot has one way to go, the guide turns to the frost, and that's no hint" {
  tab = open_knotted_thaw()
  expect guidance(tab) == set_frost_compass
  tab.reload()
  expect guidance(tab) == set_frost_compass
  tab.click("Just thaw")
  expect guidance(tab) == set_frost_compass
  expect (saved_text(tab) else "").contains(`"hints_taken":0`)
}

test "once the frost has left an April dot one way to go, the guide turns back to the thaw" {
  tab = open_knotted_thaw()
  link_each(tab, [
    ("5/5", "6/6"), ("5/6", "8/4"), ("5/9", "8/7"), ("6/4", "9/1"), ("6/8", "9/5"), ("6/10", "9/7"),
    ("7/4", "8/3"), ("8/5", "11/5"), ("9/2", "11/2"), ("10/2", "11/1"),
  ])
  tab.press("escape")
  expect track_count(tab) == 17 and guidance(tab) == link_april
}

test "a season with a dot that has one way to go comes before one that only has a blank compass" {
  tab = open_tab("/?level=tangle&herd=11")
  link(tab, "6/2", "6/5")
  tab.press("escape")
  expect track_count(tab) == 1 and headings(tab) == [blank, blank]
  expect guidance(tab) == set_frost_compass
  tab.click("Just thaw")
  expect guidance(tab) == set_frost_compass
}

test "a compass alone can leave an April dot one way to go" {
  tab = open_ramble()
  tab.click("In the thaw, east and north-east")
  tab.press("escape")
  expect guidance(tab) == link_april
}

test "the guide starts with the season that's showing, unless only the other has such a dot" {
  tab = open_ramble()
  pages.set_compasses(tab)
  tab.click("Just frost")
  expect guidance(tab) == link_july

  knotted = open_knotted_thaw()
  knotted.click("In the frost, south-west and south-east")
  knotted.click("Just thaw")
  expect guidance(knotted) == link_july
}

// Finds a dot with one way to go as a player could, by trying every track from it.
fn only_way_to_go(board: Board, season: Season) -> Track? {
  for from in board.dots.filter(it => it.survey == season.start) {
    ways = board.dots.filter_map(to => {
      var tried = copy board
      tried.link(from, to) catch _ { return none }
      if tried.marks.tracks.size > board.marks.tracks.size {
        tried.marks.tracks.last()
      } else {
        none
      }
    })

    if ways is [way] { return way }
  }

  none
}

// In Tangle 85 every mark is right, and the next step is from the end of a track. In Tangle 1 the
// first track is wrong.
test "when neither season has such a dot, the guide says the same of right marks as of wrong ones" {
  set_time_limit(120s)
  (number, is_right) = each((85, true), (1, false))
  puzzle = set_puzzle(:tangle, number)
  var board = Board.redrawn(:tangled, puzzle.dots, Marks { ..puzzle.answer, tracks: [] })
  tab = open_tab("/?level=tangle&herd={number}")
  for season in Season.all {
    tab.press_in(
      "In the {season.label}, {board.marks.picked_wedge(season)?.label() else ""}",
      "enter",
    )
  }

  var next = if is_right {
    only_way_to_go(board, :thaw)
  } else {
    some(tracks_at(puzzle.dots, [("6/2", "6/4")])[0])
  }

  while next is some(track) {
    board.link(track.from, track.to)
    for end in [track.from, track.to] { tab.press_in(dot(place_of(end, :tangle)), "enter") }
    tab.press("escape")
    next = only_way_to_go(board, :thaw) else only_way_to_go(board, :frost)
    expect guidance(tab) == match next?.season {
      some(:thaw) => link_april
      some(:frost) => link_july
      none => "Some tracks are still missing. "
        + "Try working back from where the balls stopped, or ask for a hint."
    }
  }

  expect board.marks.tracks.all(track => puzzle.answer.tracks.has(track)) == is_right
}
