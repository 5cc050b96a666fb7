import test_tabs { BrowserTab, open_tab }

import ./pages { dot_in, guidance, open_ramble, track_count }

with test_tabs

const link_april =
  "Link each April dot to its July dot. Start with one that has only one way to go."

const steer_frost = "Set the compass for the frost. Dots at the edge of the herd say the most."

// Each is a row and a cell to start from, and a row and a cell to end on.
fn draw(tab: BrowserTab, tracks: [(Int, Int, Int, Int)]) {
  for (row, cell, end_row, end_cell) in tracks {
    tab.click(dot_in((row, cell)))
    tab.click(dot_in((end_row, end_cell)))
  }

  tab.press("escape")
}

// The three April dots that are left each have two ways to go, and only the frost can settle them.
fn open_knotted_thaw() -> BrowserTab {
  tab = open_tab(pages.tangle)
  draw(tab, [
    (2, 3, 5, 6), (5, 2, 5, 5), (5, 4, 8, 5), (6, 7, 6, 8), (3, 7, 6, 10), (10, 1, 10, 2),
    (5, 7, 5, 9),
  ])
  expect track_count(tab) == 7
  tab
}

test "when no April dot has one way to go, the guide turns to the frost, and that's no hint" {
  tab = open_knotted_thaw()
  expect guidance(tab) == steer_frost
  tab.reload()
  expect guidance(tab) == steer_frost
  tab.click("Just thaw")
  expect guidance(tab) == steer_frost
  expect (tab.stored(:local, "moss-ball-herd") else "").contains(`"hints_taken":0`)
}

test "once the frost has settled an April dot, the guide turns back to the thaw" {
  tab = open_knotted_thaw()
  draw(tab, [
    (5, 5, 6, 6), (5, 6, 8, 4), (5, 9, 8, 7), (6, 4, 9, 1), (6, 8, 9, 5), (6, 10, 9, 7),
    (7, 4, 8, 3), (8, 5, 11, 5), (9, 2, 11, 2), (10, 2, 11, 1),
  ])
  expect track_count(tab) == 17 and guidance(tab) == link_april
}

test "a compass alone can leave an April dot one way to go" {
  tab = open_ramble()
  tab.click("In the thaw, east and north-east")
  tab.press("escape")
  expect guidance(tab) == link_april
}
