import test_tabs { css, open_tab }

import ./pages {
  headings, link, link_each, open_ramble, set_compasses, set_saved_text, track_count, track_of,
}

test "an entry of any kind gives a board, which is saved and restored unchanged" (entry: Entry) {
  dots = set_puzzle(:stroll, 1).dots
  board = entry.restore(:apart, dots)
  var notebook = Notebook {}
  notebook.write(address.first_herd, board)
  expect notebook.entry(address.first_herd).restore(:apart, dots) == board
}

test "a saved link that's damaged or breaks a rule is left out" {
  dots = set_puzzle(:ramble, 1).dots
  board = Entry { links: [(0, 99), (-1, 1), (0, 2), (0, 1)], thaw: "up" }.restore(:apart, dots)
  expect board.marks.tracks.map(track => (track.from, track.to)) == [(dots[0], dots[1])]
  expect board.marks.thaw is none
}

test "marks outlast a reload and a visit to another herd, and so does an Undo" with test_tabs {
  tab = open_ramble()
  set_compasses(tab)
  link(tab, "1/2", "1/4")
  link(tab, "3/2", "2/2")
  tab.click("Undo")
  tab.click("Following herd")
  tab.click("Previous herd")
  expect track_count(tab) == 1
  tab.visit("/")
  expect track_count(tab) == 1 and tab.count(track_of("1/2", "1/4")) == 1
  expect headings(tab) == ["East and north-east", "South-west and south-east"]
}

test "a solved herd stays solved, and the next visit begins after it" with test_tabs {
  tab = open_ramble()
  link_each(tab, pages.thaw_answer[1..] + pages.frost_answer)
  expect not tab.is_visible("Solved")
  link(tab, "1/2", "1/4")
  tab.press("ctrl+z")
  expect tab.is_visible("Solved")
  tab.visit("/")
  expect tab.texts(css(".picker h2")) == ["Ramble 2"] and not tab.is_visible("Solved")
  tab.click("Trek 10 balls")
  tab.click("Ramble 7 balls")
  expect tab.texts(css(".picker h2")) == ["Ramble 2"]
}

test "two tabs share a herd's marks, and neither can undo the other's" with test_tabs {
  (first, second) = (open_ramble(), open_ramble())
  link(first, "1/2", "1/4")
  link(second, "3/2", "2/2")
  expect track_count(first) == 2 and track_count(second) == 2
  expect first.is_disabled("Undo")
}

test "a Tangle's tracks over dots outlast Undo and a reload, and reach another tab" with test_tabs {
  set_time_limit(120s)
  (first, second) = (open_tab(pages.tangle), open_tab(pages.tangle))
  link(first, "5/2", "5/5")
  link(second, "6/2", "9/2")
  link(second, "5/3", "6/4")
  second.click("Undo")
  expect track_count(first) == 2 and track_count(second) == 2 and first.is_disabled("Undo")
  second.click("Redo")
  first.visit("/")
  expect first.address() == pages.tangle and track_count(first) == 3
  expect first.count(track_of("5/2", "5/5")) == 1 and first.count(track_of("6/2", "9/2")) == 1
}

test "a tab on another herd leaves this one's marks and Undo alone" with test_tabs {
  (first, second) = (open_ramble(), open_tab("/?level=trek&herd=3"))
  link(first, "1/2", "1/4")
  second.click("In the thaw, east and north-east")
  expect track_count(first) == 1 and first.is_enabled("Undo")
  first.reload()
  expect track_count(first) == 1
}

test "another tab's move withdraws a hint that it has made out of date" with test_tabs {
  (first, second) = (open_ramble(), open_ramble())
  set_compasses(first)
  first.click("Hint")
  expect first.is_visible("Show me")
  second.click("In the thaw, west and south-west")
  expect first.is_visible("Hint") and not first.is_visible("Show me")
}

test "the game goes on if the storage is unreadable or full" with test_tabs {
  tab = open_ramble()
  if each(true, false) { set_saved_text(tab, "[oops") } else { tab.set_storage_full(true) }

  link(tab, "1/2", "1/4")
  link(tab, "3/2", "2/2")
  expect track_count(tab) == 2
  tab.click("Hint")
  tab.click("Following herd")
  tab.back()
  expect track_count(tab) == 2
}

test "a move that there's no room to save is drawn, and a toast says so" with test_tabs {
  unsaved = "Your changes couldn't be saved on this device."
  tab = open_ramble()
  tab.set_storage_full(true)
  expect not tab.is_visible(unsaved)
  link(tab, "1/2", "1/4")
  expect tab.count(track_of("1/2", "1/4")) == 1 and tab.is_visible(unsaved)
}

test "a herd can be finished, however its entry was damaged" with test_tabs {
  set_time_limit(120s)
  entry = each(
    `{"links":[[9223372036854775807,-9223372036854775808],[1,1],[2,1],[1,2],[1,2],[12,0]]}`,
    `{"thaw":"","frost":"NORTH","was_solved":true,"hints_taken":9223372036854775806}`,
    `{"links":[[1]],"hints_taken":1e400}`,
  )
  tab = open_tab("/?level=stroll&herd=1")
  set_saved_text(tab, `{"entries":{"Stroll 1":` + entry + "}}")
  tab.reload()

  // There are ten marks to make, at two presses a hint.
  for _ in 0..20 { tab.press("h") }
  expect tab.is_visible("You found the herd!")
}

test "a bookmark that names no herd leads to the first" {
  last_played = each("", "Trek", "Trek 0", "Trek 1000000", "Trek 2 3", "Trek 99999999999999999999")
  expect Notebook { last_played }.bookmark() == address.first_herd
}
