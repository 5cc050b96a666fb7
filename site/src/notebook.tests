import test_tabs { css, open_blank_tab, open_tab }

import ./pages {
  headings, link, link_each, open_ramble, open_with, saved_ramble, saved_text, set_compasses,
  set_saved_text, track_count, track_of,
}

test "an entry of any kind gives a board, which is saved and restored unchanged" (entry: Entry) {
  dots = set_puzzle(:stroll, 1).dots
  board = entry.restore(:apart, dots)
  var notebook = Notebook {}
  notebook.write(address.first_herd, board)
  expect notebook.entry(address.first_herd).restore(:apart, dots) == board
}

test "a saved link that's damaged or breaks a rule is left out" {
  dots = set_puzzle(:ramble, 1).dots
  board = Entry { links: [(0, 99), (-1, 1), (0, 2), (0, 1)], thaw: "up" }.restore(:apart, dots)
  expect board.marks.tracks.map(track => (track.from, track.to)) == [(dots[0], dots[1])]
  expect board.marks.thaw is none
}

test "a game that the first release saved still opens as it was left" with test_tabs {
  tab = open_ramble()
  set_saved_text(tab, saved_ramble)
  tab.reload()
  expect tab.texts(css(".ending p"))[0].starts_with("All 7 balls are tracked, with 1 hint.")
  tab.visit("/")
  expect tab.texts(css(".picker h2")) == ["Ramble 2"]
}

// An earlier release wrote this when every track was drawn, but no wedge was picked.
const wedgeless_ramble = saved_ramble
  .replace(`"east_north_east"`, "null")
  .replace(`"south"`, "null")
  .replace("true", "false")

test "an older game that only lacked its compasses is solved, and stays so" with test_tabs {
  tab = open_with(wedgeless_ramble)
  expect tab.is_visible("You found the herd!") and tab.is_visible("Solved")
  tab.click("Start over")
  tab.reload()
  expect track_count(tab) == 0 and tab.is_visible("Solved")
}

test "such a game is passed over as solved, without being opened" with test_tabs {
  tab = open_with(wedgeless_ramble, address: "/")
  expect tab.texts(css(".picker h2")) == ["Ramble 2"]
  tab.click("Trek 10 balls")
  tab.click("Ramble 7 balls")
  expect tab.texts(css(".picker h2")) == ["Ramble 2"]
}

test "an older game isn't solved if a link is missing or damaged, or is another herd's" {
  (part, damage) = each(("[0,1],", ""), ("[0,1]", "[0,2]"), ("[0,1]", "[5,3]"), ("e 1", "e 2"))
  text = wedgeless_ramble.replace(part, damage)
  expect read_saved(text) == from_text(text) and read_saved(text) is not none
}

test "marks outlast a reload and a visit to another herd, and so does an Undo" with test_tabs {
  tab = open_ramble()
  set_compasses(tab)
  link(tab, "1/2", "1/4")
  link(tab, "3/2", "2/2")
  tab.click("Undo")
  tab.click("Following herd")
  tab.click("Previous herd")
  expect track_count(tab) == 1
  tab.visit("/")
  expect track_count(tab) == 1 and tab.count(track_of("1/2", "1/4")) == 1
  expect headings(tab) == ["East and north-east", "South-west and south-east"]
}

test "a solved herd stays solved, and the next visit begins after it" with test_tabs {
  tab = open_ramble()
  link_each(tab, pages.thaw_answer[1..] + pages.frost_answer)
  expect not tab.is_visible("Solved")
  link(tab, "1/2", "1/4")
  tab.press("ctrl+z")
  expect tab.is_visible("Solved")
  tab.visit("/")
  expect tab.texts(css(".picker h2")) == ["Ramble 2"] and not tab.is_visible("Solved")
  tab.click("Trek 10 balls")
  tab.click("Ramble 7 balls")
  expect tab.texts(css(".picker h2")) == ["Ramble 2"]
}

test "two tabs share a herd's marks, and neither can undo the other's" with test_tabs {
  (first, second) = (open_ramble(), open_ramble())
  link(first, "1/2", "1/4")
  link(second, "3/2", "2/2")
  expect track_count(first) == 2 and track_count(second) == 2
  expect first.is_disabled("Undo")
}

test "a Tangle's tracks over dots outlast Undo and a reload, and reach another tab" with test_tabs {
  set_time_limit(120s)
  (first, second) = (open_tab(pages.tangle), open_tab(pages.tangle))
  link(first, "5/2", "5/5")
  link(second, "6/2", "9/2")
  link(second, "5/3", "6/4")
  second.click("Undo")
  expect track_count(first) == 2 and track_count(second) == 2 and first.is_disabled("Undo")
  second.click("Redo")
  first.visit("/")
  expect first.address() == pages.tangle and track_count(first) == 3
  expect first.count(track_of("5/2", "5/5")) == 1 and first.count(track_of("6/2", "9/2")) == 1
}

test "a tab on another herd leaves this one's marks and Undo alone" with test_tabs {
  (first, second) = (open_ramble(), open_tab("/?level=trek&herd=3"))
  link(first, "1/2", "1/4")
  second.click("In the thaw, east and north-east")
  expect track_count(first) == 1 and first.is_enabled("Undo")
  first.reload()
  expect track_count(first) == 1
}

test "another tab's move withdraws a hint that it has made out of date" with test_tabs {
  (first, second) = (open_ramble(), open_ramble())
  set_compasses(first)
  first.click("Hint")
  expect first.is_visible("Show me")
  second.click("In the thaw, west and south-west")
  expect first.is_visible("Hint") and not first.is_visible("Show me")
}

test "the game goes on if the storage is unreadable or full" with test_tabs {
  tab = open_ramble()
  if each(true, false) { set_saved_text(tab, "[oops") } else { tab.set_storage_full(true) }

  link(tab, "1/2", "1/4")
  link(tab, "3/2", "2/2")
  expect track_count(tab) == 2
  tab.click("Hint")
  tab.click("Following herd")
  tab.back()
  expect track_count(tab) == 2
}

test "a move that there's no room to save is drawn, and a toast says so" with test_tabs {
  unsaved = "Your changes couldn't be saved on this device."
  tab = open_ramble()
  tab.set_storage_full(true)
  expect not tab.is_visible(unsaved)
  link(tab, "1/2", "1/4")
  expect tab.count(track_of("1/2", "1/4")) == 1 and tab.is_visible(unsaved)
}

const loss = "Some of your saved marks couldn't be read."

const damaged_stroll = `"Stroll 1":{"links":[[1]]},`

const partly_damaged = `{"entries":{"Ramble 1":{"links":[[0,1],[5,3]],"thaw":"east_north_east"},`
  + damaged_stroll
  + `"Stroll 2":{"was_solved":true}},"last_played":"Ramble 1"}`

test "an unreadable entry costs just its herd, and the page says so until a move" with test_tabs {
  tab = open_with(partly_damaged)
  expect track_count(tab) == 2 and headings(tab)[0] == "East and north-east"
  expect tab.is_visible(loss)
  tab.reload()
  expect tab.is_visible(loss)
  link(tab, "3/5", "1/5")
  expect not tab.is_visible(loss)
  tab.reload()
  expect track_count(tab) == 3 and not tab.is_visible(loss)
  tab.visit("/?level=stroll&herd=1")
  expect track_count(tab) == 0 and not tab.is_visible("Solved") and not tab.is_visible(loss)
  tab.click("Following herd")
  expect tab.is_visible("Solved")
}

// Each of these is JSON, but isn't an entry.
const unreadable_entries: List<Text> = [
  "null",
  "7",
  `"oops"`,
  `"\ud800"`,
  "[[0,1]]",
  `{"links":{}}`,
  `{"links":[[0,1],[0,1,2]]}`,
  `{"links":[[0.5,1]]}`,
  `{"links":` + "[".repeat(300) + "]".repeat(300) + "}",
  `{"thaw":3,"was_solved":true}`,
  `{"frost":["\ud800"]}`,
  `{"hints_taken":9223372036854775808}`,
  `{"hints_taken":1e400}`,
  `{"hints_seen":[{"set_compass":"spring"}]}`,
  `{"was_solved":true,"was_solved":"yes"}`,
]

const three_strolls: List<Entry> = [
  Entry {
    links: [(0, 1), (5, 3)],
    thaw: "north",
    hints_taken: 2,
    hints_seen: [:set_compass(:frost)],
  },
  Entry { frost: "south", hints_taken: 5, was_solved: true },
  Entry { links: [(4, 2)], was_solved: true },
]

test "whichever entry is damaged, and however, the others are saved as they were" with test_tabs {
  set_time_limit(120s)
  damaged = each(0..3)
  tab = open_blank_tab()
  for damage in unreadable_entries {
    var members = List<Text>(), expected = Notebook { last_played: "Stroll 9" }
    for at, entry in three_strolls {
      title = "Stroll {at + 1}"
      members.push(
        json.quote(title) + ":" + if at == damaged { damage } else { json.encode(entry) }
      )
      if at != damaged { expected.entries[title] = entry }
    }

    set_saved_text(tab, `{"entries":{` + members.join(",") + "}}")
    tab.visit("/?level=stroll&herd=9")
    was_told = tab.is_visible(loss)
    tab.press_in("In the thaw, east and north-east", "enter")
    expected.entries["Stroll 9"] = Entry { thaw: "east_north_east" }
    expect json.try_decode<Notebook>(saved_text(tab) else "") == expected
    expect was_told
  }
}

test "the page tells of a loss just when there is one, whatever it opens on" with test_tabs {
  set_time_limit(120s)
  address = each(pages.ramble, "/")
  for (saved, is_loss) in [
    ("[oops", true),
    (`{"entries":7}`, true),
    (partly_damaged, true),
    (saved_ramble.replace(`"entries":{`, `"entries":{` + damaged_stroll), true),
    (partly_damaged.replace(damaged_stroll, ""), false),
    (`{"entries":{"Ramble 1":{"links":[[0,99],[0,2]],"thaw":"up"}}}`, false),
    (saved_ramble, false),
    (`{}`, false),
  ] {
    tab = open_with(saved, address: address)
    expect tab.is_visible(loss) == is_loss
    tab.close()
  }
}

test "unreadable text starts a new notebook, and the page says so until a move" with test_tabs {
  tab = open_with("[oops")
  expect track_count(tab) == 0 and tab.is_visible(loss)
  link(tab, "1/2", "1/4")
  tab.reload()
  expect track_count(tab) == 1 and not tab.is_visible(loss)
}

test "a fresh browser tells of no loss, until marks are lost while it's open" with test_tabs {
  tab = open_ramble()
  expect not tab.is_visible(loss)
  link(tab, "1/2", "1/4")

  // An open page keeps its own notebook, rather than take text that isn't one.
  set_saved_text(tab, "[oops")
  expect track_count(tab) == 1 and not tab.is_visible(loss)
  set_saved_text(tab, `{"entries":{"Ramble 1":7}}`)
  expect track_count(tab) == 0 and tab.is_visible(loss)
}

test "a title that damage has repeated costs no other herd" with test_tabs {
  tab = open_with(partly_damaged.replace(damaged_stroll, each(`"Stroll 2":7,`, `"Stroll 2":{},`)))
  expect track_count(tab) == 2 and tab.is_visible(loss)
  tab.visit("/?level=stroll&herd=2")
  expect tab.is_visible("Solved")
}

test "an unreadable bookmark costs no marks, and an unreadable entry no bookmark" with test_tabs {
  tab = open_with(saved_ramble.replace(`"last_played":"Ramble 1"`, `"last_played":7`))
  expect tab.is_visible("You found the herd!") and not tab.is_visible(loss)
  expect open_with(partly_damaged, address: "/").address() == pages.ramble
}

test "a damaged count of hints neither stops a hint nor goes below zero" with test_tabs {
  (saved, shown) = each(
    ("9223372036854775807", "9,223,372,036,854,775,807 hints"),
    ("-1", "1 hint"),
    ("-9223372036854775808", "1 hint"),
  )
  tab = open_ramble()
  set_saved_text(tab, saved_ramble.replace(`taken":1`, `taken":` + saved))
  tab.click("Start over")
  tab.click("Hint")
  expect tab.is_visible("Show me")
  tab.click("Undo")
  expect tab.texts(css(".ending p"))[0].starts_with("All 7 balls are tracked, with {shown}.")
}

test "a herd can be finished, however its entry was damaged" with test_tabs {
  set_time_limit(120s)
  entry = each(
    `{"links":[[9223372036854775807,-9223372036854775808],[1,1],[2,1],[1,2],[1,2],[12,0]]}`,
    `{"thaw":"","frost":"NORTH","was_solved":true,"hints_taken":9223372036854775806}`,
    `{"links":[[1]],"hints_taken":1e400}`,
  )
  tab = open_tab("/?level=stroll&herd=1")
  set_saved_text(tab, `{"entries":{"Stroll 1":` + entry + "}}")
  tab.reload()

  // There are ten marks to make, at two presses a hint.
  for _ in 0..20 { tab.press("h") }
  expect tab.is_visible("You found the herd!")
}

test "a bookmark that names no herd leads to the first" {
  last_played = each("", "Trek", "Trek 0", "Trek 1000000", "Trek 2 3", "Trek 99999999999999999999")
  expect Notebook { last_played }.bookmark() == address.first_herd
}
