import test_tabs { open_blank_tab }

import ./pages {
  headings, link, open_ramble, open_with, saved_ramble, saved_text, set_saved_text, track_count,
}

with test_tabs

const loss = "Some of your saved marks couldn't be read."

const damaged_stroll = `"Stroll 1":{"links":[[1]]},`

const partly_damaged = `{"entries":{"Ramble 1":{"links":[[0,1],[5,3]],"thaw":"east_north_east"},`
  + damaged_stroll
  + `"Stroll 2":{"was_solved":true}},"last_played":"Ramble 1"}`

test "an unreadable entry costs just its herd, and the page says so until a move" {
  tab = open_with(partly_damaged)
  expect track_count(tab) == 2 and headings(tab)[0] == "East and north-east"
  expect tab.is_visible(loss)
  tab.reload()
  expect tab.is_visible(loss)
  link(tab, "3/5", "1/5")
  expect not tab.is_visible(loss)
  tab.reload()
  expect track_count(tab) == 3 and not tab.is_visible(loss)
  tab.visit("/?level=stroll&herd=1")
  expect track_count(tab) == 0 and not tab.is_visible("Solved") and not tab.is_visible(loss)
  tab.click("Following herd")
  expect tab.is_visible("Solved")
}

// Each of these is JSON, but isn't an entry.
const unreadable_entries: List<Text> = [
  "null",
  "7",
  `"oops"`,
  `"\ud800"`,
  "[[0,1]]",
  `{"links":{}}`,
  `{"links":[[0,1],[0,1,2]]}`,
  `{"links":[[0.5,1]]}`,
  `{"links":` + "[".repeat(300) + "]".repeat(300) + "}",
  `{"thaw":3,"was_solved":true}`,
  `{"frost":["\ud800"]}`,
  `{"hints_taken":9223372036854775808}`,
  `{"hints_taken":1e400}`,
  `{"hints_seen":[{"set_compass":"spring"}]}`,
  `{"was_solved":true,"was_solved":"yes"}`,
]

const three_strolls: List<Entry> = [
  Entry {
    links: [(0, 1), (5, 3)],
    thaw: "north",
    hints_taken: 2,
    hints_seen: [:set_compass(:frost)],
  },
  Entry { frost: "south", hints_taken: 5, was_solved: true },
  Entry { links: [(4, 2)], was_solved: true },
]

test "whichever entry is damaged, and however, the others are saved as they were" {
  set_time_limit(120s)
  damaged = each(0..3)
  tab = open_blank_tab()
  for damage in unreadable_entries {
    var members = List<Text>(), expected = Notebook { last_played: "Stroll 9" }
    for at, entry in three_strolls {
      title = "Stroll {at + 1}"
      members.push(
        json.quote(title) + ":" + if at == damaged { damage } else { json.encode(entry) }
      )
      if at != damaged { expected.entries[title] = entry }
    }

    set_saved_text(tab, `{"entries":{` + members.join(",") + "}}")
    tab.visit("/?level=stroll&herd=9")
    was_told = tab.is_visible(loss)
    tab.press_in("In the thaw, east and north-east", "enter")
    expected.entries["Stroll 9"] = Entry { thaw: "east_north_east" }
    expect json.try_decode<Notebook>(saved_text(tab) else "") == expected
    expect was_told
  }
}

test "the page tells of a loss just when there is one, whatever it opens on" {
  set_time_limit(120s)
  address = each(pages.ramble, "/")
  for (saved, is_loss) in [
    ("[oops", true),
    (`{"entries":7}`, true),
    (partly_damaged, true),
    (saved_ramble.replace(`"entries":{`, `"entries":{` + damaged_stroll), true),
    (partly_damaged.replace(damaged_stroll, ""), false),
    (`{"entries":{"Ramble 1":{"links":[[0,99],[0,2]],"thaw":"up"}}}`, false),
    (saved_ramble, false),
    (`{}`, false),
  ] {
    tab = open_with(saved, address: address)
    expect tab.is_visible(loss) == is_loss
    tab.close()
  }
}

test "unreadable text starts a new notebook, and the page says so until a move" {
  tab = open_with("[oops")
  expect track_count(tab) == 0 and tab.is_visible(loss)
  link(tab, "1/2", "1/4")
  tab.reload()
  expect track_count(tab) == 1 and not tab.is_visible(loss)
}

test "a fresh browser tells of no loss, until marks are lost while it's open" {
  tab = open_ramble()
  expect not tab.is_visible(loss)
  link(tab, "1/2", "1/4")

  // An open page keeps its own notebook, rather than take text that isn't one.
  set_saved_text(tab, "[oops")
  expect track_count(tab) == 1 and not tab.is_visible(loss)
  set_saved_text(tab, `{"entries":{"Ramble 1":7}}`)
  expect track_count(tab) == 0 and tab.is_visible(loss)
}

test "a title that damage has repeated costs no other herd" {
  tab = open_with(partly_damaged.replace(damaged_stroll, each(`"Stroll 2":7,`, `"Stroll 2":{},`)))
  expect track_count(tab) == 2 and tab.is_visible(loss)
  tab.visit("/?level=stroll&herd=2")
  expect tab.is_visible("Solved")
}

test "an unreadable bookmark costs no marks, and an unreadable entry no bookmark" {
  tab = open_with(saved_ramble.replace(`"last_played":"Ramble 1"`, `"last_played":7`))
  expect tab.is_visible("You found the herd!") and not tab.is_visible(loss)
  expect open_with(partly_damaged, address: "/").address() == pages.ramble
}
