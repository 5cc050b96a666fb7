// What the page tests share. They play Ramble 1, whose answer was worked out by hand from this map.
// A is April, J is July and O is October. A number is a size, and each ' is a cell to roll.
//
//     row 1          .   A   .   J   J
//     row 2        .   J   .   O   .   .
//     row 3      .   A'  .   J   A11 J9  .
//     row 4    .   .   .   .   O   .   .   O
//     row 5  .   .   .   .   O   .   .   .   .
//     row 6    .   .  A''' J   A9  J8  .   O
//     row 7      .   .   .   .   A   .   .
//     row 8        .   A   .   O   .   O
//     row 9          .   .   .   .   .
//
// A dot is written as its row and its cell, so 35 is row 3, cell 5.
import test_tabs { BrowserTab, css, open_blank_tab, open_tab }

import ./survey { Dot }
import ./words

pub const thaw_answer = [(12, 14), (32, 22), (35, 15), (63, 34), (65, 36), (75, 66), (82, 64)]
pub const frost_answer = [(14, 24), (15, 48), (22, 55), (34, 45), (36, 68), (64, 84), (66, 86)]

pub const ramble = "/?level=ramble&herd=1"

pub const tangle = "/?level=tangle&herd=1"

pub fn tangle_dot(wanted: Dot) -> Text { css(".dot[aria-label='{words.name_of(wanted, 5)}']") }

pub fn open_ramble() -> BrowserTab { open_tab(ramble) }

pub fn open_with(saved: Str, address: Str = ramble) -> BrowserTab {
  tab = open_blank_tab()
  tab.store(:local, "moss-ball-herd", saved)
  tab.visit(address)
  tab
}

// The first release wrote this text.
pub const saved_ramble = `{"entries":{"Ramble 1":{"links":[[0,1],[5,3],[7,2],[12,6],[14,8],[17,15],`
  + `[18,13],[1,4],[2,10],[3,11],[6,9],[8,16],[13,19],[15,20]],"thaw":"east_north_east",`
  + `"frost":"south","hints_taken":1,"was_solved":true}},"last_played":"Ramble 1"}`

pub fn dot(place: Int) -> Text {
  css(".dot[aria-label*='row {place / 10}, cell {place % 10}']")
}

// This takes a row and a cell, either of which may have two digits.
pub fn dot_in(place: (Int, Int)) -> Text {
  name = "row {place.0}, cell {place.1}"
  css(".dot[aria-label$='{name}'], .dot[aria-label*='{name},']")
}

pub fn track_of(from: Int, to: Int) -> Text {
  start = "row {from / 10}, cell {from % 10} to"
  css(".track[aria-label*='{start}'][aria-label$='row {to / 10}, cell {to % 10}']")
}

pub fn link(tab: BrowserTab, from: Int, to: Int) {
  tab.click(dot(from))
  tab.click(dot(to))
}

pub fn set_compasses(tab: BrowserTab) {
  tab.click("In the thaw, east and north-east")
  tab.click("In the frost, south-west and south-east")
}

pub fn link_all(tab: BrowserTab) {
  for (from, to) in thaw_answer { link(tab, from, to) }
  for (from, to) in frost_answer { link(tab, from, to) }
}

pub const blank = "Which way? Pick a wedge."

// What the thaw's compass and the frost's are said to show.
pub fn headings(tab: BrowserTab) -> List<Text> { tab.texts(css(".heading")) }

pub fn track_count(tab: BrowserTab) -> Int { tab.count(css(".track")) }

pub fn guidance(tab: BrowserTab) -> Text { tab.texts(css(".guide")).join("") }

// In a phone's window of 390 by 664.
pub fn expect_in_view(tab: BrowserTab, targets: [Text]) {
  for target in targets {
    for box in tab.bounding_boxes(target) {
      expect box.x >= 0.0 and box.x + box.width <= 390.0
      expect box.y >= 0.0 and box.y + box.height <= 664.0
    }
  }
}
