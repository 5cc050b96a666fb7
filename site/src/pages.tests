// What the page tests share. They play Ramble 1, whose answer was worked out by hand from this map.
// A is April, J is July and O is October. A number is a size, and each ' is a cell to roll.
//
//     row 1          .   A   .   J   J
//     row 2        .   J   .   O   .   .
//     row 3      .   A'  .   J   A11 J9  .
//     row 4    .   .   .   .   O   .   .   O
//     row 5  .   .   .   .   O   .   .   .   .
//     row 6    .   .  A''' J   A9  J8  .   O
//     row 7      .   .   .   .   A   .   .
//     row 8        .   A   .   O   .   O
//     row 9          .   .   .   .   .
//
// A dot is written as its row and its cell, so "3/5" is row 3, cell 5.
import test_tabs { BrowserTab, css, open_blank_tab, open_tab }

import ./helpers { row_and_cell }

pub const thaw_answer: List<(Text, Text)> = [
  ("1/2", "1/4"), ("3/2", "2/2"), ("3/5", "1/5"), ("6/3", "3/4"), ("6/5", "3/6"), ("7/5", "6/6"),
  ("8/2", "6/4"),
]

pub const frost_answer: List<(Text, Text)> = [
  ("1/4", "2/4"), ("1/5", "4/8"), ("2/2", "5/5"), ("3/4", "4/5"), ("3/6", "6/8"), ("6/4", "8/4"),
  ("6/6", "8/6"),
]

pub const ramble = "/?level=ramble&herd=1"

pub const tangle = "/?level=tangle&herd=1"

pub fn open_ramble() -> BrowserTab { open_tab(ramble) }

// Windows, as their widths and heights.
pub const phone = (390, 664)
pub const laptop = (1280, 720)

pub fn open_sized(address: Str, window: (Int, Int), has_touch_screen: Bool = false) -> BrowserTab {
  tab = open_blank_tab()
  tab.resize(window.0, window.1)
  if has_touch_screen { tab.add_touch_screen() }
  tab.visit(address)
  tab
}

pub fn open_touch_screen(address: Str, window: (Int, Int) = phone) -> BrowserTab {
  open_sized(address, window, has_touch_screen: true)
}

// This isn't taken from play.stet, since a new key there would lose everyone's games.
const storage_key = "moss-ball-herd"

pub fn saved_text(tab: BrowserTab) -> Text? { tab.stored(:local, storage_key) }

// An open page hears this as another tab's save.
pub fn set_saved_text(tab: BrowserTab, text: Str) { tab.store(:local, storage_key, text) }

pub fn open_with(saved: Str, address: Str = ramble) -> BrowserTab {
  tab = open_blank_tab()
  set_saved_text(tab, saved)
  tab.visit(address)
  tab
}

// The first release wrote this text.
pub const saved_ramble = `{"entries":{"Ramble 1":{"links":[[0,1],[5,3],[7,2],[12,6],[14,8],[17,15],`
  + `[18,13],[1,4],[2,10],[3,11],[6,9],[8,16],[13,19],[15,20]],"thaw":"east_north_east",`
  + `"frost":"south","hints_taken":1,"was_solved":true}},"last_played":"Ramble 1"}`

fn label_of(place: Str) -> Text {
  (row, cell) = row_and_cell(place)
  "row {row}, cell {cell}"
}

// A dot, or those of its parts that match a selector. Any clues follow the place in its label.
pub fn dot(place: Str, part: Str = "") -> Text {
  label = label_of(place)
  css(".dot[aria-label$='{label}'] {part}, .dot[aria-label*='{label},'] {part}")
}

pub fn track_of(from: Str, to: Str) -> Text {
  css(".track[aria-label*='{label_of(from)} to'][aria-label$='{label_of(to)}']")
}

pub const picked_dot = css(".dot[aria-pressed=true]")

pub fn picked_count(tab: BrowserTab) -> Int { tab.count(picked_dot) }

pub fn link(tab: BrowserTab, from: Str, to: Str) {
  tab.click(dot(from))
  tab.click(dot(to))
}

pub fn link_each(tab: BrowserTab, tracks: [(Text, Text)]) {
  for (from, to) in tracks { link(tab, from, to) }
}

pub fn set_compasses(tab: BrowserTab) {
  tab.click("In the thaw, east and north-east")
  tab.click("In the frost, south-west and south-east")
}

pub fn link_all(tab: BrowserTab) { link_each(tab, thaw_answer + frost_answer) }

pub const blank = "Which way? Pick a wedge."

// What the thaw's compass and the frost's are said to show.
pub fn headings(tab: BrowserTab) -> List<Text> { tab.texts(css(".heading")) }

pub fn track_count(tab: BrowserTab) -> Int { tab.count(css(".track")) }

pub const opening_words = "Which dot became which? Set each compass the way the herd went, and "
  + "drag each dot to its partner in the next survey."

pub fn guidance(tab: BrowserTab) -> Text { tab.texts(css(".guide")).join("") }

// The tab has to have a phone's window.
pub fn expect_in_view(tab: BrowserTab, targets: [Text]) {
  for target in targets {
    for box in tab.bounding_boxes(target) {
      expect box.x >= 0.0 and box.x + box.width <= F64(phone.0)
      expect box.y >= 0.0 and box.y + box.height <= F64(phone.1)
    }
  }
}
