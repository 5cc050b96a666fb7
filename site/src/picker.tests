import test_tabs { css, open_tab }

import ./pages { dot, link, open_ramble, picked_count, track_count }

with test_tabs

test "an address that names no herd opens the first" {
  tab = open_tab(each("/", "/?level=ramble", "/?level=sprint&herd=2", "/?level=trek&herd=0"))
  expect tab.texts(css(".picker h2")) == ["Stroll 1"]
  expect tab.address() == "/?level=stroll&herd=1"
  expect tab.count(css(".dot")) == 12 and tab.is_disabled("Previous herd")
}

test "the links lead to other herds, and Back returns" {
  tab = open_ramble()
  tab.click("Following herd")
  expect tab.title() == "The Moss Ball Herd: Ramble 2"
  tab.click("Stampede 14 balls")
  expect tab.texts(css(".picker h2")) == ["Stampede 1"] and tab.count(css(".dot")) == 42
  expect tab.texts(css(".tally")) == ["0 of 14 tracks", "0 of 14 tracks"]
  tab.back()
  expect tab.texts(css(".picker h2")) == ["Ramble 2"] and tab.count(css(".dot")) == 21
}

test "nothing of one herd is carried into the next" {
  tab = open_ramble()
  link(tab, "1/2", "1/4")
  tab.click("Just thaw")
  tab.click(each(dot("3/2"), "Hint"))
  tab.click("Following herd")
  expect track_count(tab) == 0 and tab.is_disabled("Undo") and tab.is_visible("Hint")
  expect tab.count(css(".aside")) == 0 and picked_count(tab) == 0
}

test "the last herd has none after it" {
  expect open_tab("/?level=stroll&herd=999999").is_disabled("Following herd")
}

test "the copied link names the herd" {
  tab = open_ramble()
  tab.click("Copy a link to this herd")
  expect tab.copied() is some(text) and text.starts_with("http") and text.ends_with(pages.ramble)
}

test "Tangle follows Stampede, and has Trek's grid" {
  tab = open_ramble()
  expect tab.texts(css(".levels a"))[3..] == ["Stampede 14 balls", "Tangle 10 balls"]
  tab.click("Tangle 10 balls")
  expect tab.address() == "/?level=tangle&herd=1" and tab.texts(css(".picker h2")) == ["Tangle 1"]
  expect tab.count(css(".map .tile")) == 91 and tab.count(css(".dot")) == 30
}

test "the five levels fit a narrow phone, and leave a laptop's heading on one line" {
  set_time_limit(120s)
  tab = open_tab(pages.tangle)
  tab.resize(320, 568)
  expect not tab.overflows_horizontally(css("html"))
  for width in [840, 1030, 1090] {
    tab.resize(width, 720)
    expect tab.bounding_box(css(".masthead")).height < 50.0
  }
}
