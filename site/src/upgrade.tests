import test_tabs { css }

import ./pages { open_ramble, open_with, saved_ramble, set_saved_text, track_count }

test "a game that the first release saved still opens as it was left" with test_tabs {
  tab = open_ramble()
  set_saved_text(tab, saved_ramble)
  tab.reload()
  expect tab.texts(css(".ending p"))[0].starts_with("All 7 balls are tracked, with 1 hint.")
  tab.visit("/")
  expect tab.texts(css(".picker h2")) == ["Ramble 2"]
}

// An earlier release wrote this when every track was drawn, but no wedge was picked.
const wedgeless_ramble = saved_ramble
  .replace(`"east_north_east"`, "null")
  .replace(`"south"`, "null")
  .replace("true", "false")

test "an older game that only lacked its compasses is solved, and stays so" with test_tabs {
  tab = open_with(wedgeless_ramble)
  expect tab.is_visible("You found the herd!") and tab.is_visible("Solved")
  tab.click("Start over")
  tab.reload()
  expect track_count(tab) == 0 and tab.is_visible("Solved")
}

test "such a game is passed over as solved, without being opened" with test_tabs {
  tab = open_with(wedgeless_ramble, address: "/")
  expect tab.texts(css(".picker h2")) == ["Ramble 2"]
  tab.click("Trek 10 balls")
  tab.click("Ramble 7 balls")
  expect tab.texts(css(".picker h2")) == ["Ramble 2"]
}

test "an older game isn't solved if a link is missing or damaged, or is another herd's" {
  (part, damage) = each(("[0,1],", ""), ("[0,1]", "[0,2]"), ("[0,1]", "[5,3]"), ("e 1", "e 2"))
  text = wedgeless_ramble.replace(part, damage)
  expect salvage_and_upgrade(text) == salvage(text).notebook
  expect salvage_and_upgrade(text) is not none
}
