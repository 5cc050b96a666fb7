import test_tabs { css, role }

import ./pages { link, open_ramble, track_count }

test "the pictures keep the rules, apart from the one that's marked as wrong" {
  for lesson in lessons {
    tracks = lesson.pairs.map(((from, to)) => rules.track_between(from, to))
    expect tracks.any(a => tracks.any(b => rules.conflict(:apart, a, b) is not none))
      == lesson.is_wrong
  }
}

test "the help opens and closes, and the game's keys wait meanwhile" with test_tabs {
  tab = open_ramble()
  link(tab, 12, 14)
  tab.click("How to play")
  expect tab.count(css("dialog figure .trail")) == 9
  expect tab.count(css("dialog figure .arrowhead")) == 9
  tab.press("ctrl+z")
  tab.press("escape")
  expect not tab.is_visible(role(:dialog)) and track_count(tab) == 1
}

test "the help says that both ends rub a track out, outside its part on keys" with test_tabs {
  tab = open_ramble()
  tab.click("How to play")
  expect tab.has_text(css("dialog > p"), "To rub a track out, tap or click both of its ends")
}
