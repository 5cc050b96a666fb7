import test_tabs { css }

import ./pages { open_ramble, saved_ramble, set_saved_text }

test "a damaged count of hints neither stops a hint nor goes below zero" with test_tabs {
  (saved, shown) = each(
    ("9223372036854775807", "9,223,372,036,854,775,807 hints"),
    ("-1", "1 hint"),
    ("-9223372036854775808", "1 hint"),
  )
  tab = open_ramble()
  set_saved_text(tab, saved_ramble.replace(`taken":1`, `taken":` + saved))
  tab.click("Start over")
  tab.click("Hint")
  expect tab.is_visible("Show me")
  tab.click("Undo")
  expect tab.texts(css(".ending p"))[0].starts_with("All 7 balls are tracked, with {shown}.")
}
