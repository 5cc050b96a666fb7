import test_tabs { BoundingBox, BrowserTab, css, open_blank_tab }
import ./pages

with test_tabs

fn open_sized(address: Str, window: (Int, Int)) -> BrowserTab {
  tab = open_blank_tab()
  tab.resize(window.0, window.1)
  tab.visit(address)
  tab
}

const phone = (390, 664)
const laptop = (1280, 720)

fn is_inside(inner: BoundingBox, outer: BoundingBox) -> Bool {
  outer.x <= inner.x <= outer.x + outer.width - inner.width
    and outer.y <= inner.y <= outer.y + outer.height - inner.height
}

test "a size is large enough to read, and leaves most of its ball in its survey's color" {
  tab = open_sized("/?level=stampede&herd=1", each(phone, laptop))
  for (size, survey) in [(14, "july"), (10, "july"), (4, "october"), (7, "october")] {
    measured = ".dot[aria-label$=', {size} cm']"
    expect tab.texts(css("{measured} .size-tag")) == ["{size}"]
    ball = tab.bounding_box(css("{measured} .{survey} .coat"))
    tag = tab.bounding_box(css("{measured} .size-tag"))
    expect tag.height >= 11.0 and tag.width * tag.height < 0.5 * ball.width * ball.height
  }
}

// Stampede 51 has a dot with both two digits and three pips.
test "pips stay on their ball" {
  tab = open_sized(each(pages.ramble, "/?level=stampede&herd=51"), each(phone, laptop))
  balls = tab.bounding_boxes(css(".dot:has(.roll-tag) .coat"))
  for at, pips in tab.bounding_boxes(css(".dot .roll-tag")) { expect is_inside(pips, balls[at]) }
}
