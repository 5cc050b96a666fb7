import test_tabs { BrowserTab, css }

import ./pages {
  dot, guidance, link, open_ramble, open_touch_screen, picked_count, picked_dot, track_count,
  track_of,
}

with test_tabs

fn start_drag(tab: BrowserTab, from: Str, to: Str) {
  tab.hover(dot(from))
  tab.pointer_down()
  tab.hover(dot(to))
}

test "a drag draws a track, and leaves nothing picked" {
  tab = open_ramble()
  start_drag(tab, "6/3", "3/4")
  expect tab.count(css(".tether")) == 1 and picked_count(tab) == 1
  tab.pointer_up()
  expect tab.count(track_of("6/3", "3/4")) == 1
  expect tab.count(css(".tether")) == 0 and picked_count(tab) == 0
  tab.click(dot("1/2"))
  expect picked_count(tab) == 1
}

test "a drag that ends off the map, or back on its own dot, does nothing" {
  tab = open_ramble()
  start_drag(tab, "6/3", "3/4")
  tab.hover(each(css("h1"), dot("6/3")))
  tab.pointer_up()
  expect track_count(tab) == 0 and picked_count(tab) == 0
}

test "Escape calls off a drag" {
  tab = open_ramble()
  start_drag(tab, "6/3", "3/4")
  tab.press("escape")
  expect tab.count(css(".tether")) == 0
  tab.pointer_up()
  expect track_count(tab) == 0 and picked_count(tab) == 0
}

test "a press doesn't become a drag once its dot has gone, or has been put aside" {
  tab = open_ramble()
  tab.click("Following herd")
  tab.click("Previous herd")
  tab.hover(dot("6/3"))
  tab.pointer_down()
  if each(true, false) { tab.press("2") } else { tab.back() }
  tab.point_at(css(".map"), 300.0, 60.0)
  expect tab.count(css(".tether")) == 0 and picked_count(tab) == 0
}

test "a drag between dots of one survey is refused" {
  tab = open_ramble()
  start_drag(tab, "1/4", "1/5")
  tab.pointer_up()
  expect guidance(tab).starts_with("A track joins one survey to the next")
}

test "a finger can drag or tap, and a canceled touch draws nothing" {
  tab = open_touch_screen(pages.ramble, window: (1280, 800))
  tab.finger_down(dot("1/2"), 30.0, 30.0)
  tab.finger_move(dot("1/4"), 30.0, 30.0)
  tab.cancel_touch()
  expect track_count(tab) == 0 and picked_count(tab) == 0
  tab.finger_down(dot("1/2"), 30.0, 30.0)
  tab.finger_move(dot("1/4"), 30.0, 30.0)
  tab.finger_up()
  tab.tap(dot("3/2"))
  tab.tap(dot("2/2"))
  expect track_count(tab) == 2
}

test "a finger on the edge of a ball that's under a track picks or drags that ball" {
  tab = open_touch_screen(pages.tangle)
  for end in ["3/7", "6/10"] { tab.tap(dot(end)) }
  coat = dot("5/9", part: ".coat")
  tab.finger_down(coat, 10.5, 3.0)
  tab.finger_up()
  expect tab.name_of(picked_dot) == "July, row 5, cell 9" and tab.is_focused(picked_dot)
  tab.press("escape")
  tab.finger_down(coat, 10.5, 3.0)
  tab.finger_move(dot("8/7"), 10.0, 10.0)
  tab.finger_up()
  expect tab.count(track_of("5/9", "8/7")) == 1 and track_count(tab) == 2
}

// The point is in the drawing's units.
fn tap_map(tab: BrowserTab, point: Point, is_finger: Bool) {
  if is_finger {
    tab.finger_down(css(".map"), point.x, point.y)
    tab.finger_up()
  } else {
    tab.point_at(css(".map"), point.x, point.y)
    tab.pointer_down()
    tab.pointer_up()
  }
}

test "a click or a tap on bare ice lets go of a dot" {
  tab = open_touch_screen(pages.ramble)
  tab.click(dot("2/4"))
  expect picked_count(tab) == 1

  // This is the middle of 5/2.
  tap_map(tab, Point { x: -300.0, y: 0.0 }, each(false, true))
  expect picked_count(tab) == 0 and guidance(tab) == pages.opening_words
}

test "a click or a tap only rubs out a track while its season is showing" {
  is_finger = each(false, true)
  halfway = Point { x: 75.0, y: -303.1 }
  tab = open_touch_screen(pages.ramble)
  link(tab, "1/4", "2/4")
  tab.click("Just thaw")
  tap_map(tab, halfway, is_finger)
  expect track_count(tab) == 1
  tab.click("Both seasons")
  tap_map(tab, halfway, is_finger)
  expect track_count(tab) == 0 and guidance(tab) == "Track rubbed out."
}

test "a mouse rubs out a track as far as the edge of its band, and no further" {
  tab = open_ramble()
  link(tab, "1/2", "1/4")

  // The track runs level, through (0, -346.4).
  for (below, tracks_left) in [(17.0, 1), (13.0, 0)] {
    tap_map(tab, Point { x: 0.0, y: below - 346.4 }, false)
    expect track_count(tab) == tracks_left
  }
}

// In Stroll 9, dot 4/2 is at (-200, 0). Its three pips reach out toward dot 5/1, which it can be
// linked to.
fn open_pips_on_phone() -> BrowserTab {
  open_touch_screen("/?level=stroll&herd=9", window: (390, 800))
}

test "a tap on the end of a dot's pips picks that dot, and draws nothing" {
  tab = open_pips_on_phone()
  tab.finger_down(css(".map"), -226.0, 18.0)
  tab.finger_up()
  expect track_count(tab) == 0
  expect tab.attribute(dot("4/2"), "aria-pressed") == "true"
}

test "a tap that slips from a dot's edge into the next cell draws nothing" {
  tab = open_pips_on_phone()
  tab.finger_down(css(".map"), -221.0, 36.0)
  tab.finger_move(css(".map"), -226.0, 45.0)
  tab.finger_up()
  expect track_count(tab) == 0
  expect tab.attribute(dot("4/2"), "aria-pressed") == "true"
}

test "a press that hardly moves picks just the dot that it lands on, wherever that is" {
  set_time_limit(120s)
  tab = open_pips_on_phone()
  for degrees in 0..360 by 30 {
    for length in [42.0, 48.0, 52.0] {
      down = plane.polar(F64(degrees), length)
      up = plane.polar(F64(degrees), length + 5.0)
      tab.point_at(css(".map"), down.x - 200.0, down.y)
      tab.pointer_down()
      landed = tab.count(css(".dot:hover"))
      tab.point_at(css(".map"), up.x - 200.0, up.y)
      tab.pointer_up()
      expect track_count(tab) == 0 and picked_count(tab) == landed
      if length == 42.0 { expect tab.attribute(dot("4/2"), "aria-pressed") == "true" }
      tab.press("escape")
    }
  }
}

test "the shortest drag, from the edge of one dot to the edge of the next, draws a track" {
  tab = open_pips_on_phone()
  tab.finger_down(css(".map"), -216.0, 28.0)
  tab.finger_move(css(".map"), -234.0, 59.0)
  tab.finger_up()
  expect tab.count(track_of("5/1", "4/2")) == 1 and picked_count(tab) == 0
}
