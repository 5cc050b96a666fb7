import test_tabs { BrowserTab, css, open_tab, wait }

import ./helpers { out_of_reach }
import ./pages {
  dot, guidance, link, open_ramble, open_touch_screen, picked_count, picked_dot, track_count,
  track_of,
}
import ./setter { Level, set_puzzle }
import ./words

with test_tabs

fn start_drag(tab: BrowserTab, from: Str, to: Str) {
  tab.hover(dot(from))
  tab.pointer_down()
  tab.hover(dot(to))
}

test "a drag draws a track, and leaves nothing picked" {
  tab = open_ramble()
  start_drag(tab, "6/3", "3/4")
  expect tab.count(css(".tether")) == 1 and picked_count(tab) == 1
  tab.pointer_up()
  expect tab.count(track_of("6/3", "3/4")) == 1
  expect tab.count(css(".tether")) == 0 and picked_count(tab) == 0
  tab.click(dot("1/2"))
  expect picked_count(tab) == 1
}

test "a drag that ends off the map, or back on its own dot, does nothing" {
  tab = open_ramble()
  start_drag(tab, "6/3", "3/4")
  tab.hover(each(css("h1"), dot("6/3")))
  tab.pointer_up()
  expect track_count(tab) == 0 and picked_count(tab) == 0
}

test "Escape calls off a drag" {
  tab = open_ramble()
  start_drag(tab, "6/3", "3/4")
  tab.press("escape")
  expect tab.count(css(".tether")) == 0
  tab.pointer_up()
  expect track_count(tab) == 0 and picked_count(tab) == 0
}

test "a press doesn't become a drag once its dot has gone, or has been put aside" {
  tab = open_ramble()
  tab.click("Following herd")
  tab.click("Previous herd")
  tab.hover(dot("6/3"))
  tab.pointer_down()
  if each(true, false) { tab.press("2") } else { tab.back() }
  tab.point_at(css(".map"), 300.0, 60.0)
  expect tab.count(css(".tether")) == 0 and picked_count(tab) == 0
}

test "a drag between dots of one survey is refused" {
  tab = open_ramble()
  start_drag(tab, "1/4", "1/5")
  tab.pointer_up()
  expect guidance(tab).starts_with("A track joins one survey to the next")
}

test "a finger can drag or tap, and a canceled touch draws nothing" {
  tab = open_touch_screen(pages.ramble, window: (1280, 800))
  tab.finger_down(dot("1/2"), 30.0, 30.0)
  tab.finger_move(dot("1/4"), 30.0, 30.0)
  tab.cancel_touch()
  expect track_count(tab) == 0 and picked_count(tab) == 0
  tab.finger_down(dot("1/2"), 30.0, 30.0)
  tab.finger_move(dot("1/4"), 30.0, 30.0)
  tab.finger_up()
  tab.tap(dot("3/2"))
  tab.tap(dot("2/2"))
  expect track_count(tab) == 2
}

test "a finger on the edge of a ball that's under a track picks or drags that ball" {
  tab = open_touch_screen(pages.tangle)
  for end in ["3/7", "6/10"] { tab.tap(dot(end)) }
  coat = dot("5/9", part: ".coat")
  tab.finger_down(coat, 10.5, 3.0)
  tab.finger_up()
  expect tab.name_of(picked_dot) == "July, row 5, cell 9" and tab.is_focused(picked_dot)
  tab.press("escape")
  tab.finger_down(coat, 10.5, 3.0)
  tab.finger_move(dot("8/7"), 10.0, 10.0)
  tab.finger_up()
  expect tab.count(track_of("5/9", "8/7")) == 1 and track_count(tab) == 2
}

// The point is in the drawing's units.
fn tap_map(tab: BrowserTab, point: Point, is_finger: Bool) {
  if is_finger {
    tab.finger_down(css(".map"), point.x, point.y)
    tab.finger_up()
  } else {
    tab.point_at(css(".map"), point.x, point.y)
    tab.pointer_down()
    tab.pointer_up()
  }
}

test "a click or a tap on bare ice lets go of a dot" {
  tab = open_touch_screen(pages.ramble)
  tab.click(dot("2/4"))
  expect picked_count(tab) == 1

  // This is the middle of 5/2.
  tap_map(tab, Point { x: -300.0, y: 0.0 }, each(false, true))
  expect picked_count(tab) == 0 and guidance(tab) == pages.opening_words
}

test "a click or a tap only rubs out a track while its season is showing" {
  is_finger = each(false, true)
  halfway = Point { x: 75.0, y: -303.1 }
  tab = open_touch_screen(pages.ramble)
  link(tab, "1/4", "2/4")
  tab.click("Just thaw")
  tap_map(tab, halfway, is_finger)
  expect track_count(tab) == 1
  tab.click("Both seasons")
  tap_map(tab, halfway, is_finger)
  expect track_count(tab) == 0 and guidance(tab) == "Track rubbed out."
}

// In Stroll 9, dot 4/2 is at (-200, 0). Its three pips reach out toward dot 5/1, which it can be
// linked to.
fn open_pips_on_phone() -> BrowserTab {
  open_touch_screen("/?level=stroll&herd=9", window: (390, 800))
}

test "a tap on the end of a dot's pips picks that dot, and draws nothing" {
  tab = open_pips_on_phone()
  tab.finger_down(css(".map"), -226.0, 18.0)
  tab.finger_up()
  expect track_count(tab) == 0
  expect tab.attribute(dot("4/2"), "aria-pressed") == "true"
}

test "a tap that slips from a dot's edge into the next cell draws nothing" {
  tab = open_pips_on_phone()
  tab.finger_down(css(".map"), -221.0, 36.0)
  tab.finger_move(css(".map"), -226.0, 45.0)
  tab.finger_up()
  expect track_count(tab) == 0
  expect tab.attribute(dot("4/2"), "aria-pressed") == "true"
}

test "a press that hardly moves picks just the dot that it lands on, wherever that is" {
  set_time_limit(120s)
  tab = open_pips_on_phone()
  for degrees in 0..360 by 30 {
    for length in [42.0, 48.0, 52.0] {
      down = plane.polar(F64(degrees), length)
      up = plane.polar(F64(degrees), length + 5.0)
      tab.point_at(css(".map"), down.x - 200.0, down.y)
      tab.pointer_down()
      landed = tab.count(css(".dot:hover"))
      tab.point_at(css(".map"), up.x - 200.0, up.y)
      tab.pointer_up()
      expect track_count(tab) == 0 and picked_count(tab) == landed
      if length == 42.0 { expect tab.attribute(dot("4/2"), "aria-pressed") == "true" }
      tab.press("escape")
    }
  }
}

test "the shortest drag, from the edge of one dot to the edge of the next, draws a track" {
  tab = open_pips_on_phone()
  tab.finger_down(css(".map"), -216.0, 28.0)
  tab.finger_move(css(".map"), -234.0, 59.0)
  tab.finger_up()
  expect tab.count(track_of("5/1", "4/2")) == 1 and picked_count(tab) == 0
}

test "the arrow keys go from dot to dot, and Enter or Space picks one" {
  tab = open_ramble()
  tab.focus(dot("1/2"))
  tab.press("enter")
  tab.press("right")
  expect tab.is_focused(dot("1/4"))
  tab.press("space")
  expect tab.count(track_of("1/2", "1/4")) == 1
  tab.press("up")
  expect tab.is_focused(dot("1/4"))
}

test "the left and down arrows lead their own ways" {
  tab = open_ramble()
  tab.focus(dot("1/5"))
  tab.press("left")
  expect tab.is_focused(dot("1/4"))

  // 2/4 is nearer, but 3/5 is straight below.
  tab.press("down")
  expect tab.is_focused(dot("3/5"))
}

test "an arrow passes over a dot that's put aside" {
  (seasons, below) = each(("Both seasons", "4/5"), ("Just thaw", "7/5"))
  tab = open_ramble()
  tab.click(seasons)
  tab.press_in(dot("3/5"), "down")
  expect tab.is_focused(dot(below))
}

test "an arrow with Ctrl leaves the focus where it is" {
  tab = open_ramble()
  tab.press_in(dot("1/2"), "ctrl+right")
  expect tab.is_focused(dot("1/2"))
}

test "with both seasons showing, the arrows lead from every dot to every other" {
  set_time_limit(120s)
  (level, number) = each(
    (Level.ramble, 15),
    (Level.stroll, 140),
    (Level.trek, 20),
    (Level.stampede, 34),
    (Level.tangle, 32),
  )
  tab = open_tab("/?level={level.name}&herd={number}")
  names = set_puzzle(level, number).dots.map(it => words.name_of(it, level.radius))
  var leads_to = Map<Text, List<Text>>()
  for name in names {
    for key in ["left", "right", "up", "down"] {
      tab.press_in(name, key)
      leads_to.get_or_insert(name, []).push(tab.name_of(css(".dot:focus")))
    }
  }

  expect out_of_reach(leads_to) == []
}

test "a dot that's put aside can't be picked" {
  tab = open_ramble()
  tab.focus(dot("5/5"))
  tab.press("2")
  tab.press("enter")
  expect picked_count(tab) == 1
  tab.press("1")
  tab.press("enter")
  expect tab.is_focused(dot("5/5")) and picked_count(tab) == 0
}

// Whether the focused dot's outline is uppermost at this angle, which the pointer can tell.
fn shows_focus(tab: BrowserTab, middle: Point, degrees: Int) -> Bool {
  offset = plane.polar(F64(degrees), 43.0)
  tab.point_at(css(".map"), middle.x + offset.x, middle.y + offset.y)
  tab.count(css(".dot:focus-visible .halo:hover")) == 1
}

test "a hint's ring doesn't hide which dot has the focus" {
  tab = open_ramble()
  tab.focus(dot("1/2"))
  tab.press("h")
  tab.press("right")
  wait(1s)
  expect tab.is_focused(dot("1/4")) and tab.count(css(".dot:focus .ring")) == 1
  expect shows_focus(tab, Point { x: 100.0, y: -346.4 }, 90)
}

type Decoration = plain | picked | linked | hinted | refused

test "the focus shows all round a dot, whatever else the map says about it" {
  set_time_limit(120s)
  tab = open_ramble()
  for decoration in Decoration.all {
    match decoration {
      :plain => {}
      :picked => tab.press_in(dot("1/4"), "enter")
      :linked => for end in ["1/2", "1/4"] { tab.press_in(dot(end), "enter") }
      :hinted => tab.press("h")
      :refused => for end in ["5/5", "1/4"] { tab.press_in(dot(end), "enter") }
    }

    tab.press_in(dot("1/4"), "up")
    wait(1s)
    expect tab.count(css(".dot:focus .ring"))
      == if decoration is :hinted | :refused { 1 } else { 0 }

    // These angles miss the ball's shadow, which the pointer finds though it hides nothing.
    for degrees in 30..360 by 60 {
      expect shows_focus(tab, Point { x: 100.0, y: -346.4 }, degrees)
    }

    tab.press("escape")
    tab.press("ctrl+z")
  }
}
