import test_tabs { BrowserTab, css, open_tab, wait }

import ./helpers { out_of_reach }
import ./pages { dot, open_ramble, picked_count, track_of }
import ./plane { Point }
import ./setter { Level, set_puzzle }
import ./words

with test_tabs

test "the arrow keys go from dot to dot, and Enter or Space picks one" {
  tab = open_ramble()
  tab.focus(dot("1/2"))
  tab.press("enter")
  tab.press("right")
  expect tab.is_focused(dot("1/4"))
  tab.press("space")
  expect tab.count(track_of("1/2", "1/4")) == 1
  tab.press("up")
  expect tab.is_focused(dot("1/4"))
}

test "the left and down arrows lead their own ways" {
  tab = open_ramble()
  tab.focus(dot("1/5"))
  tab.press("left")
  expect tab.is_focused(dot("1/4"))

  // 2/4 is nearer, but 3/5 is straight below.
  tab.press("down")
  expect tab.is_focused(dot("3/5"))
}

test "an arrow passes over a dot that's put aside" {
  (seasons, below) = each(("Both seasons", "4/5"), ("Just thaw", "7/5"))
  tab = open_ramble()
  tab.click(seasons)
  tab.press_in(dot("3/5"), "down")
  expect tab.is_focused(dot(below))
}

test "an arrow with Ctrl leaves the focus where it is" {
  tab = open_ramble()
  tab.press_in(dot("1/2"), "ctrl+right")
  expect tab.is_focused(dot("1/2"))
}

test "with both seasons showing, the arrows lead from every dot to every other" {
  set_time_limit(120s)
  (level, number) = each(
    (Level.ramble, 15),
    (Level.stroll, 140),
    (Level.trek, 20),
    (Level.stampede, 34),
    (Level.tangle, 32),
  )
  tab = open_tab("/?level={level.name}&herd={number}")
  names = set_puzzle(level, number).dots.map(it => words.name_of(it, level.radius))
  var leads_to = Map<Text, List<Text>>()
  for name in names {
    for key in ["left", "right", "up", "down"] {
      tab.press_in(name, key)
      leads_to.get_or_insert(name, []).push(tab.name_of(css(".dot:focus")))
    }
  }

  expect out_of_reach(leads_to) == []
}

test "a dot that's put aside can't be picked" {
  tab = open_ramble()
  tab.focus(dot("5/5"))
  tab.press("2")
  tab.press("enter")
  expect picked_count(tab) == 1
  tab.press("1")
  tab.press("enter")
  expect tab.is_focused(dot("5/5")) and picked_count(tab) == 0
}

// Whether the focused dot's outline is uppermost at this angle, which the pointer can tell.
fn shows_focus(tab: BrowserTab, middle: Point, degrees: Int) -> Bool {
  offset = plane.polar(F64(degrees), 43.0)
  tab.point_at(css(".map"), middle.x + offset.x, middle.y + offset.y)
  tab.count(css(".dot:focus-visible .halo:hover")) == 1
}

test "a hint's ring doesn't hide which dot has the focus" {
  tab = open_ramble()
  tab.focus(dot("1/2"))
  tab.press("h")
  tab.press("right")
  wait(1s)
  expect tab.is_focused(dot("1/4")) and tab.count(css(".dot:focus .ring")) == 1
  expect shows_focus(tab, Point { x: 100.0, y: -346.4 }, 90)
}

type Decoration = plain | picked | linked | hinted | refused

test "the focus shows all round a dot, whatever else the map says about it" {
  set_time_limit(120s)
  tab = open_ramble()
  for decoration in Decoration.all {
    match decoration {
      :plain => {}
      :picked => tab.press_in(dot("1/4"), "enter")
      :linked => for end in ["1/2", "1/4"] { tab.press_in(dot(end), "enter") }
      :hinted => tab.press("h")
      :refused => for end in ["5/5", "1/4"] { tab.press_in(dot(end), "enter") }
    }

    tab.press_in(dot("1/4"), "up")
    wait(1s)
    expect tab.count(css(".dot:focus .ring"))
      == if decoration is :hinted | :refused { 1 } else { 0 }

    // These angles miss the ball's shadow, which the pointer finds though it hides nothing.
    for degrees in 30..360 by 60 {
      expect shows_focus(tab, Point { x: 100.0, y: -346.4 }, degrees)
    }

    tab.press("escape")
    tab.press("ctrl+z")
  }
}
