// Two tabs take random steps among three herds, and each is compared with a plain model.
import json
import random { Rng }
import test_tabs { BrowserTab, css, open_tab }

import ./board { Board }
import ./deduce
import ./helpers { place_of }
import ./hints { hint_for }
import ./pages { headings, saved_text }
import ./setter { set_puzzle }

type Step = link | pick_wedge | clear | undo | redo | next_herd | back | reload

const steps: List<Step> = [
  :link, :link, :link, :pick_wedge, :clear, :undo, :undo, :redo, :next_herd, :back, :reload,
]

// What one tab remembers. It's on the last of the herds that it has visited.
data Visitor { visited: List<Int> = [1], earlier: List<Board> = [], later: List<Board> = [] }

fn Visitor.number(self) -> Int { @visited[@visited.size - 1] }

fn Visitor.forget_moves(edit self) {
  @earlier.clear()
  @later.clear()
}

// The one wedge that the thaw's tracks fit, if they go in two directions.
fn held_wedge(board: Board) -> Wedge? {
  ways = Set.of(board.marks.tracks.map(track => track.direction))
  if ways.size < 2 { return none }
  Wedge.all.first_where(wedge => board.marks.tracks.all(track => wedge.has(track.direction)))
}

// Only the thaw is played, so that no herd is solved and the map stays.
fn make_move(tab: BrowserTab, step: Step, edit board: Board, edit rng: Rng) {
  match step {
    :link => {
      tracks =
        board.dots.flat_map(dot => deduce.options(Board(board.spacing, board.dots), dot, :thaw))
      track = tracks[rng.below(tracks.size)]
      for end in [track.from, track.to] { tab.press_in(pages.dot(place_of(end, :stroll)), "enter") }
      if board.marks.tracks.has(track) {
        board.rub_out(track)
      } else {
        board.link(track.from, track.to) catch _ { return }
      }
    }
    :pick_wedge => {
      wedge = Wedge.all[rng.below(6)]
      tab.press_in("In the thaw, {wedge.label()}", "enter")
      if held_wedge(board) == wedge { return }
      board.pick_wedge(:thaw, if board.marks.thaw == wedge { none } else { wedge })
    }
    else => {
      if tab.is_enabled("Clear") { tab.click("Clear") }
      board = Board(board.spacing, board.dots)
    }
  }
}

fn take_step(tab: BrowserTab, edit visitor: Visitor, edit board: Board, edit rng: Rng) {
  step = steps[rng.below(steps.size)]
  match step {
    :link | :pick_wedge | :clear => {
      before = copy board
      make_move(tab, step, edit board, edit rng)
      if board == before { return }
      visitor.earlier.push(before)
      visitor.later.clear()
    }
    :undo => if visitor.earlier.pop() is some(earlier) {
      tab.click("Undo")
      visitor.later.push(replace(edit board, earlier))
    }
    :redo => if visitor.later.pop() is some(later) {
      tab.click("Redo")
      visitor.earlier.push(replace(edit board, later))
    }
    :next_herd => if visitor.number() < 3 {
      tab.click("Following herd")
      visitor.visited.push(visitor.number() + 1)
      visitor.forget_moves()
    }
    :back => if visitor.visited.size > 1 {
      tab.back()
      _ = visitor.visited.pop()
      visitor.forget_moves()
    }
    :reload => {
      tab.reload()
      visitor.forget_moves()
    }
  }
}

fn take_turn(
  tabs: [BrowserTab],
  turn: Int,
  edit visitors: [Visitor],
  edit boards: [Board],
  edit rng: Rng,
) {
  number = visitors[turn].number()
  before = copy boards[number - 1]
  take_step(tabs[turn], edit visitors[turn], edit boards[number - 1], edit rng)
  if boards[number - 1] != before and visitors[1 - turn].number() == number {
    visitors[1 - turn].forget_moves()
  }
}

fn expect_shown(tab: BrowserTab, visitor: Visitor, board: Board) {
  expect tab.address() == "/?level=stroll&herd={visitor.number()}"
  expect tab.texts(css(".picker h2")) == ["Stroll {visitor.number()}"]
  labels = board.dots.map(dot => words.name_of(dot, 3))
    + board.marks.tracks.map(track => words.track_name(track, 3))
  expect tab.count(css(".dot, .track")) == labels.size
  expect tab.count(css(labels.map(label => "[aria-label='{label}']").join(","))) == labels.size
  expect headings(tab)[0].lower_ascii()
    == ((board.marks.thaw else held_wedge(board)).map(wedge => wedge.label())
      else "which way? pick a wedge.")
  expect tab.is_disabled("Undo") == visitor.earlier.is_empty()
  expect tab.is_disabled("Redo") == visitor.later.is_empty()
}

test "two tabs show the right herd and marks after any mix of moves, Undo and Back" with test_tabs {
  set_time_limit(5m)
  var rng = random.new(each(0..4))
  tabs = [open_tab("/?level=stroll&herd=1"), open_tab("/?level=stroll&herd=1")]
  var visitors = [Visitor {}, Visitor {}], turn = 0
  var boards = [1, 2, 3].map(number => Board(:apart, set_puzzle(:stroll, number).dots))
  for _ in 0..100 {
    if rng.chance(0.3) { turn = 1 - turn }
    take_turn(tabs, turn, edit visitors, edit boards, edit rng)
    for i, visitor in visitors { expect_shown(tabs[i], visitor, boards[visitor.number() - 1]) }
  }
}

// Names a hint by what it would do to the marks.
fn hinted_move(number: Int, before: Board, preferred: Season) -> Text {
  stroll = set_puzzle(:stroll, number)
  hint = hint_for(stroll, before, preferred) else panic("the herd is solved")
  var after = copy before
  hint.apply(stroll, edit after)
  for track in before.marks.tracks + after.marks.tracks {
    if not before.marks.tracks.has(track) { return "draw {words.track_name(track, 3)}" }
    if not after.marks.tracks.has(track) { return "rub out {words.track_name(track, 3)}" }
  }

  season = if before.marks.thaw != after.marks.thaw { Season.thaw } else { Season.frost }
  if after.marks.picked_wedge(season) is none { "clear {season.name}" } else { "set {season.name}" }
}

test "a herd's count is the number of different moves that any tab has hinted at" with test_tabs {
  set_time_limit(5m)
  var rng = random.new(each(0..3))
  tabs = [open_tab("/?level=stroll&herd=1"), open_tab("/?level=stroll&herd=1")]
  var visitors = [Visitor {}, Visitor {}], seen = List.filled(3, Set<Text>())
  var boards = [1, 2, 3].map(number => Board(:apart, set_puzzle(:stroll, number).dots))
  for _ in 0..60 {
    turn = rng.below(2)
    take_turn(tabs, turn, edit visitors, edit boards, edit rng)
    number = visitors[turn].number()
    (key, season) = if rng.chance(0.3) { ("2", Season.frost) } else { ("1", Season.thaw) }
    for press in [key, "h", "3"] { tabs[turn].press(press) }
    seen[number - 1].add(hinted_move(number, boards[number - 1], season))

    stored = json.decode<Notebook>(saved_text(tabs[turn]) else "")
    for at, moves in seen {
      expect hint_count.hints_taken(stored, HerdId { level: :stroll, number: at + 1 }) == moves.size
    }
  }
}
