import ./helpers { april, dot_at, july, knot, knot_frost, october, tracks_at }
import ./deduce
import ./hex { Wedge }
import ./hints { hint_for }
import ./setter { set_puzzle }

test "sizes rule out a partner by way of the third survey, once the track to it is drawn" {
  start = dot_at(knot, each("6/3", "8/3"))
  marks = Marks { thaw: :east_south_east, frost: :south }
  expect ruling_out_partners(Board.redrawn(:tangled, knot, marks), start, :thaw).is_empty()
  board = Board.redrawn(:tangled, knot, Marks { ..marks, tracks: tracks_at(knot, knot_frost) })
  expect ruling_out_partners(board, start, :thaw) == [dot_at(knot, "6/3"), dot_at(knot, "9/2")]
  expect ruling_out_partners(board, dot_at(knot, "6/4"), :thaw).is_empty()
}

test "an April size rules out a track of the frost" {
  dots = [april(0, 0, size: 9), july(1, 0), october(1, 1, size: 8), october(0, 1)]
  var board = Board(:tangled, dots)
  board.link(dots[0], dots[1])
  expect ruling_out_partners(board, dots[1], :frost) == [dots[0], dots[2]]
}

test "every clue that rules out a partner is found, and no other" {
  dots: List<Dot> = [
    april(0, 0, size: 9),
    july(1, 0, size: 8),
    april(1, 2, pips: 1),
    april(1, -1, pips: 1),
  ] + [april(-1, 0, size: 8), april(3, 0, size: 10, pips: 3)]
  found = ruling_out_partners(Board(:tangled, dots), dots[1], :thaw)
  expect Set.of(found) == Set.of([dots[0], dots[1], dots[2], dots[5]])
}

test "a clue isn't named for a partner that the marks rule out anyway" {
  dots = [april(-1, 0, pips: 1), july(1, 0), april(0, -1), july(0, 1)]
  var board = Board(:tangled, dots)
  expect ruling_out_partners(board, dots[1], :thaw) == [dots[0]]
  if each(true, false) {
    board.link(dots[2], dots[3])
  } else {
    board.pick_wedge(:thaw, Wedge.north)
  }

  expect ruling_out_partners(board, dots[1], :thaw).is_empty()
}

// Where the dot could go if only the clues on `shown` were there, and the marks were the same.
fn partners(board: Board, dot: Dot, season: Season, shown: [Dot]) -> Int {
  dots =
    board.dots.map(it => if shown.has(it) { it } else { Dot { cell: it.cell, survey: it.survey } })
  tracks =
    board.marks.tracks.map(it => Track { ..it, from: same(dots, it.from), to: same(dots, it.to) })
  hidden = Board.redrawn(:tangled, dots, Marks { ..board.marks, tracks })
  deduce.options(hidden, same(dots, dot), season).size
}

fn same(dots: [Dot], dot: Dot) -> Dot {
  dots.first_where(it => it.cell == dot.cell) else panic("no such dot")
}

test "a hint names clues just if hiding them all gives its dot more partners, and they're enough" {
  set_time_limit(120s)
  puzzle = set_puzzle(:tangle, each(1..=40))
  preferred = each(Season.all)
  var board = Board(:tangled, puzzle.dots), spoke_of_clues = false
  while hint_for(puzzle, board, preferred) is some(hint) {
    if hint is :step(:link(track, dot)) {
      found = ruling_out_partners(board, dot, track.season)
      expect found.is_empty() == (partners(board, dot, track.season, []) == 1)
      expect partners(board, dot, track.season, found) == 1
      expect found.all(clue => clue.size is not none or clue.pips is not none)
      if not found.is_empty() { spoke_of_clues = true }
    }

    hint.apply(puzzle, edit board)
  }

  expect spoke_of_clues
}
