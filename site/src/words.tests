import ./deduce { Puzzle }
import ./helpers { april, dot_at, july, knot, knot_frost, october, track, tracks_at }
import ./survey { Marks }

fn refusal_of(edit board: Board, from: Dot, to: Dot) -> Notice {
  board.link(from, to) catch objection { return refusal(objection, board.spacing, from, to) }
  panic("the track was accepted")
}

test "a crossing is refused in words, and the track that it crosses is pointed out" {
  var board = Board(:apart, [april(-1, 0), july(1, 0), april(-1, 1), july(1, -1)])
  board.link(april(-1, 0), july(1, 0))
  notice = refusal_of(edit board, april(-1, 1), july(1, -1))
  expect notice.text == "That would cross another track of the same season."
  expect notice.tracks == [track(april(-1, 0), july(1, 0))]
}

test "shrinking across July names April's size first, whichever track is drawn first" {
  dots = [april(0, 0, size: 9), july(1, 0), october(2, 0, size: 8)]
  (first, second) = each((0, 1), (1, 0))
  var board = Board(:apart, dots)
  board.link(dots[first], dots[first + 1])
  expect refusal_of(edit board, dots[second], dots[second + 1]).text
    == "A ball never shrinks, so 9 cm can't become 8 cm."
}

test "where a ball would shrink, only a tangle points out the measured dot of the third survey" {
  (spacing, pointed_out) = each((Spacing.tangled, [0, 2]), (Spacing.apart, [0, 1]))
  dots = [april(0, 0, size: 9), july(1, 0), october(2, 0, size: 8)]
  var board = Board(spacing, dots)
  board.link(dots[1], dots[2])
  expect refusal_of(edit board, dots[0], dots[1]).dots == pointed_out.map(at => dots[at])
}

test "a knot's two sizes are pointed out, whichever track would have joined them" {
  dots = ["6/3", "8/3", "9/2"].map(place => dot_at(knot, place))
  (first, second) = each((0, 1), (1, 0))
  var board = Board(:tangled, knot)
  board.link(dots[first], dots[first + 1])
  notice = refusal_of(edit board, dots[second], dots[second + 1])
  expect notice.text == "A ball never shrinks, so 9 cm can't become 7 cm."
  expect notice.dots == [dots[0], dots[2]]
}

test "a hint says when clues rule out the other partners, and points them out" {
  puzzle = Puzzle.deduce(:tangled, knot) else panic("it wasn't solved")
  marks = Marks { tracks: tracks_at(knot, knot_frost), thaw: :east_south_east, frost: :south }
  var board = Board.redrawn(:tangled, knot, marks)
  hint = hints.hint_for(puzzle, board, :thaw) else panic("there's no hint")
  expect nudge(hint, board) == Notice {
    text: "The ringed April dot has only one July dot that it could have become. "
      + "The clues in purple corners rule out the rest.",
    tone: :hint,
    dots: [dot_at(knot, "6/3")],
    clues: [dot_at(knot, "6/3"), dot_at(knot, "9/2")],
  }

  hint.apply(puzzle, edit board)
  next = nudge(hints.hint_for(puzzle, board, :thaw) else panic("there's no hint"), board)
  expect next.text == "The ringed April dot has only one July dot that it could have become."
  expect next.clues.is_empty()
}

test "where tracks are kept apart, a hint says nothing of clues" {
  dots = [april(1, 1, pips: 3), july(2, 0), july(4, 1)]
  hint = Hint.step(:link(track(dots[0], dots[2]), dots[0]))
  expect nudge(hint, Board(:tangled, dots)).clues == [dots[0]]
  notice = nudge(hint, Board(:apart, dots))
  expect notice.clues.is_empty() and not notice.text.contains("clues")
}
