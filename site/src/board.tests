import ./helpers { april, dot_at, july, knot, october, placed, track, tracks_at }

// Two balls roll east and then south-east. One of them could also go north-east in the thaw.
fn pair() -> Board {
  Board(:apart, [april(0, 0), july(2, 0), october(2, 1), april(1, 1), july(4, 1), october(4, 2)])
}

test "a board is solved once every dot is linked and both compasses are set" {
  var board = pair()
  board.link(april(0, 0), july(2, 0))
  board.link(april(1, 1), july(4, 1))
  board.link(july(2, 0), october(2, 1))
  board.pick_wedge(:thaw, Wedge.east_north_east)
  board.pick_wedge(:frost, Wedge.south)
  expect not board.is_solved()
  board.link(july(4, 1), october(4, 2))
  expect board.is_solved()
  board.pick_wedge(:thaw, none)
  expect not board.is_solved()
}

test "a new track takes the place of one that shares its end" {
  var board = pair()
  board.link(april(0, 0), july(2, 0))
  board.link(april(1, 1), july(2, 0))
  expect board.marks.tracks == [track(april(1, 1), july(2, 0))]
}

test "a refused track leaves the one that it would have replaced" {
  var board = pair()
  board.pick_wedge(:thaw, Wedge.east_south_east)
  board.link(april(0, 0), july(2, 0))
  expect board.link(april(1, 1), july(2, 0)) fails Objection.off_picked_wedge(:east_south_east)
  expect board.marks.tracks == [track(april(0, 0), july(2, 0))]
}

test "a compass rubs out only its own season's tracks that go against it" {
  var board = pair()
  board.link(april(1, 1), july(2, 0))
  board.link(july(2, 0), october(2, 1))
  board.pick_wedge(:thaw, Wedge.west_north_west)
  expect board.marks.tracks == [track(july(2, 0), october(2, 1))]
}

test "a track can't run over a dot of its own season, but may over one of the other survey" {
  var blocked = Board(:apart, [april(0, 0), april(1, 0), july(2, 0)])
  expect blocked.link(april(0, 0), july(2, 0)) fails Objection.runs_over(april(1, 0))
  var open = Board(:apart, [april(0, 0), october(1, 0), july(2, 0)])
  open.link(april(0, 0), july(2, 0))
  expect open.marks.tracks.size == 1
}

test "a track that crosses another on an empty cell is refused" {
  var board = Board(:apart, [april(-1, 0), july(1, 0), april(-1, 1), july(1, -1)])
  board.link(april(-1, 0), july(1, 0))
  expect board.link(april(-1, 1), july(1, -1)) fails Objection.crosses(_)
}

test "only the board's own dots can be linked" {
  var board = pair()
  expect board.link(april(0, 0), july(1, 0)) fails Objection.unknown_dot
}

fn link_at(edit board: Board, from: Str, to: Str) {
  (start, end) = (copy dot_at(board.dots, from), copy dot_at(board.dots, to))
  board.link(start, end)
}

test "a dot is only in the way where tracks are kept apart" {
  var apart = Board(:apart, knot), tangled = Board(:tangled, knot)
  expect link_at(edit apart, "6/3", "6/5") fails Objection.runs_over(dot_at(knot, "6/4"))
  link_at(edit tangled, "6/3", "6/5")
  link_at(edit tangled, "6/4", "7/4")
  expect tangled.marks.tracks == tracks_at(knot, [("6/3", "6/5"), ("6/4", "7/4")])
}

test "in a tangle, no ball shrinks, and a new track replaces one with the same end" {
  var board = Board(:tangled, knot)
  link_at(edit board, "8/3", "9/2")
  expect link_at(edit board, "6/3", "8/3") fails Objection.shrinks(
    Dot { size: some(9), .. },
    Dot { size: some(7), .. },
  )
  link_at(edit board, "6/3", "6/5")
  link_at(edit board, "6/4", "6/5")
  expect board.marks.tracks == tracks_at(knot, [("8/3", "9/2"), ("6/4", "6/5")])
}

test "in a tangle, tracks cross if they share two cells, or both roll through one" {
  ((a, b), (c, d)) = each((("6/3", "6/5"), ("6/4", "6/6")), (("7/3", "7/5"), ("6/4", "8/4")))
  dots = [placed(:april, a), placed(:july, b), placed(:april, c), placed(:july, d)]
  var board = Board(:tangled, dots)
  link_at(edit board, a, b)
  expect link_at(edit board, c, d) fails Objection.crosses(_)
  expect board.marks.tracks.size == 1
}
