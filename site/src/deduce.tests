import ./helpers { april, july, knot, knot_frost, knot_thaw, october, track, tracks_at }

// In the thaw, the ball at (1, 1) could reach either of the first two July dots.
fn trio() -> List<Dot> {
  [april(1, 1), april(0, 0), april(0, 4), july(2, 0), july(4, 1), july(1, 3)]
    + [october(2, 1), october(3, 2), october(1, 5)]
}

test "a herd is solved by forced steps" {
  puzzle = Puzzle.deduce(:apart, trio()) else panic("it wasn't solved")
  expect puzzle.answer.thaw == Wedge.east_north_east
  expect puzzle.answer.frost == Wedge.south
  expect puzzle.answer.tracks.size == 6
  expect puzzle.answer.tracks.has(track(april(1, 1), july(4, 1)))
}

test "a dot with two partners is passed over for a dot with one" {
  var board = Board(:apart, trio())
  expect next_step(board, :thaw) == Step.pick_wedge(:thaw, :east_north_east)
  board.pick_wedge(:thaw, Wedge.east_north_east)
  expect options(board, april(1, 1), :thaw).size == 2
  expect next_step(board, :thaw) == Step.link(track(april(0, 0), july(2, 0)), april(0, 0))
}

test "a clue takes a partner away" {
  fork = april(1, 1, pips: 3)
  board = Board(:apart, [fork, july(2, 0), july(4, 1)])
  expect options(board, fork, :thaw) == [track(fork, july(4, 1))]
}

test "a herd that uses one direction is no puzzle, since two wedges fit it" {
  expect Puzzle.deduce(:apart, [april(0, 0), july(1, 0), october(2, 0)]) is none
}

test "dots that have no answer are no puzzle" {
  expect Puzzle.deduce(:apart, trio() + [april(-5, 0)]) is none
  expect Puzzle.deduce(:apart, []) is none
}

test "a knot is solved by way of October, but only where tracks may touch" {
  puzzle = Puzzle.deduce(:tangled, knot) else panic("it wasn't solved")
  expect puzzle.answer.thaw == Wedge.east_south_east and puzzle.answer.frost == Wedge.south
  expect Set.of(puzzle.answer.tracks) == Set.of(tracks_at(knot, knot_thaw + knot_frost))
  expect Puzzle.deduce(:apart, knot) is none
}
