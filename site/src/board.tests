import ./helpers { april, july, october, track }

// Two balls roll east and then south-east. One of them could also go north-east in the thaw.
fn pair() -> Board {
  Board([april(0, 0), july(2, 0), october(2, 1), april(1, 1), july(4, 1), october(4, 2)])
}

test "a board is solved once every dot is linked and both compasses are set" {
  var board = pair()
  board.link(april(0, 0), july(2, 0))
  board.link(april(1, 1), july(4, 1))
  board.link(july(2, 0), october(2, 1))
  board.set_drift(:thaw, Drift.east_north_east)
  board.set_drift(:frost, Drift.south)
  expect not board.is_solved()
  board.link(july(4, 1), october(4, 2))
  expect board.is_solved()
  board.set_drift(:thaw, none)
  expect not board.is_solved()
}

test "a new track takes the place of one that shares its end" {
  var board = pair()
  board.link(april(0, 0), july(2, 0))
  board.link(april(1, 1), july(2, 0))
  expect board.marks.tracks == [track(april(1, 1), july(2, 0))]
}

test "a refused track leaves the one that it would have replaced" {
  var board = pair()
  board.set_drift(:thaw, Drift.east_south_east)
  board.link(april(0, 0), july(2, 0))
  expect board.link(april(1, 1), july(2, 0)) fails Objection.off_compass(:east_south_east)
  expect board.marks.tracks == [track(april(0, 0), july(2, 0))]
}

test "a compass rubs out only its own season's tracks that go against it" {
  var board = pair()
  board.link(april(1, 1), july(2, 0))
  board.link(july(2, 0), october(2, 1))
  board.set_drift(:thaw, Drift.west_north_west)
  expect board.marks.tracks == [track(july(2, 0), october(2, 1))]
}

test "a track can't run over a dot of its own season, but may over one of the other survey" {
  var blocked = Board([april(0, 0), april(1, 0), july(2, 0)])
  expect blocked.link(april(0, 0), july(2, 0)) fails Objection.runs_over(april(1, 0))
  var open = Board([april(0, 0), october(1, 0), july(2, 0)])
  open.link(april(0, 0), july(2, 0))
  expect open.marks.tracks.size == 1
}

test "a track that crosses another on an empty cell is refused" {
  var board = Board([april(-1, 0), july(1, 0), april(-1, 1), july(1, -1)])
  board.link(april(-1, 0), july(1, 0))
  expect board.link(april(-1, 1), july(1, -1)) fails Objection.crosses(_)
}

test "only the board's own dots can be linked" {
  var board = pair()
  expect board.link(april(0, 0), july(1, 0)) fails Objection.unknown_dot
}
