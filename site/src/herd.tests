import ./helpers { april, july, october, track }

test "a track misleads only if a wrong dot of the next survey is strictly nearer" {
  far = track(april(0, 0), july(3, 0))
  tied = track(april(-2, 1), july(0, 1))
  other_season = track(july(-3, 2), october(-2, 2))
  expect misleading([far, tied, other_season]) == [far]
}

test "a decoy goes the wedge's other way, to another ball's dot" {
  near = Ball { thaw: track(april(0, 0), july(2, 0)), frost: track(july(2, 0), october(2, 1)) }
  far = Ball { thaw: track(april(1, 1), july(4, 1)), frost: track(july(4, 1), october(4, 2)) }
  herd = Herd { thaw: :east_north_east, frost: :south, radius: 6, balls: [near, far] }
  expect herd.decoys() == [track(april(1, 1), july(2, 0))]
}

test "a grown herd keeps the rules, and every dot has a cell of its own" {
  var rng = random.new(each(0..12))
  herd = Herd.grow(edit rng, 6, 4) else panic("six balls didn't fit")
  tracks = herd.tracks()
  expect tracks.all(it => track(it.from, it.to) == it)
  expect tracks.all(a => tracks.all(b => rules.conflict(:apart, a, b) is none))
  expect Set.of(herd.balls.flat_map(ball => ball.dots()).map(dot => dot.cell)).size == 18
}
