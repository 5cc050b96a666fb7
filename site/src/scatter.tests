import ./helpers { track }
import ./rules

test "a scattered herd keeps the rules, and every dot has a cell of its own" {
  var rng = random.new(each(0..12))
  herd = scattered_herd(edit rng, 6, 4) else panic("six balls didn't fit")
  tracks = herd.tracks()
  expect tracks.all(it => track(it.from, it.to) == it)
  expect tracks.all(a => tracks.all(b => rules.conflict(:apart, a, b) is none))
  expect Set.of(herd.balls.flat_map(ball => ball.dots()).map(dot => dot.cell)).size == 18
}
