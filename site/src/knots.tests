import ./ambiguity
import ./helpers { track }
import ./setter

fn ends_of(tracks: [Track]) -> List<Dot> { tracks.flat_map(it => [it.from, it.to]) }

test "a knot's six dots can be linked in its two ways" {
  var rng = random.new(each(0..40))
  wedge = each(Wedge.all)
  knot = Knot.from(edit rng, hex.center, :thaw, wedge)
  dots = ends_of(knot.right)
  expect Set.of(dots.map(dot => dot.cell)).size == 6
  ways =
    ambiguity.linkings(dots, :thaw).filter(way => way.wedge == wedge).map(way => Set.of(way.tracks))
  expect ways.size == 2 and ways.has(Set.of(knot.right)) and ways.has(Set.of(knot.wrong))
}

test "a knotted herd keeps the rules, and each season can be linked in another way" {
  var rng = random.new(each(0..12)), found: Herd? = none
  while found is none { found = knotted_herd(edit rng, 10, 5) }
  knotted = found else panic("there's no herd")
  tracks = knotted.tracks()
  expect tracks.size == 20 and tracks.all(it => track(it.from, it.to) == it)
  expect tracks.all(a => tracks.all(b => rules.conflict(:tangled, a, b) is none))
  expect Season.all.all(season => ambiguity.has_two_linkings(knotted.dots(), season))
}

test "no dot of a Tangle is under two of its answer's tracks, or one of a season that it's not in" {
  puzzle = setter.set_puzzle(:tangle, each(1..=40))
  for dot in puzzle.dots {
    over = puzzle.answer.tracks.filter(it => it.rolls_through(dot.cell))
    expect over.size <= 1 and over.all(it => it.season.has(dot))
  }
}
