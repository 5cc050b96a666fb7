import ./helpers { out_of_reach }
import ./setter { Level, set_puzzle }
import ./survey { Season }

type Near = Int where -3 <= it <= 3

// Whether steps of this kind lead from every cell to every other.
fn joins_all(cells: [Cell], step: fn(Cell, Arrow) -> Cell?) -> Bool {
  leads_to = Map.of(cells, from => (from, Arrow.all.filter_map(arrow => step(from, arrow))))
  out_of_reach(leads_to).is_empty()
}

fn expect_good_routes(cells: [Cell]) {
  routes = routes_among(cells)
  expect joins_all(cells, (from, arrow) => routes.get((from, arrow)))
  is_plain = routes.all(((from, arrow), to) => nearest(cells, from, arrow) == to)
  expect is_plain == joins_all(cells, (from, arrow) => nearest(cells, from, arrow))

  // This holds the proved directions to the drawing.
  for (from, arrow), to in routes {
    (start, end) = (middle_of(from), middle_of(to))
    expect match arrow {
      :left => end.x < start.x
      :right => end.x > start.x
      :up => end.y < start.y
      :down => end.y > start.y
    }
  }
}

test "the arrows join any cells, and go to the nearest unless that would strand one" (
  places: List<(Near, Near)>,
) {
  expect_good_routes(Set.of(places.map(((q, r)) => Cell { q, r })).keys())
}

test "they do so in a herd, whichever seasons show" {
  set_time_limit(120s)
  dots = set_puzzle(each(Level.all), each(15, 20, 32, 34, 140)).dots
  expect_good_routes(dots.map(dot => dot.cell))
  for season in Season.all {
    expect_good_routes(dots.filter(dot => season.has(dot)).map(dot => dot.cell))
  }
}

test "an arrow leads on from a dot that has been put aside" {
  cells = [Cell { q: -2, r: 0 }, Cell { q: 1, r: 0 }, Cell { q: 3, r: 0 }]
  expect next_cell(cells, hex.center, :right) == cells[1]
  expect next_cell(cells, hex.center, :up) is none
}
