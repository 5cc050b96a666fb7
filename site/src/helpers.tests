// Short ways to write dots and tracks in tests.
import ./hex { Cell }
import ./rules
import ./setter { Level }
import ./survey { Distance, Dot, Survey, Track }

pub fn april(q: Int, r: Int, size: Int? = none, pips: Distance? = none) -> Dot {
  Dot { cell: Cell { q, r }, survey: :april, size, pips }
}

pub fn july(q: Int, r: Int, size: Int? = none, pips: Distance? = none) -> Dot {
  Dot { cell: Cell { q, r }, survey: :july, size, pips }
}

pub fn october(q: Int, r: Int, size: Int? = none) -> Dot {
  Dot { cell: Cell { q, r }, survey: :october, size }
}

pub fn track(from: Dot, to: Dot) -> Track {
  rules.track_between(from, to) catch _ { panic("the test's track breaks a rule") }
}

// Where a dot is on its level's grid. "6/3" is row 6, cell 3, as the page's labels count them.
pub fn place_of(dot: Dot, level: Level) -> Text {
  "{dot.cell.r + level.radius + 1}/{dot.cell.q + level.radius + min(dot.cell.r, 0) + 1}"
}

pub fn row_and_cell(place: Str) -> (Int, Int) {
  [row, cell] = place.split('/').list().filter_map(part => part.to_int())
    else panic("that isn't a row and a cell")
  (row, cell)
}

// The dot at a place on Tangle's grid.
pub fn placed(survey: Survey, place: Str, size: Int? = none, pips: Distance? = none) -> Dot {
  (row, cell) = row_and_cell(place)
  r = row - 6
  Dot { cell: Cell { q: cell - 6 - min(r, 0), r }, survey, size, pips }
}

// Three balls, whose thaw can be linked in two ways. It takes both sizes to choose between them.
pub const knot: List<Dot> = [
  placed(:april, "6/3", size: 9), placed(:april, "6/4"), placed(:april, "7/3"),
  placed(:july, "6/5"), placed(:july, "7/4"), placed(:july, "8/3"),
  placed(:october, "7/5"), placed(:october, "9/2", size: 7), placed(:october, "9/4"),
]

pub const knot_thaw: List<(Text, Text)> = [("6/3", "6/5"), ("6/4", "7/4"), ("7/3", "8/3")]
pub const knot_frost: List<(Text, Text)> = [("6/5", "7/5"), ("7/4", "9/4"), ("8/3", "9/2")]

pub fn dot_at(dots: [Dot], place: Str) -> Dot {
  dots.first_where(dot => dot.cell == placed(:april, place).cell) else panic("no dot is there")
}

pub fn tracks_at(dots: [Dot], pairs: [(Text, Text)]) -> List<Track> {
  pairs.map(((from, to)) => track(dot_at(dots, from), dot_at(dots, to)))
}

// Each start and end that no run of steps joins, given where one step leads from each start.
pub fn out_of_reach<T: Key + Copy + Owned>(leads_to: Map<T, List<T>>) -> List<(T, T)> {
  all = leads_to.keys()
  all.flat_map(start => {
    var reached = Set.of([start])
    for _ in all {
      for next in reached.keys().flat_map(from => leads_to[from]) { reached.add(next) }
    }

    all.filter(end => not reached.has(end)).map(end => (start, end))
  })
}
