// Short ways to write dots and tracks in tests.
import ./hex { Cell }
import ./rules
import ./survey { Distance, Dot, Survey, Track }

pub fn april(q: Int, r: Int, size: Int? = none, roll: Distance? = none) -> Dot {
  Dot { cell: Cell { q, r }, survey: :april, size, roll }
}

pub fn july(q: Int, r: Int, size: Int? = none, roll: Distance? = none) -> Dot {
  Dot { cell: Cell { q, r }, survey: :july, size, roll }
}

pub fn october(q: Int, r: Int, size: Int? = none) -> Dot {
  Dot { cell: Cell { q, r }, survey: :october, size }
}

pub fn track(from: Dot, to: Dot) -> Track {
  rules.track_between(from, to) catch _ { panic("the test's track breaks a rule") }
}

// A dot on Trek's grid, written as its row and its cell, so 63 is row 6, cell 3.
pub fn placed(survey: Survey, place: Int, size: Int? = none, roll: Distance? = none) -> Dot {
  r = place / 10 - 6
  Dot { cell: Cell { q: place % 10 - 6 - min(r, 0), r }, survey, size, roll }
}

// Three balls, whose thaw can be linked in two ways. It takes both sizes to choose between them.
pub const knot: List<Dot> = [
  placed(:april, 63, size: 9), placed(:april, 64), placed(:april, 73),
  placed(:july, 65), placed(:july, 74), placed(:july, 83),
  placed(:october, 75), placed(:october, 92, size: 7), placed(:october, 94),
]

pub const knot_thaw: List<(Int, Int)> = [(63, 65), (64, 74), (73, 83)]
pub const knot_frost: List<(Int, Int)> = [(65, 75), (74, 94), (83, 92)]

pub fn dot_at(dots: [Dot], place: Int) -> Dot {
  dots.first_where(dot => dot.cell == placed(:april, place).cell) else panic("no dot is there")
}

pub fn tracks_at(dots: [Dot], pairs: [(Int, Int)]) -> List<Track> {
  pairs.map(((from, to)) => track(dot_at(dots, from), dot_at(dots, to)))
}
