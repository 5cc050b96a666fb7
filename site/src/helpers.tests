// Short ways to write dots and tracks in tests.
import ./hex { Cell }
import ./rules
import ./survey { Distance, Dot, Track }

pub fn april(q: Int, r: Int, size: Int? = none, roll: Distance? = none) -> Dot {
  Dot { cell: Cell { q, r }, survey: :april, size, roll }
}

pub fn july(q: Int, r: Int, size: Int? = none, roll: Distance? = none) -> Dot {
  Dot { cell: Cell { q, r }, survey: :july, size, roll }
}

pub fn october(q: Int, r: Int, size: Int? = none) -> Dot {
  Dot { cell: Cell { q, r }, survey: :october, size }
}

pub fn track(from: Dot, to: Dot) -> Track {
  rules.track_between(from, to) catch _ { panic("the test's track breaks a rule") }
}
