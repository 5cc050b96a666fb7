// The hexagonal grid. Cells have a point at the top, and use axial coordinates: q grows to the
// east, and r to the south-east.

// The directions are listed counterclockwise.
pub table Direction | q: Int | r: Int | label: Str {
  east              | 1      | 0      | "east"
  north_east        | 1      | -1     | "north-east"
  north_west        | 0      | -1     | "north-west"
  west              | -1     | 0      | "west"
  south_west        | -1     | 1      | "south-west"
  south_east        | 0      | 1      | "south-east"
}

// The two directions that a herd shares for a season, which have one wedge of the compass between
// them. Each wedge is named for its bearing, and saved games use those names.
pub table Wedge   | first: Direction | second: Direction {
  east_north_east | :east            | :north_east
  north           | :north_east      | :north_west
  west_north_west | :north_west      | :west
  west_south_west | :west            | :south_west
  south           | :south_west      | :south_east
  east_south_east | :south_east      | :east
}

// A wedge's directions are adjacent, and each adjacent pair is a wedge.
claim every wedge: Wedge { Int(wedge.second) == (Int(wedge.first) + 1) % 6 }

claim every direction: Direction {
  any wedge: Wedge { wedge.first == direction }
}

pub fn Wedge.has(self, direction: Direction) -> Bool { direction == @first or direction == @second }

// A herd's directions are never more than one step apart on the grid.
claim every wedge: Wedge {
  every a: Direction {
    every b: Direction {
      if wedge.has(a) and wedge.has(b) { fewest_steps(a.q - b.q, a.r - b.r) <= 1 }
    }
  }
}

pub fn Wedge.label(self) -> Text { "{@first.label} and {@second.label}" }

// Whether one herd could go both ways in the same season.
pub fn Direction.goes_with(self, other: Direction) -> Bool {
  claim result == any wedge: Wedge { wedge.has(self) and wedge.has(other) }

  (Int(self) - Int(other)).abs() is 0 | 1 | 5
}

pub data Cell { q: Int, r: Int }

pub const center = Cell { q: 0, r: 0 }

pub fn Cell.moved(self, direction: Direction, steps: Int) -> Cell {
  Cell { q: @q + direction.q * steps, r: @r + direction.r * steps }
}

// Whether `other` is exactly that many steps away, in a straight line.
pub spec fn Cell.reaches(self, other: Cell, direction: Direction, steps: Int) -> Bool {
  other.q == @q + direction.q * steps and other.r == @r + direction.r * steps
}

// The fewest steps that move a ball by q and r.
spec fn fewest_steps(q: Int, r: Int) -> Int { (q.abs() + r.abs() + (q + r).abs()) / 2 }

// That formula is right, since no step saves more than one, and some step does save one.
pub proof fn steps_are_fewest(q: Int, r: Int) {
  spec steps = fewest_steps(q, r)
  claim steps >= 0 and (steps == 0) == (q == 0 and r == 0)
  claim every way: Direction { fewest_steps(q - way.q, r - way.r) >= steps - 1 }
  claim steps == 0 or any way: Direction { fewest_steps(q - way.q, r - way.r) == steps - 1 }
}

pub spec fn Cell.steps_to(self, other: Cell) -> Int { fewest_steps(other.q - @q, other.r - @r) }

pub fn Cell.distance_to(self, other: Cell) -> Int {
  claim result == @steps_to(other)

  (q, r) = (other.q - @q, other.r - @r)
  max(max(q.abs(), r.abs()), (q + r).abs())
}

// Returns none unless the cells are different, and on one of the grid's straight lines.
pub fn Cell.direction_to(self, other: Cell) -> Direction? {
  claim every direction: Direction {
    (result == direction) == (self != other and @reaches(other, direction, @steps_to(other)))
  }

  (q, r) = (other.q - @q, other.r - @r)
  if self == other { return none }
  if r == 0 {
    return if q > 0 { Direction.east } else { Direction.west }
  }

  if q == 0 {
    return if r > 0 { Direction.south_east } else { Direction.north_west }
  }

  if q + r == 0 {
    return if q > 0 { Direction.north_east } else { Direction.south_west }
  }

  none
}

// The cells of a large hexagon around the center, in reading order.
pub fn cells_within(radius: Int) -> List<Cell> {
  var cells = List<Cell>()
  for r in -radius..=radius {
    for q in max(-radius, -radius - r)..=min(radius, radius - r) { cells.push(Cell { q, r }) }
  }

  cells
}
