// What the surveys recorded, and the marks that a player makes on them.
import ./hex { Cell, Direction, Wedge }
import ./laws

pub table Survey | label: Str {
  april          | "April"
  july           | "July"
  october        | "October"
}

pub table Season | start: Survey | end: Survey | label: Str {
  thaw           | :april        | :july       | "thaw"
  frost          | :july         | :october    | "frost"
}

pub fn Season.has(self, dot: Dot) -> Bool { dot.survey == @start or dot.survey == @end }

// How near to one another a season's tracks may come. They're either kept apart, or a ball may roll
// over a cell where another starts or stops.
pub type Spacing = apart | tangled

// How many cells a ball rolls in a season.
pub type Distance = Int where 1 <= it <= 3

// A ball's width, in centimeters.
pub type Width = Int

// One sighting of a ball. A few have clues: the ball's size, or pips for how far it rolled next.
pub data Dot { cell: Cell, survey: Survey, size: Width? = none, pips: Distance? = none }

// Says that the ball at one dot became the ball at another.
pub data Track { from: Dot, to: Dot, season: Season, direction: Direction, distance: Distance }

pub fn Track.has_end(self, dot: Dot) -> Bool { dot == @from or dot == @to }

// Whether the track starts on this cell, ends on it or rolls over it.
pub fn Track.covers(self, cell: Cell) -> Bool {
  claim result == laws.passes(self, cell)

  (q, r) = (cell.q - @from.cell.q, cell.r - @from.cell.r)
  steps = if @direction.q == 0 { r * @direction.r } else { q * @direction.q }
  0 <= steps <= @distance and q == @direction.q * steps and r == @direction.r * steps
}

pub fn Track.rolls_through(self, cell: Cell) -> Bool {
  claim result == laws.rolls_through(self, cell)

  @covers(cell) and cell != @from.cell and cell != @to.cell
}

// Whether some other ball's dot, from either end of the season, lies on the track.
pub fn Track.runs_over(self, dot: Dot) -> Bool {
  claim result == laws.is_in_the_way(dot, self)

  @season.has(dot) and not @has_end(dot) and @covers(dot.cell)
}

pub fn Track.meets(self, other: Track) -> Bool {
  claim result == laws.touch(self, other)

  for steps in 0..=@distance {
    if other.covers(@from.cell.moved(@direction, steps)) { return true }
  }

  false
}

// Whether the tracks share two or more cells. Both are straight, so two of those are neighbors.
pub fn Track.overlaps(self, other: Track) -> Bool {
  claim result == laws.overlap(self, other)

  for steps in 1..=@distance {
    (last, next) = (@from.cell.moved(@direction, steps - 1), @from.cell.moved(@direction, steps))
    if other.covers(last) and other.covers(next) {
      prove last != next and laws.passes(self, last) and laws.passes(self, next)
      return true
    }
  }

  false
}

pub fn Track.crosses(self, other: Track, spacing: Spacing) -> Bool {
  claim result == laws.cross(spacing, self, other)

  if spacing == :apart { return @meets(other) }
  if @from.cell == other.from.cell or @to.cell == other.to.cell { return true }
  for steps in 0..=@distance {
    cell = @from.cell.moved(@direction, steps)
    if other.rolls_through(cell) and @rolls_through(cell) { return true }
  }

  @overlaps(other)
}

// A whole answer, or a part of one. `thaw` and `frost` are the wedges that were picked.
pub data Marks { tracks: List<Track> = [], thaw: Wedge? = none, frost: Wedge? = none }

// The wedge that the player or a hint picked. It stays, whatever happens to the tracks.
pub fn Marks.picked_wedge(self, season: Season) -> Wedge? {
  match season {
    :thaw => @thaw
    :frost => @frost
  }
}

// The wedge that the season's tracks hold between them, if they go in two directions.
pub fn Marks.held_wedge(self, season: Season) -> Wedge? {
  Wedge.all.first_where(wedge => @goes(season, wedge.first) and @goes(season, wedge.second))
}

fn Marks.goes(self, season: Season, direction: Direction) -> Bool {
  @tracks.any(track => track.season == season and track.direction == direction)
}

// What the season's compass shows, whether it's picked or held.
pub fn Marks.shown_wedge(self, season: Season) -> Wedge? {
  @picked_wedge(season) else @held_wedge(season)
}

pub fn Marks.is_linked(self, dot: Dot, season: Season) -> Bool {
  @tracks.any(track => track.season == season and track.has_end(dot))
}

pub fn Marks.track_joining(self, from: Dot, to: Dot) -> Track? {
  @tracks.first_where(track => track.from == from and track.to == to)
}
