// Lays out a herd for Tangle. A herd that's scattered by chance can hardly ever be linked in two
// ways, so this one is built round knots: three balls whose season can go either of two ways.
import random { Rng }

import ./herd { Ball, Herd, misleading }
import ./hex { Cell, Direction, Wedge }
import ./rules
import ./survey { Distance, Dot, Season, Track }

// The tracks so far. The false ones are the knots' second ways, which have to be left open too.
type Sketch {
  size: Int,
  radius: Int,
  thaw: Wedge,
  frost: Wedge,
  true_tracks: List<Track> = [],
  false_tracks: List<Track> = [],
}

const most_knots = 4

// Returns none if the balls didn't all fit plainly, a season has no knot, or too few tracks
// mislead.
pub fn knotted_herd(edit rng: Rng, size: Int, radius: Int) -> Herd? {
  claim if result is some(herd) { herd.balls.size == size and herd.radius == radius }

  (thaw, frost) = herd.choose_wedges(edit rng)
  var sketch = Sketch { size, radius, thaw, frost }
  first = rng.below(2)
  for turn in 0..most_knots {
    if not sketch.tie_knot(edit rng, Season.all[(first + turn) % 2]) and turn < 2 { return none }
  }

  var balls = List<Ball>()
  for cell in sketch.july_cells() { balls.push(try sketch.finish_ball(edit rng, cell)) }
  for _ in 0..40 {
    if balls.size == size { break }
    cell = somewhere(edit rng, radius - 1)
    if sketch.july_cells().has(cell) { continue }
    balls.push(sketch.finish_ball(edit rng, cell) else continue)
  }

  if balls.size != size or balls.any(ball => sketch.buries(ball.thaw.to)) { return none }

  // Most herds are too easy, and it's much quicker to drop them before they're solved.
  misled = misleading(sketch.true_tracks)
  if Season.all.any(season => 2 * misled.count(track => track.season == season) < size) {
    return none
  }

  Herd.of(balls, thaw, frost, radius)
}

fn somewhere(edit rng: Rng, radius: Int) -> Cell {
  r = rng.between(-radius, radius)
  Cell { q: rng.between(max(-radius, -radius - r), min(radius, radius - r)), r }
}

fn Sketch.wedge(self, season: Season) -> Wedge {
  if season == :thaw { @thaw } else { @frost }
}

fn july_cell(track: Track) -> Cell {
  if track.season == :thaw { track.to.cell } else { track.from.cell }
}

fn Sketch.july_cells(self) -> List<Cell> {
  var cells = List<Cell>()
  for track in @true_tracks {
    if not cells.has(july_cell(track)) { cells.push(july_cell(track)) }
  }

  cells
}

// Under a track of each season, and with two of its own, a July dot could hardly be seen.
fn Sketch.buries(self, dot: Dot) -> Bool {
  @true_tracks.count(track => track.rolls_through(dot.cell)) > 1
}

fn Sketch.has_room_for(self, track: Track) -> Bool {
  hex.center.distance_to(track.from.cell) <= @radius
    and hex.center.distance_to(track.to.cell) <= @radius
    and not @true_tracks.any(other => clash(track, other))
    and not @false_tracks.any(other => clash(track, other))
}

fn clash(a: Track, b: Track) -> Bool {
  hides(a.from, b.from)
    or hides(a.from, b.to)
    or hides(a.to, b.from)
    or hides(a.to, b.to)
    or if a.season == b.season {
      a.crosses(b, :tangled)
    } else {
      a.overlaps(b) or clutters(a, b) or clutters(b, a)
    }
}

// Rolling over a dot of the third survey would make the map harder to read, and the puzzle no
// better.
fn clutters(track: Track, other: Track) -> Bool {
  track.covers(if other.season == :thaw { other.from.cell } else { other.to.cell })
}

fn hides(one: Dot, other: Dot) -> Bool { one.cell == other.cell and one.survey != other.survey }

// Returns false if it found no room. A knot may share July dots with the other season's.
fn Sketch.tie_knot(edit self, edit rng: Rng, season: Season) -> Bool {
  taken = @july_cells()
  for _ in 0..30 {
    knot = Knot.from(edit rng, somewhere(edit rng, @radius - 1), season, @wedge(season))
    if taken.size + knot.right.count(track => not taken.has(july_cell(track))) <= @size
        and knot.right.all(track => @has_room_for(track))
        and knot.wrong.all(track => @has_room_for(track)) {
      @true_tracks.extend(knot.right)
      @false_tracks.extend(knot.wrong)
      return true
    }
  }

  false
}

// Two sets of three tracks, between the same six dots.
data Knot { right: List<Track>, wrong: List<Track> }

// A knot is a parallelogram, with a start at one corner and an end at the opposite one. There are
// two ways round it, and only one can have those two dots.
fn Knot.from(edit rng: Rng, start: Cell, season: Season, wedge: Wedge) -> Knot {
  var sides = [
    Side { direction: wedge.first, length: rng.between(1, 2) },
    Side { direction: wedge.second, length: rng.between(1, 2) },
  ]
  rng.shuffle(edit sides)
  one = way_round(edit rng, start, season, sides[0], sides[1])
  other = way_round(edit rng, start, season, sides[1], sides[0])
  Knot { right: one.with_corners + [other.alone], wrong: other.with_corners + [one.alone] }
}

data Side { direction: Direction, length: Int }

// A start and an end, which are either linked to the parallelogram's two, or to each other.
data WayRound { with_corners: List<Track>, alone: Track }

// One of the two dots is on the corner between the sides, where a ball may roll over it.
fn way_round(edit rng: Rng, start: Cell, season: Season, first: Side, second: Side) -> WayRound {
  corner = start.moved(first.direction, first.length)
  end = corner.moved(second.direction, second.length)
  (from, to) = if rng.chance(0.5) {
    (corner, corner.moved(first.direction, rng.between(1, 3 - first.length)))
  } else {
    (corner.moved(second.direction, -rng.between(1, 3 - second.length)), corner)
  }

  WayRound {
    with_corners: [track_between_cells(start, to, season), track_between_cells(from, end, season)],
    alone: track_between_cells(from, to, season),
  }
}

fn track_between_cells(from: Cell, to: Cell, season: Season) -> Track {
  (start, end) = (Dot { cell: from, survey: season.start }, Dot { cell: to, survey: season.end })
  rules.roll_between(start, end) catch _ { panic("no ball could roll between those cells") }
}

// Gives the ball that was on this cell in July whichever of its tracks it lacks.
fn Sketch.finish_ball(edit self, edit rng: Rng, july: Cell) -> Ball? {
  ball = Ball {
    thaw: try @track_at(edit rng, july, :thaw),
    frost: try @track_at(edit rng, july, :frost),
  }

  if clash(ball.thaw, ball.frost) { return none }
  for track in [ball.thaw, ball.frost] {
    if not @true_tracks.has(track) { @true_tracks.push(track) }
  }

  ball
}

// The July dot's track in the season, or else the longest that there's room for, which is the
// likeliest to have a wrong dot nearer.
fn Sketch.track_at(self, edit rng: Rng, july: Cell, season: Season) -> Track? {
  for track in @true_tracks {
    if track.season == season and july_cell(track) == july { return track }
  }

  var tracks = List<Track>()
  for direction in [@wedge(season).first, @wedge(season).second] {
    for distance in 1..=3 {
      tracks.push(match season {
        :thaw => track_between_cells(july.moved(direction, -distance), july, season)
        :frost => track_between_cells(july, july.moved(direction, distance), season)
      })
    }
  }

  rng.shuffle(edit tracks)
  tracks.sorted_by(track => -track.distance).first_where(track => @has_room_for(track))
}
