// A herd as the setter sees it, with every ball's true path, and a search for a misleading one.
import random { Rng }

import ./hex { Cell, Wedge }
import ./rules
import ./survey { Distance, Dot, Season, Survey, Track }

pub data Ball { thaw: Track, frost: Track }

pub fn Ball.dots(self) -> [Dot; 3] { [@thaw.from, @thaw.to, @frost.to] }

fn Ball.covers(self, dot: Dot) -> Bool { @thaw.covers(dot.cell) or @frost.covers(dot.cell) }

// Besides the rule against crossing, no track goes under a dot of any survey, which would look as
// if it ended there.
fn Ball.is_clear_of(self, other: Ball) -> Bool {
  not other.dots().any(dot => @covers(dot))
    and not @dots().any(dot => other.covers(dot))
    and not @thaw.meets(other.thaw)
    and not @frost.meets(other.frost)
}

pub type Herd {
  thaw: Wedge,
  frost: Wedge,
  pub readonly radius: Int,
  pub readonly balls: List<Ball> = [],
}
  claim every ball in @balls { ball.fits(@radius) }
  claim every i, a in @balls {
    every j, b in @balls { i == j or are_apart(a, b) }
  }

// The ball's three dots are on the grid, each on a cell of its own.
spec fn Ball.fits(self, radius: Int) -> Bool {
  (every dot in @dots() { hex.center.steps_to(dot.cell) <= radius })
    and @dots().all_distinct(dot => dot.cell)
}

spec fn are_apart(a: Ball, b: Ball) -> Bool {
  every one in a.dots() {
    every other in b.dots() { one.cell != other.cell }
  }
}

pub fn Herd.tracks(self) -> List<Track> { @balls.flat_map(ball => [ball.thaw, ball.frost]) }

pub fn Herd.dots(self) -> List<Dot> {
  claim result.size == 3 * @balls.size and result.all_distinct(dot => dot.cell)
  claim every dot in result { hex.center.steps_to(dot.cell) <= @radius }

  var dots = List<Dot>()
  for at, ball in @balls {
    invariant every dot in dots {
      any i in 0..at { @balls[i].dots().has(dot) }
    }

    dots.extend(ball.dots())
  }

  dots
}

// Returns none unless every dot is on the grid, and on a cell of its own.
pub fn Herd.of(balls: [Ball], thaw: Wedge, frost: Wedge, radius: Int) -> Herd? {
  claim if result is some(herd) { herd.balls.size == balls.size and herd.radius == radius }

  var herd = Herd { thaw, frost, radius }
  for ball in balls {
    if not herd.has_cells_for(ball) { return none }
    herd.balls.push(ball)
  }

  herd
}

fn Herd.has_cells_for(self, ball: Ball) -> Bool {
  claim result == (ball.fits(@radius) and every other in @balls { are_apart(ball, other) })

  [april, july, october] = ball.dots().map(dot => dot.cell) else panic("a ball has three dots")
  april != july and july != october and april != october and ball.dots().all(dot => {
    hex.center.distance_to(dot.cell) <= @radius
      and @balls.all(other => other.dots().all(it => it.cell != dot.cell))
  })
}

// The herd turns between the thaw and the frost, but never right round.
pub fn choose_wedges(edit rng: Rng) -> (Wedge, Wedge) {
  thaw = rng.below(6)
  turn = [1, 2, 4, 5][rng.below(4)]
  (Wedge.all[thaw], Wedge.all[(thaw + turn) % 6])
}

// Scatters a herd, and then moves one ball at a time, keeping each move that makes it no easier.
// Returns none if the balls didn't all fit.
pub fn Herd.grow(edit rng: Rng, size: Int, radius: Int) -> Herd? {
  claim if result is some(herd) { herd.balls.size == max(size, 0) and herd.radius == radius }

  (thaw, frost) = choose_wedges(edit rng)
  var herd = Herd { thaw, frost, radius }
  for _ in 0..size { herd.balls.push(try herd.find_room(edit rng)) }

  var best = herd.trickiness()
  for _ in 0..size * 40 {
    var trial = herd
    _ = trial.balls.swap_remove(rng.below(size))
    trial.balls.push(trial.find_room(edit rng) else continue)
    score = trial.trickiness()
    if score >= best {
      herd = trial
      best = score
    }
  }

  herd
}

fn Herd.find_room(self, edit rng: Rng) -> Ball? {
  claim if result is some(ball) {
    ball.fits(@radius) and every other in @balls { are_apart(ball, other) }
  }

  for _ in 0..200 {
    cell = Cell { q: rng.between(-@radius, @radius), r: rng.between(-@radius, @radius) }
    thaw = random_track(edit rng, Dot { cell, survey: :april }, :thaw, @thaw)
    ball = Ball { thaw, frost: random_track(edit rng, thaw.to, :frost, @frost) }
    if @has_room_for(ball) { return ball }
  }

  none
}

fn Herd.has_room_for(self, ball: Ball) -> Bool {
  ball.dots().all(dot => hex.center.distance_to(dot.cell) <= @radius)
    and not ball.frost.covers(ball.thaw.from.cell)
    and not ball.thaw.covers(ball.frost.to.cell)
    and @balls.all(other => ball.is_clear_of(other))
}

fn random_track(edit rng: Rng, from: Dot, season: Season, wedge: Wedge) -> Track {
  direction = if rng.chance(0.5) { wedge.first } else { wedge.second }
  distance = Distance(rng.between(1, 3))
  to = Dot { cell: from.cell.moved(direction, distance), survey: season.end }
  Track { from, to, season, direction, distance }
}

fn Herd.trickiness(self) -> Int { misleading(@tracks()).size + 2 * @decoys().size }

// The tracks that someone who linked each dot to its nearest would get wrong, however ties fell.
pub fn misleading(tracks: [Track]) -> List<Track> {
  claim result == tracks.filter(track => has_nearer_end(tracks, track))

  tracks.filter(track => tracks.any(other => {
    other.season == track.season and track.from.cell.distance_to(other.to.cell) < track.distance
  }))
}

pub spec fn has_nearer_end(tracks: [Track], track: Track) -> Bool {
  any other in tracks {
    other.season == track.season and track.from.cell.steps_to(other.to.cell) < track.distance
  }
}

// The false tracks that still look right to someone who knows the wedge.
pub fn Herd.decoys(self) -> List<Track> {
  tracks = @tracks()
  var found = List<Track>()
  for track in tracks {
    wedge = if track.season == :thaw { @thaw } else { @frost }
    direction = if track.direction == wedge.first { wedge.second } else { wedge.first }
    for distance in 1..=3 {
      cell = track.from.cell.moved(direction, distance)
      owner = tracks.first_where(it => {
        it.season == track.season and (it.from.cell == cell or it.to.cell == cell)
      }) else continue

      if owner.to.cell == cell {
        found.push(Track { ..track, to: owner.to, direction, distance })
      }

      break
    }
  }

  found
}
