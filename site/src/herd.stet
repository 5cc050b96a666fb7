// A herd as the setter sees it, with every ball's true path. Every level shares this.
import random { Rng }

import ./hex { Cell, Wedge }
import ./survey { Distance, Dot, Track, Width }

pub data Ball { thaw: Track, frost: Track }

pub fn Ball.dots(self) -> [Dot; 3] { [@thaw.from, @thaw.to, @frost.to] }

pub type Herd {
  pub readonly thaw: Wedge,
  pub readonly frost: Wedge,
  pub readonly radius: Int,
  pub readonly balls: List<Ball> = [],
}
  claim every ball in @balls { ball.fits(@radius) }
  claim every i, a in @balls {
    every j, b in @balls { i == j or are_apart(a, b) }
  }

// The ball's three dots are on the grid, each on a cell of its own.
spec fn Ball.fits(self, radius: Int) -> Bool {
  (every dot in @dots() { hex.center.steps_to(dot.cell) <= radius })
    and @dots().all_distinct(dot => dot.cell)
}

spec fn are_apart(a: Ball, b: Ball) -> Bool {
  every one in a.dots() {
    every other in b.dots() { one.cell != other.cell }
  }
}

// The ball could be added to the herd.
pub spec fn Herd.admits(self, ball: Ball) -> Bool {
  ball.fits(@radius) and every other in @balls { are_apart(ball, other) }
}

pub fn Herd.empty(thaw: Wedge, frost: Wedge, radius: Int) -> Herd { Herd { thaw, frost, radius } }

pub fn Herd.add(edit self, take ball: Ball) {
  proved require @admits(ball)

  @balls.push(ball)
}

// The last ball takes its place in the list.
pub fn Herd.remove(edit self, at: Int) { _ = @balls.swap_remove(at) }

pub fn Herd.tracks(self) -> List<Track> { @balls.flat_map(ball => [ball.thaw, ball.frost]) }

pub fn Herd.dots(self) -> List<Dot> {
  claim result.size == 3 * @balls.size and result.all_distinct(dot => dot.cell)
  claim every dot in result { hex.center.steps_to(dot.cell) <= @radius }

  var dots = List<Dot>()
  for at, ball in @balls {
    invariant every dot in dots {
      any i in 0..at { @balls[i].dots().has(dot) }
    }

    dots.extend(ball.dots())
  }

  dots
}

// Returns none unless every dot is on the grid, and on a cell of its own.
pub fn Herd.of(balls: [Ball], thaw: Wedge, frost: Wedge, radius: Int) -> Herd? {
  claim if result is some(herd) { herd.balls.size == balls.size and herd.radius == radius }

  var herd = Herd.empty(thaw, frost, radius)
  for ball in balls {
    if not herd.has_cells_for(ball) { return none }
    herd.add(ball)
  }

  herd
}

fn Herd.has_cells_for(self, ball: Ball) -> Bool {
  claim result == @admits(ball)

  [april, july, october] = ball.dots().map(dot => dot.cell) else panic("a ball has three dots")
  april != july and july != october and april != october and ball.dots().all(dot => {
    hex.center.distance_to(dot.cell) <= @radius
      and @balls.all(other => other.dots().all(it => it.cell != dot.cell))
  })
}

// The herd turns between the thaw and the frost, but never right round.
pub fn choose_wedges(edit rng: Rng) -> (Wedge, Wedge) {
  thaw = rng.below(6)
  turn = [1, 2, 4, 5][rng.below(4)]
  (Wedge.all[thaw], Wedge.all[(thaw + turn) % 6])
}

// No two dots of a herd share a cell, so a cell is enough to name one.
pub type Clue = size(Cell, Width) | pips(Cell, Distance)

// Gives every dot a size, of which only a few will be shown.
pub fn Herd.choose_sizes(self, edit rng: Rng) -> Map<Cell, Width> {
  var sizes = Map<Cell, Width>()
  for ball in @balls {
    var size = rng.between(4, 13)
    for dot in ball.dots() {
      sizes[dot.cell] = size
      size += rng.below(2)
    }
  }

  sizes
}

// The tracks that someone who linked each dot to its nearest would get wrong, however ties fell.
pub fn misleading(tracks: [Track]) -> List<Track> {
  claim result == tracks.filter(track => has_nearer_end(tracks, track))

  tracks.filter(track => tracks.any(other => {
    other.season == track.season and track.from.cell.distance_to(other.to.cell) < track.distance
  }))
}

pub spec fn has_nearer_end(tracks: [Track], track: Track) -> Bool {
  any other in tracks {
    other.season == track.season and track.from.cell.steps_to(other.to.cell) < track.distance
  }
}
