// Lays out a herd for the first four levels, whose tracks are kept apart.
import random { Rng }

import ./decoys { decoys_in }
import ./herd { Ball, Herd, choose_wedges, misleading }
import ./hex { Cell, Wedge }
import ./survey { Distance, Dot, Season, Track }

// Scatters a herd, and then moves one ball at a time, keeping each move that makes it no easier.
// Returns none if the balls didn't all fit.
pub fn scattered_herd(edit rng: Rng, size: Int, radius: Int) -> Herd? {
  claim if result is some(herd) { herd.balls.size == max(size, 0) and herd.radius == radius }

  (thaw, frost) = choose_wedges(edit rng)
  var herd = Herd.empty(thaw, frost, radius)
  for _ in 0..size { herd.add(try find_room(edit rng, herd)) }

  var best = trickiness(herd)
  for _ in 0..size * 40 {
    var trial = herd
    trial.remove(rng.below(size))
    trial.add(find_room(edit rng, trial) else continue)
    score = trickiness(trial)
    if score >= best {
      herd = trial
      best = score
    }
  }

  herd
}

fn trickiness(herd: Herd) -> Int { misleading(herd.tracks()).size + 2 * decoys_in(herd).size }

fn find_room(edit rng: Rng, herd: Herd) -> Ball? {
  claim if result is some(ball) { herd.admits(ball) }

  radius = herd.radius
  for _ in 0..200 {
    cell = Cell { q: rng.between(-radius, radius), r: rng.between(-radius, radius) }
    thaw = random_track(edit rng, Dot { cell, survey: :april }, :thaw, herd.thaw)
    ball = Ball { thaw, frost: random_track(edit rng, thaw.to, :frost, herd.frost) }
    if has_room_for(herd, ball) { return ball }
  }

  none
}

fn random_track(edit rng: Rng, from: Dot, season: Season, wedge: Wedge) -> Track {
  direction = if rng.chance(0.5) { wedge.first } else { wedge.second }
  distance = Distance(rng.between(1, 3))
  to = Dot { cell: from.cell.moved(direction, distance), survey: season.end }
  Track { from, to, season, direction, distance }
}

fn has_room_for(herd: Herd, ball: Ball) -> Bool {
  ball.dots().all(dot => hex.center.distance_to(dot.cell) <= herd.radius)
    and not ball.frost.covers(ball.thaw.from.cell)
    and not ball.thaw.covers(ball.frost.to.cell)
    and herd.balls.all(other => keep_clear(ball, other))
}

// Besides the rule against crossing, no track goes under a dot of any survey, which would look as
// if it ended there.
fn keep_clear(a: Ball, b: Ball) -> Bool {
  not b.dots().any(dot => covers(a, dot))
    and not a.dots().any(dot => covers(b, dot))
    and not a.thaw.meets(b.thaw)
    and not a.frost.meets(b.frost)
}

fn covers(ball: Ball, dot: Dot) -> Bool {
  ball.thaw.covers(dot.cell) or ball.frost.covers(dot.cell)
}
