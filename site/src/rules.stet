// Judges one track, or a pair of them, and says which rule is broken.
import ./hex { Drift }
import ./laws
import ./survey { Distance, Dot, Season, Track, Width }

pub type Objection =
  | unknown_dot
  | not_next_survey
  | not_straight
  | too_far(distance: Int)
  | wrong_distance(clue: Distance, distance: Distance)
  | shrinks(before: Width, after: Width)
  | off_compass(drift: Drift)
  | runs_over(dot: Dot)
  | crosses(other: Track)
  | strays_from(other: Track)

// Makes the track from an earlier dot to a later one, if a ball could have rolled that way.
pub fn track_between(from: Dot, to: Dot) -> Track {
  claim if succeeds {
    result.from == from and result.to == to and laws.is_lawful(result)
  }

  claim every track: Track {
    if track.from == from and track.to == to and laws.is_lawful(track) {
      succeeds and result == track
    }
  }

  season = season_between(from, to) else fail Objection.not_next_survey
  direction = from.cell.direction_to(to.cell) else fail Objection.not_straight
  cells = from.cell.distance_to(to.cell)
  distance = Distance.of(cells) else fail Objection.too_far(cells)
  if from.roll is some(clue) and clue != distance { fail Objection.wrong_distance(clue, distance) }
  if shrinkage(from, to) is some(objection) { fail objection }
  Track { from, to, season, direction, distance }
}

fn season_between(from: Dot, to: Dot) -> Season? {
  match (from.survey, to.survey) {
    (:april, :july) => Season.thaw
    (:july, :october) => Season.frost
    else => none
  }
}

fn shrinkage(earlier: Dot, later: Dot) -> Objection? {
  (before, after) = (try earlier.size, try later.size)
  if after < before { Objection.shrinks(before, after) } else { none }
}

// Says why `track` can't be drawn while `other` is there.
pub fn conflict(track: Track, other: Track) -> Objection? {
  claim (result is none) == (track == other or laws.agree(track, other))

  if track == other { return none }
  if track.season == other.season {
    if track.meets(other) { return Objection.crosses(other) }
    if not track.direction.goes_with(other.direction) { return Objection.strays_from(other) }
    return none
  }

  if track.to == other.from and shrinkage(track.from, other.to) is some(objection) {
    return objection
  }

  if other.to == track.from { shrinkage(other.from, track.to) } else { none }
}
