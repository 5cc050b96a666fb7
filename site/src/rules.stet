// Judges one track, or a pair of them, and says which rule is broken.
import ./hex { Direction, Wedge }
import ./laws
import ./survey { Distance, Dot, Season, Spacing, Track }

pub type Objection =
  | unknown_dot
  | not_next_survey
  | not_straight
  | too_far(distance: Int)
  | wrong_distance(pips: Distance, distance: Distance)
  | shrinks(earlier: Dot, later: Dot)
  | off_picked_wedge(wedge: Wedge)
  | runs_over(dot: Dot)
  | crosses(other: Track)
  | strays_from(other: Track)

// Whether the objection is true of two dots, whatever else is on the map.
pub spec fn Objection.is_true_of_dots(self, from: Dot, to: Dot) -> Bool {
  steps = from.cell.steps_to(to.cell)
  match self {
    :not_next_survey => Int(to.survey) != Int(from.survey) + 1
    :not_straight => every direction: Direction {
      steps == 0 or not from.cell.reaches(to.cell, direction, steps)
    }
    :too_far(distance) => distance == steps and distance > 3
    :wrong_distance(pips, distance) => from.pips == pips and distance == steps and distance != pips
    :shrinks(_, _) => @is_true_of_sizes(from, to)
    else => false
  }
}

// Whether the objection is true of `track`, given that `other` is on the map.
pub spec fn Objection.is_true_of_tracks(
  self,
  spacing: Spacing,
  track: Track,
  other: Track,
) -> Bool {
  match self {
    :crosses(named) =>
      named == other and track.season == other.season and laws.cross(spacing, track, other)
    :strays_from(named) =>
      named == other and track.season == other.season and not laws.share_a_wedge(track, other)
    :shrinks(_, _) => (track.to == other.from and @is_true_of_sizes(track.from, other.to))
      or (other.to == track.from and @is_true_of_sizes(other.from, track.to))
    else => false
  }
}

spec fn Objection.is_true_of_sizes(self, earlier: Dot, later: Dot) -> Bool {
  self == :shrinks(earlier, later) and laws.shrinks(earlier, later)
}

// Makes the track from an earlier dot to a later one, if a ball could have rolled that way.
pub fn track_between(from: Dot, to: Dot) -> Track {
  claim if succeeds {
    result.from == from and result.to == to and laws.is_lawful(result)
  }

  claim every track: Track {
    if track.from == from and track.to == to and laws.is_lawful(track) {
      succeeds and result == track
    }
  }

  claim if fails objection { objection.is_true_of_dots(from, to) }

  track = roll_between(from, to)
  if objection_from_clues(track) is some(objection) { fail objection }
  track
}

// Says why the clues on a track's own ends rule it out.
pub fn objection_from_clues(track: Track) -> Objection? {
  claim (result is none) == laws.fits_clues(track)

  if track.from.pips is some(pips) and pips != track.distance {
    return Objection.wrong_distance(pips, track.distance)
  }

  shrinkage(track.from, track.to)
}

// This is like `track_between`, but ignores the dots' clues.
pub fn roll_between(from: Dot, to: Dot) -> Track {
  season = season_between(from, to) else fail Objection.not_next_survey
  direction = from.cell.direction_to(to.cell) else fail Objection.not_straight
  cells = from.cell.distance_to(to.cell)
  distance = Distance.of(cells) else fail Objection.too_far(cells)
  Track { from, to, season, direction, distance }
}

// The roll between two dots, whichever of them starts the season, and whatever their clues say.
pub fn roll_joining(dot: Dot, other: Dot, season: Season) -> Track? {
  claim every track: Track {
    (result == track)
      == (laws.is_a_roll(track)
        and track.season == season
        and ((track.from, track.to) == (dot, other) or (track.from, track.to) == (other, dot)))
  }

  (from, to) = if dot.survey == season.start { (dot, other) } else { (other, dot) }
  if from.survey != season.start or to.survey != season.end { return none }
  roll_between(from, to) catch _ { return none }
}

fn season_between(from: Dot, to: Dot) -> Season? {
  match (from.survey, to.survey) {
    (:april, :july) => Season.thaw
    (:july, :october) => Season.frost
    else => none
  }
}

pub fn shrinkage(earlier: Dot, later: Dot) -> Objection? {
  (before, after) = (try earlier.size, try later.size)
  if after < before { Objection.shrinks(earlier, later) } else { none }
}

// Says why `track` can't be drawn while `other` is there.
pub fn conflict(spacing: Spacing, track: Track, other: Track) -> Objection? {
  claim (result is none) == (track == other or laws.agree(spacing, track, other))
  claim if result is some(objection) { objection.is_true_of_tracks(spacing, track, other) }

  if track == other { return none }
  if track.season == other.season {
    if track.crosses(other, spacing) { return Objection.crosses(other) }
    if not track.direction.goes_with(other.direction) { return Objection.strays_from(other) }
    return none
  }

  if track.to == other.from and shrinkage(track.from, other.to) is some(objection) {
    return objection
  }

  if other.to == track.from { shrinkage(other.from, track.to) } else { none }
}
