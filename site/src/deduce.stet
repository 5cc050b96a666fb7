// Solves a board as a person would: one forced step at a time, and never by guessing.
import ./board { Board }
import ./hex { Drift }
import ./laws
import ./rules
import ./survey { Dot, Marks, Season, Track }

pub type Step =
  // Any other drift leaves some dot without a partner.
  | steer(season: Season, drift: Drift)
  // `dot` has no other partner.
  | link(track: Track, dot: Dot)

// Whether `answer` is a way to finish the board.
spec fn finishes(board: Board, answer: Marks) -> Bool {
  laws.solves(board.dots, answer) and laws.is_within(board.marks, answer)
}

pub spec fn includes(answer: Marks, step: Step) -> Bool {
  match step {
    :steer(season, drift) => answer.drift(season) == drift
    :link(track, _) => answer.tracks.has(track)
  }
}

// The step adds a mark that's missing, and the reason that goes with it is true.
pub spec fn is_forced(dots: [Dot], marks: Marks, step: Step) -> Bool {
  match step {
    :steer(season, drift) =>
      marks.drift(season) is none and laws.is_only_drift(dots, marks, dots, season, drift)
    :link(track, dot) => dots.has(dot)
      and track.has_end(dot)
      and not marks.is_linked(dot, track.season)
      and laws.may_join(dots, marks, track)
      and laws.is_only_track(dots, marks, dot, track)
  }
}

pub fn Step.season(self) -> Season {
  match self {
    :steer(season, _) => season
    :link(track, _) => track.season
  }
}

// The tracks that a dot could still have in a season.
pub fn options(board: Board, dot: Dot, season: Season) -> List<Track> {
  claim if board.dots.has(dot) {
    every track: Track {
      result.has(track)
        == (track.season == season
          and track.has_end(dot)
          and laws.may_join(board.dots, board.marks, track))
    }
  }

  claim every answer: Marks {
    if finishes(board, answer) {
      every track in answer.tracks {
        if track.season == season and track.has_end(dot) { result.has(track) }
      }
    }
  }

  board.dots
    .filter_map(other => join(dot, other, season))
    .filter(track => board.objection_to(track) is none)
}

// The lawful track between two dots, whichever of them starts the season.
fn join(dot: Dot, other: Dot, season: Season) -> Track? {
  claim if result is some(track) {
    laws.is_lawful(track)
      and track.season == season
      and ((track.from, track.to) == (dot, other) or (track.from, track.to) == (other, dot))
  }

  claim every track: Track {
    if laws.is_lawful(track) and track.season == season {
      if (track.from, track.to) == (dot, other) or (track.from, track.to) == (other, dot) {
        result == track
      }
    }
  }

  (from, to) = if dot.survey == season.start { (dot, other) } else { (other, dot) }
  if from.survey != season.start or to.survey != season.end { return none }
  rules.track_between(from, to) catch _ { return none }
}

// The drifts under which a dot has some partner.
pub fn drifts_for(board: Board, dot: Dot, season: Season) -> List<Drift> {
  claim if board.dots.has(dot) {
    every drift: Drift {
      result.has(drift) == laws.has_partner(board.dots, board.marks, dot, season, drift)
    }
  }

  claim every answer: Marks {
    if finishes(board, answer) and board.dots.has(dot) and season.has(dot) {
      answer.drift(season) is some(drift) and result.has(drift)
    }
  }

  tracks = options(board, dot, season)
  Drift.all.filter(drift => tracks.any(track => drift.has(track.direction)))
}

fn forced_drift(board: Board, season: Season) -> Drift? {
  claim if result is some(drift) {
    laws.is_only_drift(board.dots, board.marks, board.dots, season, drift)
  }

  claim if result is some(drift) {
    every answer: Marks {
      if finishes(board, answer) { answer.drift(season) == drift }
    }
  }

  var drifts: List<Drift> = Drift.all
  for at, dot in board.dots {
    invariant every drift: Drift {
      drifts.has(drift) == laws.suits(board.dots, board.marks, board.dots[..at], season, drift)
    }

    invariant every answer: Marks {
      if finishes(board, answer) { answer.drift(season) is some(drift) and drifts.has(drift) }
    }

    if not season.has(dot) { continue }
    allowed = drifts_for(board, dot, season)
    drifts.retain(drift => allowed.has(drift))
  }

  [only] = drifts else return none
  only
}

// Finds a mark that the season lacks, and that has to be right if those on the board are.
pub fn next_step(board: Board, season: Season) -> Step? {
  claim if result is some(step) {
    step.season() == season and is_forced(board.dots, board.marks, step)
  }

  claim if result is some(step) {
    every answer: Marks {
      if finishes(board, answer) { includes(answer, step) }
    }
  }

  if board.marks.drift(season) is none and forced_drift(board, season) is some(drift) {
    return Step.steer(season, drift)
  }

  for dot in board.dots {
    if not season.has(dot) or board.marks.is_linked(dot, season) { continue }
    if options(board, dot, season) is [only] { return Step.link(only, dot) }
  }

  none
}

pub type Puzzle { pub readonly dots: List<Dot>, pub readonly answer: Marks }
  claim laws.solves(@dots, @answer)
  claim @answer.tracks.all_distinct(track => track)
  // There's no other answer, apart from the same tracks in another order.
  claim every other: Marks {
    if laws.solves(@dots, other) {
      laws.is_within(@answer, other) and laws.is_within(other, @answer)
    }
  }

// Returns none unless forced steps lead all the way to an answer. There's no other way to make a
// Puzzle.
pub fn Puzzle.deduce(dots: [Dot]) -> Puzzle? {
  claim if result is some(puzzle) { puzzle.dots == dots }

  var board = Board(dots)
  while not board.is_solved() {
    invariant board.dots == dots
    invariant every answer: Marks {
      if laws.solves(dots, answer) { finishes(board, answer) }
    }

    match try (next_step(board, :thaw) else next_step(board, :frost)) {
      :steer(season, drift) => board.set_drift(season, drift)
      :link(track, _) => board.link(track.from, track.to) catch _ { return none }
    }
  }

  prove every other: Marks {
    if laws.solves(dots, other) { laws.is_within(other, board.marks) }
  } by {
    if laws.solves(dots, other) { nothing_can_be_added(dots, board.marks, other) }
  }

  Puzzle { dots: board.dots, answer: board.marks }
}

// Every dot of an answer is already linked, so one more track would cross one that's there.
proof fn nothing_can_be_added(dots: [Dot], answer: Marks, larger: Marks) {
  require laws.solves(dots, answer) and laws.solves(dots, larger) and laws.is_within(answer, larger)
  claim laws.is_within(larger, answer)

  prove answer.drift(:thaw) is not none and answer.drift(:frost) is not none
  prove every track in larger.tracks { answer.tracks.has(track) } by {
    prove answer.is_linked(track.from, track.season)
    prove every own in answer.tracks {
      if own.from == track.from { laws.cross(own, track) }
    }
  }
}
