// Chooses a hint: a mistake to take back if there is one, and otherwise the next forced step.
import ./board { Board }
import ./deduce { Puzzle, Step }
import ./hex { Drift }
import ./laws
import ./survey { Dot, Season, Track }

pub type Hint = wrong_compass(Season) | wrong_track(Track) | step(Step)

// The hint is true, and has something to do on this board.
pub spec fn is_true(hint: Hint, puzzle: Puzzle, board: Board) -> Bool {
  match hint {
    :wrong_compass(season) =>
      board.marks.drift(season) is some(drift) and puzzle.answer.drift(season) != drift
    :wrong_track(track) => board.marks.tracks.has(track) and not puzzle.answer.tracks.has(track)
    :step(step) => laws.is_within(board.marks, puzzle.answer)
      and deduce.includes(puzzle.answer, step)
      and deduce.is_forced(board.dots, board.marks, step)
  }
}

// A step comes from the `preferred` season, unless that has none left.
pub fn hint_for(puzzle: Puzzle, board: Board, preferred: Season) -> Hint? {
  require board.dots == puzzle.dots

  // A hint never calls a right mark wrong, and never leads to a wrong one.
  claim if result is some(hint) { is_true(hint, puzzle, board) }

  // There's always a hint, until the herd is solved.
  claim (result is none) == laws.solves(board.dots, board.marks)

  // A mistake is never passed over.
  claim if not laws.is_within(board.marks, puzzle.answer) {
    result is some(:wrong_compass(_) | :wrong_track(_))
  }

  for season in Season.all {
    if board.marks.drift(season) is some(drift) and puzzle.answer.drift(season) != drift {
      return Hint.wrong_compass(season)
    }
  }

  for track in board.marks.tracks {
    if not puzzle.answer.tracks.has(track) { return Hint.wrong_track(track) }
  }

  other = if preferred == :thaw { Season.frost } else { Season.thaw }
  Hint.step(try (deduce.next_step(board, preferred) else deduce.next_step(board, other)))
}

pub fn Hint.season(self) -> Season {
  match self {
    :wrong_compass(season) | :step(:steer(season, _)) => season
    :wrong_track(track) | :step(:link(track, _)) => track.season
  }
}

pub fn Hint.apply(self, edit board: Board) {
  match self {
    :wrong_compass(season) => board.set_drift(season, none)
    :wrong_track(track) => board.unlink(track)
    :step(:steer(season, drift)) => board.set_drift(season, drift)
    :step(:link(track, _)) => board.link(track.from, track.to) catch _ {
      panic("a hint's track was refused")
    }
  }
}

// A few dots that between them rule out every drift but one, if the board's dots can.
pub fn witnesses(board: Board, season: Season) -> List<Dot> {
  claim every dot in result { board.dots.has(dot) }
  claim every drift: Drift {
    if laws.is_only_drift(board.dots, board.marks, board.dots, season, drift) {
      laws.is_only_drift(board.dots, board.marks, result, season, drift)
    }
  }

  evidence = board.dots
    .filter(dot => season.has(dot))
    .map(dot => (dot, deduce.drifts_for(board, dot, season)))
  var open: List<Drift> = Drift.all, chosen = List<Dot>()
  loop {
    invariant every dot in chosen { board.dots.has(dot) }
    invariant every drift: Drift {
      open.has(drift) == laws.suits(board.dots, board.marks, chosen, season, drift)
    }

    (dot, allowed) = evidence.min_by(((_, drifts)) => open.count(it => drifts.has(it))) else break
    if open.all(drift => allowed.has(drift)) {
      prove open.count(it => allowed.has(it)) == open.size
      prove every (_, drifts) in evidence { open.count(it => drifts.has(it)) == open.size }
      prove every (_, drifts) in evidence {
        every drift in open { drifts.has(drift) }
      }

      prove every drift in open {
        laws.suits(board.dots, board.marks, board.dots, season, drift)
      }

      break
    }

    open.retain(drift => allowed.has(drift))
    chosen.push(dot)
  }

  chosen
}
