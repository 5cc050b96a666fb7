// Solves a board as a person would: one forced step at a time, and never by guessing.
import ./board { Board, tracks_set_the_compass }
import ./hex { Wedge }
import ./laws
import ./rules
import ./survey { Dot, Marks, Season, Spacing, Track }

pub type Step =
  // Any other wedge leaves some dot without a partner.
  | pick_wedge(season: Season, wedge: Wedge)
  // `dot` has no other partner.
  | link(track: Track, dot: Dot)

// Whether `answer` is a way to finish the board.
spec fn finishes(board: Board, answer: Marks) -> Bool {
  laws.solves(board.spacing, board.dots, answer) and laws.is_within(board.marks, answer)
}

pub spec fn includes(answer: Marks, step: Step) -> Bool {
  match step {
    :pick_wedge(season, wedge) => answer.picked_wedge(season) == wedge
    :link(track, _) => answer.tracks.has(track)
  }
}

// The step adds a mark that's missing, and the reason that goes with it is true.
pub spec fn is_forced(spacing: Spacing, dots: [Dot], marks: Marks, step: Step) -> Bool {
  match step {
    :pick_wedge(season, wedge) => marks.picked_wedge(season) is none
      and laws.is_only_wedge(spacing, dots, marks, dots, season, wedge)
    :link(track, dot) => dots.has(dot)
      and track.has_end(dot)
      and not marks.is_linked(dot, track.season)
      and laws.may_join(spacing, dots, marks, track)
      and laws.is_only_track(spacing, dots, marks, dot, track)
  }
}

pub spec fn has_forced_step(spacing: Spacing, dots: [Dot], marks: Marks) -> Bool {
  any step: Step { is_forced(spacing, dots, marks, step) }
}

pub fn Step.season(self) -> Season {
  match self {
    :pick_wedge(season, _) => season
    :link(track, _) => track.season
  }
}

// The tracks that a dot could still have in a season.
pub fn options(board: Board, dot: Dot, season: Season) -> List<Track> {
  claim if board.dots.has(dot) {
    every track: Track {
      result.has(track)
        == (track.season == season
          and track.has_end(dot)
          and laws.may_join(board.spacing, board.dots, board.marks, track))
    }
  }

  claim every answer: Marks {
    if finishes(board, answer) {
      every track in answer.tracks {
        if track.season == season and track.has_end(dot) { result.has(track) }
      }
    }
  }

  board.dots
    .filter_map(other => rules.roll_joining(dot, other, season))
    .filter(
      track => rules.objection_from_clues(track) is none and board.objection_to(track) is none
    )
}

// The wedges under which a dot has some partner.
pub fn wedges_for(board: Board, dot: Dot, season: Season) -> List<Wedge> {
  claim if board.dots.has(dot) {
    every wedge: Wedge {
      result.has(wedge)
        == laws.has_partner(board.spacing, board.dots, board.marks, dot, season, wedge)
    }
  }

  claim every answer: Marks {
    if finishes(board, answer) and board.dots.has(dot) and season.has(dot) {
      answer.picked_wedge(season) is some(wedge) and result.has(wedge)
    }
  }

  tracks = options(board, dot, season)
  Wedge.all.filter(wedge => tracks.any(track => wedge.has(track.direction)))
}

fn forced_wedge(board: Board, season: Season) -> Wedge? {
  claim every wedge: Wedge {
    (result == wedge)
      == laws.is_only_wedge(board.spacing, board.dots, board.marks, board.dots, season, wedge)
  }

  claim if result is some(wedge) {
    every answer: Marks {
      if finishes(board, answer) { answer.picked_wedge(season) == wedge }
    }
  }

  var wedges: List<Wedge> = Wedge.all
  for at, dot in board.dots {
    invariant every wedge: Wedge {
      wedges.has(wedge)
        == laws.suits(board.spacing, board.dots, board.marks, board.dots[..at], season, wedge)
    }

    invariant every answer: Marks {
      if finishes(board, answer) {
        answer.picked_wedge(season) is some(wedge) and wedges.has(wedge)
      }
    }

    if not season.has(dot) { continue }
    allowed = wedges_for(board, dot, season)
    wedges.retain(wedge => allowed.has(wedge))
  }

  sole(wedges)
}

fn forced_track(board: Board, dot: Dot, season: Season) -> Track? {
  proved require board.dots.has(dot) and not board.marks.is_linked(dot, season)
  claim every track: Track {
    (result == track)
      == (track.season == season
        and is_forced(board.spacing, board.dots, board.marks, :link(track, dot)))
  }

  claim if result is some(track) {
    every answer: Marks {
      if finishes(board, answer) { answer.tracks.has(track) }
    }
  }

  found = sole(options(board, dot, season))
  if found is some(track) {
    prove every answer: Marks {
      if finishes(board, answer) { answer.tracks.has(track) }
    } by {
      forced_steps_are_right(board.spacing, board.dots, answer, board.marks, :link(track, dot))
    }
  }

  found
}

// The one value in a list, however often it's there.
fn sole<T: Copy + Equal>(items: [T]) -> T? {
  first = try items.first()
  if items.all(item => item == first) { first } else { none }
}

// Finds a mark that the season lacks, and that has to be right if those on the board are.
pub fn next_step(board: Board, season: Season) -> Step? {
  claim (result is none) == every step: Step {
    step.season() != season or not is_forced(board.spacing, board.dots, board.marks, step)
  }

  claim if result is some(step) {
    step.season() == season and is_forced(board.spacing, board.dots, board.marks, step)
  }

  claim if result is some(step) {
    every answer: Marks {
      if finishes(board, answer) { includes(answer, step) }
    }
  }

  if board.marks.picked_wedge(season) is none and forced_wedge(board, season) is some(wedge) {
    return Step.pick_wedge(season, wedge)
  }

  for at, dot in board.dots {
    invariant every earlier in board.dots[..at] {
      every track: Track {
        track.season != season
          or not is_forced(board.spacing, board.dots, board.marks, :link(track, earlier))
      }
    }

    if not season.has(dot) or board.marks.is_linked(dot, season) { continue }
    if forced_track(board, dot, season) is some(only) { return Step.link(only, dot) }
  }

  none
}

pub type Puzzle {
  pub readonly spacing: Spacing,
  pub readonly dots: List<Dot>,
  pub readonly answer: Marks,
}
  claim laws.solves(@spacing, @dots, @answer)
  claim @answer.tracks.all_distinct(track => track)
  // There's no other answer, apart from the same tracks in another order.
  claim every other: Marks {
    if laws.solves(@spacing, @dots, other) {
      laws.is_within(@answer, other) and laws.is_within(other, @answer)
    }
  }
  // Nobody has to guess. Whichever right marks have been made, in any order, another is forced.
  claim every marks: Marks {
    if laws.is_within(marks, @answer) and not laws.is_within(@answer, marks) {
      has_forced_step(@spacing, @dots, marks)
    }
  }

// Returns none unless forced steps lead all the way to an answer. There's no other way to make a
// Puzzle.
pub fn Puzzle.deduce(spacing: Spacing, dots: [Dot]) -> Puzzle? {
  claim if result is some(puzzle) { puzzle.spacing == spacing and puzzle.dots == dots }

  var board = Board(spacing, dots)
  while not board.is_solved_by_picks() {
    invariant board.is_of(spacing, dots)
    invariant every answer: Marks {
      if laws.solves(spacing, dots, answer) { finishes(board, answer) }
    }

    // Whoever lacks one of the marks made so far can take the first of these steps that they lack.
    invariant is_deducible(spacing, dots, board.marks)

    step = try (next_step(board, :thaw) else next_step(board, :frost))
    spec before = board.marks
    match step {
      :pick_wedge(season, wedge) => board.pick_wedge(season, wedge)
      :link(track, _) => board.link(track.from, track.to) catch _ { return none }
    }

    proof stays_deducible(spacing, dots, before, board.marks, step)
  }

  prove every other: Marks {
    if laws.solves(spacing, dots, other) { laws.is_within(other, board.marks) }
  } by {
    if laws.solves(spacing, dots, other) { nothing_can_be_added(spacing, dots, board.marks, other) }
  }

  Puzzle { spacing, dots: board.dots, answer: board.marks }
}

// Whether the board has this puzzle's dots, and goes by its rule for crossing.
pub fn Puzzle.is_on(self, board: Board) -> Bool { board.is_of(@spacing, @dots) }

// No wedge ever has to be picked. Tracks that all went one way would fit two wedges, and so give
// the puzzle two answers.
pub proof fn last_track_solves(puzzle: Puzzle, board: Board) {
  require puzzle.is_on(board)
  claim board.is_solved() == every season: Season { board.is_all_linked(season) }

  if not board.is_all_linked(:thaw) or not board.is_all_linked(:frost) { return }
  marks = board.marks
  laws.herd_keeps_to_one_wedge(board.spacing, board.dots, marks, :thaw)
  laws.herd_keeps_to_one_wedge(board.spacing, board.dots, marks, :frost)
  prove every thaw: Wedge {
    every frost: Wedge {
      if laws.keeps_to(marks, :thaw, thaw) and laws.keeps_to(marks, :frost, frost) {
        puzzle.answer.thaw == thaw and puzzle.answer.frost == frost
      }
    }
  } by {
    if laws.keeps_to(marks, :thaw, thaw) and laws.keeps_to(marks, :frost, frost) {
      prove laws.solves(board.spacing, board.dots, Marks { ..marks, thaw, frost })
    }
  }

  prove every season: Season { marks.shown_wedge(season) is not none } by {
    tracks_set_the_compass(board, season)
  }
}

// Anyone whose marks are right, but who lacks one of those that were `reached`, has a forced step.
spec fn is_deducible(spacing: Spacing, dots: [Dot], reached: Marks) -> Bool {
  every answer: Marks {
    every marks: Marks {
      if laws.solves(spacing, dots, answer)
          and laws.is_within(marks, answer)
          and not laws.is_within(reached, marks) {
        has_forced_step(spacing, dots, marks)
      }
    }
  }
}

proof fn stays_deducible(spacing: Spacing, dots: [Dot], before: Marks, after: Marks, step: Step) {
  require is_deducible(spacing, dots, before) and is_forced(spacing, dots, before, step)
  require every marks: Marks {
    if laws.is_within(before, marks) and includes(marks, step) { laws.is_within(after, marks) }
  }

  claim is_deducible(spacing, dots, after)

  prove every answer: Marks {
    every marks: Marks {
      if laws.solves(spacing, dots, answer)
          and laws.is_within(marks, answer)
          and laws.is_within(before, marks)
          and not includes(marks, step) {
        is_forced(spacing, dots, marks, step)
      }
    }
  } by {
    stays_forced(spacing, dots, answer, before, marks, step)
  }
}

// More right marks only take options away, so a forced step stays forced until it's taken.
proof fn stays_forced(
  spacing: Spacing,
  dots: [Dot],
  answer: Marks,
  fewer: Marks,
  more: Marks,
  step: Step,
) {
  require laws.solves(spacing, dots, answer)
    and laws.is_within(fewer, more)
    and laws.is_within(more, answer)
  require is_forced(spacing, dots, fewer, step) and not includes(more, step)
  claim is_forced(spacing, dots, more, step)

  prove every track: Track {
    if laws.may_join(spacing, dots, more, track) { laws.may_join(spacing, dots, fewer, track) }
  }

  forced_steps_are_right(spacing, dots, answer, fewer, step)
  prove every track in answer.tracks { laws.may_join(spacing, dots, more, track) } by {
    laws.answers_may_join(spacing, dots, answer, more, track)
  }

  if step is :pick_wedge(season, wedge) {
    prove laws.suits(spacing, dots, more, dots, season, wedge)
    prove every tried: Wedge {
      if laws.suits(spacing, dots, more, dots, season, tried) {
        laws.suits(spacing, dots, fewer, dots, season, tried)
      }
    }
  }
}

// The answer's own marks are always among the options, so the only option is the answer's.
proof fn forced_steps_are_right(
  spacing: Spacing,
  dots: [Dot],
  answer: Marks,
  marks: Marks,
  step: Step,
) {
  require laws.solves(spacing, dots, answer)
    and laws.is_within(marks, answer)
    and is_forced(spacing, dots, marks, step)
  claim includes(answer, step)

  prove every track in answer.tracks { laws.may_join(spacing, dots, marks, track) } by {
    laws.answers_may_join(spacing, dots, answer, marks, track)
  }

  if step is :pick_wedge(season, _) and answer.picked_wedge(season) is some(right) {
    prove laws.suits(spacing, dots, marks, dots, season, right)
  }
}

// Every dot of an answer is already linked, so one more track would cross one that's there.
proof fn nothing_can_be_added(spacing: Spacing, dots: [Dot], answer: Marks, larger: Marks) {
  require laws.solves(spacing, dots, answer)
    and laws.solves(spacing, dots, larger)
    and laws.is_within(answer, larger)
  claim laws.is_within(larger, answer)

  prove answer.picked_wedge(:thaw) is not none and answer.picked_wedge(:frost) is not none
  prove every track in larger.tracks { answer.tracks.has(track) } by {
    prove answer.is_linked(track.from, track.season)
    prove laws.passes(track, track.from.cell)
    prove every own in answer.tracks {
      if own.from == track.from { laws.passes(own, track.from.cell) }
    }
  }
}
