// Chooses a hint: a mistake to take back if there is one, and otherwise the next forced step.
import ./board { Board, making_way }
import ./deduce { Puzzle, Step }
import ./hex { Cell, Wedge }
import ./laws
import ./survey { Dot, Marks, Season, Track }

pub type Hint = wrong_compass(Season) | wrong_track(Track) | step(Step)

// The hint is true, and has something to do on this board.
pub spec fn is_true(hint: Hint, puzzle: Puzzle, board: Board) -> Bool {
  match hint {
    :wrong_compass(season) => board.marks.picked_wedge(season) is some(wedge)
      and puzzle.answer.picked_wedge(season) != wedge
      and board.marks.held_wedge(season) is none
    :wrong_track(track) => board.marks.tracks.has(track) and not puzzle.answer.tracks.has(track)
    :step(step) => laws.is_within(board.marks, puzzle.answer)
      and deduce.includes(puzzle.answer, step)
      and deduce.is_forced(board.spacing, board.dots, board.marks, step)
      and if step is :pick_wedge(season, _) { board.marks.shown_wedge(season) is none }
  }
}

// A step comes from the `preferred` season, unless that has none left.
pub fn hint_for(puzzle: Puzzle, board: Board, preferred: Season) -> Hint? {
  require puzzle.is_on(board)

  // A hint never calls a right mark wrong, and never leads to a wrong one.
  claim if result is some(hint) { is_true(hint, puzzle, board) }

  // There's always a hint, until the herd is solved.
  claim (result is none) == board.is_solved()

  // A mistake is never passed over.
  claim if not laws.is_within(board.marks, puzzle.answer) {
    result is some(:wrong_compass(_) | :wrong_track(_))
  }

  for season in Season.all {
    // A compass that the tracks hold can't be cleared. If it's wrong, then so is one of them.
    if board.marks.held_wedge(season) is not none { continue }
    if board.marks.picked_wedge(season) is some(wedge)
        and puzzle.answer.picked_wedge(season) != wedge {
      return Hint.wrong_compass(season)
    }
  }

  for track in board.marks.tracks {
    if not puzzle.answer.tracks.has(track) { return Hint.wrong_track(track) }
  }

  other = if preferred == :thaw { Season.frost } else { Season.thaw }
  picked = board.with_shown_wedges_picked()
  proof right_tracks_set_right_compasses(puzzle, board)
  Hint.step(try (deduce.next_step(picked, preferred) else deduce.next_step(picked, other)))
}

proof fn right_tracks_set_right_compasses(puzzle: Puzzle, board: Board) {
  require every track in board.marks.tracks { puzzle.answer.tracks.has(track) }
  claim every season: Season {
    if board.marks.held_wedge(season) is some(wedge) {
      board.marks.shown_wedge(season) == wedge and puzzle.answer.picked_wedge(season) == wedge
    }
  }
}

pub fn Hint.season(self) -> Season {
  match self {
    :wrong_compass(season) | :step(:pick_wedge(season, _)) => season
    :wrong_track(track) | :step(:link(track, _)) => track.season
  }
}

// What a hint would do, whatever reason it gives. A track is named by the cells at its ends.
pub type HintedMove =
  | draw(from: Cell, to: Cell)
  | rub_out(from: Cell, to: Cell)
  | set_compass(Season)
  | clear_compass(Season)

pub fn Hint.move(self) -> HintedMove {
  match self {
    :wrong_compass(season) => :clear_compass(season)
    :wrong_track(track) => :rub_out(track.from.cell, track.to.cell)
    :step(:pick_wedge(season, _)) => :set_compass(season)
    :step(:link(track, _)) => :draw(track.from.cell, track.to.cell)
  }
}

// Two of a puzzle's hints have one move just if they do the same to the same track or compass.
pub proof fn moves_tell_hints_apart(puzzle: Puzzle, a: Hint, then: Board, b: Hint, now: Board) {
  require puzzle.dots.all_distinct(dot => dot.cell)
  require puzzle.is_on(then) and is_true(a, puzzle, then)
  require puzzle.is_on(now) and is_true(b, puzzle, now)
  claim (a.move() == b.move()) == match (a, b) {
    (:step(:link(one, _)), :step(:link(other, _))) => one == other
    (:wrong_track(one), :wrong_track(other)) => one == other
    (:step(:pick_wedge(one, _)), :step(:pick_wedge(other, _))) => one == other
    (:wrong_compass(one), :wrong_compass(other)) => one == other
    else => false
  }
}

// The most hints that it can take to finish: one for each mark to take back, and one for each to
// make.
pub spec fn hints_needed(marks: Marks, answer: Marks) -> Int {
  marks.tracks.count(track => not answer.tracks.has(track))
    + answer.tracks.count(track => not marks.tracks.has(track))
    + compass_hints(marks.thaw, answer.thaw)
    + compass_hints(marks.frost, answer.frost)
}

spec fn compass_hints(marked: Wedge?, right: Wedge?) -> Int {
  if marked == right { 0 } else if marked is none { 1 } else { 2 }
}

// The marks after a hint: the one that it names has changed, and no other.
pub spec fn is_carried_out(hint: Hint, before: Marks, after: Marks) -> Bool {
  (every season: Season {
    after.picked_wedge(season) == match hint {
      :wrong_compass(named) if named == season => none
      :step(:pick_wedge(named, wedge)) if named == season => some(wedge)
      else => before.picked_wedge(season)
    }
  })
    and after.tracks == match hint {
      :wrong_track(wrong) => before.tracks.filter(track => track != wrong)
      :step(:link(track, _)) => before.tracks + [track]
      else => before.tracks
    }
}

pub fn Hint.apply(self, puzzle: Puzzle, edit board: Board) {
  proved require puzzle.is_on(board) and is_true(self, puzzle, board)
  claim puzzle.is_on(board) and is_carried_out(self, old board.marks, board.marks)

  // Its track is never refused. The exceptions only do sums on the dots' cells.
  claim never panics except [
    Cell.distance_to,
    prelude.Int.abs,
    Cell.direction_to,
    Cell.moved,
    Track.covers,
  ]

  // A hint never takes away a right mark, and never adds a wrong one.
  claim every track: Track {
    if board.marks.tracks.has(track) != (old board.marks.tracks).has(track) {
      board.marks.tracks.has(track) == puzzle.answer.tracks.has(track)
    }
  }

  claim hints_needed(board.marks, puzzle.answer) == hints_needed(old board.marks, puzzle.answer) - 1

  spec before = board
  match self {
    :wrong_compass(season) => board.pick_wedge(season, none)
    :wrong_track(track) => board.rub_out(track)
    :step(:pick_wedge(season, wedge)) => board.pick_wedge(season, wedge)
    :step(:link(track, dot)) => {
      proof replaces_nothing(puzzle, board, track, dot)
      board.link(track.from, track.to) catch _ { panic("a hint's track was refused") }
    }
  }

  prove is_carried_out(self, before.marks, board.marks) by { cases self }
  proof comes_one_nearer(self, puzzle, before, board.marks)
}

proof fn replaces_nothing(puzzle: Puzzle, board: Board, track: Track, dot: Dot) {
  require puzzle.is_on(board) and is_true(:step(:link(track, dot)), puzzle, board)
  claim making_way(board.marks, track.from, track.to) == board.marks

  prove every other in board.marks.tracks { other.from != track.from and other.to != track.to } by {
    prove laws.passes(track, track.from.cell) and laws.passes(other, other.from.cell)
    prove laws.passes(track, track.to.cell) and laws.passes(other, other.to.cell)
  }
}

proof fn comes_one_nearer(hint: Hint, puzzle: Puzzle, board: Board, after: Marks) {
  require is_true(hint, puzzle, board) and is_carried_out(hint, board.marks, after)
  claim hints_needed(after, puzzle.answer) == hints_needed(board.marks, puzzle.answer) - 1

  (marked, right) = (board.marks.tracks, puzzle.answer.tracks)
  match hint {
    :wrong_track(wrong) => if marked.find(wrong) is some(at) {
      count_differs_at(marked, at, it => not right.has(it), it => it != wrong and not right.has(it))
      count_same(right, it => not marked.has(it), it => not after.tracks.has(it))
    }
    :step(:link(track, _)) => if right.find(track) is some(at) {
      prove not marked.has(track)
      count_differs_at(right, at, it => not marked.has(it), it => not after.tracks.has(it))
    }
    else => {}
  }
}

// A few dots that between them rule out every wedge but one, if the board's dots can.
pub fn witnesses(board: Board, season: Season) -> List<Dot> {
  claim every dot in result { board.dots.has(dot) }
  claim every wedge: Wedge {
    if laws.is_only_wedge(board.spacing, board.dots, board.marks, board.dots, season, wedge) {
      laws.is_only_wedge(board.spacing, board.dots, board.marks, result, season, wedge)
    }
  }

  evidence = board.dots
    .filter(dot => season.has(dot))
    .map(dot => (dot, deduce.wedges_for(board, dot, season)))
  var open: List<Wedge> = Wedge.all, chosen = List<Dot>()
  loop {
    invariant every wedge: Wedge {
      open.has(wedge) == laws.suits(board.spacing, board.dots, board.marks, chosen, season, wedge)
    }

    (dot, allowed) = evidence.min_by(((_, wedges)) => open.count(it => wedges.has(it))) else break
    if open.all(wedge => allowed.has(wedge)) {
      prove open.count(it => allowed.has(it)) == open.size
      prove every (_, wedges) in evidence { open.count(it => wedges.has(it)) == open.size }
      prove every (_, wedges) in evidence {
        every wedge in open { wedges.has(wedge) }
      }

      prove every wedge in open {
        laws.suits(board.spacing, board.dots, board.marks, board.dots, season, wedge)
      }

      break
    }

    open.retain(wedge => allowed.has(wedge))
    chosen.push(dot)
  }

  chosen
}

// Only the prover uses this. It shows that hints lead from any position to the answer.
pub fn follow_hints(puzzle: Puzzle, edit board: Board, preferred: Season) {
  proved require puzzle.is_on(board)
  claim terminates
  claim board.is_solved()

  while hint_for(puzzle, board, preferred) is some(hint) {
    decreases hints_needed(board.marks, puzzle.answer)

    hint.apply(puzzle, edit board)
  }
}
