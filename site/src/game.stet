// The open herd, with its puzzle, its board and its Undo. They're one value, so that no handler can
// change one of them and forget another.
import extra/undo { History }

import ./address { HerdId }
import ./board { Board, making_way }
import ./deduce { Puzzle }
import ./hex { Wedge }
import ./hints { Hint, hint_for }
import ./laws
import ./notebook { Notebook }
import ./setter { set_puzzle }
import ./survey { Dot, Marks, Season, Track }

pub type Game {
  pub readonly herd: HerdId,
  pub readonly puzzle: Puzzle,
  pub readonly board: Board,
  // This holds marks and not boards, so that Undo has no way to change the dots.
  pub readonly history: History<Marks> = History.new(),
  // The hint that has been pointed out, and that a second press would carry out.
  pub readonly offered: Hint? = none,
}
  claim @puzzle == set_puzzle(@herd.level, @herd.number)
  claim @puzzle.is_on(@board)
  // The board keeps its own level's rule for crossing.
  claim @board.spacing == @herd.level.spacing()
  // A hint that's on offer is never out of date.
  claim if @offered is some(hint) { hints.is_true(hint, @puzzle, @board) }
  // The only way to another herd is to open a new game.
  claim every method { @herd == old @herd }

pub fn Game.open(herd: HerdId, notebook: Notebook) -> Game {
  claim result.herd == herd and result.shows(notebook)
  claim not result.history.can_undo() and not result.history.can_redo() and result.offered is none

  puzzle = set_puzzle(herd.level, herd.number)
  Game { herd, board: notebook.entry(herd).restore(puzzle.spacing, puzzle.dots), puzzle }
}

// If the notebook records a board for this herd, that's the board in play.
pub spec fn Game.shows(self, notebook: Notebook) -> Bool {
  every saved: Board {
    if @puzzle.is_on(saved) and notebook.entry(@herd).records(saved) { @board == saved }
  }
}

// Takes in another tab's moves, and returns false if there were none. Undo would erase them, so it
// starts afresh.
pub fn Game.catch_up(edit self, notebook: Notebook) -> Bool {
  claim @shows(notebook)
  claim if result { not @history.can_undo() and not @history.can_redo() }
  claim result == (@board != old @board)
  claim result or identical(self, old self)

  latest = notebook.entry(@herd).restore(@puzzle.spacing, @puzzle.dots)
  if latest == @board { return false }
  @board = latest
  @history.clear()
  @offered = none
  true
}

pub fn Game.link(edit self, from: Dot, to: Dot) {
  claim succeeds == (old @board).allows(from, to)
  claim if fails objection { (old @board).bears_out(objection, from, to) }
  claim if fails {
    identical(self, old self)
  } else {
    @board.marks.track_joining(from, to) is not none
  }

  // It adds no other mark, and only rubs out a track that left `from` or arrived at `to`.
  claim if succeeds {
    any track: Track {
      kept = making_way(old @board.marks, from, to)
      (track.from, track.to) == (from, to)
        and @board.marks == Marks { ..kept, tracks: kept.tracks + [track] }
    }
  }

  var next = @board
  next.link(from, to)
  @move_to(next)
}

pub fn Game.rub_out(edit self, track: Track) {
  claim @board.marks
    == Marks { ..old @board.marks, tracks: (old @board.marks.tracks).filter(it => it != track) }

  var next = @board
  next.rub_out(track)
  @move_to(next)
}

pub fn Game.pick_wedge(edit self, season: Season, wedge: Wedge?) {
  claim every other: Season {
    @board.marks.picked_wedge(other)
      == if other == season { wedge } else { (old @board.marks).picked_wedge(other) }
  }

  // It only rubs out the tracks that go against the compass.
  claim @board.marks.tracks
    == (old @board.marks.tracks).filter(track => laws.follows_picked_wedge(track, @board.marks))

  var next = @board
  next.pick_wedge(season, wedge)
  @move_to(next)
}

pub fn Game.clear(edit self) {
  claim @board.marks == Marks {}

  @move_to(Board(@puzzle.spacing, @puzzle.dots))
}

// Makes one move, which Undo can take back.
fn Game.move_to(edit self, take next: Board) {
  proved require @puzzle.is_on(next)

  if next != @board { @history.record(@board.marks) }
  @board = next
  @offered = none
}

// Returns false if there's nothing to undo.
pub fn Game.undo(edit self) -> Bool { @retrace((history, marks) => history.undo(edit marks)) }

// Returns false if there's nothing to redo.
pub fn Game.redo(edit self) -> Bool { @retrace((history, marks) => history.redo(edit marks)) }

// Takes one step along the history, if there's one to take, and draws the marks that it leads to.
fn Game.retrace(edit self, step: fn(edit History<Marks>, edit Marks) -> Bool) -> Bool {
  var marks = copy @board.marks
  if not step(edit @history, edit marks) { return false }
  @board = Board.redrawn(@puzzle.spacing, @puzzle.dots, marks)
  @offered = none
  true
}

pub fn Game.offer_hint(edit self, preferred: Season) -> Hint? {
  claim @offered == result and @board == old @board
  claim (result is none) == @board.is_solved()

  @offered = hint_for(@puzzle, @board, preferred)
  @offered
}

pub fn Game.withdraw_hint(edit self) {
  claim @offered is none and @board == old @board

  @offered = none
}

// Carries out the hint that's on offer, if there is one, and returns it.
pub fn Game.take_hint(edit self) -> Hint? {
  claim result == old @offered and @offered is none
  claim if result is some(hint) {
    hints.is_carried_out(hint, old @board.marks, @board.marks)
      and hints.hints_needed(@board.marks, @puzzle.answer)
        < hints.hints_needed(old @board.marks, @puzzle.answer)
  }

  hint = try copy @offered
  var next = @board
  hint.apply(@puzzle, edit next)
  @move_to(next)
  hint
}
