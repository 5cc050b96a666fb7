// Chooses the job that the guidance suggests. It's never shown the answer, so it can't give away
// whether the marks are right.
import ./board { Board, making_way }
import ./survey { Dot, Marks, Season }

pub type Job = begin | set_compass(Season) | link(Season) | nothing

// The board would accept this track without replacing another.
spec fn fits(board: Board, from: Dot, to: Dot) -> Bool {
  board.allows(from, to) and making_way(board.marks, from, to) == board.marks
}

// Some dot that starts the season is unlinked, and has only one way to go.
spec fn has_one_way(board: Board, season: Season) -> Bool {
  any dot in board.dots {
    dot.survey == season.start and not board.marks.is_linked(dot, season) and any to: Dot {
      every other: Dot { fits(board, dot, other) == (other == to) }
    }
  }
}

// The `preferred` season comes first, if there's as much to do in it as in the other.
pub fn next_job(board: Board, preferred: Season) -> Job {
  spec named = match result {
    :set_compass(season) | :link(season) => some(season)
    else => none
  }

  // Nobody is sent to look for a dot that isn't there, or to set a compass that's set.
  claim if result is :link(season) { has_one_way(board, season) }
  claim if named is some(season) {
    (result is :link(_)) == (board.marks.compass(season) is not none)
  }

  claim (result is :begin) == (board.marks == Marks {})
  claim if result is :nothing { board.is_solved() }

  // A season that has such a dot comes before one that only has a blank compass.
  claim if result is not :begin {
    order = [preferred, :thaw, :frost]
    named
      == (order.first_where(season => has_one_way(board, season))
        else order.first_where(season => board.marks.compass(season) is none))
  }

  if board.marks == Marks {} { return :begin }
  for season in [preferred, :thaw, :frost] {
    if board.marks.compass(season) is none { return :set_compass(season) }
    if not board.is_all_linked(season) { return :link(season) }
  }

  :nothing
}
