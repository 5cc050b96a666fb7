// Chooses the job that the guidance suggests. It's never shown the answer, so it can't give away
// whether the marks are right.
import ./board { Board, making_way }
import ./deduce
import ./laws
import ./survey { Dot, Marks, Season, Track }

pub type Job = begin | set_compass(Season) | link(Season) | look_again | nothing

// The board would accept this track without replacing another.
spec fn fits(board: Board, from: Dot, to: Dot) -> Bool {
  board.allows(from, to) and making_way(board.marks, from, to) == board.marks
}

// The dot starts the season, is unlinked, and has only one way to go.
spec fn has_one_way(board: Board, dot: Dot, season: Season) -> Bool {
  dot.survey == season.start and not board.marks.is_linked(dot, season) and any to: Dot {
    every other: Dot { fits(board, dot, other) == (other == to) }
  }
}

// The `preferred` season comes first, if there's as much to do in it as in the other.
pub fn next_job(board: Board, preferred: Season) -> Job {
  spec named = match result {
    :set_compass(season) | :link(season) => some(season)
    else => none
  }

  // Nobody is sent to look for a dot that isn't there, or to set a compass that's set.
  claim if result is :link(season) {
    any dot in board.dots { has_one_way(board, dot, season) }
  }

  claim if named is some(season) {
    (result is :link(_)) == (board.marks.shown_wedge(season) is not none)
  }

  claim (result is :begin) == (board.marks == Marks {})
  claim if result is :nothing { board.is_solved() }
  claim if result is :look_again { not board.is_solved() }

  // A season that has such a dot comes before one that only has a blank compass.
  claim if result is not :begin {
    order = [preferred, :thaw, :frost]
    named
      == (order.first_where(season => board.dots.any(dot => has_one_way(board, dot, season)))
        else order.first_where(season => board.marks.shown_wedge(season) is none))
  }

  if board.marks == Marks {} { return :begin }
  seasons = [preferred, :thaw, :frost]
  for season in seasons {
    if board.dots.any(dot => has_one_way_to_go(board, dot, season)) {
      return if board.marks.shown_wedge(season) is none {
        :set_compass(season)
      } else {
        :link(season)
      }
    }
  }

  for season in seasons {
    if board.marks.shown_wedge(season) is none { return :set_compass(season) }
  }

  if board.is_solved() { :nothing } else { :look_again }
}

fn has_one_way_to_go(board: Board, dot: Dot, season: Season) -> Bool {
  proved require board.dots.has(dot)
  claim result == has_one_way(board, dot, season)

  if dot.survey != season.start or board.marks.is_linked(dot, season) { return false }
  tracks = deduce.options(board, dot, season)
  prove every to: Dot {
    fits(board, dot, to) == any track in tracks { track.to == to }
  } by {
    options_fit(board, dot, season, to)
  }

  first = tracks.first() else return false
  tracks.all(track => track.to == first.to)
}

// A track that may join the marks has no end in common with another, so it replaces none.
proof fn options_fit(board: Board, from: Dot, season: Season, to: Dot) {
  require from.survey == season.start and not board.marks.is_linked(from, season)
  claim fits(board, from, to) == any track: Track {
    (track.from, track.to, track.season) == (from, to, season)
      and laws.may_join(board.spacing, board.dots, board.marks, track)
  }
}
