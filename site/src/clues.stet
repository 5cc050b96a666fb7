// Finds the clues that keep a dot from its other partners, where tracks may touch.
import ./board { Board }
import ./laws
import ./rules
import ./survey { Dot, Marks, Season, Track }

// The dots whose clues rule out a track that `dot` could have if every clue were hidden.
pub fn ruling_out_partners(board: Board, dot: Dot, season: Season) -> List<Dot> {
  require board.spacing == :tangled and board.dots.has(dot)
  claim every clue: Dot {
    result.has(clue) == any track: Track {
      is_tempting(board, dot, season, track) and laws.rules_out(clue, board.marks, track)
    }
  }

  // There are none just if hiding the clues would give the dot no more partners.
  claim result.is_empty() == every track: Track {
    if is_tempting(board, dot, season, track) {
      laws.may_join(board.spacing, board.dots, board.marks, track)
    }
  }

  prove every track: Track {
    if is_tempting(board, dot, season, track) {
      laws.may_join(board.spacing, board.dots, board.marks, track)
        == not any clue: Dot { laws.rules_out(clue, board.marks, track) }
    }
  } by {
    laws.only_clues_rule_out(board.spacing, board.dots, board.marks, track)
  }

  tempting = tempting_tracks(board, dot, season)
  var found = List<Dot>()
  for at, track in tempting {
    invariant every clue: Dot {
      found.has(clue)
        == any earlier in tempting[..at] { laws.rules_out(clue, board.marks, earlier) }
    }

    found.extend(clues_against(track, board.marks))
  }

  prove found.is_empty() or found.has(found[0])
  found
}

spec fn is_tempting(board: Board, dot: Dot, season: Season, track: Track) -> Bool {
  track.season == season
    and track.has_end(dot)
    and laws.may_join_but_for_clues(board.spacing, board.dots, board.marks, track)
}

fn tempting_tracks(board: Board, dot: Dot, season: Season) -> List<Track> {
  proved require board.spacing == :tangled and board.dots.has(dot)
  claim every track: Track { result.has(track) == is_tempting(board, dot, season, track) }

  board.dots
    .filter_map(other => rules.roll_joining(dot, other, season))
    .filter(track => has_room(board, track))
}

fn has_room(board: Board, track: Track) -> Bool {
  if board.marks.picked_wedge(track.season) is some(wedge) and not wedge.has(track.direction) {
    return false
  }

  board.marks.tracks.all(other => {
    other.season != track.season or rules.conflict(board.spacing, track, other) is none
  })
}

fn clues_against(track: Track, marks: Marks) -> List<Dot> {
  claim every clue: Dot { result.has(clue) == laws.rules_out(clue, marks, track) }

  var found = if_shrinking(track.from, track.to)
  if track.from.pips is some(pips) and pips != track.distance { found.push(track.from) }
  for other in marks.tracks {
    if other.to == track.from { found.extend(if_shrinking(other.from, track.to)) }
    if other.from == track.to { found.extend(if_shrinking(track.from, other.to)) }
  }

  found
}

fn if_shrinking(earlier: Dot, later: Dot) -> List<Dot> {
  claim every clue: Dot { result.has(clue) == laws.shrinks_at(clue, earlier, later) }

  if rules.shrinkage(earlier, later) is none { [] } else { [earlier, later] }
}
