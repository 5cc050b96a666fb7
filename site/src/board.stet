// A puzzle's dots, with the marks that have been made so far. It refuses a mark that breaks a rule.
import ./hex { Wedge }
import ./laws
import ./rules { Objection }
import ./survey { Dot, Marks, Season, Spacing, Track }

pub type Board {
  pub readonly spacing: Spacing,
  pub readonly dots: List<Dot>,
  pub readonly marks: Marks,
}
  claim laws.keeps_rules(@spacing, @dots, @marks)
  claim every track in @marks.tracks { laws.is_clear(@spacing, @dots, track) }
  claim @marks.tracks.all_distinct(track => track)
  // No ball shrinks, over one season or over both.
  claim every a in @marks.tracks {
    every b in @marks.tracks {
      if a == b or a.to == b.from { not laws.shrinks(a.from, b.to) }
    }
  }
  // No ball splits in two, and no two merge.
  claim every a in @marks.tracks {
    every b in @marks.tracks {
      if a.from == b.from or a.to == b.to { a == b }
    }
  }
  // No move changes the dots, or the rule that they're linked by.
  claim every method { @dots == old @dots and @spacing == old @spacing }

pub fn Board.new(spacing: Spacing, take dots: List<Dot>) -> Board {
  claim result.is_of(spacing, dots) and result.marks == Marks {}

  Board { spacing, dots, marks: Marks {} }
}

// Whether the board has these dots, and goes by this rule for crossing.
pub fn Board.is_of(self, spacing: Spacing, dots: [Dot]) -> Bool {
  @spacing == spacing and @dots == dots
}

// The marks are made again, move by move, so one that breaks a rule is left out.
pub fn Board.redrawn(spacing: Spacing, dots: [Dot], marks: Marks) -> Board {
  claim result.is_of(spacing, dots)

  // Nothing that a board once held is lost.
  claim every original: Board {
    if original.is_of(spacing, dots) and original.marks == marks { result == original }
  }

  spec is_sound = any original: Board { original.is_of(spacing, dots) and original.marks == marks }
  var board = Board(spacing, dots)
  board.pick_wedge(:thaw, marks.thaw)
  board.pick_wedge(:frost, marks.frost)
  for at, track in marks.tracks {
    invariant board.is_of(spacing, dots)
    invariant if is_sound { board.marks == Marks { ..marks, tracks: marks.tracks[..at] } }

    prove if is_sound { making_way(board.marks, track.from, track.to) == board.marks }
    board.link(track.from, track.to) catch _ { continue }
  }

  board
}

// What a compass shows, on any board at all.
pub proof fn tracks_set_the_compass(board: Board, season: Season) {
  spec marks = board.marks
  spec is_held = laws.goes_two_ways(marks, season)

  // It's never blank while the tracks go in two directions, and no track ever goes against it.
  claim if is_held { marks.shown_wedge(season) is not none }
  claim if marks.shown_wedge(season) is some(wedge) { laws.keeps_to(marks, season, wedge) }

  // A picked wedge always shows, and nothing else does unless the tracks hold it.
  claim if marks.picked_wedge(season) is not none or not is_held {
    marks.shown_wedge(season) == marks.picked_wedge(season)
  }

  claim marks.held_wedge(season) == if is_held { marks.shown_wedge(season) } else { none }
}

// The board as if the player had picked whatever each compass shows. The laws and the solver only
// know of picked wedges, so this is how they're told of one that the tracks hold.
pub fn Board.with_shown_wedges_picked(self) -> Board {
  claim result.is_of(@spacing, @dots) and result.marks.tracks == @marks.tracks
  claim every season: Season {
    result.marks.picked_wedge(season) == @marks.shown_wedge(season)
  }

  // Such a compass rules out no track that the tracks themselves don't.
  claim every track: Track {
    laws.may_join(@spacing, @dots, result.marks, track)
      == laws.may_join(@spacing, @dots, @marks, track)
  }

  Board {
    ..self,
    marks: Marks { ..@marks, thaw: @marks.shown_wedge(:thaw), frost: @marks.shown_wedge(:frost) },
  }
}

// Every dot is linked and both compasses are set, by picks or by tracks.
pub fn Board.is_solved(self) -> Bool {
  claim result == laws.solves(@spacing, @dots, @with_shown_wedges_picked().marks)

  // In a solved herd, no ball vanishes and none comes from nowhere.
  claim if result {
    every dot in @dots {
      (dot.survey == :october or any track in @marks.tracks { track.from == dot })
        and (dot.survey == :april or any track in @marks.tracks { track.to == dot })
    }
  }

  @with_shown_wedges_picked().is_solved_by_picks()
}

// Every dot is linked and both wedges are picked, so the marks are a whole answer as they stand.
pub fn Board.is_solved_by_picks(self) -> Bool {
  claim result == laws.solves(@spacing, @dots, @marks)

  Season.all.all(season => @marks.picked_wedge(season) is not none and @is_all_linked(season))
}

pub fn Board.is_all_linked(self, season: Season) -> Bool {
  @dots.all(dot => not season.has(dot) or @marks.is_linked(dot, season))
}

// Whether the objection is true of a track that's to be drawn beside these marks.
spec fn stands(
  objection: Objection,
  spacing: Spacing,
  dots: [Dot],
  marks: Marks,
  track: Track,
) -> Bool {
  match objection {
    :off_picked_wedge(wedge) =>
      marks.picked_wedge(track.season) == wedge and not wedge.has(track.direction)
    :runs_over(dot) => spacing == :apart and dots.has(dot) and laws.is_in_the_way(dot, track)
    else => any other in marks.tracks {
      other != track and objection.is_true_of_tracks(spacing, track, other)
    }
  }
}

// Says why a lawful track can't join the marks that are there.
pub fn Board.objection_to(self, track: Track) -> Objection? {
  claim if result is none { laws.follows_picked_wedge(track, @marks) }
  claim if result is none {
    every other in @marks.tracks { other == track or laws.agree(@spacing, track, other) }
  }

  claim if laws.is_lawful(track) and @dots.has(track.from) and @dots.has(track.to) {
    (result is none) == laws.may_join(@spacing, @dots, @marks, track)
  }

  claim if result is some(objection) { stands(objection, @spacing, @dots, @marks, track) }

  // If the marks are right so far, no track of the answer is ever refused.
  claim every answer: Marks {
    if laws.solves(@spacing, @dots, answer)
        and laws.is_within(@marks, answer)
        and answer.tracks.has(track) {
      result is none
    }
  }

  prove every answer: Marks {
    if laws.solves(@spacing, @dots, answer)
        and laws.is_within(@marks, answer)
        and answer.tracks.has(track) {
      laws.may_join(@spacing, @dots, @marks, track)
    }
  } by {
    laws.answers_may_join(@spacing, @dots, answer, @marks, track)
  }

  if @marks.picked_wedge(track.season) is some(wedge) and not wedge.has(track.direction) {
    return Objection.off_picked_wedge(wedge)
  }

  for dot in @dots {
    if @spacing == :apart and track.runs_over(dot) { return Objection.runs_over(dot) }
  }

  for other in @marks.tracks {
    if rules.conflict(@spacing, track, other) is some(objection) { return objection }
  }

  none
}

// The marks that stay when a track is drawn between these dots.
pub spec fn making_way(marks: Marks, from: Dot, to: Dot) -> Marks {
  Marks { ..marks, tracks: marks.tracks.filter(other => other.from != from and other.to != to) }
}

// Whether the objection is a true reason not to link these dots.
pub spec fn Board.bears_out(self, objection: Objection, from: Dot, to: Dot) -> Bool {
  if objection is :unknown_dot { return not @dots.has(from) or not @dots.has(to) }
  objection.is_true_of_dots(from, to) or any track: Track {
    track.from == from
      and track.to == to
      and laws.is_lawful(track)
      and stands(objection, @spacing, @dots, making_way(@marks, from, to), track)
  }
}

// Whether some track between these dots keeps every rule.
pub spec fn Board.allows(self, from: Dot, to: Dot) -> Bool {
  any track: Track {
    track.from == from
      and track.to == to
      and laws.may_join(@spacing, @dots, making_way(@marks, from, to), track)
  }
}

// Draws a track, in place of any that left `from` or arrived at `to`.
pub fn Board.link(edit self, from: Dot, to: Dot) {
  claim succeeds == (old self).allows(from, to)
  claim if fails objection { (old self).bears_out(objection, from, to) }
  claim if fails { identical(self, old self) }
  claim every answer: Marks {
    if laws.solves(old @spacing, old @dots, answer) and laws.is_within(old @marks, answer) {
      every track in answer.tracks {
        if track.from == from and track.to == to { succeeds }
      }
    }
  }

  claim @marks.thaw == old @marks.thaw and @marks.frost == old @marks.frost
  claim every track: Track {
    if succeeds and track.from == from and track.to == to and laws.is_lawful(track) {
      @marks.tracks == making_way(old @marks, from, to).tracks + [track]
    }
  }

  if not @dots.has(from) or not @dots.has(to) { fail Objection.unknown_dot }
  track = rules.track_between(from, to)
  var next = self
  next.marks.tracks.retain(other => other.from != from and other.to != to)
  if next.objection_to(track) is some(objection) { fail objection }
  next.marks.tracks.push(track)
  self = next
}

pub fn Board.rub_out(edit self, track: Track) {
  claim @marks == Marks { ..old @marks, tracks: (old @marks.tracks).filter(it => it != track) }

  @marks.tracks.retain(other => other != track)
}

// Picks a season's wedge, and rubs out the tracks that go against it. None takes a pick back.
pub fn Board.pick_wedge(edit self, season: Season, wedge: Wedge?) {
  claim every other: Season {
    @marks.picked_wedge(other)
      == if other == season { wedge } else { (old @marks).picked_wedge(other) }
  }

  claim @marks.tracks
    == (old @marks.tracks).filter(track => laws.follows_picked_wedge(track, @marks))

  if wedge is some(picked) {
    @marks.tracks.retain(track => track.season != season or picked.has(track.direction))
  }

  match season {
    :thaw => @marks.thaw = wedge
    :frost => @marks.frost = wedge
  }
}
