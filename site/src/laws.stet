// The puzzle's rules, as plainly as they can be put. None of this runs: it's what the claims in the
// other files hold their code to.
import ./hex { Cell, Wedge }
import ./survey { Dot, Marks, Season, Spacing, Track }

// A ball rolls one to three cells in a straight line, to a dot of the next survey.
pub spec fn is_a_roll(track: Track) -> Bool {
  track.from.survey == track.season.start
    and track.to.survey == track.season.end
    and 1 <= track.distance <= 3
    and track.from.cell.reaches(track.to.cell, track.direction, track.distance)
}

pub spec fn shrinks(earlier: Dot, later: Dot) -> Bool {
  earlier.size is some(before) and later.size is some(after) and after < before
}

pub spec fn fits_clues(track: Track) -> Bool {
  not shrinks(track.from, track.to)
    and (track.from.pips is none or track.from.pips == track.distance)
}

pub spec fn is_lawful(track: Track) -> Bool { is_a_roll(track) and fits_clues(track) }

pub spec fn passes(track: Track, cell: Cell) -> Bool {
  any steps in 0..=track.distance { track.from.cell.reaches(cell, track.direction, steps) }
}

pub spec fn rolls_through(track: Track, cell: Cell) -> Bool {
  passes(track, cell) and cell != track.from.cell and cell != track.to.cell
}

// The tracks have a cell in common, even if it's an end.
pub spec fn touch(a: Track, b: Track) -> Bool {
  any cell: Cell { passes(a, cell) and passes(b, cell) }
}

// The tracks have two or more cells in common.
pub spec fn overlap(a: Track, b: Track) -> Bool {
  any one: Cell {
    any other: Cell {
      one != other and passes(a, one) and passes(b, one) and passes(a, other) and passes(b, other)
    }
  }
}

// By either rule, two tracks of a season that don't cross never share a dot.
pub spec fn cross(spacing: Spacing, a: Track, b: Track) -> Bool {
  match spacing {
    :apart => touch(a, b)
    :tangled => a.from.cell == b.from.cell
      or a.to.cell == b.to.cell
      or overlap(a, b)
      or any cell: Cell { rolls_through(a, cell) and rolls_through(b, cell) }
  }
}

pub spec fn share_a_wedge(a: Track, b: Track) -> Bool {
  any wedge: Wedge { wedge.has(a.direction) and wedge.has(b.direction) }
}

// Whether two different tracks can both be true. A ball can't shrink from April to October, even if
// nobody measured it in July.
pub spec fn agree(spacing: Spacing, a: Track, b: Track) -> Bool {
  if a.season == b.season { return not cross(spacing, a, b) and share_a_wedge(a, b) }

  not (a.to == b.from and shrinks(a.from, b.to)) and not (b.to == a.from and shrinks(b.from, a.to))
}

pub spec fn follows_picked_wedge(track: Track, marks: Marks) -> Bool {
  if marks.picked_wedge(track.season) is some(wedge) { wedge.has(track.direction) } else { true }
}

pub spec fn goes_two_ways(marks: Marks, season: Season) -> Bool {
  any a in marks.tracks {
    any b in marks.tracks {
      a.season == season and b.season == season and a.direction != b.direction
    }
  }
}

pub spec fn keeps_to(marks: Marks, season: Season, wedge: Wedge) -> Bool {
  every track in marks.tracks {
    if track.season == season { wedge.has(track.direction) }
  }
}

// Another ball's dot, from either end of the season, lies on the track. That ball needs a track of
// its own, which would touch this one.
pub spec fn is_in_the_way(dot: Dot, track: Track) -> Bool {
  (dot.survey == track.season.start or dot.survey == track.season.end)
    and dot != track.from
    and dot != track.to
    and passes(track, dot.cell)
}

// Where tracks may touch, no dot is an obstacle.
pub spec fn is_clear(spacing: Spacing, dots: [Dot], track: Track) -> Bool {
  spacing == :tangled or every dot in dots { not is_in_the_way(dot, track) }
}

// The track breaks no rule beside these marks, whether or not it's part of an answer.
pub spec fn may_join(spacing: Spacing, dots: [Dot], marks: Marks, track: Track) -> Bool {
  dots.has(track.from)
    and dots.has(track.to)
    and is_lawful(track)
    and follows_picked_wedge(track, marks)
    and is_clear(spacing, dots, track)
    and every other in marks.tracks { other == track or agree(spacing, track, other) }
}

// The track could join these marks if every clue were hidden.
pub spec fn may_join_but_for_clues(
  spacing: Spacing,
  dots: [Dot],
  marks: Marks,
  track: Track,
) -> Bool {
  dots.has(track.from)
    and dots.has(track.to)
    and is_a_roll(track)
    and follows_picked_wedge(track, marks)
    and is_clear(spacing, dots, track)
    and every other in marks.tracks {
      other == track or other.season != track.season or agree(spacing, track, other)
    }
}

// The track goes against the pips on `clue`, or makes a ball shrink from or to the size on it.
pub spec fn rules_out(clue: Dot, marks: Marks, track: Track) -> Bool {
  (clue == track.from and clue.pips is some(pips) and pips != track.distance)
    or shrinks_at(clue, track.from, track.to)
    or any other in marks.tracks {
      (other.to == track.from and shrinks_at(clue, other.from, track.to))
        or (other.from == track.to and shrinks_at(clue, track.from, other.to))
    }
}

pub spec fn shrinks_at(clue: Dot, earlier: Dot, later: Dot) -> Bool {
  (clue == earlier or clue == later) and shrinks(earlier, later)
}

// The marks break no rule, though they may be unfinished.
pub spec fn keeps_rules(spacing: Spacing, dots: [Dot], marks: Marks) -> Bool {
  every a in marks.tracks {
    dots.has(a.from)
      and dots.has(a.to)
      and is_lawful(a)
      and follows_picked_wedge(a, marks)
      and every b in marks.tracks { a == b or agree(spacing, a, b) }
  }
}

// Each season has its wedge, and each dot has a track in each season that it starts or ends.
pub spec fn is_finished(dots: [Dot], marks: Marks) -> Bool {
  every season: Season {
    marks.picked_wedge(season) is not none and every dot in dots {
      if season.has(dot) { marks.is_linked(dot, season) }
    }
  }
}

pub spec fn solves(spacing: Spacing, dots: [Dot], marks: Marks) -> Bool {
  keeps_rules(spacing, dots, marks) and is_finished(dots, marks)
}

// Two answers only count as different if their tracks are.
pub spec fn has_two_answers(spacing: Spacing, dots: [Dot]) -> Bool {
  any one: Marks {
    any other: Marks {
      solves(spacing, dots, one)
        and solves(spacing, dots, other)
        and any track in one.tracks { not other.tracks.has(track) }
    }
  }
}

pub spec fn links_season(spacing: Spacing, dots: [Dot], marks: Marks, season: Season) -> Bool {
  keeps_rules(spacing, dots, marks) and every dot in dots {
    if season.has(dot) { marks.is_linked(dot, season) }
  }
}

// The season can be linked in more than one way, if the other is left unlinked.
pub spec fn has_two_linkings(spacing: Spacing, dots: [Dot], season: Season) -> Bool {
  any one: Marks {
    any other: Marks {
      links_season(spacing, dots, one, season)
        and links_season(spacing, dots, other, season)
        and any track in one.tracks { track.season == season and not other.tracks.has(track) }
    }
  }
}

// The dot has no partner in the season but the one that `track` gives it.
pub spec fn is_only_track(
  spacing: Spacing,
  dots: [Dot],
  marks: Marks,
  dot: Dot,
  track: Track,
) -> Bool {
  every other: Track {
    if other.season == track.season
        and other.has_end(dot)
        and may_join(spacing, dots, marks, other) {
      other == track
    }
  }
}

// Under this wedge, the dot has some partner in the season.
pub spec fn has_partner(
  spacing: Spacing,
  dots: [Dot],
  marks: Marks,
  dot: Dot,
  season: Season,
  wedge: Wedge,
) -> Bool {
  any track: Track {
    track.season == season
      and track.has_end(dot)
      and wedge.has(track.direction)
      and may_join(spacing, dots, marks, track)
  }
}

// Under this wedge, each of the season's dots in `evidence` has a partner.
pub spec fn suits(
  spacing: Spacing,
  dots: [Dot],
  marks: Marks,
  evidence: [Dot],
  season: Season,
  wedge: Wedge,
) -> Bool {
  every dot in evidence {
    if season.has(dot) { has_partner(spacing, dots, marks, dot, season, wedge) }
  }
}

pub spec fn is_only_wedge(
  spacing: Spacing,
  dots: [Dot],
  marks: Marks,
  evidence: [Dot],
  season: Season,
  wedge: Wedge,
) -> Bool {
  every tried: Wedge {
    suits(spacing, dots, marks, evidence, season, tried) == (tried == wedge)
  }
}

// Whether a wrong dot of the next survey is nearer to the track's start than the right one is.
pub spec fn misleads(dots: [Dot], track: Track) -> Bool {
  any dot in dots {
    dot.survey == track.season.end
      and track.from.cell.steps_to(dot.cell) < track.from.cell.steps_to(track.to.cell)
  }
}

// In each season, linking nearest dots gets at least half of the balls wrong.
pub spec fn defeats_nearest(dots: [Dot], answer: Marks) -> Bool {
  every season: Season {
    2 * answer.tracks.count(track => track.season == season and misleads(dots, track))
      >= answer.tracks.count(track => track.season == season)
  }
}

// One dot's size is a clue, and so is one dot's pips. A Tangle has three to eight, of both kinds.
pub spec fn has_few_clues(dots: [Dot]) -> Bool {
  sizes = dots.count(dot => dot.size is not none)
  pips = dots.count(dot => dot.pips is not none)
  sizes >= 1 and pips >= 1 and 3 <= sizes + pips <= 8
}

pub spec fn with_size_hidden(dots: [Dot], hidden: Dot) -> [Dot] {
  dots.map(dot => if dot == hidden { Dot { ..dot, size: none } } else { dot })
}

pub spec fn with_pips_hidden(dots: [Dot], hidden: Dot) -> [Dot] {
  dots.map(dot => if dot == hidden { Dot { ..dot, pips: none } } else { dot })
}

pub spec fn with_clues_hidden(dots: [Dot]) -> [Dot] {
  dots.map(dot => Dot { ..dot, size: none, pips: none })
}

pub spec fn needs_every_clue(dots: [Dot]) -> Bool {
  every dot in dots {
    (dot.size is none or has_two_answers(:tangled, with_size_hidden(dots, dot)))
      and (dot.pips is none or has_two_answers(:tangled, with_pips_hidden(dots, dot)))
  }
}

// Only comparing April with October lets one season bear on the other. So without that, a season
// with two linkings would give two answers.
pub spec fn ties_seasons(dots: [Dot]) -> Bool {
  any season: Season { has_two_linkings(:tangled, dots, season) }
}

// What the setter owes the player of a Tangle, besides what it does at every level.
pub spec fn is_a_tangle(dots: [Dot], answer: Marks) -> Bool {
  has_few_clues(dots)
    and needs_every_clue(dots)
    and (every season: Season { has_two_linkings(:tangled, with_clues_hidden(dots), season) })
    and ties_seasons(dots)
    and every a in answer.tracks {
      every b in answer.tracks { a == b or not overlap(a, b) }
    }
}

// Every mark in `part` is in `whole` too.
pub spec fn is_within(part: Marks, whole: Marks) -> Bool {
  (every track in part.tracks { whole.tracks.has(track) })
    and (part.thaw is none or part.thaw == whole.thaw)
    and (part.frost is none or part.frost == whole.frost)
}

// `agree` compares tracks two at a time, and that's enough to keep a whole herd to one wedge.
pub proof fn herd_keeps_to_one_wedge(spacing: Spacing, dots: [Dot], marks: Marks, season: Season) {
  require keeps_rules(spacing, dots, marks)
  claim any wedge: Wedge {
    every track in marks.tracks {
      if track.season == season { wedge.has(track.direction) }
    }
  }
}

// A track of an answer may join any part of it. If a dot were in its way, it would cross that dot's
// own track.
pub proof fn answers_may_join(
  spacing: Spacing,
  dots: [Dot],
  answer: Marks,
  part: Marks,
  track: Track,
) {
  require solves(spacing, dots, answer) and is_within(part, answer) and answer.tracks.has(track)
  claim may_join(spacing, dots, part, track)

  if spacing == :tangled { return }
  prove every dot in dots { not is_in_the_way(dot, track) } by {
    if is_in_the_way(dot, track) {
      // The dot has a track of its own, which passes its cell.
      prove answer.is_linked(dot, track.season)
      prove every own in answer.tracks {
        if own.has_end(dot) { passes(own, dot.cell) }
      } by {
        prove own.from.cell.reaches(own.from.cell, own.direction, 0)
      }
    }
  }
}

// A track that could join the marks but for the clues is kept out just if some clue rules it out.
pub proof fn only_clues_rule_out(spacing: Spacing, dots: [Dot], marks: Marks, track: Track) {
  require keeps_rules(spacing, dots, marks) and may_join_but_for_clues(spacing, dots, marks, track)
  claim may_join(spacing, dots, marks, track) == not any clue: Dot { rules_out(clue, marks, track) }
}
