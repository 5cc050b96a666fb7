// Chooses a Tangle's clues, and checks that they decide it.
import random { Rng }

import ./ambiguity { has_two_answers, has_two_linkings }
import ./deduce { Puzzle }
import ./herd { Clue, Herd }
import ./hex { Cell }
import ./laws
import ./survey { Dot, Marks, Season, Track, Width }

// A wrong answer, as the ways to rule it out. Each takes one dot's pips, or two dots' sizes.
data Rival { refutations: List<List<Clue>> }

fn Rival.is_ruled_out(self, clues: [Clue]) -> Bool {
  @refutations.any(needed => needed.all(clue => clues.has(clue)))
}

// Enough clues to rule out every wrong answer, and none to spare. Returns none if the balls' sizes
// can't do that, or the clues aren't of both kinds.
pub fn choose_clues(edit rng: Rng, herd: Herd) -> List<Clue>? {
  sizes = herd.choose_sizes(edit rng)
  truth = herd.tracks()
  rivals = ambiguity.answers(herd.dots())
    .filter(marks => not truth.all(track => marks.tracks.has(track)))
    .map(marks => rival(marks, truth, sizes))
  var clues = List<Clue>()
  for wrong in rivals {
    if wrong.is_ruled_out(clues) { continue }
    for clue in try rng.choice(wrong.refutations) {
      if not clues.has(clue) { clues.push(clue) }
    }
  }

  for clue in copy clues {
    others = clues.filter(other => other != clue)
    if rivals.all(wrong => wrong.is_ruled_out(others)) { clues = others }
  }

  // `is_a_tangle` would refuse these too, but only after the puzzle had been solved.
  if clues.count(clue => clue is :size(_, _)) < 2 or not clues.any(clue => clue is :pips(_, _)) {
    return none
  }

  clues
}

fn rival(marks: Marks, truth: [Track], sizes: Map<Cell, Width>) -> Rival {
  var refutations = List<List<Clue>>()
  for track in marks.tracks {
    for right in truth {
      if right.from == track.from and right.distance != track.distance {
        refutations.push([:pips(right.from.cell, right.distance)])
      }
    }

    // The ball could shrink by the end of this track, or of the one after it.
    for later in marks.tracks {
      if later != track and later.from != track.to { continue }
      (from, to) = (track.from.cell, later.to.cell)
      if sizes[to] < sizes[from] {
        refutations.push([:size(from, sizes[from]), :size(to, sizes[to])])
      }
    }
  }

  Rival { refutations }
}

// Whether the puzzle has all that a Tangle owes the player, besides what every puzzle does.
pub fn is_a_tangle(puzzle: Puzzle) -> Bool {
  claim if result { laws.is_a_tangle(puzzle.dots, puzzle.answer) }

  (dots, tracks) = (puzzle.dots, puzzle.answer.tracks)
  bare = dots.map(dot => Dot { ..dot, size: none, pips: none })
  has_few_clues(dots)
    and Season.all.any(season => has_two_linkings(dots, season))
    and Season.all.all(season => has_two_linkings(bare, season))
    and dots.all(dot => dot.size is none or needs_clue(dots, dot, Dot { ..dot, size: none }))
    and dots.all(dot => dot.pips is none or needs_clue(dots, dot, Dot { ..dot, pips: none }))
    and tracks.all(a => tracks.all(b => a == b or not a.overlaps(b)))
}

fn has_few_clues(dots: [Dot]) -> Bool {
  claim result == laws.has_few_clues(dots)

  (sizes, pips) = (dots.count(dot => dot.size is not none), dots.count(dot => dot.pips is not none))
  sizes > 0 and pips > 0 and 3 <= sizes + pips <= 8
}

// Whether there's a second answer once `shown` gives way to the same dot with a clue hidden.
fn needs_clue(dots: [Dot], shown: Dot, hidden: Dot) -> Bool {
  claim if result and hidden == Dot { ..shown, size: none } {
    laws.has_two_answers(:tangled, laws.with_size_hidden(dots, shown))
  }

  claim if result and hidden == Dot { ..shown, pips: none } {
    laws.has_two_answers(:tangled, laws.with_pips_hidden(dots, shown))
  }

  has_two_answers(dots.map(dot => if dot == shown { hidden } else { dot }))
}
