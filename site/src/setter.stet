// Sets the puzzles. The setter only proposes, and `Puzzle.deduce` decides what's fit to play.
//
// Shared links and saved games name a puzzle by its level and number alone. So a change to how
// random numbers are drawn, here or in the files that it calls on, gives everyone different
// puzzles.
import random { Rng }

import ./deduce { Puzzle }
import ./decoys { decoys_in }
import ./herd { Herd, misleading }
import ./hex { Cell }
import ./knots
import ./laws
import ./scatter
import ./survey { Distance, Dot, Season, Spacing, Track, Width }
import ./tangles

// A size clue is a pair of measured dots. A Tangle has at least these clues, and more if it needs
// them.
pub table Level | label: Str | balls: Int | radius: Int | spacing: Spacing | size_clues: Int
    | pips_clues: Int {
  stroll   | "Stroll"   | 4  | 3 | :apart   | 1 | 1
  ramble   | "Ramble"   | 7  | 4 | :apart   | 2 | 2
  trek     | "Trek"     | 10 | 5 | :apart   | 2 | 2
  stampede | "Stampede" | 14 | 6 | :apart   | 2 | 2
  tangle   | "Tangle"   | 10 | 5 | :tangled | 1 | 1
}

// No two dots of a herd share a cell, so a cell is enough to name one.
type Clues { sizes: Map<Cell, Width> = Map(), pips: Map<Cell, Distance> = Map() }

pub fn set_puzzle(level: Level, number: Int) -> Puzzle {
  claim result.spacing == level.spacing
  claim laws.defeats_nearest(result.dots, result.answer)
  claim if level == :tangle { laws.is_a_tangle(result.dots, result.answer) }

  // Every dot is on the level's grid, and none hides another.
  claim result.dots.size == 3 * level.balls
  claim every dot in result.dots { hex.center.steps_to(dot.cell) <= level.radius }
  claim result.dots.all_distinct(dot => dot.cell)

  var rng = random.stream(number, Int(level))
  loop {
    herd = lay_out(edit rng, level) else continue
    clues = choose_clues(edit rng, herd, level) else continue
    puzzle = Puzzle.deduce(level.spacing, survey_dots(herd, clues)) else continue
    if not Season.all.all(season => fools_nearest(puzzle, season)) { continue }
    if level != :tangle or tangles.is_a_tangle(puzzle) { return puzzle }
  }
}

fn lay_out(edit rng: Rng, level: Level) -> Herd? {
  claim if result is some(herd) {
    herd.balls.size == level.balls and herd.radius == level.radius
  }

  match level.spacing {
    :apart => scatter.scattered_herd(edit rng, level.balls, level.radius)
    :tangled => knots.knotted_herd(edit rng, level.balls, level.radius)
  }
}

// Whether linking nearest dots gets at least half of the season's tracks wrong.
fn fools_nearest(puzzle: Puzzle, season: Season) -> Bool {
  2 * count_misleading(puzzle, season) >= puzzle.answer.tracks.count(it => it.season == season)
}

pub fn count_misleading(puzzle: Puzzle, season: Season) -> Int {
  claim result
    == puzzle.answer.tracks.count(it => it.season == season and laws.misleads(puzzle.dots, it))

  prove every track in puzzle.answer.tracks {
    herd.has_nearer_end(puzzle.answer.tracks, track) == laws.misleads(puzzle.dots, track)
  }

  misleading(puzzle.answer.tracks).count(track => track.season == season)
}

// Returns none if the herd has no use for as many clues as the level has.
fn choose_clues(edit rng: Rng, herd: Herd, level: Level) -> Clues? {
  sizes = true_sizes(edit rng, herd)
  clues = try match level.spacing {
    :apart => clues_for_decoys(edit rng, herd, sizes, level)
    :tangled => clues_for_knots(edit rng, herd, sizes)
  }

  if clues.sizes.size < 2 * level.size_clues or clues.pips.size < level.pips_clues { return none }

  clues
}

// Spends each clue on ruling out a decoy.
fn clues_for_decoys(edit rng: Rng, herd: Herd, sizes: Map<Cell, Width>, level: Level) -> Clues? {
  var decoys = decoys_in(herd), clues = Clues {}
  rng.shuffle(edit decoys)
  for decoy in decoys {
    (from, to) = (decoy.from.cell, decoy.to.cell)
    (before, after) = (try sizes.get(from), try sizes.get(to))
    truth = try herd.tracks().first_where(track => track.from == decoy.from)
    is_unmeasured = not clues.sizes.has(from) and not clues.sizes.has(to)
    if clues.sizes.size < 2 * level.size_clues and is_unmeasured and after < before {
      clues.sizes[from] = before
      clues.sizes[to] = after
    } else if clues.pips.size < level.pips_clues and truth.distance != decoy.distance {
      clues.pips[from] = truth.distance
    }
  }

  clues
}

fn clues_for_knots(edit rng: Rng, herd: Herd, sizes: Map<Cell, Width>) -> Clues? {
  var clues = Clues {}
  for clue in try tangles.needed_clues(edit rng, herd, sizes) {
    match clue {
      :size(cell) => clues.sizes[cell] = sizes[cell]
      :pips(track) => clues.pips[track.from.cell] = track.distance
    }
  }

  clues
}

fn true_sizes(edit rng: Rng, herd: Herd) -> Map<Cell, Width> {
  var sizes = Map<Cell, Width>()
  for ball in herd.balls {
    var size = rng.between(4, 13)
    for dot in ball.dots() {
      sizes[dot.cell] = size
      size += rng.below(2)
    }
  }

  sizes
}

// The dots come in reading order, which says nothing about which is which.
fn survey_dots(herd: Herd, clues: Clues) -> List<Dot> {
  claim result.size == 3 * herd.balls.size
  claim every dot in result { hex.center.steps_to(dot.cell) <= herd.radius }
  claim result.all_distinct(dot => dot.cell)

  herd.dots()
    .map(dot => Dot { ..dot, size: clues.sizes.get(dot.cell), pips: clues.pips.get(dot.cell) })
    .sorted_by(dot => (dot.cell.r, dot.cell.q))
}
