// Sets the puzzles. The setter only proposes, and `Puzzle.deduce` decides what's fit to play.
//
// Shared links and saved games name a puzzle by its level and number alone. So a change to how
// random numbers are drawn, here or in herd.stet, scatter.stet, decoys.stet, knots.stet or
// tangles.stet, gives everyone different puzzles.
import random

import ./decoys
import ./deduce { Puzzle }
import ./herd { Clue, Herd, misleading }
import ./hex
import ./knots { knotted_herd }
import ./laws
import ./scatter { scattered_herd }
import ./survey { Dot, Season, Spacing }
import ./tangles

// A scattered herd has exactly these clues, and a knotted one has as many as it needs.
pub type HerdKind = scattered(size_pairs: Int, pips: Int) | knotted

pub table Level | label: Str | balls: Int | radius: Int | kind: HerdKind {
  stroll        | "Stroll"   | 4          | 3           | :scattered(size_pairs: 1, pips: 1)
  ramble        | "Ramble"   | 7          | 4           | :scattered(size_pairs: 2, pips: 2)
  trek          | "Trek"     | 10         | 5           | :scattered(size_pairs: 2, pips: 2)
  stampede      | "Stampede" | 14         | 6           | :scattered(size_pairs: 2, pips: 2)
  tangle        | "Tangle"   | 10         | 5           | :knotted
}

pub fn Level.spacing(self) -> Spacing {
  match @kind {
    :scattered(_, _) => :apart
    :knotted => :tangled
  }
}

pub fn set_puzzle(level: Level, number: Int) -> Puzzle {
  claim result.spacing == level.spacing()
  claim laws.defeats_nearest(result.dots, result.answer)
  claim if level == :tangle { laws.is_a_tangle(result.dots, result.answer) }

  // Every dot is on the level's grid, and none hides another.
  claim result.dots.size == 3 * level.balls
  claim every dot in result.dots { hex.center.steps_to(dot.cell) <= level.radius }
  claim result.dots.all_distinct(dot => dot.cell)

  var rng = random.stream(number, Int(level))
  loop {
    match level.kind {
      :scattered(size_pairs, pips) => {
        herd = scattered_herd(edit rng, level.balls, level.radius) else continue
        clues = decoys.choose_clues(edit rng, herd, size_pairs, pips) else continue
        return fair_puzzle(level.spacing(), herd, clues) else continue
      }
      :knotted => {
        herd = knotted_herd(edit rng, level.balls, level.radius) else continue
        clues = tangles.choose_clues(edit rng, herd) else continue
        puzzle = fair_puzzle(level.spacing(), herd, clues) else continue
        if tangles.is_a_tangle(puzzle) { return puzzle }
      }
    }
  }
}

// Returns none unless the herd can be deduced, and linking nearest dots fails, as at every level.
fn fair_puzzle(spacing: Spacing, herd: Herd, clues: [Clue]) -> Puzzle? {
  puzzle = try Puzzle.deduce(spacing, survey_dots(herd, clues))
  if Season.all.all(season => fools_nearest(puzzle, season)) { puzzle } else { none }
}

// Whether linking nearest dots gets at least half of the season's tracks wrong.
fn fools_nearest(puzzle: Puzzle, season: Season) -> Bool {
  2 * count_misleading(puzzle, season) >= puzzle.answer.tracks.count(it => it.season == season)
}

pub fn count_misleading(puzzle: Puzzle, season: Season) -> Int {
  claim result
    == puzzle.answer.tracks.count(it => it.season == season and laws.misleads(puzzle.dots, it))

  prove every track in puzzle.answer.tracks {
    herd.has_nearer_end(puzzle.answer.tracks, track) == laws.misleads(puzzle.dots, track)
  }

  misleading(puzzle.answer.tracks).count(track => track.season == season)
}

// The dots come in reading order, which says nothing about which is which.
fn survey_dots(herd: Herd, clues: [Clue]) -> List<Dot> {
  claim result.size == 3 * herd.balls.size
  claim every dot in result { hex.center.steps_to(dot.cell) <= herd.radius }
  claim result.all_distinct(dot => dot.cell)

  herd.dots().map(dot => with_clues(dot, clues)).sorted_by(dot => (dot.cell.r, dot.cell.q))
}

// This assigns no field of a Dot. If any code did, the page would copy dots wherever it now shares
// them, and every puzzle would take about a seventh longer to set.
fn with_clues(dot: Dot, clues: [Clue]) -> Dot {
  claim result.cell == dot.cell

  var shown = dot
  for clue in clues {
    match clue {
      :size(cell, size) => if cell == dot.cell { shown = Dot { ..shown, size } }
      :pips(cell, pips) => if cell == dot.cell { shown = Dot { ..shown, pips } }
    }
  }

  shown
}
