import ./board { Board }
import ./rules

test "a puzzle has its level's dots and clues, each on a cell of its own" {
  set_time_limit(120s)
  level = Level.all[each(0..4)]
  dots = set_puzzle(level, each(1..6)).dots
  expect Set.of(dots.map(dot => dot.cell)).size == 3 * level.balls
  expect dots.all(dot => hex.center.distance_to(dot.cell) <= level.radius)
  expect dots.count(dot => dot.size is not none) == 2 * level.size_clues
  expect dots.count(dot => dot.roll is not none) == level.distance_clues
}

test "each clue rules out a track that would be allowed without it" {
  puzzle = set_puzzle(:ramble, each(1..6))
  var bare = Board(puzzle.dots.map(without_clues))
  for season in Season.all { bare.set_drift(season, puzzle.answer.drift(season)) }
  for dot in puzzle.dots {
    if dot == without_clues(dot) { continue }
    tempting = Season.all.flat_map(season => deduce.options(bare, without_clues(dot), season))
    expect tempting.any(track => breaks_a_clue(puzzle.dots, track))
  }
}

fn without_clues(dot: Dot) -> Dot { Dot { cell: dot.cell, survey: dot.survey } }

fn breaks_a_clue(dots: [Dot], track: Track) -> Bool {
  from = dots.first_where(dot => dot.cell == track.from.cell) else panic("no such dot")
  to = dots.first_where(dot => dot.cell == track.to.cell) else panic("no such dot")
  _ = rules.track_between(from, to) catch _ { return true }
  false
}

test "a number always gives the same puzzle, and the next number another" {
  expect set_puzzle(:stroll, 7).dots == set_puzzle(:stroll, 7).dots
  expect set_puzzle(:stroll, 7).dots != set_puzzle(:stroll, 8).dots
}

fn fingerprint(dot: Dot) -> Int {
  place = (dot.cell.q + 7) * (dot.cell.r + 7)
  place * (Int(dot.survey) + 1) + (dot.size else 0) + (dot.roll else 0)
}

test "the puzzles are the ones that people have saved and shared" {
  fingerprints = Level.all.map(level => set_puzzle(level, 12).dots.sum(fingerprint))
  expect fingerprints == [1121, 1661, 2787, 4348]
}
