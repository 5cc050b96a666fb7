import codec
import sha256

import ./board { Board }
import ./hex
import ./plane { middle_of }
import ./rules
import ./survey { Track }

test "a puzzle has its level's dots and clues, each on a cell of its own" {
  set_time_limit(120s)
  level = Level.all[each(0..4)]
  :scattered(size_pairs, pips) = level.kind else panic("that level's herds aren't scattered")
  dots = set_puzzle(level, each(1..6)).dots
  expect Set.of(dots.map(dot => dot.cell)).size == 3 * level.balls
  expect dots.all(dot => hex.center.distance_to(dot.cell) <= level.radius)
  expect dots.count(dot => dot.size is not none) == 2 * size_pairs
  expect dots.count(dot => dot.pips is not none) == pips
}

test "each clue rules out a track that would be allowed without it" {
  puzzle = set_puzzle(:ramble, each(1..6))
  var bare = Board(:apart, puzzle.dots.map(without_clues))
  for season in Season.all { bare.pick_wedge(season, puzzle.answer.picked_wedge(season)) }
  for dot in puzzle.dots {
    if dot == without_clues(dot) { continue }
    tempting = Season.all.flat_map(season => deduce.options(bare, without_clues(dot), season))
    expect tempting.any(track => breaks_a_clue(puzzle.dots, track))
  }
}

fn without_clues(dot: Dot) -> Dot { Dot { cell: dot.cell, survey: dot.survey } }

fn breaks_a_clue(dots: [Dot], track: Track) -> Bool {
  from = dots.first_where(dot => dot.cell == track.from.cell) else panic("no such dot")
  to = dots.first_where(dot => dot.cell == track.to.cell) else panic("no such dot")
  _ = rules.track_between(from, to) catch _ { return true }
  false
}

// This goes by distances in the drawing, as a player would, and shares nothing with the setter.
test "the dot that looks nearest is wrong for at least half of each season's balls" {
  puzzle = set_puzzle(each(Level.all), each(1..6))
  for season in Season.all {
    tracks = puzzle.answer.tracks.filter(track => track.season == season)
    misled = tracks.count(track => {
      start = middle_of(track.from.cell)
      right = start.distance_to(middle_of(track.to.cell))
      puzzle.dots.any(dot => {
        dot.survey == season.end and start.distance_to(middle_of(dot.cell)) < right - 1.0
      })
    })

    expect 2 * misled >= tracks.size and misled >= count_misleading(puzzle, season)
  }
}

test "a number always gives the same puzzle, and the next number another" {
  expect set_puzzle(:stroll, 7).dots == set_puzzle(:stroll, 7).dots
  expect set_puzzle(:stroll, 7).dots != set_puzzle(:stroll, 8).dots
}

// All that there is to each dot, in the order by which a saved game names them. The digests below
// were taken of these very words, in which "roll" is a dot's pips.
fn listing(dots: [Dot]) -> List<Text> {
  dots.map(dot => {
    var line = "{dot.survey.name} {dot.cell.q},{dot.cell.r}"
    if dot.size is some(size) { line.add(" size {size}") }
    if dot.pips is some(pips) { line.add(" roll {pips}") }
    line
  })
}

test "Stroll 1 has the dots that it always had, in the same order" {
  expect listing(set_puzzle(:stroll, 1).dots) == [
    "october 1,-3", "april -2,-1 roll 2", "july 0,-1", "october 3,-1", "april -3,0",
    "july -2,0 size 12", "april -1,0", "october 0,0 size 7", "april -2,1", "july -1,1",
    "october 0,1", "july -2,3",
  ]
}

// If this fails, mend the setter and not the digests, or everyone's links and saved games change.
test "the puzzles are the ones that people have saved and shared" {
  set_time_limit(120s)
  (level, digest) = each(
    (Level.stroll, "d85164613cf07d74cae2522b"),
    (Level.ramble, "f55eb9941b8ea2f54a5ffca0"),
    (Level.trek, "7ab1855931a37df86c09d4c3"),
    (Level.stampede, "12aebffd0871d18740918d0f"),
    (Level.tangle, "ecef4adf7de4322c3df16cd4"),
  )
  var numbers: List<Int> = [256, 65_536, 999_999]
  for number in 1..=100 { numbers.push(number) }
  text = numbers.map(number => listing(set_puzzle(level, number).dots).join(";")).join("\n")
  expect codec.hex(sha256.sha256(text)[..12]) == digest
}
