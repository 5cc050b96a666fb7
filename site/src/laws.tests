// Every proof takes the laws on trust. So this searches for answers by brute force, going by the
// rules in SPEC.md and README.md alone, and shares no rule with the laws or the code.
import ./helpers { knot, knot_frost, knot_thaw, tracks_at }
import ./setter { Level, set_puzzle }
import ./survey { Survey }

// The six neighbors of a cell, in order around it.
const neighbors: List<(Int, Int)> = [(1, 0), (1, -1), (0, -1), (-1, 0), (-1, 1), (0, 1)]

data Roll { from: Dot, to: Dot, cells: List<Cell> }

// The rolls that a ball could make in the direction `way`, or the one after it.
fn rolls_of(dots: [Dot], from: Dot, way: Int) -> List<Roll> {
  var rolls = List<Roll>()
  for (q, r) in [neighbors[way], neighbors[(way + 1) % 6]] {
    var cells: List<Cell> = [from.cell]
    for steps in 1..=3 {
      cell = Cell { q: from.cell.q + q * steps, r: from.cell.r + r * steps }
      cells.push(cell)
      to = dots.first_where(dot => dot.cell == cell) else continue
      if Int(to.survey) == Int(from.survey) + 1 and (from.pips is none or from.pips == steps) {
        rolls.push(Roll { from, to, cells })
      }
    }
  }

  rolls
}

fn shared_cells(a: Roll, b: Roll) -> Int { a.cells.count(cell => b.cells.has(cell)) }

fn Roll.middle(self) -> [Cell] { @cells[1..@cells.size - 1] }

fn rolls_cross(a: Roll, b: Roll, may_touch: Bool) -> Bool {
  if not may_touch { return shared_cells(a, b) > 0 }
  a.from == b.from
    or a.to == b.to
    or shared_cells(a, b) >= 2
    or a.middle().any(cell => b.middle().has(cell))
}

// Every way to give each of the `starts` a roll, with no two that cross.
fn matchings(dots: [Dot], starts: [Dot], way: Int, may_touch: Bool) -> List<List<Roll>> {
  var found: List<List<Roll>> = [[]]
  for start in starts {
    var longer = List<List<Roll>>()
    for roll in rolls_of(dots, start, way) {
      for rolls in found {
        if rolls.all(other => not rolls_cross(roll, other, may_touch)) {
          longer.push(rolls + [roll])
        }
      }
    }

    found = longer
  }

  found
}

// A matching is listed once for each pair of directions that it fits.
fn season_matchings(dots: [Dot], start: Survey, may_touch: Bool) -> List<List<Roll>> {
  starts = dots.filter(dot => dot.survey == start)
  [0, 1, 2, 3, 4, 5].flat_map(way => matchings(dots, starts, way, may_touch))
}

fn no_ball_shrinks(thaw: [Roll], frost: [Roll]) -> Bool {
  thaw.all(first => {
    second = frost.first_where(roll => roll.from == first.to) else panic("a ball vanished")
    sizes = [first.from, first.to, second.to].filter_map(dot => dot.size)
    sizes == sizes.sorted()
  })
}

fn all_answers(dots: [Dot], may_touch: Bool) -> List<List<Roll>> {
  var answers = List<List<Roll>>()
  for thaw in season_matchings(dots, :april, may_touch) {
    for frost in season_matchings(dots, :july, may_touch) {
      if no_ball_shrinks(thaw, frost) { answers.push(thaw + frost) }
    }
  }

  answers
}

test "trying every matching finds the puzzle's answer, and no other" {
  set_time_limit(120s)
  puzzle = set_puzzle(Level.all[each(0..4)], each(1..=25))
  answers = all_answers(puzzle.dots, false)
  expect answers.size == 1
  expect Set.of(answers[0].map(roll => (roll.from, roll.to)))
    == Set.of(puzzle.answer.tracks.map(track => (track.from, track.to)))
}

fn ends_of(rolls: [Roll]) -> Set<(Dot, Dot)> { Set.of(rolls.map(roll => (roll.from, roll.to))) }

// Whether they differ in their tracks, and not just in the directions that they fit.
fn are_several(ways: [List<Roll>]) -> Bool { ways.any(way => ends_of(way) != ends_of(ways[0])) }

test "trying every matching finds a knot's one answer, but none if tracks may not touch" {
  right = tracks_at(knot, knot_thaw + knot_frost).map(track => (track.from, track.to))
  expect all_answers(knot, true).map(rolls => ends_of(rolls)) == [Set.of(right)]
  expect all_answers(knot, false).is_empty()
}

// A copy of the dots for each clue, with just that clue hidden.
fn each_clue_hidden(dots: [Dot]) -> List<List<Dot>> {
  var copies = List<List<Dot>>()
  for at, dot in dots {
    for hidden in [Dot { ..dot, size: none }, Dot { ..dot, pips: none }] {
      if hidden != dot { copies.push(dots[..at] + [hidden] + dots[at + 1..]) }
    }
  }

  copies
}

fn keeps_size(roll: Roll) -> Bool {
  sizes = [roll.from, roll.to].filter_map(dot => dot.size)
  sizes == sizes.sorted()
}

fn steps_between(a: Cell, b: Cell) -> Int {
  max(max((a.q - b.q).abs(), (a.r - b.r).abs()), (a.q + a.r - b.q - b.r).abs())
}

test "trying every matching bears out all that a Tangle promises" {
  set_time_limit(120s)
  puzzle = set_puzzle(:tangle, each(List.filled_by(100, at => at + 1) + [999_999]))
  dots = puzzle.dots
  expect Survey.all.all(survey => dots.count(dot => dot.survey == survey) == 10)
  expect Set.of(dots.map(dot => dot.cell)).size == 30
  expect dots.all(dot => steps_between(dot.cell, Cell { q: 0, r: 0 }) <= 5)

  [answer] = all_answers(dots, true) else panic("there isn't just one answer")
  expect ends_of(answer) == Set.of(puzzle.answer.tracks.map(track => (track.from, track.to)))
  expect answer.all(a => answer.all(b => a == b or shared_cells(a, b) <= 1))

  lacking_one = each_clue_hidden(dots)
  expect 3 <= lacking_one.size <= 8
  expect dots.any(dot => dot.size is not none) and dots.any(dot => dot.pips is not none)
  expect lacking_one.all(fewer => are_several(all_answers(fewer, true)))

  bare = dots.map(dot => Dot { cell: dot.cell, survey: dot.survey })
  var untied_answers = 1
  for start in [Survey.april, Survey.july] {
    expect are_several(season_matchings(bare, start, true))
    untied_answers *= season_matchings(dots, start, true).count(rolls => rolls.all(keeps_size))
    expect 5 <= answer.count(roll => {
      roll.from.survey == start and dots.any(dot => {
        dot.survey == roll.to.survey
          and steps_between(roll.from.cell, dot.cell) < roll.cells.size - 1
      })
    })
  }

  expect untied_answers > 1
  expect can_be_deduced(dots, answer)
}

// Works as a player would, by a wedge that alone gives every dot a partner, or a dot that has only
// one partner.
fn can_be_deduced(dots: [Dot], answer: [Roll]) -> Bool {
  var drawn = List<Roll>(), ways: List<List<Int>> = List.filled(2, [0, 1, 2, 3, 4, 5])
  loop {
    before = (drawn.size, ways.sum(open => open.size))
    for season in 0..2 {
      members = dots.filter(dot => Int(dot.survey) - season is 0 | 1)
      by_way = ways[season].map(way => (way, open_rolls(dots, Survey.all[season], way, drawn)))
      suited = by_way.filter(((_, rolls)) => members.all(dot => rolls.any(it => it.has(dot))))
      if suited.size == 1 { ways[season] = [suited[0].0] }
      open = by_way.flat_map(((_, rolls)) => rolls)
      for dot in members {
        own = open.filter(roll => roll.has(dot))
        if not are_several(own.map(roll => [roll])) and not drawn.has(own[0]) { drawn.push(own[0]) }
      }
    }

    if before == (drawn.size, ways.sum(open => open.size)) { break }
  }

  ends_of(drawn) == ends_of(answer) and ways.all(open => open.size == 1)
}

fn Roll.has(self, dot: Dot) -> Bool { dot == @from or dot == @to }

// The rolls from a survey's dots that those already drawn allow.
fn open_rolls(dots: [Dot], start: Survey, way: Int, drawn: [Roll]) -> List<Roll> {
  rolls = dots.filter(dot => dot.survey == start).flat_map(dot => rolls_of(dots, dot, way))
  rolls.filter(roll => {
    keeps_size(roll) and drawn.all(other => {
      if other.from.survey == start { return other == roll or not rolls_cross(roll, other, true) }
      (first, second) = if start == :april { (roll, other) } else { (other, roll) }
      first.to != second.from or no_ball_shrinks([first], [second])
    })
  })
}
