// Every proof takes the laws on trust. So this searches for answers by brute force, going by the
// brief alone, and shares no rule with the laws or the code.
import ./setter { Level, set_puzzle }

// The six neighbors of a cell, in order around it.
const neighbors: List<(Int, Int)> = [(1, 0), (1, -1), (0, -1), (-1, 0), (-1, 1), (0, 1)]

data Roll { from: Dot, to: Dot, cells: List<Cell> }

// The rolls that a ball could make in the direction `way`, or the one after it.
fn rolls_of(dots: [Dot], from: Dot, way: Int) -> List<Roll> {
  var rolls = List<Roll>()
  for (q, r) in [neighbors[way], neighbors[(way + 1) % 6]] {
    var cells: List<Cell> = [from.cell]
    for steps in 1..=3 {
      cell = Cell { q: from.cell.q + q * steps, r: from.cell.r + r * steps }
      cells.push(cell)
      to = dots.first_where(dot => dot.cell == cell) else continue
      if Int(to.survey) == Int(from.survey) + 1 and (from.roll is none or from.roll == steps) {
        rolls.push(Roll { from, to, cells })
      }
    }
  }

  rolls
}

// Every way to give each of the `starts` a roll, with no cell used twice.
fn matchings(dots: [Dot], starts: [Dot], way: Int) -> List<List<Roll>> {
  var found: List<List<Roll>> = [[]]
  for start in starts {
    var longer = List<List<Roll>>()
    for roll in rolls_of(dots, start, way) {
      for rolls in found {
        if rolls.all(other => not other.cells.any(cell => roll.cells.has(cell))) {
          longer.push(rolls + [roll])
        }
      }
    }

    found = longer
  }

  found
}

// A matching is listed once for each pair of directions that it fits.
fn season_matchings(dots: [Dot], starts: [Dot]) -> List<List<Roll>> {
  [0, 1, 2, 3, 4, 5].flat_map(way => matchings(dots, starts, way))
}

fn no_ball_shrinks(thaw: [Roll], frost: [Roll]) -> Bool {
  thaw.all(first => {
    second = frost.first_where(roll => roll.from == first.to) else panic("a ball vanished")
    sizes = [first.from, first.to, second.to].filter_map(dot => dot.size)
    sizes == sizes.sorted()
  })
}

test "trying every matching finds the puzzle's answer, and no other" {
  set_time_limit(120s)
  puzzle = set_puzzle(Level.all[each(0..4)], each(1..=25))
  dots = puzzle.dots
  var answers = List<List<Roll>>()
  for thaw in season_matchings(dots, dots.filter(dot => dot.survey == :april)) {
    for frost in season_matchings(dots, dots.filter(dot => dot.survey == :july)) {
      if no_ball_shrinks(thaw, frost) { answers.push(thaw + frost) }
    }
  }

  expect answers.size == 1
  expect Set.of(answers[0].map(roll => (roll.from, roll.to)))
    == Set.of(puzzle.answer.tracks.map(track => (track.from, track.to)))
}
