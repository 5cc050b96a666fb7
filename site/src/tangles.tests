import ./setter { set_puzzle }

test "a puzzle with a clue to spare is no Tangle" {
  puzzle = set_puzzle(:tangle, each(1..4))
  expect is_a_tangle(puzzle)
  right = puzzle.answer.tracks.first_where(it => it.from.pips is none and it.from.size is none)
    else panic("every dot has a clue")
  spare = each(Dot { ..right.from, pips: right.distance }, Dot { ..right.from, size: 1 })
  dots = puzzle.dots.map(dot => if dot == right.from { spare } else { dot })
  expect not is_a_tangle(Puzzle.deduce(:tangled, dots) else panic("it wasn't solved"))
}

test "a puzzle that needs no clue is no Tangle" { expect not is_a_tangle(set_puzzle(:trek, 1)) }
