import ./helpers { april, july, knot, knot_frost, knot_thaw, october, placed, tracks_at }

test "a knot has one answer, though its thaw alone can be linked in two ways" {
  expect answers(knot).map(marks => Set.of(marks.tracks))
    == [Set.of(tracks_at(knot, knot_thaw + knot_frost))]
  expect not has_two_answers(knot)
  expect has_two_linkings(knot, :thaw) and not has_two_linkings(knot, :frost)
}

test "with either of a knot's sizes hidden, there's a second answer" {
  hidden = placed(:april, each("6/3", "9/2")).cell
  dots = knot.map(dot => if dot.cell == hidden { Dot { ..dot, size: none } } else { dot })
  expect has_two_answers(dots)
  found = answers(dots).map(marks => Set.of(marks.tracks))
  expect found.size == 2 and found.has(Set.of(tracks_at(dots, knot_thaw + knot_frost)))
  expect found.has(
    Set.of(tracks_at(dots, knot_frost + [("6/3", "8/3"), ("6/4", "6/5"), ("7/3", "7/4")]))
  )
}

test "the same tracks under another compass don't count as a second way" {
  dots = [april(0, 0), july(1, 0), october(2, 0)]
  expect answers(dots).size == 4
  expect not has_two_answers(dots) and not has_two_linkings(dots, :thaw)
}

test "dots that can't be linked at all don't have two ways" {
  dots = knot + [july(5, -5)]
  expect not has_two_answers(dots) and not has_two_linkings(dots, :thaw)
}
