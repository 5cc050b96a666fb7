// What the page says about dots and moves.
import ./survey { Dot }

// Rows are counted from the top, and cells from the left end of their row.
pub fn name_of(dot: Dot, radius: Int) -> Text {
  row = dot.cell.r + radius + 1
  place = dot.cell.q + radius + min(dot.cell.r, 0) + 1
  var name = "{dot.survey.label}, row {row}, cell {place}"
  if dot.size is some(size) { name.add(", {size} cm") }
  if dot.roll is some(roll) { name.add(", rolls {roll}") }
  name
}
