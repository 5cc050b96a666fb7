// Where the arrow keys lead, among the cells of the dots that are in play.
import ./hex { Cell }
import ./plane { middle_of }

pub table Arrow | x: Int | y: Int {
  left          | -1     | 0
  right         | 1      | 0
  up            | 0      | -1
  down          | 0      | 1
}

// Each row is drawn half a cell to the right of the one above.
fn lies_ahead(from: Cell, arrow: Arrow, to: Cell) -> Bool {
  (q, r) = (to.q - from.q, to.r - from.r)
  (2 * q + r) * arrow.x + r * arrow.y > 0
}

// This favors a cell that's straight ahead.
fn cost(from: Cell, arrow: Arrow, to: Cell) -> F64 {
  (start, end) = (middle_of(from), middle_of(to))
  (x, y, right, down) = (end.x - start.x, end.y - start.y, F64(arrow.x), F64(arrow.y))
  x * right + y * down + 2.0 * (x * down + y * right).abs()
}

pub fn next_cell(cells: [Cell], from: Cell, arrow: Arrow) -> Cell? {
  // An arrow goes its own way, and does so whenever there's somewhere to go.
  claim match result {
    some(to) => cells.has(to) and lies_ahead(from, arrow, to)
    none => every to in cells { not lies_ahead(from, arrow, to) }
  }

  cells.filter(to => lies_ahead(from, arrow, to)).min_by(to => cost(from, arrow, to))
}

// The arrows lead from every cell to every other. If they didn't, then the cells that can be
// reached from `start` would be a group that no arrow leaves, and that lacks `end`.
pub proof fn arrows_lead_everywhere(cells: [Cell], start: Cell, end: Cell, group: [Cell]) {
  require cells.has(start) and cells.has(end) and group.has(start)
  require every from in group {
    every arrow: Arrow {
      if next_cell(cells, from, arrow) is some(to) { group.has(to) }
    }
  }

  claim group.has(end)
}
