// Where the arrow keys lead, among the cells of the dots that are in play.
import ./hex { Cell }
import ./plane { middle_of }

pub table Arrow | x: Int | y: Int {
  left          | -1     | 0
  right         | 1      | 0
  up            | 0      | -1
  down          | 0      | 1
}

// Each row is drawn half a cell to the right of the one above.
fn lies_ahead(from: Cell, arrow: Arrow, to: Cell) -> Bool {
  (q, r) = (to.q - from.q, to.r - from.r)
  (2 * q + r) * arrow.x + r * arrow.y > 0
}

// This favors a cell that's straight ahead.
fn cost(from: Cell, arrow: Arrow, to: Cell) -> F64 {
  (start, end) = (middle_of(from), middle_of(to))
  (x, y, right, down) = (end.x - start.x, end.y - start.y, F64(arrow.x), F64(arrow.y))
  x * right + y * down + 2.0 * (x * down + y * right).abs()
}

fn nearest(cells: [Cell], from: Cell, arrow: Arrow) -> Cell? {
  cells.filter(to => lies_ahead(from, arrow, to)).min_by(to => cost(from, arrow, to))
}

// The next cell along the row, or the nearest in the next row that has any. Such steps lead
// everywhere, but often pass over the cell that the eye would choose.
fn row_step(cells: [Cell], from: Cell, arrow: Arrow) -> Cell? {
  claim if result is some(to) { cells.has(to) and lies_ahead(from, arrow, to) }
  claim every end in cells {
    if end != from and heading(from, end) == arrow {
      result is some(to) and is_nearer(to, from, end)
    }
  }

  ahead = cells.filter(to => lies_ahead(from, arrow, to))
  if arrow.y == 0 {
    return ahead.filter(to => to.r == from.r).min_by(to => (to.q - from.q).abs())
  }

  first = try ahead.min_by(to => (to.r - from.r).abs())
  ahead.filter(to => to.r == first.r).min_by(to => cost(from, arrow, to))
}

// The way to a cell is first to its row, and then along that.
spec fn heading(from: Cell, end: Cell) -> Arrow {
  if end.r == from.r {
    return if end.q > from.q { :right } else { :left }
  }

  if end.r > from.r { :down } else { :up }
}

spec fn is_nearer(to: Cell, from: Cell, end: Cell) -> Bool {
  (end.r - to.r).abs() < (end.r - from.r).abs()
    or (to.r == from.r and (end.q - to.q).abs() < (end.q - from.q).abs())
}

type Routes = Map<(Cell, Arrow), Cell>

// No arrow leads out of the group.
spec fn is_closed(routes: Routes, group: [Cell]) -> Bool {
  every from in group {
    every arrow: Arrow {
      if routes.get((from, arrow)) is some(to) { group.has(to) }
    }
  }
}

fn reached_from(routes: Routes, start: Cell) -> List<Cell> {
  claim every group: List<Cell> {
    if is_closed(routes, group) and group.has(start) {
      every cell in result { group.has(cell) }
    }
  }

  var reached: List<Cell> = [start], at = 0
  while at < reached.size {
    for arrow in Arrow.all {
      if routes.get((reached[at], arrow)) is some(to) and not reached.has(to) { reached.push(to) }
    }

    at += 1
  }

  reached
}

// If `from` is in the group, then so is a cell that's nearer to any given one.
spec fn leads_on(cells: [Cell], group: [Cell], from: Cell) -> Bool {
  every end in cells {
    if group.has(from) and end != from {
      any to in cells { group.has(to) and is_nearer(to, from, end) }
    }
  }
}

data Step { from: Cell, arrow: Arrow, to: Cell }

// The row steps whose ends can't be reached from their starts.
fn missing_steps(cells: [Cell], routes: Routes) -> List<Step> {
  claim every step in result {
    cells.has(step.to) and lies_ahead(step.from, step.arrow, step.to)
  }

  claim every group: List<Cell> {
    if result.is_empty() and is_closed(routes, group) {
      every from in cells { leads_on(cells, group, from) }
    }
  }

  var missing = List<Step>()
  for at, from in cells {
    invariant every group: List<Cell> {
      if missing.is_empty() and is_closed(routes, group) {
        every done in cells[..at] { leads_on(cells, group, done) }
      }
    }

    reached = reached_from(routes, from)
    for arrow in Arrow.all {
      if row_step(cells, from, arrow) is some(to) and not reached.has(to) {
        missing.push(Step { from, arrow, to })
      }
    }
  }

  missing
}

// Each arrow goes to the nearest cell that way, until the shortest of any missing steps takes it
// over. That step is never missing again, so this comes to an end.
fn routes_among(cells: [Cell]) -> Routes {
  claim every (from, arrow), to in result { cells.has(to) and lies_ahead(from, arrow, to) }
  claim every group: List<Cell> {
    if is_closed(result, group) {
      every from in cells { leads_on(cells, group, from) }
    }
  }

  var routes = Routes()
  for from in cells {
    for arrow in Arrow.all {
      if nearest(cells, from, arrow) is some(to) { routes[(from, arrow)] = to }
    }
  }

  while missing_steps(cells, routes).min_by(it => cost(it.from, it.arrow, it.to)) is some(step) {
    routes[(step.from, step.arrow)] = step.to
  }

  routes
}

// The focus may be on a dot that has been put aside, which has no routes.
pub fn next_cell(cells: [Cell], from: Cell, arrow: Arrow) -> Cell? {
  // An arrow goes its own way, and does so whenever there's somewhere to go.
  claim match result {
    some(to) => cells.has(to) and lies_ahead(from, arrow, to)
    none => every to in cells { not lies_ahead(from, arrow, to) }
  }

  routes_among(cells).get((from, arrow)) else nearest(cells, from, arrow)
}

// The arrows lead from every cell to every other. If they didn't, then the cells that can be
// reached from `start` would be a group that no arrow leaves, and that lacks `end`.
pub proof fn arrows_lead_everywhere(cells: [Cell], start: Cell, end: Cell, group: [Cell]) {
  require cells.has(start) and cells.has(end) and group.has(start)
  require every from in group {
    every arrow: Arrow {
      next_cell(cells, from, arrow) returns _
        and if next_cell(cells, from, arrow) is some(to) { group.has(to) }
    }
  }

  claim group.has(end)

  prove is_closed(routes_among(cells), group)

  comes_to_the_end(cells, start, end, group)
}

proof fn comes_to_the_end(cells: [Cell], start: Cell, end: Cell, group: [Cell]) {
  require cells.has(start) and cells.has(end) and group.has(start)
  require every from in cells { leads_on(cells, group, from) }
  claim group.has(end)
  decreases ((end.r - start.r).abs(), (end.q - start.q).abs())

  if cells.first_where(to => group.has(to) and is_nearer(to, start, end)) is some(next) {
    comes_to_the_end(cells, next, end, group)
  }
}
