// Where things go in the drawing. The center cell is at (0, 0), and y grows downward.
import ./hex { Cell, Direction }

// The distance between the middles of neighboring cells.
pub const pitch = 100.0
const row_height = pitch * 0.75.sqrt()
const margin = 70.0

pub data Point { x: F64, y: F64 }

pub fn Point.text(self) -> Text { "{@x.to_fixed(1)} {@y.to_fixed(1)}" }

pub fn Point.distance_to(self, other: Point) -> F64 { (other.x - @x).hypot(other.y - @y) }

// How far it is to the nearest point of the line between two different points.
pub fn Point.distance_to_line(self, start: Point, end: Point) -> F64 {
  (across, down) = (end.x - start.x, end.y - start.y)
  along = ((@x - start.x) * across + (@y - start.y) * down) / (across * across + down * down)
  part = along.clamp(0.0, 1.0)
  @distance_to(Point { x: start.x + part * across, y: start.y + part * down })
}

pub fn middle_of(cell: Cell) -> Point {
  Point { x: pitch * (F64(cell.q) + F64(cell.r) / 2.0), y: row_height * F64(cell.r) }
}

// Clockwise from east, as SVG turns things.
pub fn degrees_of(direction: Direction) -> Int { -60 * Int(direction) }

pub fn polar(degrees: F64, length: F64) -> Point {
  radians = degrees * 3.141592653589793 / 180.0
  Point { x: length * radians.cos(), y: length * radians.sin() }
}

// The bottom right corner of the drawing of a grid.
pub fn corner_of(radius: Int) -> Point {
  Point { x: pitch * F64(radius) + margin, y: row_height * F64(radius) + margin }
}

pub fn view_box(radius: Int) -> Text {
  Point { x, y } = corner_of(radius)
  "{Point { x: -x, y: -y }.text()} {Point { x: 2.0 * x, y: 2.0 * y }.text()}"
}

pub fn outline(points: [Point]) -> Text { "M{points.map(point => point.text()).join("L")}Z" }

// A round outline with tufts, whose tips are at `outer` and whose roots are at `inner`.
pub fn tufted(tufts: Int, inner: F64, outer: F64) -> Text {
  step = 360.0 / F64(tufts)
  var path = "M{polar(0.0, inner).text()}"
  for tuft in 0..tufts {
    // The tufts differ a little in length, so that the ball doesn't look like a cog.
    length = 2.0 * outer - inner - F64(tuft * 7 % 4)
    tip = polar(step * (F64(tuft) + 0.5), length)
    path.add("Q{tip.text()} {polar(step * F64(tuft + 1), inner).text()}")
  }

  path
}

// The transform that takes something drawn eastward from (0, 0) to a cell and a direction.
pub fn placed(cell: Cell, direction: Direction) -> Text {
  "translate({middle_of(cell).text()}) rotate({degrees_of(direction)})"
}
