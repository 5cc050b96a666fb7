import ./helpers { april, july, october, track }
import ./hex { Cell, Direction }

expect track(april(0, 0), july(3, -3)).direction == :north_east
expect track(july(0, 0), october(0, 2)).season == :frost
expect track_between(april(0, 0), october(1, 0)) fails Objection.not_next_survey
expect track_between(july(0, 0), april(1, 0)) fails Objection.not_next_survey
expect track_between(april(0, 0), july(1, 1)) fails Objection.not_straight
expect track_between(april(0, 0), july(4, 0)) fails Objection.too_far(4)
expect track_between(april(0, 0, pips: 2), july(3, 0)) fails Objection.wrong_distance(2, 3)

expect track_between(april(0, 0, size: 7), july(1, 0, size: 6)) fails Objection.shrinks(
  Dot { size: some(7), .. },
  Dot { size: some(6), .. },
)

expect track(april(0, 0, size: 7), july(1, 0, size: 7)).distance == 1

test "a ball can't shrink across a survey in which it wasn't measured" {
  first = track(april(0, 0, size: 9), july(1, 0))
  second = track(july(1, 0), october(2, 0, size: 8))
  expect conflict(:apart, first, second) == Objection.shrinks(first.from, second.to)
  expect conflict(:apart, second, first) == Objection.shrinks(first.from, second.to)
}

test "tracks may cross only if they're in different seasons" {
  across = track(april(-1, 0), july(1, 0))
  expect conflict(:apart, across, track(april(0, -1), july(0, 1))) is some(:crosses(_))
  expect conflict(:apart, across, track(july(0, -1), october(0, 1))) is none
}

test "tracks of one season keep to adjacent directions" {
  east = track(april(0, 0), july(1, 0))
  expect conflict(:apart, east, track(april(0, 5), july(1, 4))) is none
  expect conflict(:apart, east, track(april(0, 5), july(0, 4))) is some(:strays_from(_))
}

// Which side of the line from a to b the point is on. Axial coordinates are a skewed plane, and
// skewing doesn't change whether lines meet.
fn side(a: Cell, b: Cell, point: Cell) -> Int {
  ((b.q - a.q) * (point.r - a.r) - (b.r - a.r) * (point.q - a.q)).clamp(-1, 1)
}

fn lines_touch(a: Cell, b: Cell, c: Cell, d: Cell) -> Bool {
  side(a, b, c) * side(a, b, d) <= 0
    and side(c, d, a) * side(c, d, b) <= 0
    and max(min(a.q, b.q), min(c.q, d.q)) <= min(max(a.q, b.q), max(c.q, d.q))
    and max(min(a.r, b.r), min(c.r, d.r)) <= min(max(a.r, b.r), max(c.r, d.r))
}

fn rolls_from(start: Cell) -> List<Track> {
  var tracks = List<Track>()
  for direction in Direction.all {
    for steps in 1..=3 {
      end = start.moved(direction, steps)
      tracks.push(track(april(start.q, start.r), july(end.q, end.r)))
    }
  }

  tracks
}

test "two tracks share a cell exactly when their drawn lines touch" {
  for a in rolls_from(hex.center) {
    for b in hex.cells_within(7).flat_map(rolls_from) {
      expect a.meets(b) == lines_touch(a.from.cell, a.to.cell, b.from.cell, b.to.cell)
    }
  }
}

fn cells_of(roll: Track) -> List<Cell> {
  List.filled_by(roll.distance + 1, steps => roll.from.cell.moved(roll.direction, steps))
}

test "tangled tracks may share just one cell, where one starts or stops and the other doesn't too" {
  for a in rolls_from(hex.center) {
    for b in hex.cells_within(7).flat_map(rolls_from) {
      shared = cells_of(a).filter(cell => cells_of(b).has(cell))
      is_allowed = match shared {
        [] => true
        [cell] =>
          (cell == a.from.cell, cell == a.to.cell) != (cell == b.from.cell, cell == b.to.cell)
        else => false
      }

      expect a.crosses(b, :tangled) == not is_allowed
      expect a.overlaps(b) == (shared.size >= 2)
    }
  }
}
