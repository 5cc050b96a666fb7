expect Wedge.north.label() == "north-east and north-west"
expect center.distance_to(Cell { q: 2, r: 1 }) == 3
expect center.distance_to(Cell { q: 2, r: -1 }) == 2
expect center.direction_to(Cell { q: 2, r: -1 }) is none
expect center.direction_to(center) is none

test "a straight move is read back" (direction: Direction) {
  start = Cell { q: 2, r: -5 }
  steps = each(1..6)
  end = start.moved(direction, steps)
  expect start.direction_to(end) == direction
  expect start.distance_to(end) == steps
}

test "east goes with itself and the directions on either side" {
  partners = Direction.all.filter(other => Direction.east.goes_with(other))
  expect partners == [:east, :north_east, :south_east]
}

test "a hexagon has each cell within its radius once" {
  cells = cells_within(3)
  expect cells.size == 37 and Set.of(cells).size == 37
  expect cells.all(cell => center.distance_to(cell) <= 3)
  expect cells[0] == Cell { q: 0, r: -3 }
}
