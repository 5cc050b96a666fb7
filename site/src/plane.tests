expect middle_of(Cell { q: 1, r: -2 }).text() == "0.0 -173.2"
expect view_box(3) == "-370.0 -329.8 740.0 659.6"

test "the distance to a line is to its nearer end, once past that" {
  (start, end) = (Point { x: 10.0, y: 10.0 }, Point { x: 10.0, y: 30.0 })
  expect Point { x: 7.0, y: 15.0 }.distance_to_line(start, end) == 3.0
  expect Point { x: 13.0, y: each(6.0, 34.0) }.distance_to_line(start, end) == 5.0
}

test "a direction's angle points at the neighboring cell" (direction: Direction) {
  tip = polar(F64(degrees_of(direction)), pitch)
  neighbor = middle_of(hex.center.moved(direction, 1))
  expect (tip.x - neighbor.x).abs() < 0.001 and (tip.y - neighbor.y).abs() < 0.001
}
