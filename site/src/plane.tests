expect middle_of(Cell { q: 1, r: -2 }).text() == "0.0 -173.2"
expect view_box(3) == "-370.0 -329.8 740.0 659.6"

test "a direction's angle points at the neighboring cell" (direction: Direction) {
  tip = polar(F64(degrees_of(direction)), pitch)
  neighbor = middle_of(hex.center.moved(direction, 1))
  expect (tip.x - neighbor.x).abs() < 0.001 and (tip.y - neighbor.y).abs() < 0.001
}
