expect Point { x: 3, y: 4 }.is_within(5, Point {})
expect not Point { x: 5, y: 1 }.is_within(5, Point {})
expect Point { x: 30, y: 40 }.with_length(10) == Point { x: 6, y: 8 }
expect Point {}.with_length(10) == Point {}

test "a point that's too far is pulled to the edge of the circle" (x: i16, y: i16) {
  far = Point { x, y }
  if far.is_within(600, Point {}) { return }
  expect 596 <= far.pulled_within(600, Point {}).length() <= 600
}
