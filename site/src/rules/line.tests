import ../testing/strokes { Corner, scribble, stroke }

expect trace([]) == []

test "a line is cut within the part that the chalk runs out in" {
  marks = stroke([(0, 0, 0), (0, 1000, 10), (2000, 1000, 200)])
  expect cut(marks, 1500) == stroke([(0, 0, 0), (0, 1000, 10), (500, 1000, 200)])
  expect cut(marks, 0) == stroke([(0, 0, 0), (0, 0, 10)]) and cut(marks, 3000) == marks
}

test "a cut line is never longer than was asked" (corners: List<Corner>, length: u16) {
  expect length_of(cut(scribble(corners), length)) <= length
}
