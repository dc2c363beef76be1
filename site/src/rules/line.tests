import ../testing/strokes { Corner, at, scribble, stroke }

test "a trace is evenly spaced, and goes up whichever way it was drawn" (is_downward: Bool) {
  marks = [Mark { at: at(500, 0), speed: 40 }, Mark { at: at(500, 3000), speed: 40 }]
  points = trace(if is_downward { marks.reversed() } else { marks })
  expect points == List.filled_by(101, i => Mark { at: at(500, 30 * i), speed: 40 })
}

expect trace([]) == []

test "a line is cut within the part that the chalk runs out in" {
  marks = stroke([(0, 0, 0), (0, 1000, 10), (2000, 1000, 200)])
  expect cut(marks, 1500) == stroke([(0, 0, 0), (0, 1000, 10), (500, 1000, 200)])
  expect cut(marks, 0) == stroke([(0, 0, 0), (0, 0, 10)]) and cut(marks, 3000) == marks
}

test "a cut line is never longer than was asked" (corners: List<Corner>, length: u16) {
  expect length_of(cut(scribble(corners), length)) <= length
}

test "a downward line's marks are turned round, and each part keeps its speed" {
  marks = stroke([(0, 5000, 0), (0, 4000, 200), (0, 1000, 10)])
  expect as_climbed(marks) == stroke([(0, 1000, 10), (0, 4000, 10), (0, 5000, 200)])
  expect as_climbed(marks[..2]) == marks[..2]
}
