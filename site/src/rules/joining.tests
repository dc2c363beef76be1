import ../testing/strokes { at, stroke }

test "a trace is evenly spaced, and goes up whichever way it was drawn" (is_downward: Bool) {
  marks = [Mark { at: at(500, 0), speed: 40 }, Mark { at: at(500, 3000), speed: 40 }]
  points = Joining.single.trace(if is_downward { marks.reversed() } else { marks })
  expect points == List.filled_by(101, i => Mark { at: at(500, 30 * i), speed: 40 })
}

test "a downward line's marks are turned round, and each part keeps its speed" {
  marks = stroke([(0, 5000, 0), (0, 4000, 200), (0, 1000, 10)])
  expect Joining.single.as_climbed(marks) == stroke([(0, 1000, 10), (0, 4000, 10), (0, 5000, 200)])
  expect Joining.single.as_climbed(marks[..2]) == marks[..2]
  expect Joining.joined.as_climbed(marks) == marks
}
