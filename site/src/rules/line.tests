fn at(x: Int, y: Int) -> Point { Point { x, y } }

test "the pen measures how fast each part was drawn" {
  var pen = Pen(at(1000, 0), 5000)
  pen.move_to(at(1000, 100), 5100)
  pen.move_to(at(1000, 120), 5110)  // This is too near to be marked.
  pen.move_to(at(1300, 500), 5200)
  pen.move_to(at(1300, 900), 5200)
  expect pen.marks.map(mark => Int(mark.speed)) == [0, 10, 50, 250]
  expect length_of(pen.marks) == 1000
}

test "the pen stays on the wall" {
  var pen = Pen(at(-50, -900), 0)
  pen.move_to(at(99_000, 99_000), 1000)
  expect pen.marks.map(mark => mark.at) == [at(0, 0), at(8000, 8400)]
}

test "once the chalk has run out, even a short stroke leaves no mark" {
  var pen = Pen(at(0, 0), 0)
  for i in 1..=4 { pen.move_to(at(8000 * (i % 2), 0), i * 1000) }
  pen.move_to(at(8000, 100), 9000)
  expect pen.is_out_of_chalk and length_of(pen.marks) == 24_000
}

test "a trace is evenly spaced, and goes up whichever way it was drawn" (is_downward: Bool) {
  marks = [Mark { at: at(500, 0), speed: 40 }, Mark { at: at(500, 3000), speed: 40 }]
  points = trace(if is_downward { marks.reversed() } else { marks })
  expect points == List.filled_by(101, i => Mark { at: at(500, 30 * i), speed: 40 })
}

expect trace([]) == []
