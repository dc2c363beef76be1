import ../testing/routes { worked_out }
import ../testing/strokes { Corner, doodle, scribble, tangle }
import ./figure { Height }
import ./sketch { Sketch }

const middle = Point { x: 4000, y: 4000 }

test "a label stays put if there's room, and otherwise goes just far enough" {
  expect place([middle], [hold_at(Point { x: 4480, y: 4000 })]) == [label_at(middle)]
  expect place([middle], [hold_at(Point { x: 4000, y: 4100 })])
    == [label_at(Point { x: 4000, y: 3750 })]
  expect place([middle, middle], []) == [label_at(middle), label_at(Point { x: 4000, y: 4250 })]
  expect place([Point { y: 4000 }], []) == [label_at(Point { x: 300, y: 4000 })]
}

test "a label isn't lost on a wall that has no room" {
  expect place([middle], [Area { center: middle, across: 9000, up: 9000 }]) == [label_at(middle)]
}

test "room is found for every swing of a route" (seed: u16, corners: List<Corner>, height: Height) {
  for marks in [doodle(seed), tangle(seed), scribble(corners)] {
    route = worked_out(Sketch { marks, height })?.route else continue
    holds = route.holds.map(hold => hold_at(hold.at))
    wishes = route.moves.filter(move => move.style == :swing).map(move => move.target().at)
    labels = place(wishes, holds)
    expect labels.size == wishes.size
    expect labels.all(label => (holds + labels).count(area => area.overlaps(label)) == 1)
  }
}
