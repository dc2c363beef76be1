fn hold(id: Size, y: Int) -> Hold { Hold { id, at: Point { y } } }

const as_set: List<Hold> = [hold(0, 100), hold(1, 200), hold(2, 300)]

test "a dragged hold moves, a removed one goes, and the rest stay" {
  drawing = Sketch {}.with_tweak(2, :moved(Point { y: 50 })).with_tweak(0, :removed)
  expect drawing.holds(as_set) == [hold(1, 200), hold(2, 50)]
  expect drawing.with_tweak(0, none).with_tweak(2, none).holds(as_set) == as_set
}

test "a link's tweak for a hold that was never set doesn't add one" {
  expect Sketch {}.with_tweak(3, :moved(Point {})).holds(as_set) == as_set
}
