import ./figure { Figure }
import ./point { Point }
import ./setter
import ./sketch { Sketch }
import ./solver
import ./strokes { stroke }
import ./track { Track }

// The ticket's route A, with hold 9 removed and hold 20 dragged.
fn altered_route() -> Climb {
  marks = stroke([(4000, 200, 45), (4000, 3000, 45), (4000, 4500, 170), (4000, 7000, 45)])
  climber = Figure { height: 170 }
  way = Track.of(marks, climber) else panic("the line is too short")
  original = setter.set_route(way, climber)
  drawing = Sketch {}.with_tweak(8, :removed).with_tweak(19, :moved(Point { x: 4500, y: 5600 }))
  solver.solve(original, way, climber, drawing.holds(original.holds)) else panic("no start")
}

test "the holds that the kept moves use are numbered again, and the rest go" {
  route = altered_route()
  kept = Kept.up_to(route, 20, station => station + 1).climb
  staying = route.holds.filter(hold => hold.id < 8 or 10 <= hold.id < 22)
  expect kept.holds.map(hold => hold.at) == staying.map(hold => hold.at)
  expect kept.holds[17] == Hold { id: 17, at: Point { x: 4500, y: 5600 } }
  expect kept.moves.size == 20 and kept.finish().torso == route.moves[19].to.torso
  expect (route.moves[7].target().id, kept.moves[7].target().id) == (11, 9)
  expect kept.finish().station == route.moves[19].to.station + 1
}

test "with no move made, just the start is kept" {
  route = altered_route()
  kept = Kept.up_to(route, 0, station => station).climb
  expect kept.start == route.start and kept.holds == route.holds[..4] and kept.moves == []
}

test "a climb with a gap in its holds' numbers can't be kept as it is" {
  expect Kept.of(altered_route()) is none
}
