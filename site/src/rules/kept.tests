import ../testing/links { altered_a, sketch_at }
import ../testing/routes { worked_out }
import ./point { Point }

fn altered_route() -> Climb {
  worked_out(sketch_at(altered_a))?.route else panic("there's a start")
}

test "the holds that the kept moves use are numbered again, and the rest go" {
  route = altered_route()
  kept = Kept.up_to(route, 20, station => station + 1).climb
  staying = route.holds.filter(hold => hold.id < 8 or 10 <= hold.id < 22)
  expect kept.holds.map(hold => hold.at) == staying.map(hold => hold.at)
  expect kept.holds[17] == Hold { id: 17, at: Point { x: 4500, y: 5600 } }
  expect kept.moves.size == 20 and kept.last_stance().torso == route.moves[19].to.torso
  expect (route.moves[7].target().id, kept.moves[7].target().id) == (11, 9)
  expect kept.last_stance().station == route.moves[19].to.station + 1
}

test "with no move made, just the start is kept" {
  route = altered_route()
  kept = Kept.up_to(route, 0, station => station).climb
  expect kept.start == route.start and kept.holds == route.holds[..4] and kept.moves == []
}

test "a climb with a gap in its holds' numbers can't be kept as it is" {
  expect Kept.of(altered_route()) is none
}
