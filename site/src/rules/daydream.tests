import ../testing/routes { set_on }
import ./figure { Height }
import ./link
import ./sketch { Sketch }

test "every daydream nears the top, has delicate moves and a swing, and can be shared" (
  seed: u32,
  height: Height,
) {
  marks = line_for(seed)
  route = set_on(marks, height).route
  expect route.last_stance().torso.center.y > 7000
  expect route.moves.any(move => move.style == :delicate)
    and route.moves.any(move => move.style == :swing)
  expect link.open(link.write(Sketch { marks }))?.sketch == Sketch { marks }
}
