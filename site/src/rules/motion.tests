import ../testing/routes { set_on, worked_out }
import ../testing/strokes { doodle, flick, stroke }
import ./figure { Height }
import ./sketch { Sketch }

test "a move starts and ends on its holds, and the body never jumps on the way" (
  seed: u16,
  height: Height,
) {
  route = worked_out(Sketch { marks: doodle(seed), height })?.route else return
  for index, move in route.moves {
    poses = List.filled_by(41, i => pose_during(route, index, F64(i) / 40.0))
    expect poses[0].tips == move.from.tips() and poses[40].tips == move.to.tips()

    limit = if move.style == :swing { 600 } else { 50 }
    for i in 1..poses.size {
      expect poses[i].torso.center.is_within(limit, poses[i - 1].torso.center)
    }
  }
}

test "the fourth limb travels from one hold to the other, and doesn't jump there" (
  seed: u16,
  height: Height,
) {
  route = worked_out(Sketch { marks: doodle(seed), height })?.route else return
  for index, move in route.moves {
    if move.style == :swing { continue }
    tips = List.filled_by(21, i => pose_during(route, index, F64(i) / 20.0).tips.get(move.limb))
    for i in 1..tips.size { expect tips[i].is_within(move.distance() / 8, tips[i - 1]) }
  }
}

test "halfway through a step, the fourth limb is off both its holds" (seed: u16, height: Height) {
  route = worked_out(Sketch { marks: doodle(seed), height })?.route else return
  for index, move in route.moves {
    if move.style == :swing { continue }
    tip = pose_during(route, index, 0.5).tips.get(move.limb)
    expect tip != move.source().at and tip != move.target().at
  }
}

test "once a swing is caught, that hand stays on the grip while the feet hang free" (
  seed: u16,
  height: Height,
) {
  route = worked_out(Sketch { marks: doodle(seed), height })?.route else return
  for index, move in route.moves {
    if move.style != :swing { continue }
    for percent in 55..=100 {
      expect pose_during(route, index, F64(percent) / 100.0).tips.get(move.limb) == move.target().at
    }

    expect pose_during(route, index, 0.6).tips.left_foot != move.to.grips.left_foot.at
  }
}

type Degrees = Int where 0 <= it <= 180

test "at no instant of a swing that ends the line is the body past its end" (
  degrees: Degrees,
  extra: u8,
  tail: u8,
  height: Height,
) {
  angle = F64(degrees).to_radians()
  way = Point {
    x: (1000.0 * angle.cos()).to_int_clamped(),
    y: (1000.0 * angle.sin()).to_int_clamped(),
  }

  (start, length) = (Point { x: 4000, y: 3500 }, 5 * height + 6 * Int(extra))
  (turn, end) = (start.plus(way.scaled(length, 1000)), start.plus(way.scaled(length + tail, 1000)))
  marks =
    stroke([(4000, 200, 45), (start.x, start.y, 45), (turn.x, turn.y, flick), (end.x, end.y, 45)])
  route = set_on(marks, height).route
  index = route.moves.find_last_where(move => move.style == :swing) else panic("there's no swing")

  // This leaves 5 mm for rounding.
  for percent in 0..=100 {
    body = pose_during(route, index, F64(percent) / 100.0).torso.center
    expect body.minus(end).dot(way) / 1000 <= 5
  }
}
