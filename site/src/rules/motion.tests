import ./figure { Height }
import ./setter
import ./strokes { doodle }
import ./track { Track }

fn doodled(seed: Int, height: Height) -> Climb? {
  climber = Figure { height }
  setter.set_route(try Track.of(doodle(seed), climber), climber)
}

test "a move starts and ends on its holds, and the body never jumps on the way" (
  seed: u16,
  height: Height,
) {
  route = doodled(seed, height) else return
  for index, move in route.moves {
    poses = List.filled_by(41, i => pose_during(route, index, F64(i) / 40.0))
    expect poses[0].tips == move.from.tips() and poses[40].tips == move.to.tips()

    limit = if move.style == :swing { 600 } else { 50 }
    for i in 1..poses.size {
      expect poses[i].torso.center.is_within(limit, poses[i - 1].torso.center)
    }
  }
}

test "the fourth limb travels from one hold to the other, and doesn't jump there" (
  seed: u16,
  height: Height,
) {
  route = doodled(seed, height) else return
  for index, move in route.moves {
    if move.style == :swing { continue }
    tips = List.filled_by(21, i => pose_during(route, index, F64(i) / 20.0).tips.get(move.limb))
    for i in 1..tips.size { expect tips[i].is_within(move.distance() / 8, tips[i - 1]) }
  }
}

test "halfway through a step, the fourth limb is off both its holds" (seed: u16, height: Height) {
  route = doodled(seed, height) else return
  for index, move in route.moves {
    if move.style == :swing { continue }
    tip = pose_during(route, index, 0.5).tips.get(move.limb)
    expect tip != move.source().at and tip != move.target().at
  }
}

test "once a swing is caught, that hand stays on the grip while the feet hang free" (
  seed: u16,
  height: Height,
) {
  route = doodled(seed, height) else return
  for index, move in route.moves {
    if move.style != :swing { continue }
    for percent in 55..=100 {
      expect pose_during(route, index, F64(percent) / 100.0).tips.get(move.limb) == move.target().at
    }

    expect pose_during(route, index, 0.6).tips.left_foot != move.to.grips.left_foot.at
  }
}
