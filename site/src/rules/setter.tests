import ./figure { Height }
import ./line { Mark }
import ./strokes { Corner, brisk, doodle, flick, scribble, slow, straight_up, stroke }

fn route(marks: [Mark], height: Height = 170) -> Climb {
  climber = Figure { height }
  set_route(Track.of(marks, climber) else panic("the line is too short"), climber)
}

fn mean_distance(route: Climb) -> Int {
  route.moves.sum(move => move.distance()) / route.moves.size
}

test "a slow line gets close, delicate moves" {
  (delicate, steady) = (route(straight_up(slow)), route(straight_up(brisk)))
  expect delicate.moves.all(move => move.style == :delicate)
  expect steady.moves.all(move => move.style == :steady)
  expect mean_distance(delicate) < 380 and mean_distance(steady) > 520
}

test "a flick becomes a swing to a grip that's out of reach" {
  flicked =
    route(stroke([(3000, 0, brisk), (3000, 3000, brisk), (4500, 4200, flick), (4500, 6000, brisk)]))
  [swing] =
    flicked.moves.filter(move => move.style == :swing) else panic("there should be one swing")
  expect swing.limb == :right_hand and swing.distance() > 1500
  expect not flicked.figure.reaches(swing.from.torso, swing.limb, swing.target().at)
}

test "a long flick becomes a chain of swings" {
  expect route(straight_up(flick)).moves.map(move => move.style) == [:swing, :swing, :swing]
}

test "a taller climber needs fewer holds" {
  expect route(straight_up(brisk), height: 210).holds.size + 8
    < route(straight_up(brisk), height: 120).holds.size
}

test "feet stand on holds that hands have left, as well as on footholds of their own" {
  moves = route(straight_up(slow)).moves
  handholds = moves.filter(move => move.limb.is_hand).map(move => move.target())
  steps = moves.filter(move => not move.limb.is_hand)
  expect steps.size / 2 < steps.count(move => handholds.has(move.target())) < steps.size
}

// This reads the rule off the finished climb, in floats, and shares no code with the setter's test
// of it. It leaves 3 mm for rounding.
fn could_have_taken(route: Climb, move: Move, limb: Limb, hold: Hold) -> Bool {
  (from, to) = (move.from.grips.get(limb).at, move.to.grips.get(limb).at)
  joint = route.figure.joint(move.to.torso, limb)
  (across, up) = (F64((hold.at.x - joint.x) * limb.side), F64(hold.at.y - joint.y))
  length = F64(route.figure.height) * if limb.is_hand { 3.8 } else { 4.9 }

  Limb.all.all(other => move.to.grips.get(other) != hold)
    and (hold.at.x - from.x) * (to.x - from.x) + (hold.at.y - from.y) * (to.y - from.y) > 0
    and 0.3 * length + 3.0 < across.hypot(up) < 0.9 * length - 3.0
    and across > -0.38 * length + 3.0
    and if limb.is_hand { up > -0.4 * length + 3.0 } else { up < -0.18 * length - 3.0 }
}

fn expect_reuse(route: Climb) {
  var made = 4
  for move in route.moves {
    for limb in Limb.all {
      if move.to.grips.get(limb).id < made { continue }
      expect not route.holds[..made].any(hold => could_have_taken(route, move, limb, hold))
      made += 1
    }
  }

  expect made == route.holds.size
}

fn expect_good_route(marks: [Mark], height: Height) {
  climber = Figure { height }
  way = Track.of(marks, climber) else return
  set = set_route(way, climber)

  expect set.finish().station == way.top()
  expect set.stances().all(stance => comfort.is_bearable(climber, stance))
  expect set.holds.all(hold => line.onto_wall(hold.at) == hold.at)
  expect set.holds.all(
    hold => (way.top() + 1).any_below(i => way.place(i).is_within(6 * height + 100, hold.at))
  )
  expect_reuse(set)
}

test "any zigzag is set to its end, with holds near it that are reused where they can be" (
  corners: List<Corner>,
  height: Height,
) {
  expect_good_route(scribble(corners), height)
}

test "so is any doodle" (seed: u16, height: Height) { expect_good_route(doodle(seed), height) }
