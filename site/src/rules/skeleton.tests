import ./figure { Height }

test "no bone is longer than half of its limb, to the millimeter" (
  height: Height,
  limb: Limb,
  x: i8,
  y: i8,
) {
  climber = Figure { height }
  pose = climber.pose(Torso { center: Point {} }, each_limb(_ => Point {
    x: Int(x) * 12,
    y: Int(y) * 12,
  }))

  (bend, bone) = (bend_of(pose, limb), climber.length(limb) / 2)
  expect bend.distance_to(climber.joint(pose.torso, limb)) <= bone + 1
  expect bend.distance_to(pose.tips.get(limb)) <= bone + 1
}

test "elbows and knees bend outward" (limb: Limb) {
  climber = Figure { height: 170 }
  torso = Torso { center: Point {} }
  joint = climber.joint(torso, limb)
  pose = climber.pose(torso, each_limb(_ => joint.plus(Point {
    y: if limb.is_hand { 400 } else { -400 },
  })))

  expect (bend_of(pose, limb).x - joint.x) * limb.side > 100
}
