const two_meters = Figure { height: 200 }
const upright = Torso { center: Point { x: 1000, y: 2000 } }

test "a figure of two meters has arms of 76 cm and legs of 98 cm" {
  expect two_meters.joint(upright, :right_hand) == Point { x: 1190, y: 2280 }
  expect two_meters.reaches(upright, :right_hand, Point { x: 1190, y: 3040 })
  expect not two_meters.reaches(upright, :right_hand, Point { x: 1190, y: 3041 })

  expect two_meters.joint(upright, :left_foot) == Point { x: 900, y: 1700 }
  expect two_meters.reaches(upright, :left_foot, Point { x: 900, y: 720 })
  expect not two_meters.reaches(upright, :left_foot, Point { x: 900, y: 719 })
}

test "leaning turns the torso without stretching it" {
  leaning = Torso { center: Point {}, lean: 600 }
  expect leaning.point_at(0, 500) == Point { x: 300, y: 400 }
  expect leaning.point_at(500, 0) == Point { x: 400, y: -300 }
}

test "a hand that wants too much stops at arm's length" {
  pose = two_meters.pose(upright, each_limb(_ => Point { x: 1190, y: 9000 }))
  expect pose.tips.right_hand == Point { x: 1190, y: 3039 }
}
