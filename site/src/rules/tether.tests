import ./figure { Height, each_limb }

const climber = Figure { height: 200 }
const upright = Torso { center: Point {} }

fn grips_at(hands: Point, feet: Point) -> Limbs<Hold> {
  each_limb(limb => Hold { id: Int(limb), at: if limb.is_hand { hands } else { feet } })
}

test "the body is drawn in no further than it has to be for its limbs to reach" {
  // The right shoulder is at (190, 280), and the arm is 760 mm long.
  near = grips_at(Point { x: 190, y: 1040 }, Point { y: -900 })
  expect drawn_in(climber, upright, near, [:right_hand]) == upright

  // Both arms reach 735 mm above the shoulders, at a hold that's between them.
  high = grips_at(Point { y: 1200 }, Point { y: -900 })
  expect drawn_in(climber, upright, high, Limb.all)?.center.is_within(3, Point { y: 185 }) == true
  expect drawn_in(climber, upright, grips_at(Point { y: 1400 }, Point { y: -900 }), Limb.all)
    is none
}

test "no place with room to spare is nearer than the one that's found" (
  hands: (i8, i8),
  feet: (i8, i8),
  lean: i8,
  height: Height,
) {
  (figure, torso) = (Figure { height }, Torso { ..upright, lean: 7 * Int(lean) })
  grips = grips_at(
    Point { x: 6 * Int(hands.0), y: 700 + 4 * Int(hands.1) },
    Point { x: 6 * Int(feet.0), y: -700 + 4 * Int(feet.1) },
  )
  found = drawn_in(figure, torso, grips, Limb.all)?.center.length() else 10_000
  for x in -900..=900 by 60 {
    for y in -900..=900 by 60 {
      other = Torso { ..torso, center: Point { x, y } }
      has_room = Limb.all.all(
        limb => grips.get(limb).at.is_within(figure.length(limb) - 4, figure.joint(other, limb))
      )
      expect not has_room or found <= other.center.length() + 3
    }
  }
}
