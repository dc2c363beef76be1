import ../testing/routes { track_of }
import ../testing/strokes { brisk, straight_up }

const climber = Figure { height: 200 }

fn way() -> Track {
  track_of(straight_up(brisk), climber.height) else panic("the line is too short")
}

// Hands and feet that are `span` apart, round the point (x, 3000).
fn spread(span: Int, x: Int = 4000) -> Limbs<Hold> {
  each_limb(limb => {
    y = 3000 + if limb.is_hand { span / 2 } else { -span / 2 }
    Hold { id: Int(limb), at: Point { x: x + 150 * limb.side, y } }
  })
}

test "the body stretches between holds until its arms, torso and legs run out" {
  // Those are 760, 580 and 980 mm long.
  stance = fit(climber, way(), spread(2250), 60) else panic("that should fit")
  expect comfort.is_bearable(climber, stance) and 58 <= stance.station <= 66
  expect fit(climber, way(), spread(2330), 60) is none
}

test "nobody climbs upside down, folded in half, or far from the line" {
  expect fit(climber, way(), spread(1500), 60) is not none
  expect fit(climber, way(), spread(-1500), 60) is none
  expect fit(climber, way(), spread(100), 60) is none
  expect fit(climber, way(), spread(1500, x: 5000), 60) is none
}

test "a landing uses four holds if it can, and shares one if it has to" {
  grips = spread(1600)
  holds = Limb.all.map(limb => grips.get(limb))
  expect landing(climber, way(), holds, 60)?.grips == grips
  expect landing(climber, way(), holds[1..], 60)?.grips
    == grips.replacing(:left_hand, grips.right_hand)
  expect landing(climber, way(), holds[2..], 60) is none
}
