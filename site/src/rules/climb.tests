const climber = Figure { height: 200 }

const holds: List<Hold> = [
  Hold { id: 0, at: Point { x: -300, y: 1700 } },
  Hold { id: 1, at: Point { x: 300, y: 1700 } },
  Hold { id: 2, at: Point { x: -200, y: 200 } },
  Hold { id: 3, at: Point { x: 200, y: 200 } },
  Hold { id: 4, at: Point { x: 190, y: 2240 } },  // The right hand just reaches this.
  Hold { id: 5, at: Point { x: 190, y: 2241 } },
  Hold { id: 6, at: Point { x: -300, y: 500 } },
  Hold { id: 7, at: Point { x: 300, y: 1700 } },  // These are on top of hold 1, or nearly.
  Hold { id: 8, at: Point { x: 300, y: 1750 } },
  Hold { id: 9, at: Point { x: 300, y: 1751 } },
  Hold { id: 10, at: Point { x: 190, y: 1800 } },
  Hold { id: 11, at: Point { x: 300, y: 1100 } },  // This is 60 cm below hold 1.
  Hold { id: 12, at: Point { x: 300, y: 1099 } },
]

fn stance(left_hand: Int, right_hand: Int, left_foot: Int, right_foot: Int) -> Stance {
  ids = Limbs { left_hand, right_hand, left_foot, right_foot }
  Stance {
    torso: Torso { center: Point { x: 0, y: 1200 } },
    grips: each_limb(limb => holds[ids.get(limb)]),
    station: 0,
  }
}

const start = stance(0, 1, 2, 3)

fn right_hand_to(to: Stance, style: Style = :steady) -> Move {
  Move { from: start, to, limb: :right_hand, style }
}

fn accepted(proposed: [Move], on_wall: [Hold] = holds) -> Int? {
  Climb.of(climber, on_wall, start, proposed)?.moves.size
}

test "a hand may go to the very end of its reach, and no further" {
  expect accepted([right_hand_to(stance(0, 4, 2, 3))]) == 1
  expect accepted([right_hand_to(stance(0, 5, 2, 3))]) == 0
  expect accepted([right_hand_to(stance(0, 5, 2, 3), style: :swing)]) == 0
}

fn raised(from: Stance, rise: Int) -> Stance {
  Stance {
    torso: Torso { center: from.torso.center.plus(Point { y: rise }) },
    grips: each_limb(limb => Hold {
      id: 100 + Int(limb),
      at: from.grips.get(limb).at.plus(Point { y: rise }),
    }),
    station: 0,
  }
}

fn is_accepted(from: Stance, to: Stance, limb: Limb = :right_hand, style: Style = :swing) -> Bool {
  on_wall = holds + Limb.all.map(it => to.grips.get(it))
  Climb.of(climber, on_wall, from, [Move { from, to, limb, style }])?.moves.size == 1
}

test "a climber of two meters gets on by a foothold up to 98 cm high, or a handhold up to 230" {
  crouched = stance(0, 1, 6, 6)
  for (from, rise, can_start) in [
    (start, 780, true),
    (start, 781, false),
    (crouched, 600, true),
    (crouched, 601, false),
  ] {
    high = raised(from, rise)
    on_wall = Limb.all.map(limb => high.grips.get(limb))
    expect (Climb.of(climber, on_wall, high, []) is not none) == can_start
  }
}

test "two limbs move at once only in a swing" {
  expect accepted([right_hand_to(stance(0, 4, 6, 3))]) == 0
  expect is_accepted(start, raised(start, 1000))
  expect not is_accepted(start, raised(start, 1000), style: :steady)
}

test "a swing carries a climber of two meters more than 40 cm, and no more than 290" {
  high = stance(0, 4, 2, 3)
  expect [0, 400, 401, 2900, 2901].map(rise => is_accepted(start, raised(high, rise)))
    == [false, false, true, true, false]
}

test "a swing is caught by a hand, which goes more than 40 cm to a grip that it couldn't reach" {
  expect not is_accepted(start, raised(start, 2000), limb: :right_foot)
  expect not is_accepted(start, raised(start, 531)) and is_accepted(start, raised(start, 532))

  high = stance(0, 4, 2, 3)
  low = stance(0, 10, 2, 3)
  expect not is_accepted(high, raised(low, 840)) and is_accepted(high, raised(low, 841))
}

test "the limb that's named has to be the one that moves" {
  expect accepted([right_hand_to(start)]) == 0
  expect accepted([right_hand_to(stance(0, 1, 6, 3))]) == 0
}

test "a limb has to go more than 5 cm, and not just to another hold" {
  expect [7, 8, 9].map(id => accepted([right_hand_to(stance(0, id, 2, 3))]) else -1) == [0, 0, 1]
}

test "a delicate move goes 60 cm at most, for a climber of two meters" {
  expect accepted([right_hand_to(stance(0, 11, 2, 3), style: :delicate)]) == 1
  expect accepted([right_hand_to(stance(0, 12, 2, 3), style: :delicate)]) == 0
  expect accepted([right_hand_to(stance(0, 12, 2, 3))]) == 1
}

test "a move starts where the last one ended" {
  move = right_hand_to(stance(0, 4, 2, 3))
  expect accepted([move, move]) == 1
}

test "a hold that isn't on the wall can't be used" {
  expect accepted([right_hand_to(stance(0, 4, 2, 3))], on_wall: holds[..4]) == 0
  expect accepted([], on_wall: holds[1..]) is none
}

test "good moves are kept up to the first bad one, and none after it" {
  up = right_hand_to(stance(0, 4, 2, 3))
  down = Move { ..up, from: up.to, to: start }
  expect Climb.of(climber, holds, start, [up, down, up])?.moves == some([up, down, up])
  expect Climb.of(climber, holds, start, [up, down, down, up])?.moves == some([up, down])
}
