// The right shoulder is at (190, 280), and the arm is 760 long.
fn reach_for(x: Int, y: Int, taken: List<Hold> = []) -> Reach {
  Reach {
    figure: Figure { height: 200 },
    limb: :right_hand,
    joint: Point { x: 190, y: 280 },
    from: Point { x: 190, y: 300 },
    spot: Point { x, y },
    taken,
  }
}

// Whether a hold at that place is reused by a hand that's going straight up.
fn is_reused(x: Int, y: Int, is_taken: Bool = false) -> Bool {
  var rock = Rock()
  first = rock.hold_for(reach_for(x, y))
  second = rock.hold_for(reach_for(190, 800, taken: if is_taken { [first] } else { [] }))
  expect rock.holds.size == if first == second { 1 } else { 2 }
  first == second
}

test "a hold is reused up to nine tenths of the arm's length" {
  expect is_reused(190, 964) and not is_reused(190, 965)
  expect is_reused(800, 310)
}

test "a hold isn't reused if it's taken, behind the hand, cramped or across the body" {
  expect is_reused(190, 700) and not is_reused(190, 700, is_taken: true)
  expect not is_reused(800, 290)
  expect not is_reused(190, 500)
  expect is_reused(-90, 700) and not is_reused(-110, 700)
}
