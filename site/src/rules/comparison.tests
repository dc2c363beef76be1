import ./climb { Hold, Stance }
import ./figure { Limb, Torso, each_limb }
import ./point { Point }

fn stance_on(id: Size, y: Int) -> Stance {
  Stance {
    torso: Torso { center: Point {} },
    grips: each_limb(_ => Hold { id, at: Point { y } }),
    station: 0,
  }
}

fn go(limb: Limb, id: Size, y: Int = 500) -> Move {
  Move { from: stance_on(0, 0), to: stance_on(id, y), limb, style: :steady }
}

test "each move is found to be the same, altered, dropped or new" {
  original = [
    go(:left_hand, 1), go(:left_foot, 2), go(:right_hand, 3), go(:right_foot, 4), go(:left_hand, 5),
  ]
  present = [go(:left_hand, 1), go(:left_foot, 2, y: 600), go(:left_hand, 3), go(:left_hand, 5)]
  rows = compare(original, present)

  expect rows.map(row => row.change)
    == [:same, :altered(original[1]), :dropped, :dropped, :added, :same]
  expect rows.map(row => row.index else -1) == [0, 1, -1, -1, 2, 3]
  expect summary(rows) == "Moves: 1 new, 1 altered, 2 dropped"
}

test "a step that becomes a swing is a new move" {
  step = go(:left_hand, 1)
  expect summary(compare([step], [Move { ..step, style: :swing }])) == "Moves: 1 new, 1 dropped"
  expect summary(compare([step], [step])) == "The same moves still work"
}
