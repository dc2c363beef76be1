import ../testing/routes { set_on }
import ./climb { Hold, Stance }
import ./daydream
import ./figure { Limb, Torso, each_limb }
import ./point { Point }
import ./solver

fn stance_on(id: Size, y: Int) -> Stance {
  Stance {
    torso: Torso { center: Point {} },
    grips: each_limb(_ => Hold { id, at: Point { y } }),
    station: 0,
  }
}

fn go(limb: Limb, id: Size, y: Int = 500) -> Move {
  Move { from: stance_on(0, 0), to: stance_on(id, y), limb, style: :steady }
}

fn compare_unmatched(original: [Move], present: [Move]) -> List<Row> {
  compare(
    Split { before_match: original, from_match: [] },
    Split { before_match: present, from_match: [] },
  )
}

test "each move is found to be the same, altered, dropped or new" {
  original = [
    go(:left_hand, 1), go(:left_foot, 2), go(:right_hand, 3), go(:right_foot, 4), go(:left_hand, 5),
  ]
  present = [go(:left_hand, 1), go(:left_foot, 2, y: 600), go(:left_hand, 3), go(:left_hand, 5)]
  rows = compare_unmatched(original, present)

  expect rows.map(row => row.change)
    == [:same, :altered(original[1]), :dropped, :dropped, :added, :same]
  expect rows.map(row => row.index else -1) == [0, 1, -1, -1, 2, 3]
  expect summary(rows) == "Moves: 1 new, 1 altered, 2 dropped"
}

test "a step that becomes a swing is a new move" {
  step = go(:left_hand, 1)
  expect summary(compare_unmatched([step], [Move { ..step, style: :swing }]))
    == "Moves: 1 new, 1 dropped"
  expect summary(compare_unmatched([step], [step])) == "The same moves still work"
}

test "a match is compared only with a match, and comes last" {
  (step, matching) = (go(:left_hand, 1), Move { ..go(:left_hand, 1), is_match: true })
  just_match = Split { before_match: [], from_match: [matching] }
  rows = compare(
    Split { before_match: [step], from_match: [Move { ..go(:right_hand, 1), is_match: true }] },
    just_match,
  )
  expect rows.map(row => (row.change, row.index else -1))
    == [(:dropped, -1), (:dropped, -1), (:added, 0)]
  expect compare(just_match, Split { before_match: [go(:left_foot, 2)], from_match: [matching] })
      .map(row => (row.change, row.index else -1))
    == [(:added, 0), (:same, 1)]
}

// Each limb that goes anywhere in the move, with the holds that it leaves and takes.
fn journeys(move: Move) -> List<(Limb, Hold, Hold)> {
  Limb.all
    .map(limb => (limb, move.from.grips.get(limb), move.to.grips.get(limb)))
    .filter(((_, from, to)) => from != to)
}

test "whichever hold is changed, a move is called the same only if every limb goes as it did" (
  seed: u16,
  shift: i8?,
) {
  worked = set_on(daydream.line_for(seed))
  original = worked.as_set
  for id in Int(seed) % 8..original.holds.size by 8 {
    var holds = copy original.holds
    if shift is some(x) { holds[id].at.x += x } else { _ = holds.remove(id) }
    present = solver.solve(original, worked.way, original.figure, holds)?.moves else []
    rows = compare_unmatched(original.moves, present)

    expect rows.filter(row => row.index is not none).map(row => row.move) == present
    for i, row in rows.filter(row => row.change != :added) {
      expect row.change != :same or journeys(row.move) == journeys(original.moves[i])
    }
  }
}
