import ../testing/routes { Worked, set_on }
import ../testing/strokes { brisk, flick, stroke }

fn is_followed_by(other: Worked, line: Worked) -> Bool {
  is_followed(other.route, line.way, line.as_set.moves)
}

fn upright(x: Int, top: Int) -> Worked { set_on(stroke([(x, 200, brisk), (x, top, brisk)])) }

test "a body of 170 cm may be half a meter to the side of its line, but not over 51 cm" {
  expect is_followed_by(upright(4500, 4000), upright(4000, 4000))
  expect not is_followed_by(upright(4511, 4000), upright(4000, 4000))
}

test "it has to stop that near the end, neither short of it nor past it" {
  for (top, expected) in [(3489, false), (3490, true), (4510, true), (4511, false)] {
    expect is_followed_by(upright(4000, top), upright(4000, 4000)) == expected
  }
}

test "going everywhere that the line does isn't enough, if it's in another order" {
  [left_first, right_first] = [-2000, 2000].map(
    x => set_on(stroke([0, x, -x, 0].map(it => (4000 + it, 3000, brisk))))
  ) else panic("there are two")
  expect is_followed_by(left_first, left_first) and not is_followed_by(right_first, left_first)
}

test "a swing may cut a corner only if the line was flicked there" {
  [flicked, steady] = [flick, brisk].map(speed => set_on(stroke([
    (3000, 200, brisk),
    (3000, 3000, brisk),
    (3300, 3900, speed),
    (4000, 3100, speed),
    (5000, 3100, brisk),
  ]))) else panic("there are two")
  expect flicked.route.moves.count(move => move.style == :swing) == 1
  expect is_followed_by(flicked, flicked) and not is_followed_by(flicked, steady)
  expect not is_followed(flicked.route, steady.way, flicked.as_set.moves)
  expect not is_followed(flicked.route, flicked.way, steady.as_set.moves)
}
