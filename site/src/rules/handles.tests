const on_body = Handle { at: Point { y: 1000 }, done: 5 }
const at_end = Handle { at: Point { y: 1200 }, done: 6 }

fn pressed_at(y: Int, hold_y: Int? = none) -> Handle? {
  pressed([on_body, at_end], Point { y }, 250, hold_y.map(it => Hold {
    id: 0,
    at: Point { y: it },
  }))
}

test "the first handle wins where they overlap" {
  expect [749, 750, 1200, 1251, 1451].map(y => pressed_at(y)?.done else 0) == [0, 5, 5, 6, 0]
}

test "a press near a handle and a hold goes to the nearer" {
  expect pressed_at(920, hold_y: 850) is none and pressed_at(930, hold_y: 850) == on_body
  expect pressed_at(1240, hold_y: 1350) == on_body
}
