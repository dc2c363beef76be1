import ../testing/strokes { at }

test "a bubble is on the side away from what it keeps clear of, if the wall has room there" {
  // With these words, it reaches 1.704 m from the head.
  for (x, goal, side) in [
    (4000, 4001, -1), (4000, 4000, 1), (1704, 8000, -1), (1703, 8000, 1), (6296, 0, 1),
    (6297, 0, -1),
  ] {
    expect Bubble.of("It goes!", at(x, 5000), at(goal, 6000)).side == side
  }
}

test "the room for a bubble takes in its cloud and its puffs" {
  bubble = Bubble.of("It goes!", at(4000, 5000), at(4500, 6000))
  expect bubble.puffs()
    == (Puff { center: at(3670, 5060), radius: 35 }, Puff { center: at(3540, 5120), radius: 55 })
  expect bubble.cloud() == Area { center: at(2878, 5290), across: 582, up: 210 }
  expect bubble.room() == Area { center: at(2998, 5265), across: 707, up: 240 }
  expect room_on_both_sides(bubble.head) == Area { center: at(4000, 5290), across: 2500, up: 210 }
}
