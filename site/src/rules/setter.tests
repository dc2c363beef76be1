import random
import ../testing/routes { set_on, track_of }
import ../testing/setting { expect_close_where_slow, holds_after }
import ../testing/strokes {
  Corner, brisk, doodle, extended, flick, scribble, slow, straight_up, stroke, tangle,
}
import ./daydream
import ./figure { Height }
import ./line { Mark }

fn mean_distance(route: Climb) -> Int {
  route.moves.sum(move => move.distance()) / route.moves.size
}

test "a slow line gets close, delicate moves" {
  (delicate, steady) = (set_on(straight_up(slow)).route, set_on(straight_up(brisk)).route)
  expect delicate.moves.all(move => move.style == :delicate)
  expect steady.moves.all(move => move.style == :steady)
  expect mean_distance(delicate) < 380 and mean_distance(steady) > 520
}

test "where a curved line is slow, over nine moves in ten are close and delicate" {
  for height in [120, 170, 210] {
    var steps = List<Move>()
    for seed in 0..40 {
      for marks in [doodle(seed), daydream.line_for(seed)] {
        way = track_of(marks, height) else continue
        moves = set_route(way, Figure { height }).moves
        steps.extend(moves.filter(move => move.style != :swing and way.speed(move.to.station) < 28))
      }
    }

    close = steps.count(move => move.style == :delicate and move.distance() <= 3 * height)
    expect steps.size > 500 and close > steps.size * 9 / 10
  }
}

test "a flick becomes a swing to a grip that's out of reach" {
  flicked = set_on(stroke([
    (3000, 0, brisk),
    (3000, 3000, brisk),
    (4500, 4200, flick),
    (4500, 6000, brisk),
  ])).route
  [swing] =
    flicked.moves.filter(move => move.style == :swing) else panic("there should be one swing")
  expect swing.limb == :right_hand and swing.distance() > 1500
  expect not flicked.figure.reaches(swing.from.torso, swing.limb, swing.target().at)
}

// A line that comes to the middle of the wall, flicks off at that angle, and then goes on.
fn with_flick(degrees: Int, length: Int, speed: Int, pace: Int) -> List<Mark> {
  marks = extended(stroke([(4000, 0, pace), (4000, 4300, pace)]), degrees, length, speed)
  marks + stroke([(marks[2].at.x, 7300, pace)])
}

type Degrees = Int where 0 <= it < 360
type FlickSpeed = Int where 120 <= it <= line.top_speed
type Pace = Int where 0 <= it < 120

// A step may already have gone into the flick, and what's left at its end can be too short to
// swing.
test "a straight flick of any direction and speed is crossed by long swings" (
  degrees: Degrees,
  extra: u8,
  speed: FlickSpeed,
  pace: Pace,
  height: Height,
) {
  // On the way down, the body has to go further before a grip is out of the hand's reach.
  too_short = 300 + height * if degrees <= 180 { 7 } else { 9 }
  length = too_short + 5 * Int(extra)
  marks = with_flick(degrees, length, speed, pace)
  swings = set_on(marks, height).route.moves.filter(move => move.style == :swing)
  first = swings.first() else panic("there's no swing")
  expect first.from.torso.center.is_within(500, marks[1].at)
  expect swings.sum(move => 30 * (move.to.station - move.from.station)) > length - too_short
  expect swings.all(move => move.from.torso.center.distance_to(move.to.torso.center) > 5 * height)
}

test "a flick that's followed by a sharp turn is still a swing" {
  hooked = set_on(with_flick(270, 1450, flick, brisk)).route
  expect hooked.moves.count(move => move.style == :swing) == 1
  expect set_on(with_flick(201, 2635, 128, 84), 180).route.moves.count(move => move.style == :swing)
    == 2
}

test "a long flick becomes a chain of swings" {
  expect set_on(straight_up(flick)).route.moves.map(move => move.style) == [:swing, :swing, :swing]
}

// A line that goes steadily up from near the ground to `y`, and then through the other corners.
fn steady_to(y: Int, corners: [(Int, Int, Int)]) -> List<Mark> {
  stroke([(4000, 200, 45), (4000, y, 45)] + corners)
}

fn swings(route: Climb) -> Int { route.moves.count(move => move.style == :swing) }

test "a flick to the top of the wall is a swing to the end of the line" {
  for (height, start, end) in [(170, 6700, 7584), (210, 6300, 7392)] {
    flicked = set_on(steady_to(start, [(4000, 8300, 170)]), height).route
    expect swings(flicked) == 1 and flicked.moves.last()?.style == :swing
    expect flicked.last_stance().torso.center == Point { x: 4000, y: end }
  }
}

test "a short flick at or near the line's end is a swing that stops there" {
  for marks in [
    steady_to(5000, [(4000, 5800, 170)]),
    steady_to(5000, [(4000, 5700, 170), (4000, 5800, 45)]),
    steady_to(5000, [(5000, 5000, 170)]),
  ] {
    flicked = set_on(marks).route
    expect swings(flicked) == 1 and flicked.last_stance().torso.center == marks.last()?.at
  }
}

test "a flick of 30 cm at the line's end is climbed in steps" {
  flicked = set_on(steady_to(5000, [(4000, 5300, 170)])).route
  expect (flicked.holds.size, flicked.moves.size, swings(flicked)) == (24, 29, 0)
}

// The flick can be anywhere on the wall, can run into an edge, and can double back over the holds
// before it. The line ends with it, or up to 80 cm later in any direction.
fn expect_last_flick_to_swing(seed: Int, height: Height) {
  var rng = random.new(seed)
  (x, pace, climber) = (rng.below(8000), rng.below(120), Figure { height })
  upright = stroke([(x, 200, pace), (x, rng.between(1500, 7500), pace)])
  lead = extended(upright, rng.below(360), rng.below(1500), pace)
  degrees = if rng.chance(0.3) { 90 * rng.below(3) } else { rng.between(0, 180) }
  flicked = extended(lead, degrees, rng.between(300, 1600), rng.between(120, line.top_speed))
  marks = if rng.chance(0.5) {
    flicked
  } else {
    extended(flicked, rng.below(360), rng.below(800), pace)
  }

  (some(before), some(way)) = (track_of(lead, height), track_of(marks, height)) else return
  if 30 * (way.top() - before.top()) < height * 45 / 10 { return }

  // A swing has to carry the body more than a fifth of its height, and a tight hook has no room.
  start = way.place(before.top())
  if not (way.top() + 1).any_below(
    i => i > before.top() and not way.place(i).is_within(2 * height, start)
  ) {
    return
  }

  carried_on = extended(marks, rng.between(0, 180), 2500, pace)
  if swings(set_on(carried_on, height).route) == 0 { return }

  expect swings(set_on(marks, height).route) > 0
  expect_good_route(marks, height)
}

test "a level or rising flick that swings in mid-line swings at the end, with 45% of the height to go" (
  seed: u32,
  height: Height,
) {
  for i in 0..8 { expect_last_flick_to_swing(8 * Int(seed) + i, height) }
}

test "a last flick that doubles back over the holds before it is still a swing" {
  for (height, corners) in [
    (186, [(955, 200, 26), (955, 2451, 26), (0, 1756, 26), (0, 2774, 234), (0, 2436, 26)]),
    (
      124,
      [
        (3638, 200, 104), (3638, 4131, 104), (3300, 2867, 104), (3831, 3149, 174),
        (3685, 2968, 104),
      ],
    ),
    (181, [(4000, 200, 108), (4000, 4000, 108), (3790, 3354, 108), (3790, 4371, 224)]),
  ] {
    expect swings(set_on(stroke(corners), height).route) == 1
    expect_good_route(stroke(corners), height)
  }
}

test "a last flick that the edge folds into too tight a hook for any swing is climbed in steps" {
  marks = stroke([
    (1629, 200, 119), (1629, 2928, 119), (1148, 2673, 119), (172, 3067, 153), (151, 2451, 119),
  ])
  expect swings(set_on(marks, 204).route) == 0
  expect_good_route(marks, 204)
}

test "a route with no flick in its last body length is set as the first edition set it" (
  seed: u16,
  height: Height,
) {
  climber = Figure { height }
  for marks in [doodle(seed), daydream.line_for(seed)] {
    way = track_of(marks, height) else continue
    if (height / 3).any_below(back => way.speed(way.top() - back) >= 120) { continue }
    (now, then) = (set_route(way, climber), set_route(way, climber, edition: :first))
    expect now.holds == then.holds and now.moves == then.moves
  }
}

test "a taller climber needs fewer holds" {
  expect set_on(straight_up(brisk), height: 210).route.holds.size + 8
    < set_on(straight_up(brisk), height: 120).route.holds.size
}

test "feet stand on holds that hands have left, as well as on footholds of their own" {
  moves = set_on(straight_up(slow)).route.moves
  handholds = moves.filter(move => move.limb.is_hand).map(move => move.target())
  steps = moves.filter(move => not move.limb.is_hand)
  expect steps.size / 2 < steps.count(move => handholds.has(move.target())) < steps.size
}

// Builds the wall up again from nothing. The first four holds are taken from the ground.
fn expect_reuse(route: Climb) {
  ground = Hold { id: route.holds.size, at: Point { x: route.start.torso.center.x } }
  standing = Stance { ..route.start, grips: each_limb(_ => ground) }
  getting_on = Move { from: standing, to: route.start, limb: :left_hand, style: :swing }
  expect holds_after(route, [], [getting_on] + route.moves) == route.holds
}

fn expect_good_route(marks: [Mark], height: Height) {
  climber = Figure { height }
  way = track_of(marks, height) else return
  set = set_route(way, climber)

  expect set.last_stance().station == way.top()
  expect set.stances().all(stance => comfort.is_bearable(climber, stance))
  expect set.holds.all(hold => wall.has(hold.at))
  expect set.holds.all(
    hold => (way.top() + 1).any_below(i => way.place(i).is_within(6 * height + 100, hold.at))
  )
  expect_reuse(set)
  expect_close_where_slow(set, way)
}

test "any zigzag is set to its end, with holds near it that are reused where they can be" (
  corners: List<Corner>,
  height: Height,
) {
  expect_good_route(scribble(corners), height)
}

test "any doodle is set to its end, with holds near it that are reused where they can be" (
  seed: u16,
  height: Height,
) {
  expect_good_route(doodle(seed), height)
}

test "any tangle is set to its end, with holds near it that are reused where they can be" (
  seed: u16,
  height: Height,
) {
  expect_good_route(tangle(seed), height)
}

test "a slow bend that leaves a hand low across the body is set to its end by every rule" {
  for marks in [doodle(1333), doodle(2414), daydream.line_for(1353), tangle(2694)] {
    expect_good_route(marks, 210)
  }
}
