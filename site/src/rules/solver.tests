import ../testing/routes { Worked, set_on, worked_out }
import ../testing/strokes { brisk, doodle, flick, slow, straight_up }
import ./comfort
import ./figure { Height }
import ./motion
import ./point { Point }
import ./sketch { Sketch }

fn keeping(worked: Worked, is_kept: fn(Hold) -> Bool) -> Climb? {
  solve(worked.as_set, worked.way, worked.as_set.figure, worked.as_set.holds.filter(is_kept))
}

fn with_gap(worked: Worked, gap: Int) -> Climb? {
  keeping(worked, hold => not (3000 < hold.at.y < 3000 + gap))
}

fn gets_to_end(attempt: Climb?, way: Track) -> Bool {
  attempt is some(found) and way.is_near_top(found.last_stance().station)
}

fn swings(attempt: Climb?) -> Int { attempt?.moves.count(move => move.style == :swing) else 0 }

test "with every hold in place, the sequence is the one that was set" (seed: u16, height: Height) {
  worked = worked_out(Sketch { marks: doodle(seed), height }) else return
  expect keeping(worked, _ => true)?.moves == worked.as_set.moves
}

test "any one hold can go, and the moves that are far from it stay as they were" {
  for speed in [slow, brisk] {
    worked = set_on(straight_up(speed))
    for gone in worked.as_set.holds {
      found = keeping(worked, hold => hold != gone)
      expect gets_to_end(found, worked.way)
      distant =
        worked.as_set.moves.filter(move => not move.to.torso.center.is_within(1900, gone.at))
      expect distant.all(move => found?.moves.has(move) == true)
    }
  }
}

test "a small gap is climbed, a larger one is swung across, and a huge one stops the climber" {
  worked = set_on(straight_up(brisk))
  (small, large, huge) = (with_gap(worked, 400), with_gap(worked, 900), with_gap(worked, 2400))
  expect gets_to_end(small, worked.way) and swings(small) == 0
  expect gets_to_end(large, worked.way) and swings(large) > 0
  expect not gets_to_end(huge, worked.way)
    and 2000 < (huge?.last_stance().torso.center.y else 0) < 3000
}

test "a swing whose grip has gone is caught on another" {
  worked = set_on(straight_up(flick))
  found = keeping(worked, hold => hold != worked.as_set.moves[0].target())
  expect gets_to_end(found, worked.way) and swings(found) == 3
}

test "a swing whose grip has been dragged back to the hand is caught on another" {
  worked = set_on(straight_up(flick))
  swing = worked.as_set.moves[0]
  var holds = copy worked.as_set.holds
  holds[swing.target().id].at = swing.source().at
  found = solve(worked.as_set, worked.way, worked.as_set.figure, holds)
  expect gets_to_end(found, worked.way) and swings(found) == 3
  expect found?.moves.all(move => move.style != :swing or move.distance() > 1000) == true
}

fn expect_short_swings(gap: Int, height: Height) {
  found = with_gap(set_on(straight_up(brisk), height), gap) else panic("there's a way to start")
  for move in found.moves {
    expect move.from.torso.center.distance_to(move.to.torso.center) <= height * 15 / 2
  }
}

test "a swing that the line didn't ask for carries the body 3/4 of its height at most" (
  gap: u8,
  height: Height,
) {
  expect_short_swings(500 + 6 * Int(gap), height)
}

test "a made-up swing that lands in one of the route's own stances keeps to 3/4 of the height" {
  expect_short_swings(770, 146)
}

test "with no holds near the ground, there's no climb" {
  expect keeping(set_on(straight_up(brisk)), hold => hold.at.y > 2000) is none
}

test "when the lowest hold is at chest height, there's no climb" {
  expect keeping(set_on(straight_up(brisk)), hold => hold.at.y > 1100) is none
}

test "a climber who can reach a handhold gets on, though the lowest footholds have gone" {
  worked = set_on(straight_up(brisk))
  expect gets_to_end(keeping(worked, hold => hold.at.y > 700), worked.way)
}

test "the shortest climber gets on lower down than the tallest did" {
  worked = set_on(straight_up(slow), height: 210)
  found = solve(worked.as_set, worked.way, Figure { height: 120 }, worked.as_set.holds)
  expect found is some(attempt) and attempt.start.grips != worked.as_set.start.grips
}

test "a short climber has to find another way on a tall climber's holds" {
  worked = set_on(straight_up(brisk), height: 200)
  found = solve(worked.as_set, worked.way, Figure { height: 140 }, worked.as_set.holds)
  expect found is some(attempt) and attempt.moves != worked.as_set.moves and attempt.moves.size > 0
}

test "a hold that's dragged onto a limb's last one, or nearly, makes no move that goes nowhere" {
  worked = set_on(straight_up(brisk))
  for move in worked.as_set.moves {
    for offset in [0, 4, 50] {
      var holds = copy worked.as_set.holds
      holds[move.target().id].at = move.source().at.plus(Point { y: offset })
      found = solve(worked.as_set, worked.way, worked.as_set.figure, holds)
      expect gets_to_end(found, worked.way)
      expect found?.moves.all(it => it.distance() >= 50) == true
    }
  }
}

test "a delicate move that a drag has stretched is still made, but isn't called delicate" {
  worked = set_on(straight_up(slow))
  index = worked.as_set.moves.find_where(move => move.limb == :left_hand and move.to.station > 40)
    else panic("the left hand never moves")
  move = worked.as_set.moves[index]
  var holds = copy worked.as_set.holds
  holds[move.target().id].at = move.source().at.plus(Point { x: -300, y: 420 })
  found = solve(worked.as_set, worked.way, worked.as_set.figure, holds) else panic("no start")
  stretched = found.moves[index]
  expect gets_to_end(found, worked.way) and stretched.target().id == move.target().id
  expect move.style == :delicate and stretched.style == :steady and stretched.distance() == 516
}

fn expect_none_refused(found: Climb, worked: Worked) {
  guide = Guide.of(worked.as_set, worked.way, found.figure, found.holds)
  expect found.moves == moves_from(Headway.at_start(guide, found.start), guide)
}

data Meddling { hold: u8, x: i8, y: i8, is_removed: Bool }

test "whatever is done to the holds, every move that the solver proposes keeps the rules" (
  seed: u16,
  height: Height,
  meddlings: List<Meddling>,
) {
  worked = worked_out(Sketch { marks: doodle(seed) }) else return
  var holds = copy worked.as_set.holds
  for meddling in meddlings {
    if holds.is_empty() { break }
    at = Int(meddling.hold) % holds.size
    holds[at].at = holds[at].at.plus(Point { x: meddling.x, y: meddling.y }.scaled(6, 1))
    if meddling.is_removed { _ = holds.remove(at) }
  }

  climber = Figure { height }
  found = solve(worked.as_set, worked.way, climber, holds) else return
  expect_none_refused(found, worked)
  expect found.stances().all(stance => comfort.is_bearable(climber, stance))
  expect_no_jumps(found)
  for index, move in found.moves {
    tip = motion.pose_during(found, index, 0.5).tips.get(move.limb)
    expect move.style == :swing or (tip != move.source().at and tip != move.target().at)
  }
}

test "every swing that the solver makes up to cross a bare patch keeps the rules" (
  seed: u16,
  height: Height,
  station: u8,
  radius: u8,
) {
  worked = worked_out(Sketch { marks: doodle(seed), height }) else return
  center = worked.way.place(Int(station) % (worked.way.top() + 1))
  found = keeping(worked, hold => not hold.at.is_within(400 + 3 * Int(radius), center)) else return
  expect_none_refused(found, worked)
}

// In a tenth of a step, the torso goes no more than a fifth of the way, give or take its sway.
fn expect_no_jumps(found: Climb) {
  for index, move in found.moves {
    if move.style == :swing { continue }
    limit = move.from.torso.center.distance_to(move.to.torso.center) / 5 + 50
    centers = List.filled_by(11, i => motion.pose_during(found, index, F64(i) / 10.0).torso.center)
    for i in 1..centers.size { expect centers[i].is_within(limit, centers[i - 1]) }
  }
}
