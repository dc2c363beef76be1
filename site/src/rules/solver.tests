import ../testing/strokes { brisk, doodle, flick, slow, straight_up }
import ./comfort
import ./figure { Height }
import ./line { Mark }
import ./motion
import ./point { Point }
import ./setter

data Route { way: Track, original: Climb }

fn route_for(marks: [Mark], height: Height = 170) -> Route {
  way = Track.of(marks, Figure { height }) else panic("the line is too short")
  Route { way, original: setter.set_route(way, Figure { height }) }
}

fn Route.keeping(self, is_kept: fn(Hold) -> Bool) -> Climb? {
  solve(@original, @way, @original.figure, @original.holds.filter(is_kept))
}

fn Route.with_gap(self, gap: Int) -> Climb? {
  @keeping(hold => not (3000 < hold.at.y < 3000 + gap))
}

fn Route.is_topped_by(self, attempt: Climb?) -> Bool {
  attempt is some(found) and guide.is_at_top(found.finish(), @way)
}

fn swings(attempt: Climb?) -> Int { attempt?.moves.count(move => move.style == :swing) else 0 }

test "with every hold in place, the sequence is the one that was set" (seed: u16, height: Height) {
  if Track.of(doodle(seed), Figure { height }) is none { return }
  route = route_for(doodle(seed), height)
  expect route.keeping(_ => true)?.moves == route.original.moves
}

test "any one hold can go, and the moves that are far from it stay as they were" {
  for speed in [slow, brisk] {
    route = route_for(straight_up(speed))
    for gone in route.original.holds {
      found = route.keeping(hold => hold != gone)
      expect route.is_topped_by(found)
      distant =
        route.original.moves.filter(move => not move.to.torso.center.is_within(1900, gone.at))
      expect distant.all(move => found?.moves.has(move) == true)
    }
  }
}

test "a small gap is climbed, a larger one is swung across, and a huge one stops the climber" {
  route = route_for(straight_up(brisk))
  (small, large, huge) = (route.with_gap(400), route.with_gap(900), route.with_gap(2400))
  expect route.is_topped_by(small) and swings(small) == 0
  expect route.is_topped_by(large) and swings(large) > 0
  expect not route.is_topped_by(huge) and 2000 < (huge?.finish().torso.center.y else 0) < 3000
}

test "a swing whose grip has gone is caught on another" {
  route = route_for(straight_up(flick))
  found = route.keeping(hold => hold != route.original.moves[0].target())
  expect route.is_topped_by(found) and swings(found) == 3
}

test "a swing whose grip has been dragged back to the hand is caught on another" {
  route = route_for(straight_up(flick))
  swing = route.original.moves[0]
  var holds = copy route.original.holds
  holds[swing.target().id].at = swing.source().at
  found = solve(route.original, route.way, route.original.figure, holds)
  expect route.is_topped_by(found) and swings(found) == 3
  expect found?.moves.all(move => move.style != :swing or move.distance() > 1000) == true
}

fn expect_short_swings(gap: Int, height: Height) {
  found = route_for(straight_up(brisk), height).with_gap(gap) else panic("there's a way to start")
  for move in found.moves {
    expect move.from.torso.center.distance_to(move.to.torso.center) <= height * 15 / 2
  }
}

test "a swing that the line didn't ask for carries the body 3/4 of its height at most" (
  gap: u8,
  height: Height,
) {
  expect_short_swings(500 + 6 * Int(gap), height)
}

test "that holds when the swing lands in one of the route's own stances" {
  expect_short_swings(770, 146)
}

test "with no holds near the ground, there's no climb" {
  expect route_for(straight_up(brisk)).keeping(hold => hold.at.y > 2000) is none
}

test "nor is there one when the lowest hold is at chest height" {
  expect route_for(straight_up(brisk)).keeping(hold => hold.at.y > 1100) is none
}

test "a climber who can reach a handhold gets on, though the lowest footholds have gone" {
  route = route_for(straight_up(brisk))
  expect route.is_topped_by(route.keeping(hold => hold.at.y > 700))
}

test "the shortest climber gets on lower down than the tallest did" {
  route = route_for(straight_up(slow), height: 210)
  found = solve(route.original, route.way, Figure { height: 120 }, route.original.holds)
  expect found is some(attempt) and attempt.start.grips != route.original.start.grips
}

test "a short climber has to find another way on a tall climber's holds" {
  route = route_for(straight_up(brisk), height: 200)
  found = solve(route.original, route.way, Figure { height: 140 }, route.original.holds)
  expect found is some(attempt) and attempt.moves != route.original.moves and attempt.moves.size > 0
}

test "a hold that's dragged onto a limb's last one, or nearly, makes no move that goes nowhere" {
  route = route_for(straight_up(brisk))
  for move in route.original.moves {
    for offset in [0, 4, 50] {
      var holds = copy route.original.holds
      holds[move.target().id].at = move.source().at.plus(Point { y: offset })
      found = solve(route.original, route.way, route.original.figure, holds)
      expect route.is_topped_by(found)
      expect found?.moves.all(it => it.distance() >= 50) == true
    }
  }
}

test "a delicate move that a drag has stretched is still made, but isn't called delicate" {
  route = route_for(straight_up(slow))
  index = route.original.moves.find_where(move => move.limb == :left_hand and move.to.station > 40)
    else panic("the left hand never moves")
  move = route.original.moves[index]
  var holds = copy route.original.holds
  holds[move.target().id].at = move.source().at.plus(Point { x: -300, y: 420 })
  found = solve(route.original, route.way, route.original.figure, holds) else panic("no start")
  stretched = found.moves[index]
  expect route.is_topped_by(found) and stretched.target().id == move.target().id
  expect move.style == :delicate and stretched.style == :steady and stretched.distance() == 516
}

data Meddling { hold: u8, x: i8, y: i8, is_removed: Bool }

test "whatever is done to the holds, every move that the solver proposes keeps the rules" (
  seed: u16,
  height: Height,
  meddlings: List<Meddling>,
) {
  if Track.of(doodle(seed), Figure { height: 170 }) is none { return }
  route = route_for(doodle(seed))
  var holds = copy route.original.holds
  for meddling in meddlings {
    if holds.is_empty() { break }
    at = Int(meddling.hold) % holds.size
    holds[at].at = holds[at].at.plus(Point { x: meddling.x, y: meddling.y }.scaled(6, 1))
    if meddling.is_removed { _ = holds.remove(at) }
  }

  climber = Figure { height }
  found = solve(route.original, route.way, climber, holds) else return
  expect found.moves == moves_from(found.start, Guide.of(route.original, route.way, climber, holds))
  expect found.stances().all(stance => comfort.is_bearable(climber, stance))
  expect_no_jumps(found)
  for index, move in found.moves {
    tip = motion.pose_during(found, index, 0.5).tips.get(move.limb)
    expect move.style == :swing or (tip != move.source().at and tip != move.target().at)
  }
}

test "so does every swing that it makes up to cross a bare patch" (
  seed: u16,
  height: Height,
  station: u8,
  radius: u8,
) {
  if Track.of(doodle(seed), Figure { height }) is none { return }
  route = route_for(doodle(seed), height)
  center = route.way.place(Int(station) % (route.way.top() + 1))
  found = route.keeping(hold => not hold.at.is_within(400 + 3 * Int(radius), center)) else return
  expect found.moves
    == moves_from(found.start, Guide.of(route.original, route.way, found.figure, found.holds))
}

// In a tenth of a step, the torso goes no more than a fifth of the way, give or take its sway.
fn expect_no_jumps(found: Climb) {
  for index, move in found.moves {
    if move.style == :swing { continue }
    limit = move.from.torso.center.distance_to(move.to.torso.center) / 5 + 50
    centers = List.filled_by(11, i => motion.pose_during(found, index, F64(i) / 10.0).torso.center)
    for i in 1..centers.size { expect centers[i].is_within(limit, centers[i - 1]) }
  }
}
