import random
import ../testing/changes { Join, awkward_join, joins }
import ../testing/routes { set_on }
import ../testing/setting { expect_close_where_slow, holds_after }
import ../testing/strokes { extended, stroke }
import ./climb { Stance }
import ./comfort
import ./figure { Limbs, Torso }
import ./motion
import ./point { Point }

fn places(stance: Stance) -> (Torso, Limbs<Point>) { (stance.torso, stance.tips()) }

fn expect_good_join(join: Join) {
  (was, now, way) = (join.before.route, join.after.route, join.after.way)
  kept = was.stances()[..=join.done]
  expect now.figure == was.figure and now.stances()[..=join.done].map(places) == kept.map(places)
  expect now.moves[..join.done].map(move => (move.limb, move.style))
    == was.moves[..join.done].map(move => (move.limb, move.style))

  for index in 0..join.done {
    expect motion.pose_during(now, index, 0.7) == motion.pose_during(was, index, 0.7)
  }

  staying = was.holds.filter(hold => kept.any(stance => stance.has_hold(hold)))
  expect now.holds[..staying.size].map(hold => hold.at) == staying.map(hold => hold.at)
  expect now.holds[staying.size..].all(hold => wall.has(hold.at))

  marks = join.after.drawing.marks
  expect line.length_of(marks) <= line.longest_line
  expect now.last_stance().torso.center == track.inset(marks, now.figure).last()?.at
  expect now.stances().all(stance => comfort.is_bearable(now.figure, stance))
  expect holds_after(now, now.holds[..staying.size], now.moves[join.done..]) == now.holds
  expect_close_where_slow(now, way, from: join.done, made: staying.size)

  // Each kept stance's station is still at its part of the line, give or take the edges.
  for i, stance in kept {
    place = way.place(now.stances()[i].station)
    expect stance.station >= kept[join.done].station
      or place.is_within(700, join.before.way.place(stance.station))
  }
}

test "drawing on keeps the climb so far, and sets the stroke to its end by every rule" (seed: u32) {
  set_time_limit(120s)
  for join in joins(seed) { expect_good_join(join) }
}

test "drawing on from an awkward stance keeps the climb so far, and every rule" (seed: u32) {
  if awkward_join(seed) is some(join) { expect_good_join(join) }
}

test "drawing on from nearer the top than a line is ever climbed keeps the climb, and every rule" {
  for seed in [28_506, 29_308, 38_018] {
    expect_good_join(awkward_join(seed) else panic("there's a start"))
  }
}

test "a level or rising flick from a handle is a swing, whether or not the stroke goes on" (
  seed: u32,
  is_last: Bool,
) {
  var rng = random.new(seed)
  Join { before, done, .. } = awkward_join(seed) else return
  (climber, from) = (before.route.figure, before.route.stances()[done].torso.center)
  length = (if is_last { climber.share(450) } else { 300 + climber.share(700) }) + rng.below(1200)
  flick =
    extended([Mark { at: from, speed: 0 }], rng.between(0, 180), length, rng.between(120, 250))
  if track.inset(flick, climber) != line.trace(flick) { return }

  marks = if is_last { flick } else { extended(flick, rng.between(0, 180), 1500, 45) }
  after = before.drawn_on(done, marks[1..])
  expect after.route.moves[done..].any(move => move.style == :swing)
}

fn line_kept_at_end(corners: [(Int, Int, Int)]) -> List<Mark> {
  before = set_on(stroke(corners))
  before.stump(before.route.moves.size).line
}

test "the line is kept as far as the body went, in the order that it's climbed" {
  expect line_kept_at_end([(4000, 200, 45), (4000, 8300, 45)])
    == stroke([(4000, 200, 45), (4000, 7550, 45), (4000, 7584, 45)])
  expect line_kept_at_end([(4000, 7000, 0), (4000, 5000, 10), (4000, 2000, 60)])
    == stroke([(4000, 2000, 60), (4000, 5000, 60), (4000, 6980, 10), (4000, 7000, 10)])
}

test "a damped swing that's kept still settles without swinging past its landing" {
  before = set_on(stroke([(4000, 200, 45), (4000, 5000, 45), (5200, 5000, 170)]))
  done = before.route.moves.size
  after = before.drawn_on(done, stroke([(5200, 7000, 45)]))
  expect before.route.moves[done - 1].style == :swing
  expect_good_join(Join { before, done, after })
}

test "none of the line is kept from a handle on the way up from the ground" {
  high = set_on(stroke([(4000, 5000, 10), (4000, 7000, 10)]))
  expect high.stump(6).line.all(mark => mark.at == high.route.moves[5].to.torso.center)
}

test "the kept line and the stroke share the chalk" {
  long = set_on(stroke([
    (1000, 2000, 60), (7000, 2000, 60), (1000, 2000, 60), (7000, 2000, 60), (1000, 2000, 60),
    (1000, 4000, 60),
  ]))
  drawing = long.stump(long.route.moves.size).drawn_on(stroke([(7000, 4000, 60)]))
  expect line.length_of(drawing.marks) == 30_000
  expect drawing.marks.last()?.at.is_within(5, Point { x: 5000, y: 4000 }) == true
}

fn refusal_at_end(corners: [(Int, Int, Int)], x: Int, y: Int) -> Refusal? {
  before = set_on(stroke(corners))
  drawn = before.route.last_stance().torso.center.distance_to(Point { x, y })
  before.stump(before.route.moves.size).refusal(stroke([(x, y, 45)]), drawn)
}

test "a stroke from a handle needs 60 cm, of which 20 cm are clear of the edges" {
  low = stroke_up_to(4000)
  expect refusal_at_end(low, 4000, 4599) == :too_short and refusal_at_end(low, 4000, 4600) is none

  // The body goes no higher than 7.584 m.
  expect refusal_at_end(stroke_up_to(7385), 4000, 8400) == :no_room
  expect refusal_at_end(stroke_up_to(7384), 4000, 8400) is none
}

fn stroke_up_to(y: Int) -> List<(Int, Int, Int)> { [(4000, 200, 45), (4000, y, 45)] }

test "a stroke from a handle needs 60 cm of chalk" {
  laps = List.filled_by(5, i => (1000 + 6000 * (i % 2), 2000, 60))
  expect refusal_at_end(laps + [(1000, 7450, 60)], 3000, 7000) == :no_chalk
  expect refusal_at_end(laps + [(1000, 7350, 60)], 3000, 7000) is none
}
