import random
import ../testing/changes { joins, meddled }
import ../testing/links { route_a, sketch_at }
import ../testing/routes { Worked, worked_out }
import ../testing/strokes { doodle, stroke }
import ./daydream
import ./figure { Height }
import ./line
import ./motion
import ./point { Point }
import ./sketch { Sketch }

fn route_a_with_27_at(x: Int, y: Int) -> Worked {
  drawing = sketch_at(route_a).with_tweak(26, :moved(Point { x, y }))
  worked_out(drawing) else panic("there's a start")
}

test "the higher hold is the finish, and the lower number wins a tie" {
  for (y, id, limb) in [
    (7534, 27, Limb.right_hand),
    (7535, 26, :left_hand),
    (7536, 26, :left_hand),
  ] {
    ascent = route_a_with_27_at(4200, y).ascent()
    expect ascent.finish_hold?.id == id and ascent.climb.moves[32].limb == limb and ascent.goes()
  }
}

test "the body stays if the hand can reach, and then leans, and only then leaves the line" {
  line_end = Point { x: 4000, y: 7000 }
  [near, further, far] = [4200, 4450, 4800].map(
    x => route_a_with_27_at(x, 7600).ascent().climb.moves[32].to.torso
  ) else panic("there are three")
  expect near == Torso { center: line_end }
  expect further.center == line_end and 0 < further.lean <= 300
  expect far.center.x > 4200 and far.lean == 300
}

test "there's no match on a hold that both hands can't reach with the feet on theirs" {
  worked = route_a_with_27_at(4400, 8000)
  ascent = worked.ascent()
  expect ascent.finish_hold?.id == 26 and ascent.climb == worked.route and not ascent.goes()
}

test "a hand that's within 5 cm of the finish hold is on it already" {
  for (gap, added) in [(0, 0), (50, 0), (51, 1)] {
    worked = route_a_with_27_at(3900, 7500)
    drawing = worked.drawing.with_tweak(27, :moved(Point { x: 3900 - gap, y: 7500 }))
    close = worked_out(drawing) else panic("there's a start")
    ascent = close.ascent()
    expect close.route.finish().grips.left_hand.id != close.route.finish().grips.right_hand.id
    expect ascent.climb.moves.size == close.route.moves.size + added and ascent.goes()
  }
}

// Tries a grid of places and leans for one where every limb has 5 mm to spare.
fn could_match(route: Climb, hold: Hold) -> Bool {
  (figure, stance) = (route.figure, route.finish())
  tips = stance.tips().replacing(:left_hand, hold.at).replacing(:right_hand, hold.at)
  for lean in -950..=950 by 50 {
    for x in -600..=600 by 30 {
      for y in -600..=600 by 30 {
        torso = Torso { center: stance.torso.center.plus(Point { x, y }), lean }
        if Limb.all.all(
          limb => tips.get(limb).is_within(figure.length(limb) - 5, figure.joint(torso, limb))
        ) {
          return true
        }
      }
    }
  }

  false
}

fn expect_good_finish(worked: Worked) {
  (route, ascent) = (worked.route, worked.ascent())
  for index in 0..route.moves.size {
    expect motion.pose_during(ascent.climb, index, 0.7) == motion.pose_during(route, index, 0.7)
  }

  hold = ascent.finish_hold else return
  expect ascent.goes() or not could_match(route, hold)
  if ascent.climb == route { return }

  poses = List.filled_by(41, i => motion.pose_during(ascent.climb, route.moves.size, F64(i) / 40.0))
  for i in 1..poses.size {
    expect poses[i].torso.point_at(0, 400).is_within(50, poses[i - 1].torso.point_at(0, 400))
  }
}

test "a new route is matched" (seed: u16, height: Height) {
  for marks in [doodle(seed), daydream.line_for(seed)] {
    worked = worked_out(Sketch { marks, height }) else continue
    expect worked.ascent().goes()
    expect_good_finish(worked)
  }
}

fn expect_good_finishes(seed: Int) {
  for join in joins(seed) {
    expect_good_finish(join.before)
    expect_good_finish(join.after)
  }
}

test "so is a changed or joined one, wherever it can be" (seed: u32) {
  set_time_limit(120s)
  expect_good_finishes(seed)
}

test "so is one whose last hold is dragged to the end of the climber's reach" {
  for x in 4300..=4800 by 100 {
    for y in 7600..=8000 by 100 { expect_good_finish(route_a_with_27_at(x, y)) }
  }
}

test "a swing near the end plays as it did, though the match then shifts the body" {
  for seed in [138, 182] { expect_good_finishes(seed) }
}

test "the body doesn't jump as it turns at full stretch" {
  for seed in [297, 307, 1011] { expect_good_finishes(seed) }
}

// Watches the climb frame by frame, and returns the first station that the body doesn't pass in its
// turn. A swing over a flick is let off the stations between its ends.
fn first_missed(worked: Worked) -> Size? {
  (way, route) = (worked.way, worked.route)
  var frames = [(route.start.torso.center, 0, 0)].list()
  for index, move in route.moves {
    (from, to) = (Int(move.from.station), Int(move.to.station))
    is_flicks =
      move.style == :swing and (to + 1).any_below(it => it > from and way.speed(it) >= 120)
    for frame in 1..=20 {
      body = motion.pose_during(route, index, F64(frame) / 20.0).torso.center
      frames.push((body, from, if is_flicks { to } else { from }))
    }
  }

  var now = 0
  for station in 0..=way.top() {
    now += frames[now..].find_where(
      ((body, from, to)) => body.is_within(3 * route.figure.height, way.place(station))
        or from < station < to
    ) else return station
  }

  none
}

// A line with sharp turns, some of them right back on itself, that has lost or moved a few holds.
fn changed_zigzag(seed: Int) -> Worked? {
  var rng = random.new(seed)
  var marks = stroke([(rng.below(8000), 200, 45), (rng.below(8000), rng.between(2000, 5000), 45)])
  for _ in 0..=rng.below(3) {
    (last, earlier) = (marks[marks.size - 1].at, marks[marks.size - 2].at)
    back = earlier.minus(last).with_length(if rng.chance(0.6) { rng.below(2500) } else { 0 })
    aside = Point { x: rng.between(-100, 100), y: rng.between(-100, 100) }.scaled(rng.below(20), 1)
    at = line.onto_wall(last.plus(back).plus(aside))
    marks += stroke([(at.x, at.y, [10, 45, 45, 170][rng.below(4)])])
  }

  as_set = try worked_out(Sketch { marks, height: 120 + rng.below(91) })
  meddled(as_set, edit rng)
}

// Drawing on keeps the line up to the climber, so even one who's stuck mustn't have skipped any.
fn expect_no_skipping(worked: Worked) {
  if worked.route == worked.as_set { return }
  (missed, last) = (first_missed(worked), worked.route.finish())
  expect missed is none or (missed else 0) >= last.station
  if worked.ascent().finish_hold is none { return }
  line_end = worked.way.place(worked.way.top())
  expect missed is none and last.torso.center.is_within(3 * worked.route.figure.height, line_end)
}

test "a changed climb skips none of its line, and has a finish only at the end of it" (seed: u32) {
  set_time_limit(120s)
  if changed_zigzag(seed) is some(worked) { expect_no_skipping(worked) }
}

test "nor does one that's changed after it was drawn on" (seed: u32) {
  set_time_limit(120s)
  for join in joins(seed) { expect_no_skipping(join.before) }
}

test "nor do those that once did" {
  for seed in [12, 34, 100, 140, 156] {
    expect_no_skipping(changed_zigzag(seed) else panic("there's a start"))
  }

  for join in joins(1_227_124_950) { expect_no_skipping(join.before) }
}

test "over nine in ten of those changed zigzags still go" {
  climbs = List.filled_by(100, seed => changed_zigzag(seed)).filter_map(it => it)
  expect climbs.count(it => it.ascent().goes()) > 90
}

test "any one of a route's holds can go, from the lowest to the finish" {
  drawing = sketch_at(route_a)
  for id in 0..28 {
    worked = worked_out(drawing.with_tweak(id, :removed)) else panic("there's a start")
    expect worked.ascent().goes()
    expect_no_skipping(worked)
  }
}
