import ../testing/changes { joins }
import ../testing/links { route_a, sketch_at }
import ../testing/routes { Worked, worked_out }
import ../testing/strokes { doodle }
import ./daydream
import ./figure { Height }
import ./motion
import ./point { Point }
import ./sketch { Sketch }

fn route_a_with_27_at(x: Int, y: Int) -> Worked {
  drawing = sketch_at(route_a).with_tweak(26, :moved(Point { x, y }))
  worked_out(drawing) else panic("there's a start")
}

test "the higher hold is the finish, and the lower number wins a tie" {
  for (y, id, limb) in [
    (7534, 27, Limb.right_hand),
    (7535, 26, :left_hand),
    (7536, 26, :left_hand),
  ] {
    ascent = route_a_with_27_at(4200, y).ascent()
    expect ascent.finish_hold?.id == id and ascent.climb.moves[32].limb == limb and ascent.goes()
  }
}

test "the body stays if the hand can reach, and then leans, and only then leaves the line" {
  line_end = Point { x: 4000, y: 7000 }
  [near, further, far] = [4200, 4450, 4800].map(
    x => route_a_with_27_at(x, 7600).ascent().climb.moves[32].to.torso
  ) else panic("there are three")
  expect near == Torso { center: line_end }
  expect further.center == line_end and 0 < further.lean <= 300
  expect far.center.x > 4200 and far.lean == 300
}

test "there's no match on a hold that both hands can't reach with the feet on theirs" {
  worked = route_a_with_27_at(4400, 8000)
  ascent = worked.ascent()
  expect ascent.finish_hold?.id == 26 and ascent.climb == worked.route and not ascent.goes()
}

test "a hand that's within 5 cm of the finish hold is on it already" {
  for (gap, added) in [(0, 0), (50, 0), (51, 1)] {
    worked = route_a_with_27_at(3900, 7500)
    drawing = worked.drawing.with_tweak(27, :moved(Point { x: 3900 - gap, y: 7500 }))
    close = worked_out(drawing) else panic("there's a start")
    ascent = close.ascent()
    expect close.route.last_stance().grips.left_hand.id
      != close.route.last_stance().grips.right_hand.id
    expect ascent.climb.moves.size == close.route.moves.size + added and ascent.goes()
  }
}

// Tries a grid of places and leans for one where every limb has 5 mm to spare.
fn could_match(route: Climb, hold: Hold) -> Bool {
  (figure, stance) = (route.figure, route.last_stance())
  tips = stance.tips().replacing(:left_hand, hold.at).replacing(:right_hand, hold.at)
  for lean in -950..=950 by 50 {
    for x in -600..=600 by 30 {
      for y in -600..=600 by 30 {
        torso = Torso { center: stance.torso.center.plus(Point { x, y }), lean }
        if Limb.all.all(
          limb => tips.get(limb).is_within(figure.length(limb) - 5, figure.joint(torso, limb))
        ) {
          return true
        }
      }
    }
  }

  false
}

fn expect_good_finish(worked: Worked) {
  (route, ascent) = (worked.route, worked.ascent())
  for index in 0..route.moves.size {
    expect motion.pose_during(ascent.climb, index, 0.7) == motion.pose_during(route, index, 0.7)
  }

  hold = ascent.finish_hold else return
  expect ascent.goes() or not could_match(route, hold)
  if ascent.climb == route { return }

  poses = List.filled_by(41, i => motion.pose_during(ascent.climb, route.moves.size, F64(i) / 40.0))
  for i in 1..poses.size {
    expect poses[i].torso.point_at(0, 400).is_within(50, poses[i - 1].torso.point_at(0, 400))
  }
}

test "a new route is matched" (seed: u16, height: Height) {
  for marks in [doodle(seed), daydream.line_for(seed)] {
    worked = worked_out(Sketch { marks, height }) else continue
    expect worked.ascent().goes()
    expect_good_finish(worked)
  }
}

fn expect_good_finishes(seed: Int) {
  for join in joins(seed) {
    expect_good_finish(join.before)
    expect_good_finish(join.after)
  }
}

test "a changed or joined route is matched wherever it can be" (seed: u32) {
  set_time_limit(120s)
  expect_good_finishes(seed)
}

test "a last hold that's dragged to the end of the climber's reach is matched if it can be" {
  for x in 4300..=4800 by 100 {
    for y in 7600..=8000 by 100 { expect_good_finish(route_a_with_27_at(x, y)) }
  }
}

test "a swing near the end plays as it did, though the match then shifts the body" {
  for seed in [138, 182] { expect_good_finishes(seed) }
}

test "the body doesn't jump as it turns at full stretch in a match" {
  for seed in [297, 307, 1011] { expect_good_finishes(seed) }
}
