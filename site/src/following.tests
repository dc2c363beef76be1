// Following the line: first the check itself, then the climbs that the search finds, and last what
// a visitor sees.
import random
import test_tabs { BrowserTab, css, open_tab }
import ./rules/course { is_followed }
import ./rules/guide { Guide }
import ./rules/headway { Headway }
import ./rules/line
import ./rules/motion
import ./rules/point { Point }
import ./rules/sketch { Sketch }
import ./rules/solver
import ./rules/wall
import ./testing/changes { joins, meddled }
import ./testing/links { removals, route_a, sketch_at }
import ./testing/routes { Worked, set_on, worked_out }
import ./testing/strokes { brisk, flick, steady, stroke }
import ./testing/visitor {
  body_place, draw, matches, progress, remove_hold, skip_to_end, thoughts, to,
}

fn is_followed_by(other: Worked, line: Worked) -> Bool {
  is_followed(other.route, line.way, line.as_set.moves)
}

fn upright(x: Int, top: Int) -> Worked { set_on(stroke([(x, 200, brisk), (x, top, brisk)])) }

test "a body of 170 cm may be half a meter to the side of its line, but not over 51 cm" {
  expect is_followed_by(upright(4500, 4000), upright(4000, 4000))
  expect not is_followed_by(upright(4511, 4000), upright(4000, 4000))
}

test "a body of 170 cm has to stop within 51 cm of the line's end, on either side of it" {
  for (top, expected) in [(3489, false), (3490, true), (4510, true), (4511, false)] {
    expect is_followed_by(upright(4000, top), upright(4000, 4000)) == expected
  }
}

test "going everywhere that the line does isn't enough, if it's in another order" {
  [left_first, right_first] = [-2000, 2000].map(
    x => set_on(stroke([0, x, -x, 0].map(it => (4000 + it, 3000, brisk))))
  ) else panic("there are two")
  expect is_followed_by(left_first, left_first) and not is_followed_by(right_first, left_first)
}

test "a swing may cut a corner only if the line was flicked there" {
  [flicked, unflicked] = [flick, brisk].map(speed => set_on(stroke([
    (3000, 200, brisk),
    (3000, 3000, brisk),
    (3300, 3900, speed),
    (4000, 3100, speed),
    (5000, 3100, brisk),
  ]))) else panic("there are two")
  expect flicked.route.moves.count(move => move.style == :swing) == 1
  expect is_followed_by(flicked, flicked) and not is_followed_by(flicked, unflicked)
  expect not is_followed(flicked.route, unflicked.way, flicked.as_set.moves)
  expect not is_followed(flicked.route, flicked.way, unflicked.as_set.moves)
}

// Watches the climb frame by frame, and returns the first station that the body doesn't pass in its
// turn. A swing over a flick is let off the stations between its ends.
fn first_missed(worked: Worked) -> Size? {
  (way, route) = (worked.way, worked.route)
  var frames = [(route.start.torso.center, 0, 0)].list()
  for index, move in route.moves {
    (from, to) = (Int(move.from.station), Int(move.to.station))
    is_flicks =
      move.style == :swing and (to + 1).any_below(it => it > from and way.speed(it) >= 120)
    for frame in 1..=20 {
      body = motion.pose_during(route, index, F64(frame) / 20.0).torso.center
      frames.push((body, from, if is_flicks { to } else { from }))
    }
  }

  var now = 0
  for station in 0..=way.top() {
    now += frames[now..].find_where(
      ((body, from, to)) => body.is_within(3 * route.figure.height, way.place(station))
        or from < station < to
    ) else return station
  }

  none
}

// A line with sharp turns, some of them right back on itself, that has lost or moved a few holds.
fn changed_zigzag(seed: Int) -> Worked? {
  var rng = random.new(seed)
  var marks = stroke([(rng.below(8000), 200, 45), (rng.below(8000), rng.between(2000, 5000), 45)])
  for _ in 0..=rng.below(3) {
    (last, earlier) = (marks[marks.size - 1].at, marks[marks.size - 2].at)
    back = earlier.minus(last).with_length(if rng.chance(0.6) { rng.below(2500) } else { 0 })
    aside = Point { x: rng.between(-100, 100), y: rng.between(-100, 100) }.scaled(rng.below(20), 1)
    at = wall.nearest(last.plus(back).plus(aside))
    marks += stroke([(at.x, at.y, [10, 45, 45, 170][rng.below(4)])])
  }

  as_set = try worked_out(Sketch { marks, height: 120 + rng.below(91) })
  meddled(as_set, edit rng)
}

// Drawing on keeps the line up to the climber, so even one who's stuck mustn't have skipped any.
fn expect_no_skipping(worked: Worked) {
  if worked.route == worked.as_set { return }
  (missed, last) = (first_missed(worked), worked.route.last_stance())
  expect missed is none or (missed else 0) >= last.station
  if worked.ascent().finish_hold is none { return }
  line_end = worked.way.place(worked.way.top())
  expect missed is none and last.torso.center.is_within(3 * worked.route.figure.height, line_end)
}

test "a changed climb skips none of its line, and has a finish only at the end of it" (seed: u32) {
  set_time_limit(120s)
  if changed_zigzag(seed) is some(worked) { expect_no_skipping(worked) }
}

test "a climb that's changed after it was drawn on skips none of its line" (seed: u32) {
  set_time_limit(120s)
  for join in joins(seed) { expect_no_skipping(join.before) }
}

test "the changed climbs that once skipped some of their lines skip none" {
  for seed in [12, 34, 100, 140, 156] {
    expect_no_skipping(changed_zigzag(seed) else panic("there's a start"))
  }

  for join in joins(1_227_124_950) { expect_no_skipping(join.before) }
}

test "over nine in ten changed zigzags still go" {
  climbs = List.filled_by(100, seed => changed_zigzag(seed)).filter_map(it => it)
  expect climbs.count(it => it.ascent().goes()) > 90
}

test "any one of a route's holds can go, from the lowest to the finish" {
  drawing = sketch_at(route_a)
  for id in 0..28 {
    worked = worked_out(drawing.with_tweak(id, :removed)) else panic("there's a start")
    expect worked.ascent().goes()
    expect_no_skipping(worked)
  }
}

fn expect_solver_to_follow(joined: Worked) {
  route = joined.as_set
  expect solver.solve(route, joined.way, route.figure, route.holds)?.moves == route.moves
}

// Kept moves can miss some of the joined line, if they were made on holds that were set for another
// height, or began too far from the ground. A changed climb has to do better.
fn keeps_to_its_line(joined: Worked) -> Bool {
  guide = Guide.of(joined.as_set, joined.way, joined.as_set.figure, joined.as_set.holds)
  if not headway.is_by_foot(guide, joined.as_set.start) { return false }
  var so_far = Headway.at_start(guide, joined.as_set.start)
  for move in guide.moves { so_far = so_far.after(move, guide) else return false }
  true
}

test "with every hold in place, a route that was drawn on is solved as it was set" (seed: u32) {
  set_time_limit(120s)
  for join in joins(seed) {
    if keeps_to_its_line(join.after) { expect_solver_to_follow(join.after) }
  }
}

test "over nine joins in ten keep to their lines, whatever was changed before them" {
  joined = List.filled_by(60, seed => joins(seed)).flat_map(it => it)
  expect joined.count(join => keeps_to_its_line(join.after)) > joined.size * 9 / 10
}

test "a kept step isn't marked delicate because the stroke that starts there is slow" {
  before = set_on(stroke([(4000, 200, 30), (4000, 4000, 30)]))
  done = before.route.moves.size
  after = before.drawn_on(done, stroke([(6000, 4000, 10)]))
  last = after.route.moves[done - 1]
  expect last.style == :steady and last.is_close(after.route.figure)
  expect_solver_to_follow(after)
}

// It goes from (4, 0.2) up to (4, 3), and back down to (4, 1).
const route_u = "/#v2-04q--33405k0193342bc0193340rs019-"

fn expect_to_turn_at_or_stick(tab: BrowserTab, turn: Int, end: Point) {
  skip_to_end(tab)
  if thoughts(tab) == ["I'm stuck here!"] {
    expect matches(tab).is_empty() and tab.count(css(".finish")) == 0
    return
  }

  expect thoughts(tab) == ["It goes!"] and body_place(tab).is_within(510, end)
  for _ in 0..progress(tab).1 {
    if body_place(tab).y < turn { tab.press(",") } else { break }
  }

  expect body_place(tab).y >= turn
}

test "without a hold, a line that goes up and back is climbed to its turn, or doesn't go"
    with test_tabs {
  set_time_limit(120s)
  tab = open_tab(route_u)
  for number in [8, 9, 11, 10] {
    remove_hold(tab, number)
    expect_to_turn_at_or_stick(tab, 2490, Point { x: 4000, y: 1000 })
    expect number != 10 or matches(tab).size == 1
    tab.click("Reset")
  }
}

test "without a hold, a line that was drawn on back down is climbed to its turn, or doesn't go"
    with test_tabs {
  set_time_limit(120s)
  tab = open_tab(route_a)
  skip_to_end(tab)
  draw(tab, body_place(tab), [to(4000, 3000, steady)])
  remove_hold(tab, 22)
  expect_to_turn_at_or_stick(tab, 6490, Point { x: 4000, y: 3000 })
}

test "a climber who gets on too far above the foot of the line is stuck there" with test_tabs {
  tab = open_tab("/#v2-05a-04q-33405k019334334019-" + removals(1, 5))
  expect progress(tab) == (0, 0) and thoughts(tab) == ["I'm stuck here!"]
}
