// The finish, as a visitor sees it.
import test_tabs { BrowserTab, becomes_true, css, open_tab, wait }
import ../rules/daydream
import ../rules/point { Point }
import ../rules/sketch { Sketch }
import ../testing/links { address_of, removals, route_a, route_with_gap }
import ../testing/strokes { doodle, flick, steady, straight_up, stroke, tangle }
import ../testing/visitor {
  body_place, draw, end_handle, hold_count, hold_place, matches, places_in, progress, remove_hold,
  rows, skip_to_end, thoughts, tips, to,
}

with test_tabs

// Hold 27 is at (4.8, 7.6), so the body has to leave the line to match it.
const far_finish = "{route_a}00q3pc5v4"

fn expect_label_on(tab: BrowserTab, number: Int) {
  expect tab.texts(css(".finish")) == ["finish"]
    and places_in(tab, ".finish .tape", "d")[0] == hold_place(tab, number)
}

fn expect_to_finish_on(tab: BrowserTab, number: Int) {
  tab.type("Moves made", "0")
  expect_label_on(tab, number)
  tab.type("Moves made", "{progress(tab).1 - 1}")
  expect thoughts(tab).is_empty()
  skip_to_end(tab)
  expect thoughts(tab) == ["It goes!"]
    and tips(tab)[..2] == [hold_place(tab, number), hold_place(tab, number)]
}

test "the other hand joins the higher one, in a move that's counted and played like any other" {
  tab = open_tab(route_a)
  expect tab.texts(css("dd")) == ["28", "12", "33", "1"] and hold_count(tab) == 28
  expect rows(tab)[31..] == ["32 Left hand to 28 36 cm", "33 Right hand to 28 match 67 cm"]
  expect_to_finish_on(tab, 28)
  expect tips(tab)[2..] == [hold_place(tab, 22), hold_place(tab, 23)]

  tab.click("Previous move")
  expect progress(tab) == (32, 33) and tips(tab)[1] == hold_place(tab, 27)
  tab.click("Next move")
  wait(300ms)
  expect tips(tab)[1] != hold_place(tab, 27) and thoughts(tab).is_empty()
  wait(300ms)
  expect thoughts(tab) == ["It goes!"]
}

test "when the finish hold is removed, its match is struck out and another is new" {
  tab = open_tab(route_a)
  as_set = rows(tab)
  remove_hold(tab, 28)
  expect progress(tab).1 == 32
    and rows(tab)[31..] == [
      "– Left hand to 28 36 cm",
      "– Right hand to 28 match 67 cm",
      "32 Left hand to 27 new match 73 cm",
    ]
  expect tab.count(css("del")) == 2 and tab.count(css("li.added:last-child")) == 1
  expect tab.count(css(".arrows .dropped")) == 2 and tab.count(css(".arrows .changed")) == 1
  expect_to_finish_on(tab, 27)
  tab.click("Reset")
  expect rows(tab) == as_set
  expect_to_finish_on(tab, 28)
}

test "a hold that's dragged above the finish, or level with a higher number, takes its place" {
  above = open_tab("{route_a}00q38o5v4")
  expect matches(above) == ["33 Left hand to 27 new match 56 cm"]
  expect_to_finish_on(above, 27)
  level = open_tab("{route_a}00q38o5tb")
  expect hold_place(level, 27).y == hold_place(level, 28).y
  expect_to_finish_on(level, 27)
}

test "a change lower down leaves the match alone, and one to its own holds alters it" {
  tab = open_tab(route_a)
  remove_hold(tab, 9)
  expect tab.texts(css("li:not(.added, .altered):last-child :is(.what, .tag)"))
    == ["Right hand to 28", "match"]
  expect tab.texts(css(".changes p")) == ["Moves: 2 new, 2 altered, 3 dropped"]
  visitor.begin_drag(tab, 28, 100, 0)
  expect tab.count(css("li.altered .tag.match")) == 1
}

test "a match on a slow line isn't delicate" {
  tab = open_tab("/#v2-04q--33405k00a33433400a-")
  expect hold_count(tab) == 27 and progress(tab).1 == 35
  expect rows(tab)[33].starts_with("34 Right hand to 27 delicate")
  expect rows(tab)[34] == "35 Left hand to 27 match 60 cm"
}

test "a climber who's stuck has no match, and no finish hold" {
  tab = open_tab(route_with_gap)
  expect progress(tab).1 == 17 and matches(tab).is_empty() and tab.count(css("del .tag.match")) == 1
  skip_to_end(tab)
  expect thoughts(tab) == ["I'm stuck here!"] and tab.count(css(".finish")) == 0
}

test "a climber who can't get on has no match, and no finish hold" {
  tab = open_tab(route_a + removals(1, 8))
  expect thoughts(tab) == ["Nothing to start on!"]
  expect matches(tab).is_empty() and tab.count(css(".finish")) == 0
}

test "there's no match if both hands can't reach the finish hold, and the page says so" {
  tab = open_tab("{route_a}00q3e8668")
  expect progress(tab).1 == 32 and matches(tab).is_empty()
  expect_label_on(tab, 27)
  skip_to_end(tab)
  expect thoughts(tab) == ["I can't match it!"]
    and tab.has_text(css(".hint"), "Drag it or a foothold")
  expect tab.has_text(css(".changes"), "No way to match the finish hold was found.")
}

test "drawing on from the end leaves the old finish out" {
  set_time_limit(120s)
  tab = open_tab(route_a)
  before = rows(tab)
  tab.set_frame_rate(10)
  expect becomes_true(30s, () => thoughts(tab) == ["It goes!"])
  draw(tab, end_handle(tab), [to(6000, 7000, steady)])
  joined = rows(tab)
  expect joined[..32] == before[..32]
    and joined.size > 34
    and matches(tab) == joined[joined.size - 1..]

  expect places_in(tab, ".finish .tape", "d")[0].x > 5000

  wait(300ms)
  friend = open_tab(tab.address(), browser: "friend")
  expect rows(friend) == joined
  tab.click("Undo")
  expect rows(tab) == before and tab.is_disabled("Undo")
  expect_to_finish_on(tab, 28)
}

test "drawing on from a body that the match has shifted, or is shifting, leaves the match out" {
  set_time_limit(120s)
  for (time, handle) in [(300ms, ".handle:not(.end)"), (600ms, ".handle.end")] {
    tab = open_tab(far_finish)
    moves = tab.texts(css("button .what"))
    tab.type("Moves made", "32")
    resting = body_place(tab)
    expect tab.count(css(".handle")) == 2
    tab.click("Next move")
    wait(time)
    if tab.is_visible("Pause") { tab.click("Pause") }
    expect body_place(tab).x > resting.x + 100
      and places_in(tab, handle, "transform") == [body_place(tab)]
    draw(tab, body_place(tab), [to(6000, 7000, steady)])
    expect tab.texts(css("button .what"))[..32] == moves[..32] and matches(tab).size == 1
    tab.type("Moves made", "32")
    expect body_place(tab) == resting
    tab.close()
  }
}

test "another climber on kept holds matches too, and stays before the match or after it" {
  tab = open_tab(route_a)
  skip_to_end(tab)
  tab.click("Keep these holds, and try other heights")
  expect progress(tab) == (33, 33)
  tab.type("Height", "160")
  expect thoughts(tab) == ["It goes!"] and matches(tab).size == 1
  expect_to_finish_on(tab, 28)

  tab.click("Previous move")
  tab.click("Undo")
  expect progress(tab) == (32, 33)
}

// Lines that end in the open, in a crowd of holds, after a swing, and in each top corner.
fn open_each_ending(check: fn(BrowserTab)) {
  tab = open_tab(route_a)
  tab.set_reduced_motion(true)
  corners = [0, 8000].map(x => stroke([(4000, 200, 45), (x, 8400, 45)]))
  for marks in corners + [straight_up(flick), daydream.line_for(2), doodle(5), tangle(2)] {
    tab.visit(address_of(Sketch { marks }))
    skip_to_end(tab)
    check(tab)
  }
}

test "the finish label is clear of the holds, the other words, the handle and the climber's cheer" {
  set_time_limit(120s)
  open_each_ending(tab => {
    word = tab.bounding_box(css(".finish rect"))
    others = css(".hold .upper, .label rect, .handle, .helmet, .thought :is(rect, circle)")
    expect not tab.bounding_boxes(others).any(other => other.overlaps(word))
  })
}

test "a hold can be dragged to where the finish label is, and from there, and the label makes way" {
  tab = open_tab(route_a)
  word = places_in(tab, ".finish .word", "transform")[0]
  expect word == hold_place(tab, 28).plus(Point { y: 310 })
  shift = word.minus(hold_place(tab, 9))
  visitor.begin_drag(tab, 9, shift.x, shift.y)
  tab.pointer_up()
  expect not tab.bounding_box(css(".finish rect")).overlaps(tab.bounding_box(css("#hold-9 .upper")))

  visitor.begin_drag(tab, 28, 100, 0)
  expect hold_place(tab, 28).x > 3720
  expect_label_on(tab, 28)
}

test "both hands show on the finish hold, side by side, and nothing is drawn over them" {
  set_time_limit(120s)
  open_each_ending(tab => {
    [left, right] = tab.bounding_boxes(css(".body ~ .hand")) else panic("there are two hands")
    expect left.x + 0.8 * left.width < right.x and tab.count(css(".hand")) == 2
    expect tab.count(css(".climber ~ * .thought")) == 0
    expect not tab.bounding_boxes(css(".label rect, .handle"))
      .any(it => it.overlaps(left) or it.overlaps(right))
    hold = places_in(tab, ".finish .tape", "d")[0]
    expect places_in(tab, ".hand:last-child", "transform")[0].is_within(51, hold)
      and places_in(tab, ".body + .hand", "transform")[0].is_within(51, hold)
  })
}

test "no move is added for a hand that's on the finish hold already" {
  // Hold 27 has been dragged onto hold 28.
  tab = open_tab("{route_a}00q2t65tb")
  expect hold_place(tab, 27) == hold_place(tab, 28) and matches(tab).is_empty()
  skip_to_end(tab)
  expect thoughts(tab) == ["It goes!"] and tab.count(css(".body ~ .hand")) == 2
}
