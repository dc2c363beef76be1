// Drawing on, as a visitor does it. Strokes are straight, and speeds are in tenths of a meter a
// second.
import test_tabs { BrowserTab, css, open_blank_tab, open_tab, wait }
import ../rules/point { Point }
import ../visitor { body_place, hold_count, hold_place, hold_places, places_in, point_at, progress }

with test_tabs

const steadily = 45
const in_a_flick = 170

// It goes from (4, 0.2) to (4, 7), with 28 holds and 32 moves, and move 14 is its one swing.
const route_a = "/#v2-04q--33405k0193342bc0193343h004q3345eg019-"

fn pause_after(tab: BrowserTab, moves: Int) { tab.type("Moves made", "{moves}") }
fn end_handle(tab: BrowserTab) -> Point { places_in(tab, ".handle.end", "transform")[0] }
fn rows(tab: BrowserTab) -> List<Text> { tab.texts(css(".entry")) }
fn swings(tab: BrowserTab) -> Int { tab.count(css(".tag.swing")) }

fn begin_stroke(tab: BrowserTab, from: Point, x: Int, y: Int, speed: Int = steadily) {
  point_at(tab, from.x, from.y)
  tab.pointer_down()
  wait(Duration.from_ms(10 * from.distance_to(Point { x, y }) / speed))
  point_at(tab, x, y)
}

fn draw_from(tab: BrowserTab, from: Point, x: Int, y: Int, speed: Int = steadily) {
  begin_stroke(tab, from, x, y, speed: speed)
  tab.pointer_up()
}

fn expect_to_end_at(tab: BrowserTab, x: Int, y: Int) {
  visitor.skip_to_end(tab)
  expect body_place(tab).is_within(50, Point { x, y })
    and tab.texts(css(".thought")) == ["It goes!"]
}

test "there's a handle at the end, and another on a climber who's paused before it" {
  tab = open_tab(route_a)
  expect tab.count(css(".handle")) == 1 and end_handle(tab) == Point { x: 4000, y: 7000 }
  pause_after(tab, 14)
  expect places_in(tab, ".handle:not(.end)", "transform") == [body_place(tab)]
  pause_after(tab, 32)
  expect tab.count(css(".handle")) == 1
  tab.click("Clear the wall")
  expect tab.count(css(".handle")) == 0
}

test "a stroke from the paused climber keeps the climb so far, and is one step of Undo" {
  set_time_limit(120s)
  tab = open_tab(route_a)
  pause_after(tab, 14)
  (holds, moves) = (hold_places(tab), rows(tab))
  begin_stroke(tab, body_place(tab), 6500, 7000)
  sprouted = hold_places(tab)
  tab.pointer_up()
  expect 14 <= progress(tab).0 <= 15 and tab.is_visible("Pause")
  expect hold_places(tab) == sprouted and sprouted[..16] == holds[..16]
  expect sprouted.size > 24 and sprouted[16..].all(at => not holds.has(at))
  expect rows(tab)[..14] == moves[..14] and swings(tab) == 1
  expect tab.has_text(css("li:nth-child(14) .what"), "Right hand to 15")
    and moves[13].contains("187 cm")
  expect_to_end_at(tab, 6500, 7000)

  joined = rows(tab)
  tab.click("Undo")
  expect hold_places(tab) == holds and rows(tab) == moves and tab.is_disabled("Undo")
  tab.click("Redo")
  expect hold_places(tab) == sprouted and rows(tab) == joined
}

test "a flick from the end is a second swing, while the climber is still near the ground" {
  tab = open_tab(route_a)
  (holds, moves) = (hold_places(tab), rows(tab))
  draw_from(tab, end_handle(tab), 5500, 7000, speed: in_a_flick)
  expect hold_places(tab)[..28] == holds and rows(tab)[..32] == moves and swings(tab) == 2
  expect progress(tab).0 >= 32
  expect_to_end_at(tab, 5500, 7000)
}

test "a stroke down from the end is climbed down, mostly on the holds that are there" {
  tab = open_tab(route_a)
  (holds, moves) = (hold_places(tab), rows(tab))
  draw_from(tab, end_handle(tab), 4000, 3000)
  expect hold_places(tab)[..28] == holds and rows(tab)[..32] == moves
  expect hold_count(tab) - 28 < (rows(tab).size - 32) / 2
  expect_to_end_at(tab, 4000, 3000)
}

test "a stroke that's too short changes nothing, and one from elsewhere starts a new route" {
  tab = open_tab(route_a)
  pause_after(tab, 5)
  moves = rows(tab)
  draw_from(tab, end_handle(tab), 4400, 7000)
  expect tab.has_text(css(".toast"), "too short") and tab.is_disabled("Undo")
  expect rows(tab) == moves and progress(tab) == (5, 32)
  draw_from(tab, Point { x: 1000, y: 1000 }, 1000, 4000)
  expect hold_places(tab).all(at => at.x < 2000)
}

test "a stroke that only goes off the top changes nothing, and the page says why" {
  tab = open_tab("/#v2-04q--33405k0193346ek019-")
  moves = rows(tab)
  expect end_handle(tab) == Point { x: 4000, y: 7584 }
  draw_from(tab, end_handle(tab), 4000, 8400)
  expect tab.has_text(css(".toast"), "too near the edge") and tab.is_disabled("Undo")
  expect rows(tab) == moves and progress(tab).0 < 3 and tab.is_visible("Pause")
}

test "an interrupted stroke changes nothing, not even where the climber is" {
  tab = open_tab(route_a)
  wait(1s)
  tab.click("Pause")
  (holds, body) = (hold_places(tab), body_place(tab))
  begin_stroke(tab, end_handle(tab), 6000, 6000)
  expect hold_count(tab) > 28 and body_place(tab) == Point { x: 4000, y: 7000 }
  tab.press("escape")
  tab.pointer_up()
  expect hold_places(tab) == holds and body_place(tab) == body and tab.is_disabled("Undo")
}
