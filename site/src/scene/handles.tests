// Drawing on, as a visitor does it.
import test_tabs { BrowserTab, css, open_blank_tab, open_tab, wait }
import ../rules/point { Point }
import ../rules/sketch { Sketch }
import ../testing/links { address_of, altered_a, marks_of_a, removals, route_a, route_with_gap }
import ../testing/strokes { at, light_flick, steady, stroke }
import ../testing/visitor {
  begin_stroke, body_place, draw, end_handle, hold_count, hold_place, hold_places, pause_after,
  places_in, progress, rows, thoughts, to,
}

with test_tabs

fn swings(tab: BrowserTab) -> Int { tab.count(css(".tag.swing")) }

fn expect_to_end_at(tab: BrowserTab, x: Int, y: Int) {
  visitor.skip_to_end(tab)
  expect body_place(tab).is_within(50, Point { x, y }) and thoughts(tab) == ["It goes!"]
}

test "there's a handle at the end, and another on a climber who's paused before it" {
  tab = open_tab(route_a)
  expect tab.count(css(".handle")) == 1 and end_handle(tab) == Point { x: 4000, y: 7000 }
  pause_after(tab, 14)
  expect places_in(tab, ".handle:not(.end)", "transform") == [body_place(tab)]
  for done in [32, 33] {
    pause_after(tab, done)
    expect tab.count(css(".handle")) == 1
  }

  tab.click("Clear the wall")
  expect tab.count(css(".handle")) == 0
}

test "a stroke from the paused climber keeps the climb so far, and is one step of Undo" {
  set_time_limit(120s)
  tab = open_tab(route_a)
  pause_after(tab, 14)
  (holds, moves) = (hold_places(tab), rows(tab))
  begin_stroke(tab, body_place(tab), [to(6500, 7000, steady)])
  sprouted = hold_places(tab)
  tab.pointer_up()
  expect 14 <= progress(tab).0 <= 15 and tab.is_visible("Pause")
  expect hold_places(tab) == sprouted and sprouted[..16] == holds[..16]
  expect sprouted.size > 24 and sprouted[16..].all(at => not holds.has(at))
  expect rows(tab)[..14] == moves[..14] and swings(tab) == 1
  expect tab.has_text(css("li:nth-child(14) .what"), "Right hand to 15")
    and moves[13].contains("187 cm")
  expect_to_end_at(tab, 6500, 7000)

  joined = rows(tab)
  tab.click("Undo")
  expect hold_places(tab) == holds and rows(tab) == moves and tab.is_disabled("Undo")
  tab.click("Redo")
  expect hold_places(tab) == sprouted and rows(tab) == joined
}

test "a flick from the end is a second swing, while the climber is still near the ground" {
  tab = open_tab(route_a)
  (holds, moves) = (hold_places(tab), rows(tab))
  draw(tab, end_handle(tab), [to(5500, 7000, light_flick)])
  expect hold_places(tab)[..28] == holds and rows(tab)[..32] == moves[..32] and swings(tab) == 2
  expect progress(tab).0 >= 32
  expect_to_end_at(tab, 5500, 7000)
}

test "a stroke down from the end is climbed down, mostly on the holds that are there" {
  tab = open_tab(route_a)
  (holds, moves) = (hold_places(tab), rows(tab))
  draw(tab, end_handle(tab), [to(4000, 3000, steady)])
  expect hold_places(tab)[..28] == holds and rows(tab)[..32] == moves[..32]
  expect hold_count(tab) - 28 < (rows(tab).size - 33) / 2
  expect_to_end_at(tab, 4000, 3000)
}

test "a stroke that's too short changes nothing, and one from elsewhere starts a new route" {
  tab = open_tab(route_a)
  pause_after(tab, 5)
  moves = rows(tab)
  draw(tab, end_handle(tab), [to(4400, 7000, steady)])
  expect tab.has_text(css(".toast"), "too short") and tab.is_disabled("Undo")
  expect rows(tab) == moves and progress(tab) == (5, 33)
  draw(tab, at(1000, 1000), [to(1000, 4000, steady)])
  expect hold_places(tab).all(at => at.x < 2000)
}

test "a stroke that only goes off the top changes nothing, and the page says why" {
  tab = open_tab("/#v2-04q--33405k0193346ek019-")
  moves = rows(tab)
  expect end_handle(tab) == Point { x: 4000, y: 7584 }
  draw(tab, end_handle(tab), [to(4000, 8400, steady)])
  expect tab.has_text(css(".toast"), "too near the edge") and tab.is_disabled("Undo")
  expect rows(tab) == moves and progress(tab).0 < 3 and tab.is_visible("Pause")
}

test "an interrupted stroke changes nothing, not even where the climber is" {
  tab = open_tab(route_a)
  wait(1s)
  tab.click("Pause")
  (holds, body) = (hold_places(tab), body_place(tab))
  begin_stroke(tab, end_handle(tab), [to(6000, 6000, steady)])
  expect hold_count(tab) > 28 and body_place(tab) == Point { x: 4000, y: 7000 }
  tab.press("escape")
  tab.pointer_up()
  expect hold_places(tab) == holds and body_place(tab) == body and tab.is_disabled("Undo")
}

// The number of each hold on the wall, with its place.
fn numbered_holds(tab: BrowserTab) -> List<(Int, Point)> {
  List
    .filled_by(hold_count(tab) + tab.count(css(".scar")), i => i + 1)
    .filter(number => tab.count(css("#hold-{number}")) == 1)
    .map(number => (number, hold_place(tab, number)))
}

fn expect_move(tab: BrowserTab, number: Int, what: Str, distance: Str) {
  expect tab.texts(css("#moves li:nth-child({number}) :is(.what, .distance)"))
    == [Text(what), Text(distance)]
}

fn expect_no_changes(tab: BrowserTab) {
  expect tab.count(css(".changes, .changed, .added, .altered, del, .scar, .hold.unused")) == 0
}

// Route A with hold 9 removed and hold 20 dragged, drawn on after move 20.
fn draw_on_altered_route(tab: BrowserTab) {
  pause_after(tab, 20)
  draw(tab, body_place(tab), [to(2000, 7000, steady)])
}

test "drags and removals become part of the route as it's set" {
  set_time_limit(120s)
  tab = open_tab(altered_a)
  staying = numbered_holds(tab).filter(((number, _)) => number <= 8 or 11 <= number <= 22)
  draw_on_altered_route(tab)
  expect hold_places(tab)[..20] == staying.map(it => it.1)
  expect hold_place(tab, 18) == Point { x: 4500, y: 5600 }
  expect tab.texts(css(".what"))[4] == "Left foot to 7"
  expect_move(tab, 8, "Right hand to 10", "120 cm")
  expect_no_changes(tab)

  (holds, moves) = (hold_places(tab), rows(tab))
  visitor.remove_hold(tab, 5)
  expect tab.count(css("del")) > 0
  expect_to_end_at(tab, 2000, 7000)
  tab.click("Reset")
  expect hold_places(tab) == holds and rows(tab) == moves
}

test "a stuck climber can be drawn a way on, with a mouse or a finger" {
  set_time_limit(120s)
  for is_phone in [false, true] {
    tab = open_blank_tab()
    if is_phone {
      tab.add_touch_screen()
      tab.resize(390, 800)
    }

    tab.visit(route_with_gap)
    expect tab.has_text(css(".hint"), "draw on from a ⊕ handle") and progress(tab).1 == 17
    (holds, moves, handle) = (numbered_holds(tab), tab.texts(css("button .what")), end_handle(tab))
    expect handle.is_within(100, Point { x: 4000, y: 3600 })
    if is_phone {
      // This is 7 pixels from the handle's middle.
      tab.finger_down(css(visitor.wall), F64(handle.x + 150), F64(-handle.y))
      for y in [-5300.0, -7000.0] {
        wait(375ms)
        tab.finger_move(css(visitor.wall), 4000.0, y)
      }

      tab.finger_up()
    } else {
      draw(tab, handle, [to(4000, 7000, steady)])
    }

    expect numbered_holds(tab)[..14] == holds[..14] and tab.texts(css(".what"))[..17] == moves
    expect_no_changes(tab)
    expect_to_end_at(tab, 4000, 7000)
    tab.close()
  }
}

test "in mid-move, on another's holds, the finished moves are kept for the climber on the wall" {
  tab = open_tab("/#v2-046-04q-{marks_of_a}-")
  holds = hold_places(tab)
  pause_after(tab, 8)
  (moves, resting) = (tab.texts(css("button .what")), body_place(tab))
  tab.click("Play")
  wait(250ms)
  tab.click("Pause")
  expect progress(tab).0 == 9 and body_place(tab) != resting
  begin_stroke(tab, body_place(tab), [to(6000, 5000, steady)])
  expect body_place(tab) == resting and progress(tab).0 == 8
  tab.pointer_up()

  expect hold_places(tab)[..10] == holds[..10] and not holds.has(hold_place(tab, 11))
  expect tab.texts(css(".what"))[..8] == moves[..8]
  expect_move(tab, 8, "Left foot to 6", "111 cm")
  expect tab.value("Height") == "150" and tab.is_checked("Keep the holds that were set for 150 cm")
  expect_no_changes(tab)
}

test "a new height sets a joined line afresh, the way that it's climbed" {
  set_time_limit(120s)
  tab = open_tab("/#v2-04q--3343uw0193345eg019-")
  draw(tab, end_handle(tab), [to(6000, 2000, steady)])
  (holds, moves) = (hold_places(tab), rows(tab))
  tab.type("Height", "150")
  expect hold_places(tab)[0] != holds[0] and tab.has_text(css(".toast"), "set afresh")
  bodies = List.filled_by(progress(tab).1 + 1, done => {
    pause_after(tab, done)
    body_place(tab)
  })

  expect bodies[0].is_within(30, Point { x: 4000, y: 930 })
  expect bodies.any(at => at.is_within(200, Point { x: 4000, y: 7000 }))
  expect_to_end_at(tab, 6000, 2000)
  tab.click("Undo")
  expect hold_places(tab) == holds and rows(tab) == moves and tab.value("Height") == "170"
}

fn all_that_shows(tab: BrowserTab) -> (List<Text>, List<Point>, List<Text?>) {
  lines = List.filled_by(
    tab.count(css(".chalk path")),
    i => tab.attribute(css(".chalk path:nth-child({i + 1})"), "d"),
  )
  (tab.texts(css("h2, dd, .changes p, .entry")), hold_places(tab), lines)
}

test "a route can be drawn on again from before a join, and a reload keeps it" {
  set_time_limit(120s)
  tab = open_tab(altered_a)
  draw_on_altered_route(tab)
  moves = rows(tab)
  pause_after(tab, 6)
  draw(tab, body_place(tab), [to(6000, 4000, steady)])
  draw(tab, end_handle(tab), [to(5000, 7000, steady)])
  expect rows(tab)[..6] == moves[..6]
  expect_to_end_at(tab, 5000, 7000)

  visitor.begin_drag(tab, 14, 200, 0)
  tab.pointer_up()
  expect tab.has_text(css(".changes"), "altered")
  before = all_that_shows(tab)
  wait(300ms)
  tab.reload()
  expect all_that_shows(tab) == before
}

test "a stroke stops where the chalk that the kept line has left runs out" {
  set_time_limit(120s)
  laps = List.filled_by(5, i => (1000 + 6000 * (i % 2), 2000 + 10 * i, light_flick))
  tab = open_tab(address_of(Sketch { marks: stroke(laps + [(1000, 4040, 60)]) }))
  draw(tab, end_handle(tab), [to(7000, 4040, steady)])
  expect tab.has_text(css(".toast"), "The chalk ran out")
  expect_to_end_at(tab, 5000, 4040)
}
