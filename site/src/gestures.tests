import test_tabs { BrowserTab, css, open_tab, wait }
import ./rules/point { Point }
import ./testing/links { route_a }
import ./testing/strokes { at, brisk, flick, light_flick, slow, steady }
import ./testing/visitor {
  begin_stroke, blank_wall, body_place, draw, draw_straight_up, hold_count, hold_places,
  pause_after, progress, to, touch, wall,
}

with test_tabs

test "holds sprout beside the line while it's still being drawn" {
  tab = blank_wall()
  begin_stroke(tab, at(6800, 300), [to(6800, 5000, brisk)])
  sprouted = hold_places(tab)
  expect sprouted.size > 12 and sprouted.all(at => 6100 < at.x < 7500 and 0 < at.y < 5900)
  expect sprouted.any(at => at.y > 5000)
  tab.pointer_up()
  expect hold_places(tab) == sprouted
}

test "the line lies under the pointer, whatever shape the window is" {
  for (width, height) in [(1500, 600), (800, 1100), (390, 800)] {
    tab = blank_wall()
    tab.resize(width, height)
    draw(tab, at(7000, 500), [to(6000, 4500, brisk)])
    drawn = visitor.places_in(tab, ".chalk path", "d")
    expect (drawn[0].x - 7000).abs() < 30 and (drawn[0].y - 500).abs() < 30
    expect (drawn[drawn.size - 1].x - 6000).abs() < 30
      and (drawn[drawn.size - 1].y - 4500).abs() < 30
  }
}

test "the chalk shows how fast each part was drawn" {
  tab = blank_wall()
  draw(tab, at(6800, 300), [to(6800, 2000, slow), to(6800, 4000, brisk), to(6800, 6000, flick)])
  for (style, start) in [("delicate", 300), ("steady", 2000), ("swing", 4000)] {
    expect (visitor.places_in(tab, ".chalk .{style}", "d")[0].y - start).abs() < 120
  }
}

test "a line that starts in mid-air is joined to the ground, and climbed from there" {
  tab = blank_wall()
  draw(tab, at(3000, 4000), [to(3000, 6000, brisk)])
  expect visitor.places_in(tab, ".approach", "d").all(at => (at.x - 3000).abs() < 30)
  expect hold_places(tab).any(at => at.y < 600)
  draw_straight_up(tab)
  expect tab.count(css(".approach")) == 0
}

test "a click or a slip doesn't replace the route" {
  tab = blank_wall()
  draw_straight_up(tab)
  before = hold_places(tab)
  draw(tab, at(1000, 1000), [])
  expect tab.count(css(".toast")) == 0
  draw(tab, at(1000, 1000), [to(1000, 1400, brisk)])
  expect tab.has_text(css(".toast"), "too short") and hold_places(tab) == before
}

test "a line stops when the chalk runs out" {
  tab = blank_wall()
  draw(tab, at(300, 7000), List.filled_by(5, i => to(7300 - 7000 * (i % 2), 7100 + 100 * i, flick)))
  expect tab.has_text(css(".toast"), "The chalk ran out") and hold_count(tab) > 0
}

test "a second finger cancels a stroke at once, and doesn't begin another" {
  tab = blank_wall()
  draw_straight_up(tab)
  before = hold_places(tab)
  tab.finger_down(css(wall), 1000.0, -6000.0)
  tab.finger_move(css(wall), 1000.0, -7500.0)
  expect hold_count(tab) > 0 and hold_places(tab).all(at => at.x < 1800)
  tab.finger_down(css(wall), 4000.0, -7000.0, finger: 2)
  expect hold_places(tab) == before
  tab.finger_move(css(wall), 5000.0, -7000.0, finger: 2)
  tab.finger_up(finger: 2)
  tab.finger_up()
  expect hold_places(tab) == before
}

test "only the main button picks a hold" {
  tab = blank_wall()
  draw_straight_up(tab)
  tab.right_click(css("#hold-11"))
  expect tab.count(css(".selection")) == 0
  tab.click(css("#hold-11"))
  expect tab.count(css(".selection")) == 1
}

test "a flick from a handle is the same swing after a rest as without one" {
  set_time_limit(120s)
  for rest in [500ms, 0ms] {
    tab = open_tab("/#v2-04q--33405k019334334019-")
    tab.click("Pause")
    draw(tab, at(4000, 4000), [to(4000, 5900, 400, rest: rest, interval: 16)])
    rows = tab.texts(css(".entry"))
    expect rows.size == 22 and rows[20].starts_with("21 Right hand to 19 swing 209 cm")
    expect rows[21].contains("match")
    tab.close()
  }
}

test "a rest in mid-stroke doesn't spoil a flick, but a slow part is still slow" {
  set_time_limit(120s)
  for (rest, speed, swings) in [(500ms, light_flick, 1), (0ms, light_flick, 1), (0ms, slow, 0)] {
    tab = blank_wall()
    middle = to(6000, 3800, speed, rest: rest, interval: if speed == slow { 96 } else { 16 })
    draw(tab, at(6000, 200), [to(6000, 3000, steady), middle, to(6000, 6500, steady)])
    expect tab.count(css(".tag.swing")) == swings
    expect (tab.count(css(".tag.delicate")) > 0) == (swings == 0)
    tab.close()
  }
}

test "a pinch on bare rock leaves the route alone, and the climber paused or playing" {
  set_time_limit(120s)
  for is_playing in [false, true] {
    tab = visitor.on_phone(route_a)
    pause_after(tab, 14)
    if is_playing { tab.click("Play") }
    holds = hold_places(tab)
    touch(tab, Point { x: 2000, y: 4000 })
    touch(tab, Point { x: 2000, y: 3000 }, finger: 2)
    tab.finger_move(css(wall), 2000.0, -5390.0)
    tab.finger_move(css(wall), 2000.0, -1610.0, finger: 2)
    for finger in [1, 2] { tab.finger_up(finger: finger) }
    wait(300ms)
    expect tab.address() == route_a and tab.is_disabled("Undo") and hold_places(tab) == holds
    expect progress(tab).0 == (if is_playing { 15 } else { 14 })
    expect tab.is_visible("Pause") == is_playing
    tab.close()
  }
}

type Beginning = on_rock | on_handle | on_hold
type Ending = too_short | escape | blur | interrupted | pinch | three_fingers | finger_on_hint

// A finger goes 30 cm, which is enough to show, and the gesture then comes to nothing.
fn abandon(tab: BrowserTab, from: Point, ending: Ending) {
  touch(tab, from)
  tab.finger_move(css(wall), F64(from.x + 300), F64(-from.y))
  match ending {
    :too_short => {}
    :escape => tab.press("escape")
    :blur => {
      tab.hide()
      tab.show()
    }
    :interrupted => return tab.cancel_touch()
    :pinch | :three_fingers => touch(tab, Point { x: 1000, y: 1000 }, finger: 2)
    :finger_on_hint => tab.finger_down(css(".hint, .tools"), 20.0, 10.0, finger: 2)
  }

  if ending == :three_fingers {
    touch(tab, Point { x: 7000, y: 1000 }, finger: 3)
    tab.finger_move(css(wall), 7000.0, -3000.0, finger: 3)
    tab.finger_up(finger: 3)
  }

  if ending != :too_short { tab.finger_move(css(wall), F64(from.x + 1500), F64(-from.y)) }
  tab.finger_up()
  if ending is :pinch | :three_fingers | :finger_on_hint { tab.finger_up(finger: 2) }
}

fn expect_to_leave_no_trace(beginning: Beginning) {
  tab = visitor.on_phone(route_a)
  pause_after(tab, 5)
  tab.click("Play")
  wait(200ms)
  from = match beginning {
    :on_rock => Point { x: 2000, y: 4000 }
    :on_handle => Point { x: 4000, y: 7000 }
    :on_hold => visitor.hold_place(tab, 20)
  }

  (body, rows) = (body_place(tab), tab.texts(css(".entry")))
  for is_playing in [true, false] {
    if not is_playing { tab.click("Pause") }
    for ending in Ending.all {
      // No drag is too short.
      if beginning == :on_hold and ending == :too_short { continue }
      abandon(tab, from, ending)
      expect tab.is_disabled("Undo") and tab.texts(css(".entry")) == rows
      expect body_place(tab) == body and tab.is_visible("Pause") == is_playing
    }
  }
}

test "however a stroke is refused or canceled, the route and the climber are as they were" {
  set_time_limit(120s)
  expect_to_leave_no_trace(:on_rock)
}

test "however a stroke from a handle is abandoned, the route and the climber are as they were" {
  set_time_limit(120s)
  expect_to_leave_no_trace(:on_handle)
}

test "however a drag is canceled, the route and the climber are as they were" {
  set_time_limit(120s)
  expect_to_leave_no_trace(:on_hold)
}
