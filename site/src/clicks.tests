import test_tabs { BrowserTab, css, open_tab, wait }
import ./rules/point { Point }
import ./testing/links { removals, route_a }
import ./testing/visitor {
  begin_drag, blank_wall, draw_straight_up, hold_count, hold_place, pick, remove_hold,
}

with test_tabs

// A browser counts a press that soon follows a click as a double click, however far it then goes.
test "a hold that's clicked and then dragged at once is moved, and not removed" {
  tab = blank_wall()
  draw_straight_up(tab)
  pick(tab, hold_place(tab, 11))
  begin_drag(tab, 11, 400, 0)
  tab.pointer_up()
  tab.fire_event(css(visitor.wall), "dblclick")
  expect tab.count(css("#hold-11")) == 1
}

test "no drag of a hold or a scar removes one, whatever the browser takes it for" {
  set_time_limit(120s)
  tab = blank_wall()
  draw_straight_up(tab)
  (count, at) = (hold_count(tab), hold_place(tab, 11))
  for is_scar in [false, true] {
    for shifts in [[100, 100], [-900, -3000], [400, 0]] {
      if is_scar { remove_hold(tab, 11) }
      pick(tab, at)
      tab.pointer_down()
      for shift in shifts { visitor.point_at(tab, at.x + shift, at.y) }
      tab.pointer_up()
      tab.fire_event(css(visitor.wall), "dblclick")
      expect hold_count(tab) == count
      tab.click("Put back")
    }
  }
}

// A phone reports two quick taps that are near each other as a double click. A test's tab doesn't.
test "a tap on a hold and then on its neighbor picks the neighbor, and two on one hold remove it" {
  set_time_limit(120s)
  tab = visitor.on_phone(route_a)
  tab.click("Pause")
  for (first, second) in [(26, 28), (12, 16), (3, 5), (26, 26)] {
    expect hold_count(tab) == 28 and tab.address() == route_a
    (here, there) = (hold_place(tab, first), hold_place(tab, second))
    visitor.tap(tab, here)
    wait(250ms)
    visitor.tap(tab, there)
    tab.fire_event(css(visitor.wall), "dblclick")
    wait(1s)
    expect tab.texts(css(".tools strong")) == ["Hold {second}"]
  }

  expect hold_count(tab) == 27 and tab.count(css("#scar-26")) == 1
}

type Target = hold | other_hold | scar | handle | rock | heading | hold_by_key

fn press_on(tab: BrowserTab, target: Target) {
  match target {
    :hold => pick(tab, hold_place(tab, 3))
    :other_hold => pick(tab, hold_place(tab, 4))
    :scar => pick(tab, visitor.places_in(tab, ".scar", "transform")[0])
    :handle => pick(tab, visitor.end_handle(tab))
    :rock => pick(tab, Point { x: 1000, y: 1000 })
    :heading => tab.click(css("h1"))
    :hold_by_key => tab.press("n")
  }
}

test "whatever the browser takes for a double click, only two presses on one hold remove it" {
  set_time_limit(120s)
  tab = open_tab(route_a + removals(9, 9))
  tab.click("Pause")
  for first in Target.all {
    for second in Target.all {
      // The hold is already picked, so that an older press can't pass for the first of the two.
      for target in [:hold, first, second] { press_on(tab, target) }
      tab.fire_event(css(visitor.wall), "dblclick")
      is_meant = first == second and first is :hold | :other_hold
      expect hold_count(tab) == if is_meant { 26 } else { 27 }
      if is_meant { tab.press("ctrl+z") }
      if tab.is_visible("Pause") { tab.click("Pause") }
    }
  }
}

test "a press of another button on the wall comes between two clicks" {
  tab = open_tab(route_a)
  tab.click("Pause")
  pick(tab, hold_place(tab, 20))
  tab.right_click(css("#hold-20"))
  for holds_left in [28, 27] {
    pick(tab, hold_place(tab, 20))
    tab.fire_event(css(visitor.wall), "dblclick")
    expect hold_count(tab) == holds_left
  }
}
