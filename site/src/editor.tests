import test_tabs { BrowserTab, css, open_tab, wait }
import ./rules/point { Point }
import ./testing/links { removals, route_a }
import ./testing/strokes { at, brisk }
import ./testing/visitor {
  begin_drag, blank_wall, draw_straight_up, hold_count, hold_place, hold_places, pick,
  places_touched, progress, remove_hold, skip_to_end, thoughts, tips, to,
}

with test_tabs

test "a removed hold isn't touched, and no other takes its place" {
  set_time_limit(120s)
  tab = blank_wall()
  draw_straight_up(tab)
  (before, gone) = (hold_places(tab), hold_place(tab, 11))
  expect places_touched(tab).has(gone)

  remove_hold(tab, 11)
  expect hold_count(tab) == before.size - 1 and tab.count(css("#scar-11")) == 1
  expect tab.is_visible("Hold 11, removed")
  touched = places_touched(tab)
  expect not touched.has(gone) and touched.all(at => before.has(at))
  expect touched.any(at => at.y > 5000)

  tab.click("Put back")
  expect hold_places(tab) == before
}

test "the climber keeps hold of a hold that's being dragged, and then replays that part" {
  tab = blank_wall()
  draw_straight_up(tab)
  wanted = hold_place(tab, 11).plus(Point { x: 90, y: -60 })
  begin_drag(tab, 11, 90, -60)
  expect hold_place(tab, 11).is_within(15, wanted) and tips(tab).has(hold_place(tab, 11))

  (held_at, _) = progress(tab)
  tab.pointer_up()
  expect hold_place(tab, 11).is_within(15, wanted)
  expect 0 < progress(tab).0 < held_at and tab.is_visible("Pause")
}

test "a hold that's dragged far away goes unused, and can't leave the wall" {
  tab = blank_wall()
  draw_straight_up(tab)
  begin_drag(tab, 11, -7300, 0)
  tab.pointer_up()
  expect hold_place(tab, 11).x == 0 and tab.is_visible("Hold 11, not used")
  expect tab.count(css(".hold.unused#hold-11")) == 1
}

test "a shaky click picks a hold without moving it, and a double click removes it" {
  tab = blank_wall()
  draw_straight_up(tab)
  at = hold_place(tab, 3)
  begin_drag(tab, 3, 25, 0)
  tab.pointer_up()
  expect hold_place(tab, 3) == at and tab.is_visible("Hold 3, foothold")

  tab.double_click(css("#hold-11"))
  expect tab.count(css("#hold-11")) == 0
  pick(tab, Point { x: 1000, y: 1000 })
  expect tab.count(css(".selection")) == 0
}

test "the page says so when too many holds have gone" {
  set_time_limit(120s)
  tab = blank_wall()
  draw_straight_up(tab)
  for i, at in hold_places(tab) {
    if 2200 < at.y < 4700 { remove_hold(tab, i + 1) }
  }

  pick(tab, Point { x: 1000, y: 1000 })
  expect tab.has_text(css(".hint"), "No way on was found")
  expect tab.has_text(css(".changes"), "No way to the top was found")
  expect places_touched(tab).all(at => at.y <= 2200)
  expect tab.texts(css(".thought")) == ["I'm stuck here!"]
}

test "a new line starts with all of its holds" {
  tab = blank_wall()
  draw_straight_up(tab)
  remove_hold(tab, 11)
  visitor.draw(tab, at(2000, 300), [to(2000, 5000, brisk)])
  expect tab.count(css(".scar")) == 0 and tab.count(css("#hold-11")) == 1
}

// A browser counts a press that soon follows a click as a double click, however far it then goes.
test "a hold that's clicked and then dragged at once is moved, and not removed" {
  tab = blank_wall()
  draw_straight_up(tab)
  pick(tab, hold_place(tab, 11))
  begin_drag(tab, 11, 400, 0)
  tab.pointer_up()
  tab.fire_event(css(visitor.wall), "dblclick")
  expect tab.count(css("#hold-11")) == 1
}

test "no drag of a hold or a scar removes one, whatever the browser takes it for" {
  set_time_limit(120s)
  tab = blank_wall()
  draw_straight_up(tab)
  (count, at) = (hold_count(tab), hold_place(tab, 11))
  for is_scar in [false, true] {
    for shifts in [[100, 100], [-900, -3000], [400, 0]] {
      if is_scar { remove_hold(tab, 11) }
      pick(tab, at)
      tab.pointer_down()
      for shift in shifts { visitor.point_at(tab, at.x + shift, at.y) }
      tab.pointer_up()
      tab.fire_event(css(visitor.wall), "dblclick")
      expect hold_count(tab) == count
      tab.click("Put back")
    }
  }
}

// A phone reports two quick taps that are near each other as a double click. A test's tab doesn't.
test "a tap on a hold and then on its neighbor picks the neighbor, and two on one hold remove it" {
  set_time_limit(120s)
  tab = visitor.on_phone(route_a)
  tab.click("Pause")
  for (first, second) in [(26, 28), (12, 16), (3, 5), (26, 26)] {
    expect hold_count(tab) == 28 and tab.address() == route_a
    (here, there) = (hold_place(tab, first), hold_place(tab, second))
    visitor.tap(tab, here)
    wait(250ms)
    visitor.tap(tab, there)
    tab.fire_event(css(visitor.wall), "dblclick")
    wait(1s)
    expect tab.texts(css(".tools strong")) == ["Hold {second}"]
  }

  expect hold_count(tab) == 27 and tab.count(css("#scar-26")) == 1
}

type Target = hold | other_hold | scar | handle | rock | heading | hold_by_key

fn press_on(tab: BrowserTab, target: Target) {
  match target {
    :hold => pick(tab, hold_place(tab, 3))
    :other_hold => pick(tab, hold_place(tab, 4))
    :scar => pick(tab, visitor.places_in(tab, ".scar", "transform")[0])
    :handle => pick(tab, visitor.end_handle(tab))
    :rock => pick(tab, Point { x: 1000, y: 1000 })
    :heading => tab.click(css("h1"))
    :hold_by_key => tab.press("n")
  }
}

test "whatever the browser takes for a double click, only two presses on one hold remove it" {
  set_time_limit(120s)
  tab = open_tab(route_a + removals(9, 9))
  tab.click("Pause")
  for first in Target.all {
    for second in Target.all {
      // The hold is already picked, so that an older press can't pass for the first of the two.
      for target in [:hold, first, second] { press_on(tab, target) }
      tab.fire_event(css(visitor.wall), "dblclick")
      is_meant = first == second and first is :hold | :other_hold
      expect hold_count(tab) == if is_meant { 26 } else { 27 }
      if is_meant { tab.press("ctrl+z") }
      if tab.is_visible("Pause") { tab.click("Pause") }
    }
  }
}

test "route A goes without its first five holds, and can't be started without the sixth" {
  tab = open_tab(route_a)
  for _ in 1..=5 {
    for key in ["n", "delete"] { tab.press(key) }
  }

  skip_to_end(tab)
  expect thoughts(tab) == ["It goes!"] and progress(tab).1 == 25
  for key in ["n", "delete", "escape"] { tab.press(key) }
  expect thoughts(tab) == ["Nothing to start on!"] and tab.count(css(".handle")) == 0
  expect tab.texts(css(".changes p")) == ["Moves: 33 dropped. No way to the top was found."]
  expect tab.texts(css(".hint")) == ["There's no way off the ground. Drag some holds down."]
}
