import test_tabs { css, open_tab }
import ./rules/point { Point }
import ./testing/links { route_a }
import ./testing/strokes { at, brisk }
import ./testing/visitor {
  begin_drag, blank_wall, draw_straight_up, hold_count, hold_place, hold_places, pick,
  places_touched, progress, remove_hold, skip_to_end, thoughts, tips, to,
}

with test_tabs

test "a removed hold isn't touched, and no other takes its place" {
  set_time_limit(120s)
  tab = blank_wall()
  draw_straight_up(tab)
  (before, gone) = (hold_places(tab), hold_place(tab, 11))
  expect places_touched(tab).has(gone)

  remove_hold(tab, 11)
  expect hold_count(tab) == before.size - 1 and tab.count(css("#scar-11")) == 1
  expect tab.is_visible("Hold 11, removed")
  touched = places_touched(tab)
  expect not touched.has(gone) and touched.all(at => before.has(at))
  expect touched.any(at => at.y > 5000)

  tab.click("Put back")
  expect hold_places(tab) == before
}

test "the climber keeps hold of a hold that's being dragged, and then replays that part" {
  tab = blank_wall()
  draw_straight_up(tab)
  wanted = hold_place(tab, 11).plus(Point { x: 90, y: -60 })
  begin_drag(tab, 11, 90, -60)
  expect hold_place(tab, 11).is_within(15, wanted) and tips(tab).has(hold_place(tab, 11))

  (held_at, _) = progress(tab)
  tab.pointer_up()
  expect hold_place(tab, 11).is_within(15, wanted)
  expect 0 < progress(tab).0 < held_at and tab.is_visible("Pause")
}

test "a hold that's dragged far away goes unused, and can't leave the wall" {
  tab = blank_wall()
  draw_straight_up(tab)
  begin_drag(tab, 11, -7300, 0)
  tab.pointer_up()
  expect hold_place(tab, 11).x == 0 and tab.is_visible("Hold 11, not used")
  expect tab.count(css(".hold.unused#hold-11")) == 1
}

test "a shaky click picks a hold without moving it, and a double click removes it" {
  tab = blank_wall()
  draw_straight_up(tab)
  at = hold_place(tab, 3)
  begin_drag(tab, 3, 25, 0)
  tab.pointer_up()
  expect hold_place(tab, 3) == at and tab.is_visible("Hold 3, foothold")

  tab.double_click(css("#hold-11"))
  expect tab.count(css("#hold-11")) == 0
  pick(tab, Point { x: 1000, y: 1000 })
  expect tab.count(css(".selection")) == 0
}

test "the page says so when too many holds have gone" {
  set_time_limit(120s)
  tab = blank_wall()
  draw_straight_up(tab)
  for i, at in hold_places(tab) {
    if 2200 < at.y < 4700 { remove_hold(tab, i + 1) }
  }

  pick(tab, Point { x: 1000, y: 1000 })
  expect tab.has_text(css(".hint"), "No way on was found")
  expect tab.has_text(css(".changes"), "No way to the top was found")
  expect places_touched(tab).all(at => at.y <= 2200)
  expect thoughts(tab) == ["I'm stuck here!"]
}

test "a new line starts with all of its holds" {
  tab = blank_wall()
  draw_straight_up(tab)
  remove_hold(tab, 11)
  visitor.draw(tab, at(2000, 300), [to(2000, 5000, brisk)])
  expect tab.count(css(".scar")) == 0 and tab.count(css("#hold-11")) == 1
}

test "route A goes without its first five holds, and can't be started without the sixth" {
  tab = open_tab(route_a)
  for _ in 1..=5 {
    for key in ["n", "delete"] { tab.press(key) }
  }

  skip_to_end(tab)
  expect thoughts(tab) == ["It goes!"] and progress(tab).1 == 25
  for key in ["n", "delete", "escape"] { tab.press(key) }
  expect thoughts(tab) == ["Nothing to start on!"] and tab.count(css(".handle")) == 0
  expect tab.texts(css(".changes p")) == ["Moves: 33 dropped. No way to the top was found."]
  expect tab.texts(css(".hint")) == ["There's no way off the ground. Drag some holds down."]
}
