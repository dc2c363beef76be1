import test_tabs { css, open_tab }
import ../testing/links { route_a }
import ../testing/visitor { begin_drag, blank_wall, draw_straight_up, hold_count, hold_places }

with test_tabs

test "a line, a drag and clearing the wall are one step each to undo and redo" {
  tab = blank_wall()
  expect tab.is_disabled("Undo")
  draw_straight_up(tab)
  drawn = hold_places(tab)
  begin_drag(tab, 11, 200, 0)
  visitor.point_at(tab, 5000, 3000)
  tab.pointer_up()
  dragged = hold_places(tab)
  tab.click("Clear the wall")
  expect hold_count(tab) == 0 and tab.is_visible("Draw a line up the cliff.")
  expect tab.is_disabled("Play") and tab.count(css(".selection")) == 0

  tab.click("Undo")
  expect hold_places(tab) == dragged
  tab.click("Undo")
  expect hold_places(tab) == drawn and drawn != dragged
  tab.click("Redo")
  expect hold_places(tab) == dragged
  tab.click("Redo")
  expect hold_count(tab) == 0 and tab.is_disabled("Redo")
}

test "Undo goes back 200 steps, and no further" {
  set_time_limit(120s)
  tab = open_tab(route_a)
  for _ in 0..201 { tab.click(css(".keep input")) }
  for _ in 0..200 {
    expect tab.is_enabled("Undo")
    tab.click("Undo")
  }

  expect tab.is_disabled("Undo") and tab.is_checked(css(".keep input"))
}
