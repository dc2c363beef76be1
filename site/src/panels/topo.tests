import test_tabs { css, open_tab }
import ../rules/usage { Use }
import ../testing/strokes { at, brisk, flick }
import ../testing/visitor { blank_wall, draw, hold_count, hold_places, progress, remove_hold, to }

with test_tabs

test "the figures agree with the wall" {
  tab = blank_wall()
  expect tab.texts(css("dd")) == ["0", "0", "0", "0"] and tab.is_visible("A blank cliff")
  draw(tab, at(3000, 300), [to(3000, 3500, brisk), to(4800, 4400, flick), to(4800, 5500, brisk)])

  // Four limbs are placed at the start, one in each step, and four in the swing.
  (holds, moves) = (hold_count(tab), progress(tab).1)
  expect tab.texts(css("dd")) == ["{holds}", "{4 + moves + 3 - holds}", "{moves}", "1"]
  expect tab.count(css(".hold.both")) > 0 and tab.count(css(".hold.unused")) == 0

  title = tab.texts(css("h2"))
  remove_hold(tab, 6)
  expect tab.texts(css("dd"))[0] == "{holds - 1}" and tab.texts(css("h2")) == title
}

test "the key has every color of hold, and both kinds of line" {
  tab = open_tab("/")
  expect tab.texts(css(".topo li")) == ["Hand", "Foot", "Both", "Unused", "Slow", "Flick"]
  for use in Use.all { expect tab.count(css(".swatch.{use.name}")) == 1 }
}

test "a first visit opens on a route being climbed, and Daydream makes another" {
  tab = open_tab("/")
  first = hold_places(tab)
  expect first.size > 20 and tab.is_visible("Pause") and tab.is_disabled("Undo")
  tab.click("Daydream")
  expect hold_count(tab) > 20 and hold_places(tab) != first
  tab.click("Undo")
  expect hold_places(tab) == first
}
