import test_tabs { BrowserTab, css, open_tab, role, wait }
import ./rules/point { Point }
import ./testing/links { route_a }
import ./testing/strokes { at, brisk }
import ./testing/visitor {
  begin_drag, begin_stroke, blank_wall, draw_straight_up, hold_count, hold_place, hold_places,
  progress, to,
}

with test_tabs

test "a hold can be picked, moved and removed with the keys alone" {
  tab = open_tab("/")
  (count, at) = (hold_count(tab), hold_place(tab, 2))
  for key in ["p", "n", "n", "up", "up", "left"] { tab.press(key) }
  expect hold_place(tab, 2) == at.plus(Point { x: -50, y: 100 })

  tab.press("backspace")
  tab.press("up")
  expect hold_count(tab) == count - 1 and tab.is_visible("Hold 2, removed")

  // The three nudges are one step.
  tab.press("ctrl+z")
  tab.press("ctrl+z")
  expect hold_place(tab, 2) == at and tab.is_disabled("Undo")
}

test "a slider keeps its arrows, and a button keeps Space" {
  tab = open_tab("/")
  tab.press("space")
  expect tab.is_visible("Play")
  tab.press("n")
  before = hold_places(tab)
  tab.press_in("Moves made", "right")
  expect hold_places(tab) == before and progress(tab).0 == 1
  tab.press_in("Speed: 1×", "space")
  expect tab.is_visible("Speed: 2×") and tab.is_visible("Play")
}

test "Space pauses after a line has been drawn" {
  tab = open_tab("/")
  tab.click("Clear the wall")
  draw_straight_up(tab)
  tab.press("space")
  expect tab.is_visible("Play")
}

test "Escape cancels a stroke, and Undo ends a drag" {
  tab = blank_wall()
  draw_straight_up(tab)
  before = hold_places(tab)
  begin_stroke(tab, at(2000, 300), [to(2000, 4000, brisk)])
  tab.press("escape")
  visitor.point_at(tab, 2000, 5000)
  tab.pointer_up()
  expect hold_places(tab) == before

  begin_drag(tab, 11, 300, 0)
  tab.press("ctrl+z")
  tab.pointer_up()
  expect hold_count(tab) == 0
  tab.click("Redo")
  expect hold_places(tab) == before
}

test "keys that are pressed during a stroke change no hold of the route before it" {
  tab = blank_wall()
  draw_straight_up(tab)
  before = hold_places(tab)
  begin_stroke(tab, at(1000, 300), [to(1000, 8000, brisk)])
  for key in ["n", "up", "delete", "escape"] { tab.press(key) }
  tab.pointer_up()
  expect hold_places(tab) == before

  // This time the hold is picked after the press, but before the line has begun.
  begin_stroke(tab, at(1000, 300), [])
  tab.press("n")
  visitor.point_at(tab, 1000, 8000)
  for key in ["up", "delete", "escape"] { tab.press(key) }
  tab.pointer_up()
  expect hold_places(tab) == before
}

fn hold_down(tab: BrowserTab, key: Str) {
  tab.key_down(key)
  for _ in 0..5 { tab.key_repeat(key) }
  tab.key_up(key)
}

test "Undo brings changes back, as promised, after an arrow is held on the height" {
  tab = open_tab("/")
  for key in ["n", "delete"] { tab.press(key) }
  tab.focus("Height")
  hold_down(tab, "right")
  expect tab.value("Height") == "176" and tab.has_text(css(".toast"), "Undo brings")
  tab.click("Undo")
  expect tab.value("Height") == "170" and tab.count(css("#scar-1")) == 1
}

test "leaning on D doesn't bury the route under daydreams" {
  tab = open_tab("/")
  before = hold_places(tab)
  hold_down(tab, "d")
  expect hold_places(tab) != before
  tab.click("Undo")
  expect hold_places(tab) == before
}

test "any key that's held down is one step to undo at most, with or without a slider in focus" {
  set_time_limit(120s)
  for focus in [css(".play"), "Height"] {
    tab = open_tab("/")
    for key in Shortcut.all.map(it => it.keys).filter(keys => not keys.has('+')) {
      tab.focus(focus)
      tab.press("n")
      hold_down(tab, key)
      tab.press("escape")
      if not tab.is_disabled("Undo") { tab.click("Undo") }
      expect tab.is_disabled("Undo")
    }

    tab.close()
  }
}

test "the keys are listed, and none of them upsets a blank wall" {
  tab = blank_wall()
  for key in ["space", ".", ",", "n", "p", "up", "delete", "escape", "ctrl+z"] { tab.press(key) }
  wait(500ms)
  expect progress(tab) == (0, 0) and tab.is_disabled("Undo")
  tab.click("Keys")
  expect tab.has_text(role(:dialog), "Pick the next hold")
  tab.click("Close")
  expect tab.count(role(:dialog)) == 0
}

test "nothing that's done at random makes the page panic" {
  set_time_limit(120s)
  open_tab("/").run_random_steps(60)
}

test "P picks the last hold, Up stops at the top edge, and N goes round to the first hold" {
  tab = open_tab(route_a)
  tab.press("p")
  expect tab.texts(css(".tools strong")) == ["Hold 28"] and progress(tab) == (32, 33)
  for _ in 0..20 { tab.press("up") }
  expect hold_place(tab, 28) == at(3642, 8400) and tab.is_visible("Hold 28, not used")
  expect tab.texts(css(".changes p")) == ["Moves: 1 new, 2 dropped"]
  wait(300ms)
  expect tab.address() == "{route_a}00r2t66hc"
  tab.press("n")
  expect tab.texts(css(".tools strong")) == ["Hold 1"]
}
