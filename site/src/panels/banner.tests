import test_tabs { css, open_tab }
import ../visitor { briskly, draw, draw_straight_up }

with test_tabs

const on_handles = "Draw on from the ⊕ handle, or pause for one on the climber."

test "the hint asks for a line until one has been drawn, and is then about the holds" {
  set_time_limit(120s)
  tab = open_tab("/")
  tab.click("Clear the wall")
  draw(tab, [(1000, 1000, briskly), (1000, 1400, briskly)])
  tab.click("Daydream")
  expect tab.texts(css(".hint"))
    == ["Draw your own line, or pick a hold to drag or remove. {on_handles}"]

  tab.click("Clear the wall")
  draw_straight_up(tab)
  expect tab.texts(css(".hint"))
    == ["Drag a hold to move it, or pick one to remove it. {on_handles}"]
  tab.click("Daydream")
  expect tab.texts(css(".hint"))
    == ["Drag a hold to move it, or pick one to remove it. {on_handles}"]
  tab.click("Clear the wall")
  expect tab.texts(css(".hint")) == ["Draw a line up the cliff."]
}
