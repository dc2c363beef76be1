import test_tabs { BrowserTab, css, open_tab }
import ../testing/links { address_of, marks_of_a }
import ../testing/routes { set_on }
import ../testing/strokes { stroke }
import ../testing/visitor {
  blank_wall, draw_straight_up, hold_count, hold_places, limb_places, pause_after, remove_hold,
  rows,
}

with test_tabs

test "a shorter climber is drawn smaller, and gets more holds" {
  tab = blank_wall()
  draw_straight_up(tab)
  tab.type("Height", "200")
  expect tab.texts(css("output")) == ["200 cm 6 ft 7"]
  few = hold_count(tab)
  tall_shoulders = limb_places(tab, "left_hand")[0].distance_to(limb_places(tab, "right_hand")[0])
  tab.type("Height", "120")
  expect tab.texts(css("output")) == ["120 cm 3 ft 11"] and hold_count(tab) > few + 6
  short_shoulders = limb_places(tab, "left_hand")[0].distance_to(limb_places(tab, "right_hand")[0])
  expect 376 <= tall_shoulders <= 380 and 224 <= short_shoulders <= 228
}

test "kept holds stay put for another climber, who has to change the sequence" {
  tab = blank_wall()
  draw_straight_up(tab)
  before = hold_places(tab)
  tab.click("Keep these holds, and try other heights")
  tab.type("Height", "135")
  expect hold_places(tab) == before and tab.count(css("del")) > 0
  tab.click("Keep the holds that were set for 170 cm")
  expect hold_count(tab) > before.size and tab.count(css(".changes")) == 0
}

test "a new height says that it has dropped the changes, and Undo brings them back" {
  tab = blank_wall()
  draw_straight_up(tab)
  remove_hold(tab, 11)
  tab.type("Height", "150")
  expect tab.count(css(".scar, .selection")) == 0 and tab.has_text(css(".toast"), "set afresh")
  tab.click("Undo")
  expect tab.count(css("#scar-11")) == 1 and tab.value("Height") == "170"
}

test "each press of the pointer on the height is a step of its own" {
  tab = blank_wall()
  tab.type("Height", "200")
  tab.click("Height")
  expect tab.value("Height") == "165"
  tab.click("Undo")
  expect tab.value("Height") == "200"
}

test "Reset brings back the height that the kept holds were set for" {
  tab = blank_wall()
  draw_straight_up(tab)
  tab.click("Keep these holds, and try other heights")
  tab.type("Height", "135")
  tab.click("Reset")
  expect tab.value("Height") == "170" and tab.count(css(".changes")) == 0
}

test "a new height leaves the climber where they were, climbing or paused" {
  tab = blank_wall()
  draw_straight_up(tab)
  tab.type("Height", "190")
  expect tab.is_visible("Pause")

  pause_after(tab, 12)
  hip = limb_places(tab, "left_foot")[0]
  tab.type("Height", "140")
  expect tab.is_visible("Play") and limb_places(tab, "left_foot")[0].is_within(350, hip)
}

// A line from (4, 5) up to (4, 7), drawn on down to (6, 2).
fn open_joined_route() -> BrowserTab {
  before = set_on(stroke([(4000, 5000, 45), (4000, 7000, 45)]))
  open_tab(address_of(before.stump(before.route.moves.size).drawn_on(stroke([(6000, 2000, 45)]))))
}

test "a joined route's holds can be kept for another climber, until that's turned off" {
  tab = open_joined_route()
  (before, moves) = (hold_places(tab), rows(tab))
  tab.click("Keep these holds, and try other heights")
  tab.type("Height", "160")
  expect hold_places(tab) == before and tab.count(css(".toast")) == 0
  tab.click("Reset")
  expect rows(tab) == moves

  tab.type("Height", "160")
  tab.click("Keep the holds that were set for 170 cm")
  expect hold_places(tab) != before and tab.has_text(css(".toast"), "Undo brings your route back")
  tab.click("Undo")
  expect hold_places(tab) == before
}

test "a climber who's a centimeter taller makes the same moves on kept holds" {
  tab = open_tab("/#v2-04r-04q-{marks_of_a}-")
  expect tab.value("Height") == "171" and visitor.progress(tab).1 == 33
  expect tab.texts(css(".changes p")) == ["The same moves still work"]
}
