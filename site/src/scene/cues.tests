import test_tabs { css }
import ../testing/visitor {
  blank_wall, draw_straight_up, hold_place, limb_places, pause_after, places_in,
}

with test_tabs

test "the ring is on the hold that the list names, and the circle is that limb's reach" {
  tab = blank_wall()
  draw_straight_up(tab)
  pause_after(tab, 2)
  expect tab.texts(css("[aria-current] .what")) == ["Right hand to 6"]
  expect tab.texts(css(".goal")) == ["6"]
    and places_in(tab, ".goal", "transform") == [hold_place(tab, 6)]
  expect tab.attribute(css(".reach"), "r") == "646"
  expect places_in(tab, ".reach", "transform")[0] == limb_places(tab, "right_hand")[0]
}
