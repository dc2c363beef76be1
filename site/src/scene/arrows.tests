import test_tabs { css }
import ../testing/strokes { at, brisk, flick }
import ../testing/visitor { blank_wall, draw, pause_after, places_in, tips, to }

with test_tabs

test "a swing's arrow runs from where the catching hand was to the grip that it catches" {
  tab = blank_wall()
  draw(tab, at(5000, 300), [to(5000, 2500, brisk), to(3200, 3400, flick), to(3200, 5000, brisk)])
  number = tab.texts(css("li:has(.tag.swing) .ordinal"))[0].to_int() else panic("no swing")
  pause_after(tab, number - 1)
  before = tips(tab)[0]
  pause_after(tab, number)
  after = tips(tab)[0]

  [tail, _, head] = places_in(tab, ".swing .shaft", "d") else panic("a curve has three points")
  expect tail.is_within(120, before)
    and head.is_within(230, after)
    and not after.is_within(1500, before)

  // Once its grip has been moved, the swing counts as changed too.
  expect tab.count(css(".swing.changed")) == 0
  grip = visitor.hold_places(tab).find(after) else panic("the hand isn't on a hold")
  visitor.begin_drag(tab, grip + 1, 0, -80)
  expect tab.count(css(".swing.changed")) == 1 and tab.count(css(".label.changed")) == 1
}
