import test_tabs { BrowserTab, becomes_true, css, open_tab, wait }
import ./testing/links { route_a }
import ./testing/strokes { at, brisk, flick }
import ./testing/visitor {
  blank_wall, draw, draw_straight_up, hold_places, limb_places, limbs, pause_after, progress, tips,
  to,
}

with test_tabs

fn expect_limbs_within(tab: BrowserTab, arm: Int, leg: Int) {
  for limb in limbs {
    [joint, bend, tip] = limb_places(tab, limb) else panic("a limb has three points")
    expect joint.distance_to(bend) + bend.distance_to(tip)
      <= if limb.ends_with("hand") { arm } else { leg }
  }
}

test "as drawn, three limbs are always on holds, and no limb is longer than it should be" {
  tab = blank_wall()
  tab.set_frame_rate(12)
  draw_straight_up(tab)
  holds = hold_places(tab)
  var times_on_three = 0
  for _ in 0..25 {
    wait(170ms)
    on_holds = tips(tab).count(tip => holds.has(tip))
    expect on_holds >= 3
    if on_holds == 3 { times_on_three += 1 }
    expect_limbs_within(tab, arm: 646, leg: 833)
  }

  expect times_on_three > 15
}

test "as drawn, no limb is too long in a swing either, for a climber on another's holds" {
  tab = blank_wall()
  tab.set_frame_rate(12)
  draw(tab, at(5000, 300), [to(5000, 2500, brisk), to(6800, 3400, flick)])
  tab.click("Keep these holds, and try other heights")
  tab.type("Height", "160")
  holds = hold_places(tab)
  tab.click(css("button:has(.tag.swing)"))
  var times_in_the_air = 0
  for _ in 0..12 {
    wait(170ms)
    if tips(tab).count(tip => holds.has(tip)) < 3 { times_in_the_air += 1 }
    expect_limbs_within(tab, arm: 608, leg: 784)
  }

  expect times_in_the_air > 4 and tips(tab).all(tip => holds.has(tip))
}

test "the climber goes to the end of the line, and can go again" {
  tab = blank_wall()
  tab.set_frame_rate(12)
  draw_straight_up(tab)
  tab.click("Speed: 1×")
  tab.click("Speed: 2×")
  expect becomes_true(4s, () => tab.is_visible("Climb again"))
  expect progress(tab).0 == progress(tab).1
    and tips(tab)[0].y > 5000
    and tab.is_disabled("Next move")
  tab.click("Climb again")
  expect progress(tab).0 <= 1 and tab.is_visible("Pause")
}

test "a pause holds the pose, and the step buttons make and take back one move" {
  tab = blank_wall()
  draw_straight_up(tab)
  wait(600ms)
  tab.click("Pause")
  paused = tips(tab)
  wait(500ms)
  expect tips(tab) == paused

  pause_after(tab, 5)
  before = tips(tab)
  tab.click("Next move")
  wait(1s)
  after = tips(tab)
  expect progress(tab).0 == 6 and [0, 1, 2, 3].count(i => before[i] != after[i]) == 1
  tab.click("Previous move")
  expect progress(tab).0 == 5 and tips(tab) == before

  tab.click("Next move")
  tab.click("Next move")
  wait(1s)
  expect progress(tab).0 == 7
}

test "with reduced motion, the climber waits to be asked" {
  tab = blank_wall()
  tab.set_reduced_motion(true)
  draw_straight_up(tab)
  wait(500ms)
  expect progress(tab).0 == 0
  tab.click("Play")
  wait(600ms)
  expect progress(tab).0 == 2
}

test "the speed button goes from 1× to 2×, to 4×, and back to 1×" {
  tab = open_tab(route_a)
  for (before, after) in [(1, 2), (2, 4), (4, 1)] {
    tab.click("Speed: {before}×")
    expect tab.texts(css(".speed")) == ["{after}×"]
  }
}
