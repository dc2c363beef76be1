import test_tabs { BrowserTab, css, open_tab, wait }
import ../rules/daydream
import ../rules/sketch { Sketch }
import ../testing/links { address_of, route_a }
import ../testing/strokes { doodle, flick, straight_up, stroke, tangle }
import ../testing/visitor {
  blank_wall, draw_straight_up, expect_finish_label_on, hold_place, places_in, skip_to_end,
  thoughts,
}

with test_tabs

test "the climber cheers only at the top" {
  tab = blank_wall()
  draw_straight_up(tab)
  expect tab.count(css(".thought")) == 0
  skip_to_end(tab)
  expect thoughts(tab) == ["It goes!"]
  tab.click("Clear the wall")
  expect thoughts(tab) == ["I wonder where it goes…"]
}

fn expect_words_clear_of_holds(tab: BrowserTab) {
  holds = tab.bounding_boxes(css(".hold .upper, .scar"))
  words = tab.bounding_boxes(css(".label rect"))
  expect words.size > 0 and holds.size > 0
  expect words.all(word => not holds.any(hold => hold.overlaps(word)))
  expect words.all(word => words.count(other => other.overlaps(word)) == 1)
}

test "no hold of the welcome route is on the word that marks a swing" {
  tab = open_tab("/")
  wait(2s)
  expect_words_clear_of_holds(tab)
}

test "on any line, each word is clear of the holds and the other words, wherever a hold is dragged" {
  set_time_limit(120s)
  tab = blank_wall()
  tab.set_reduced_motion(true)
  for marks in [
    straight_up(flick),
    daydream.line_for(2),
    doodle(5),
    doodle(8),
    tangle(1),
    tangle(7),
  ] {
    tab.visit(address_of(Sketch { marks }))
    expect_words_clear_of_holds(tab)
  }

  tab.visit(address_of(Sketch { marks: daydream.line_for(3) }))
  for _ in 0..3 {
    word = places_in(tab, ".label:first-child", "transform")[0]
    shift = word.minus(visitor.hold_place(tab, 7))
    visitor.begin_drag(tab, 7, shift.x, shift.y)
    tab.pointer_up()
    expect_words_clear_of_holds(tab)
  }
}

test "the word of a swing that ends the line is clear of the climber, and of their cheer" {
  tab = blank_wall()
  tab.set_reduced_motion(true)
  for (x, y) in [(4000, 5800), (5000, 5000), (3000, 5000), (2200, 5300)] {
    marks = stroke([(4000, 200, 45), (4000, 5000, 45), (x, y, flick)])
    tab.visit(address_of(Sketch { marks }))
    visitor.skip_to_end(tab)
    word = tab.bounding_box(css(".label rect"))
    expect not tab.bounding_boxes(css(".shirt, .helmet, .thought rect"))
      .any(it => it.overlaps(word))
  }
}

// Lines that end in the open, in a crowd of holds, after a swing, and in each top corner.
fn open_each_ending(check: fn(BrowserTab)) {
  tab = open_tab(route_a)
  tab.set_reduced_motion(true)
  corners = [0, 8000].map(x => stroke([(4000, 200, 45), (x, 8400, 45)]))
  for marks in corners + [straight_up(flick), daydream.line_for(2), doodle(5), tangle(2)] {
    tab.visit(address_of(Sketch { marks }))
    skip_to_end(tab)
    check(tab)
  }
}

test "the finish label is clear of the holds, the other words, the handle and the climber's cheer" {
  set_time_limit(120s)
  open_each_ending(tab => {
    word = tab.bounding_box(css(".finish rect"))
    others = css(".hold .upper, .label rect, .handle, .helmet, .thought :is(rect, circle)")
    expect not tab.bounding_boxes(others).any(other => other.overlaps(word))
  })
}

test "a hold can be dragged to where the finish label is, and from there, and the label makes way" {
  tab = open_tab(route_a)
  word = places_in(tab, ".finish .word", "transform")[0]
  expect word == hold_place(tab, 28).plus(Point { y: 310 })
  shift = word.minus(hold_place(tab, 9))
  visitor.begin_drag(tab, 9, shift.x, shift.y)
  tab.pointer_up()
  expect not tab.bounding_box(css(".finish rect")).overlaps(tab.bounding_box(css("#hold-9 .upper")))

  visitor.begin_drag(tab, 28, 100, 0)
  expect hold_place(tab, 28).x > 3720
  expect_finish_label_on(tab, 28)
}

test "both hands show on the finish hold, side by side, and nothing is drawn over them" {
  set_time_limit(120s)
  open_each_ending(tab => {
    [left, right] = tab.bounding_boxes(css(".body ~ .hand")) else panic("there are two hands")
    expect left.x + 0.8 * left.width < right.x and tab.count(css(".hand")) == 2
    expect tab.count(css(".climber ~ * .thought")) == 0
    expect not tab.bounding_boxes(css(".label rect, .handle"))
      .any(it => it.overlaps(left) or it.overlaps(right))
    hold = places_in(tab, ".finish .tape", "d")[0]
    expect places_in(tab, ".hand:last-child", "transform")[0].is_within(51, hold)
      and places_in(tab, ".body + .hand", "transform")[0].is_within(51, hold)
  })
}
