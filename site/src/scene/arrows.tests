import test_tabs { BrowserTab, css, open_tab, wait }
import ../rules/daydream
import ../rules/sketch { Sketch }
import ../testing/links { address_of }
import ../testing/strokes { at, brisk, doodle, flick, straight_up, stroke, tangle }
import ../testing/visitor { blank_wall, draw, places_in, tips, to }

with test_tabs

test "a swing's arrow runs from where the catching hand was to the grip that it catches" {
  tab = blank_wall()
  draw(tab, at(5000, 300), [to(5000, 2500, brisk), to(3200, 3400, flick), to(3200, 5000, brisk)])
  number = tab.texts(css("li:has(.tag.swing) .ordinal"))[0].to_int() else panic("no swing")
  tab.type("Moves made", "{number - 1}")
  before = tips(tab)[0]
  tab.type("Moves made", "{number}")
  after = tips(tab)[0]

  [tail, _, head] = places_in(tab, ".swing .shaft", "d") else panic("a curve has three points")
  expect tail.is_within(120, before)
    and head.is_within(230, after)
    and not after.is_within(1500, before)

  // Once its grip has been moved, the swing counts as changed too.
  expect tab.count(css(".swing.changed")) == 0
  grip = visitor.hold_places(tab).find(after) else panic("the hand isn't on a hold")
  visitor.begin_drag(tab, grip + 1, 0, -80)
  expect tab.count(css(".swing.changed")) == 1 and tab.count(css(".label.changed")) == 1
}

fn expect_words_clear_of_holds(tab: BrowserTab) {
  holds = tab.bounding_boxes(css(".hold .upper, .scar"))
  words = tab.bounding_boxes(css(".label rect"))
  expect words.size > 0 and holds.size > 0
  expect words.all(word => not holds.any(hold => hold.overlaps(word)))
  expect words.all(word => words.count(other => other.overlaps(word)) == 1)
}

test "no hold of the welcome route is on the word that marks a swing" {
  tab = open_tab("/")
  wait(2s)
  expect_words_clear_of_holds(tab)
}

test "on any line, each word is clear of the holds and the other words, wherever a hold is dragged" {
  set_time_limit(120s)
  tab = blank_wall()
  tab.set_reduced_motion(true)
  for marks in [
    straight_up(flick),
    daydream.line_for(2),
    doodle(5),
    doodle(8),
    tangle(1),
    tangle(7),
  ] {
    tab.visit(address_of(Sketch { marks }))
    expect_words_clear_of_holds(tab)
  }

  tab.visit(address_of(Sketch { marks: daydream.line_for(3) }))
  for _ in 0..3 {
    word = places_in(tab, ".label:first-child", "transform")[0]
    shift = word.minus(visitor.hold_place(tab, 7))
    visitor.begin_drag(tab, 7, shift.x, shift.y)
    tab.pointer_up()
    expect_words_clear_of_holds(tab)
  }
}

test "the word of a swing that ends the line is clear of the climber, and of their cheer" {
  tab = blank_wall()
  tab.set_reduced_motion(true)
  for (x, y) in [(4000, 5800), (5000, 5000), (3000, 5000), (2200, 5300)] {
    marks = stroke([(4000, 200, 45), (4000, 5000, 45), (x, y, flick)])
    tab.visit(address_of(Sketch { marks }))
    visitor.skip_to_end(tab)
    word = tab.bounding_box(css(".label rect"))
    expect not tab.bounding_boxes(css(".shirt, .helmet, .thought rect"))
      .any(it => it.overlaps(word))
  }
}
