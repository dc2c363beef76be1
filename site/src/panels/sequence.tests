import test_tabs { BrowserTab, css, open_tab, wait }
import ../rules/sketch { Sketch }
import ../testing/links { address_of, older_a }
import ../testing/strokes { at, brisk, flick, light_flick, slow, straight_up, stroke }
import ../testing/visitor {
  begin_drag, blank_wall, draw, draw_straight_up, hold_place, pause_after, progress, remove_hold,
  thoughts, tips, to,
}

with test_tabs

const limb_names: List<Text> = ["Left hand", "Right hand", "Left foot", "Right foot"]

// Steps through the climb, and checks each row against what the drawn climber does.
fn expect_rows_to_match_climber(tab: BrowserTab) {
  (names, distances) = (tab.texts(css("button .what")), tab.texts(css("button .distance")))
  expect names.size == progress(tab).1 and names.size > 0
  pause_after(tab, 0)
  var before = tips(tab)
  for i, name in names {
    pause_after(tab, i + 1)
    after = tips(tab)
    [limb] =
      [0, 1, 2, 3].filter(it => before[it] != after[it]) else panic("just one limb should move")
    number =
      name.strip_prefix("{limb_names[limb]} to ")?.to_int() else panic("{name} names another limb")
    expect hold_place(tab, number) == after[limb]
    expect " {distances[i]}".ends_with(
      " {(F64(before[limb].distance_to(after[limb])) / 10.0).to_fixed(0)} cm"
    )
    before = after
  }
}

test "each row names the limb, the hold and the distance that the climber really takes" {
  tab = blank_wall()
  draw_straight_up(tab)
  expect_rows_to_match_climber(tab)
  expect tab.count(css(".changes")) == 0 and tab.count(css(".arrows g")) == 0
}

test "removing a hold strikes out its moves, and shows what replaces them" {
  tab = blank_wall()
  draw_straight_up(tab)
  original = tab.texts(css(".what"))
  remove_hold(tab, 11)
  expect_rows_to_match_climber(tab)

  expect tab.texts(css("li:not(.added) .what")) == original
  expect tab.texts(css("del .what")).any(name => name.ends_with(" to 11"))
  (added, altered, dropped) =
    (tab.count(css("li.added")), tab.count(css("li.altered")), tab.count(css("del")))
  expect tab.texts(css(".changes p"))
    == ["Moves: {added} new, {altered} altered, {dropped} dropped"]
  expect tab.count(css(".arrows .changed")) == added + altered
  expect tab.count(css(".arrows .dropped")) == dropped

  tab.click("Reset")
  expect tab.texts(css(".what")) == original and tab.count(css(".scar")) == 0
}

test "a hold that's dropped on the hand's last one gives no row in which nothing moves" {
  tab = blank_wall()
  draw_straight_up(tab)
  [last, next, ..] = tab.texts(css(".what"))
      .filter_map(name => name.strip_prefix("Left hand to ")?.to_int())
    else panic("the left hand should move twice")
  shift = hold_place(tab, last).minus(hold_place(tab, next))
  begin_drag(tab, next, shift.x, shift.y)
  tab.pointer_up()
  expect hold_place(tab, next).is_within(15, hold_place(tab, last))

  expect_rows_to_match_climber(tab)
  for distance in tab.texts(css("button .distance")) {
    words = distance.words().list()
    expect (words[words.size - 2].to_int() else 0) >= 5
  }

  expect not tab.has_text(css(".changes"), "No way to the top")
}

test "the rows show the old and new distances while a hold is still being dragged" {
  tab = blank_wall()
  draw_straight_up(tab)
  original = tab.texts(css(".distance"))
  begin_drag(tab, 11, 0, -90)
  for i, distance in tab.texts(css(".distance")) {
    expect distance == original[i] or distance.starts_with(original[i].replace("cm", "→"))
  }

  expect tab.count(css("li.altered .distance"), showing: "→") >= 2
}

test "a swing is marked on the wall and in the list" {
  tab = blank_wall()
  draw(tab, at(5000, 300), [to(5000, 2500, brisk), to(6800, 3400, flick), to(6800, 5000, brisk)])
  expect tab.count(css(".arrows .swing")) == 1 and tab.texts(css(".label")) == ["swing"]
  expect tab.texts(css("li:has(.tag.swing) .what"))[0].starts_with("Right hand")
}

test "a swing that ends the line is marked on the wall and in the list, and the climb goes" {
  tab = blank_wall()
  draw(tab, at(4000, 200), [to(4000, 6700, 40), to(4000, 8300, light_flick)])
  expect tab.count(css(".arrows .swing")) == 1 and tab.texts(css(".label")) == ["swing"]
  expect tab.count(css(".tag.swing")) == 1
    and tab.count(css("li:nth-last-child(2) .tag.swing")) == 1
  visitor.skip_to_end(tab)
  expect thoughts(tab) == ["It goes!"]
}

test "a swing's row says where the other three limbs land, on a phone too" {
  tab = open_tab(older_a)
  expect tab.texts(css("dd"))[0] == "28" and progress(tab).1 == 33
  expect tab.texts(css("li:nth-child(14) button > span:not(.dot)")) == [
    "14",
    "Right hand to 15",
    "swing",
    "187 cm",
    "left hand to 14, left foot to 13, right foot to 16",
  ]
  expect tab.count(css(".landing")) == 1
  pause_after(tab, 14)
  expect tips(tab) == [14, 15, 13, 16].map(number => hold_place(tab, number))

  for width in [1280, 360, 320] {
    tab.resize(width, 740)
    (row, words) = (tab.bounding_box(css("[aria-current]")), tab.bounding_box(css(".landing")))
    expect words.y + words.height <= row.y + row.height
    expect not tab.overflows_horizontally(css("#moves"))
  }
}

test "the list follows the climber past the taller rows of many swings" {
  zigzag = stroke(List.filled_by(5, i => (500 + 7000 * (i % 2), 1000 + 1500 * i, flick)))
  tab = open_tab(address_of(Sketch { marks: zigzag }))
  tab.set_reduced_motion(true)
  tab.resize(360, 740)
  pause_after(tab, 9)
  wait(200ms)
  expect tab.count(css(".landing")) > 11
  expect (
    tab.bounding_box(css("li:nth-child(6) button")).y - tab.bounding_box(css("#moves")).y
  ).abs() < 2.0
}

test "clicking a row plays just that move, and the list follows the climber" {
  tab = blank_wall()
  draw_straight_up(tab, speed: slow)
  tab.click(css("li:nth-child(3) button"))
  wait(1s)
  expect progress(tab).0 == 3 and tab.texts(css("[aria-current] .ordinal")) == ["3"]

  tab.set_reduced_motion(true)
  pause_after(tab, 40)
  wait(200ms)
  expect tab.bounding_box(css("[aria-current]")).overlaps(tab.bounding_box(css("#moves")))
}

test "a swing whose foothold has been moved is shown as changed" {
  tab = open_tab(address_of(Sketch { marks: straight_up(flick) }))
  for key in ["p", "left"] { tab.press(key) }
  expect tab.is_visible("Hold 16, foothold")
  expect tab.texts(css(".changes p")) == ["Moves: 1 altered"]
  expect tab.count(css("li.altered")) == 1 and tab.count(css(".arrows .swing.changed")) == 1
  expect tab.texts(css("li.altered .tag")) == ["altered", "swing"]
  expect not tab.has_text(css("li.altered"), "→")
}
