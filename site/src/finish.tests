// The finish, as a visitor sees it.
import test_tabs { BrowserTab, becomes_true, css, open_tab, wait }
import ./testing/links { removals, route_a, route_with_gap }
import ./testing/strokes { steady }
import ./testing/visitor {
  body_place, draw, end_handle, expect_finish_label_on, hold_count, hold_place, matches,
  pause_after, places_in, progress, remove_hold, rows, skip_to_end, thoughts, tips, to,
}

with test_tabs

// Hold 27 is at (4.8, 7.6), so the body has to leave the line to match it.
const far_finish = "{route_a}00q3pc5v4"

fn expect_to_finish_on(tab: BrowserTab, number: Int) {
  pause_after(tab, 0)
  expect_finish_label_on(tab, number)
  pause_after(tab, progress(tab).1 - 1)
  expect thoughts(tab).is_empty()
  skip_to_end(tab)
  expect thoughts(tab) == ["It goes!"]
    and tips(tab)[..2] == [hold_place(tab, number), hold_place(tab, number)]
}

test "the other hand joins the higher one, in a move that's counted and played like any other" {
  tab = open_tab(route_a)
  expect tab.texts(css("dd")) == ["28", "12", "33", "1"] and hold_count(tab) == 28
  expect rows(tab)[31..] == ["32 Left hand to 28 36 cm", "33 Right hand to 28 match 67 cm"]
  expect_to_finish_on(tab, 28)
  expect tips(tab)[2..] == [hold_place(tab, 22), hold_place(tab, 23)]

  tab.click("Previous move")
  expect progress(tab) == (32, 33) and tips(tab)[1] == hold_place(tab, 27)
  tab.click("Next move")
  wait(300ms)
  expect tips(tab)[1] != hold_place(tab, 27) and thoughts(tab).is_empty()
  wait(300ms)
  expect thoughts(tab) == ["It goes!"]
}

test "when the finish hold is removed, its match is struck out and another is new" {
  tab = open_tab(route_a)
  as_set = rows(tab)
  remove_hold(tab, 28)
  expect progress(tab).1 == 32
    and rows(tab)[31..] == [
      "– Left hand to 28 36 cm",
      "– Right hand to 28 match 67 cm",
      "32 Left hand to 27 new match 73 cm",
    ]
  expect tab.count(css("del")) == 2 and tab.count(css("li.added:last-child")) == 1
  expect tab.count(css(".arrows .dropped")) == 2 and tab.count(css(".arrows .changed")) == 1
  expect_to_finish_on(tab, 27)
  tab.click("Reset")
  expect rows(tab) == as_set
  expect_to_finish_on(tab, 28)
}

test "a hold that's dragged above the finish, or level with a higher number, takes its place" {
  above = open_tab("{route_a}00q38o5v4")
  expect matches(above) == ["33 Left hand to 27 new match 56 cm"]
  expect_to_finish_on(above, 27)
  level = open_tab("{route_a}00q38o5tb")
  expect hold_place(level, 27).y == hold_place(level, 28).y
  expect_to_finish_on(level, 27)
}

test "a change lower down leaves the match alone, and one to its own holds alters it" {
  tab = open_tab(route_a)
  remove_hold(tab, 9)
  expect tab.texts(css("li:not(.added, .altered):last-child :is(.what, .tag)"))
    == ["Right hand to 28", "match"]
  expect tab.texts(css(".changes p")) == ["Moves: 2 new, 2 altered, 3 dropped"]
  visitor.begin_drag(tab, 28, 100, 0)
  expect tab.count(css("li.altered .tag.match")) == 1
}

test "a match on a slow line isn't delicate" {
  tab = open_tab("/#v2-04q--33405k00a33433400a-")
  expect hold_count(tab) == 27 and progress(tab).1 == 35
  expect rows(tab)[33].starts_with("34 Right hand to 27 delicate")
  expect rows(tab)[34] == "35 Left hand to 27 match 60 cm"
}

test "a climber who's stuck has no match, and no finish hold" {
  tab = open_tab(route_with_gap)
  expect progress(tab).1 == 17 and matches(tab).is_empty() and tab.count(css("del .tag.match")) == 1
  skip_to_end(tab)
  expect thoughts(tab) == ["I'm stuck here!"] and tab.count(css(".finish")) == 0
}

test "a climber who can't get on has no match, and no finish hold" {
  tab = open_tab(route_a + removals(1, 8))
  expect thoughts(tab) == ["Nothing to start on!"]
  expect matches(tab).is_empty() and tab.count(css(".finish")) == 0
}

test "there's no match if both hands can't reach the finish hold, and the page says so" {
  tab = open_tab("{route_a}00q3e8668")
  expect progress(tab).1 == 32 and matches(tab).is_empty()
  expect_finish_label_on(tab, 27)
  skip_to_end(tab)
  expect thoughts(tab) == ["I can't match it!"]
    and tab.has_text(css(".hint"), "Drag it or a foothold")
  expect tab.has_text(css(".changes"), "No way to match the finish hold was found.")
}

test "drawing on from the end leaves the old finish out" {
  set_time_limit(120s)
  tab = open_tab(route_a)
  before = rows(tab)
  tab.set_frame_rate(10)
  expect becomes_true(30s, () => thoughts(tab) == ["It goes!"])
  draw(tab, end_handle(tab), [to(6000, 7000, steady)])
  joined = rows(tab)
  expect joined[..32] == before[..32]
    and joined.size > 34
    and matches(tab) == joined[joined.size - 1..]

  expect places_in(tab, ".finish .tape", "d")[0].x > 5000

  wait(300ms)
  friend = open_tab(tab.address(), browser: "friend")
  expect rows(friend) == joined
  tab.click("Undo")
  expect rows(tab) == before and tab.is_disabled("Undo")
  expect_to_finish_on(tab, 28)
}

test "drawing on from a body that the match has shifted, or is shifting, leaves the match out" {
  set_time_limit(120s)
  for (time, handle) in [(300ms, ".handle:not(.end)"), (600ms, ".handle.end")] {
    tab = open_tab(far_finish)
    moves = tab.texts(css("button .what"))
    pause_after(tab, 32)
    resting = body_place(tab)
    expect tab.count(css(".handle")) == 2
    tab.click("Next move")
    wait(time)
    if tab.is_visible("Pause") { tab.click("Pause") }
    expect body_place(tab).x > resting.x + 100
      and places_in(tab, handle, "transform") == [body_place(tab)]
    draw(tab, body_place(tab), [to(6000, 7000, steady)])
    expect tab.texts(css("button .what"))[..32] == moves[..32] and matches(tab).size == 1
    pause_after(tab, 32)
    expect body_place(tab) == resting
    tab.close()
  }
}

test "another climber on kept holds matches too, and stays before the match or after it" {
  tab = open_tab(route_a)
  skip_to_end(tab)
  tab.click("Keep these holds, and try other heights")
  expect progress(tab) == (33, 33)
  tab.type("Height", "160")
  expect thoughts(tab) == ["It goes!"] and matches(tab).size == 1
  expect_to_finish_on(tab, 28)

  tab.click("Previous move")
  tab.click("Undo")
  expect progress(tab) == (32, 33)
}

test "no move is added for a hand that's on the finish hold already" {
  // Hold 27 has been dragged onto hold 28.
  tab = open_tab("{route_a}00q2t65tb")
  expect hold_place(tab, 27) == hold_place(tab, 28) and matches(tab).is_empty()
  skip_to_end(tab)
  expect thoughts(tab) == ["It goes!"] and tab.count(css(".body ~ .hand")) == 2
}
