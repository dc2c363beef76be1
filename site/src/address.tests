import test_tabs { BrowserTab, css, open_tab, wait }
import ./rules/point { Point }
import ./rules/sketch { Sketch }
import ./testing/links { address_of, changes_to_a, older_a, route_a }
import ./testing/routes { set_on }
import ./testing/strokes { at, doodle, light_flick }
import ./testing/visitor {
  begin_drag, blank_wall, body_place, draw, draw_straight_up, hold_count, hold_places, pause_after,
  progress, remove_hold, rows, to,
}

with test_tabs

test "a copied link gives a friend the same wall, and so does a reload" {
  tab = blank_wall()
  draw_straight_up(tab)
  tab.type("Height", "182")
  begin_drag(tab, 5, 150, 0)
  tab.pointer_up()
  remove_hold(tab, 11)
  tab.click("Pause")
  moves = rows(tab)
  wait(300ms)
  tab.reload()
  expect rows(tab) == moves and tab.is_disabled("Undo")

  tab.click("Copy link")
  (site, code) = (tab.copied() else "").cut('#')
  expect site.starts_with("http")
  friend = open_tab("/#{code else ""}", browser: "friend")
  expect rows(friend) == moves and friend.value("Height") == "182"
}

test "the page draws the very holds and moves that the rules give" {
  for seed in 1..=4 {
    worked = set_on(doodle(seed), 110 + 20 * seed)
    route = worked.ascent().climb
    tab = open_tab(address_of(worked.drawing))
    expect hold_places(tab) == route.holds.map(hold => hold.at)
    expect tab.texts(css(".what"))
      == route.moves.map(move => "{move.limb.label} to {move.target().id + 1}")
    tab.close()
  }
}

test "a link that's broken says so, and the page still works" {
  tab = open_tab("/#04q--0010")
  expect tab.has_text(css(".toast"), "couldn't be read")
  draw_straight_up(tab)
  expect hold_count(tab) > 12
}

test "a link whose version isn't known is treated as a broken one" {
  tab = open_tab("/")
  tab.click("Daydream")
  wait(300ms)
  expect tab.address().starts_with("/#v2-")
  friend = open_tab(tab.address().replace("#v2-", "#v3-"), browser: "friend")
  expect friend.has_text(css(".toast"), "That link's route couldn't be read.")
  expect hold_count(friend) == 0
}

// How many holds, moves and swings there are.
fn figures(tab: BrowserTab) -> List<Text> { tab.texts(css("dl div:not(:nth-child(2)) dd")) }

test "an older link whose holds are set as they were opens with its changes" {
  tab = open_tab(older_a + changes_to_a)
  expect figures(tab)[..2] == ["27", "32"] and tab.count(css(".toast")) == 0
  expect tab.texts(css(".changes p")) == ["Moves: 2 new, 6 altered, 3 dropped"]
  expect tab.count(css("#scar-9")) == 1
    and visitor.hold_place(tab, 20) == Point { x: 4500, y: 5600 }

  tab.click("Copy link")
  code = (tab.copied() else "").cut('#').1 else ""
  friend = open_tab("/#{code}", browser: "friend")
  expect code.starts_with("v2-") and friend.count(css(".toast")) == 0
  expect rows(friend) == rows(tab)
}

test "an older link whose holds are set differently says that its changes were dropped" {
  unchanged = open_tab("/#04q--33405k0193345640193346ek04q-", browser: "friend")
  expect figures(unchanged)[2] == "1" and unchanged.count(css(".toast")) == 0

  tab = open_tab("/#04q--33405k0193345640193346ek04q-00s7pr000")
  expect tab.has_text(css(".toast"), "That link's changes were dropped")
  expect hold_places(tab) == hold_places(unchanged) and tab.count(css(".scar, .changes")) == 0
  expect_reload_to_keep_wall(tab)
  expect tab.count(css(".toast")) == 0
}

test "a reload keeps a hold that was removed from a route that ends with a swing" {
  set_time_limit(120s)
  tab = blank_wall()
  draw(tab, at(4000, 200), [to(4000, 6700, 40), to(4000, 8300, light_flick)])
  at = visitor.hold_place(tab, 29)
  remove_hold(tab, 29)
  expect_reload_to_keep_wall(tab)
  expect visitor.places_in(tab, "#scar-29", "transform") == [at]

  // The swing landed on that hold, so it's struck out.
  expect tab.count(css("del .tag.swing")) == 1 and tab.count(css(".toast")) == 0
}

test "a link that's opened over a route can be undone" {
  tab = blank_wall()
  draw_straight_up(tab)
  mine = hold_places(tab)
  wait(300ms)
  tab.visit(address_of(Sketch { marks: doodle(1) }))
  expect hold_places(tab) != mine
  tab.click("Undo")
  expect hold_places(tab) == mine
}

fn expect_reload_to_keep_wall(tab: BrowserTab) {
  wait(300ms)
  before = wall_and_height(tab)
  tab.reload()
  expect wall_and_height(tab) == before
}

fn wall_and_height(tab: BrowserTab) -> (List<Text>, Text) {
  (tab.texts(css("h2, dd, .what")), tab.value("Height"))
}

test "a reload keeps a line that was daydreamed on a blank wall" {
  tab = blank_wall()
  tab.click("Daydream")
  expect_reload_to_keep_wall(tab)
}

test "a reload keeps a route that a broken link was opened over" {
  tab = open_tab("/")
  tab.click("Daydream")
  wait(300ms)
  tab.visit("/#04q--0010")
  expect_reload_to_keep_wall(tab)
}

test "a reload keeps the wall after Back has gone to the address with no route in it" {
  tab = open_tab("/")
  tab.visit(address_of(Sketch { marks: doodle(1) }))
  wait(300ms)
  tab.back()
  expect_reload_to_keep_wall(tab)
}

test "Back and Forward each bring back the route that was at that address" {
  tab = open_tab("/")
  tab.click("Daydream")
  wait(300ms)
  mine = wall_and_height(tab)
  tab.visit(address_of(Sketch { marks: doodle(1), height: 150 }))
  wait(300ms)
  theirs = wall_and_height(tab)
  tab.back()
  expect wall_and_height(tab) == mine and theirs != mine
  tab.forward()
  expect wall_and_height(tab) == theirs
}

type Address = bare | blank | broken | route(seed: u8)

fn code_of(address: Address) -> Text {
  match address {
    :bare => ""
    :blank => "04q---"
    :broken => "04q--0010"
    :route(seed) => link.write(Sketch { marks: doodle(seed)[..20] })
  }
}

type Step = daydream | remove_a_hold | undo | redo | grow | visit(Address) | peek_at(Address)

test "wherever a visit starts and whatever is done in it, a reload keeps the wall" (
  start: Address,
  first: Step,
  second: Step?,
  third: Step?,
) {
  set_time_limit(120s)
  tab = open_tab("/#{code_of(start)}")
  tab.set_frame_rate(4)
  for step in [some(first), second, third].filter_map(it => it) {
    match step {
      :daydream => tab.click("Daydream")
      :remove_a_hold => for key in ["n", "delete"] { tab.press(key) }
      :undo => tab.press("ctrl+z")
      :redo => tab.press("ctrl+shift+z")
      :grow => tab.type("Height", "190")
      :visit(address) => tab.visit("/#{code_of(address)}")
      // A visit to the present address adds nothing to go back from.
      :peek_at(address) => if (tab.address().cut('#').1 else "") != code_of(address) {
        tab.visit("/#{code_of(address)}")
        wait(300ms)
        tab.back()
      }
    }

    wait(300ms)
  }

  expect_reload_to_keep_wall(tab)
}

test "a line is turned round only if it ends more than 1.2 m below its start" {
  for (marks, holds, moves, end) in [
    ("3343uw0193342xk019", 24, 35, at(4000, 3800)),
    ("3343uw0193342us019", 22, 28, at(4000, 5000)),
  ] {
    tab = open_tab("/#v2-04q--{marks}-")
    expect hold_count(tab) == holds and progress(tab).1 == moves

    // The match may shift the body, so this stops just before it.
    pause_after(tab, moves - 1)
    expect body_place(tab) == end
  }
}

// A test's tab can't refuse the clipboard. A visitor whose browser does is sent to the address.
test "Copy link brings an older link's address up to date" {
  tab = open_tab(older_a)
  wait(300ms)
  expect tab.address() == older_a
  tab.click("Copy link")
  expect tab.address() == route_a
}
