import test_tabs { BrowserTab, css, open_tab }
import ../visitor { briskly, draw, draw_straight_up, hold_count, hold_place, on_phone, skip_to_end }

with test_tabs

const on_handles = "Draw on from the ⊕ handle, or pause for one on the climber."

test "the hint asks for a line until one has been drawn, and is then about the holds" {
  set_time_limit(120s)
  tab = open_tab("/")
  tab.click("Clear the wall")
  draw(tab, [(1000, 1000, briskly), (1000, 1400, briskly)])
  tab.click("Daydream")
  expect tab.texts(css(".hint"))
    == ["Draw your own line, or pick a hold to drag or remove. {on_handles}"]

  tab.click("Clear the wall")
  draw_straight_up(tab)
  expect tab.texts(css(".hint"))
    == ["Drag a hold to move it, or pick one to remove it. {on_handles}"]
  tab.click("Daydream")
  expect tab.texts(css(".hint"))
    == ["Drag a hold to move it, or pick one to remove it. {on_handles}"]
  tab.click("Clear the wall")
  expect tab.texts(css(".hint")) == ["Draw a line up the cliff."]
}

const route_a = "/#v2-04q--33405k0193342bc0193343h004q3345eg019-"
const to_the_top = "/#v2-04q--33405k01948s6ek019-"
const small_windows = [(360, 640), (375, 553), (844, 390)]

fn expect_to_hide_none_of(tab: BrowserTab, selector: Str) {
  strip = tab.bounding_box(css(".hint, .tools"))
  others = tab.bounding_boxes(css(selector))
  expect others.size > 0 and not others.any(other => other.overlaps(strip))
}

test "in a small window, the hint hides no hold, and none of the finish" {
  set_time_limit(120s)
  for (width, height) in small_windows {
    tab = on_phone("/", width: width, height: height)
    for address in ["/", route_a, to_the_top] {
      if address != "/" { tab.visit(address) }
      skip_to_end(tab)
      expect tab.is_visible(css(".hint")) and tab.is_visible("It goes!")
      expect_to_hide_none_of(tab, ".hold, .finish, .hand, .thought, .handle")
    }

    count = hold_count(tab)
    visitor.tap(tab, hold_place(tab, 37))
    expect tab.texts(css(".tools strong")) == ["Hold 37"] and hold_count(tab) == count
    expect_to_hide_none_of(tab, ".hold, .finish, .hand, .thought, .handle")
    tab.close()
  }
}
