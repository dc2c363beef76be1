import test_tabs { BoundingBox, BrowserTab, css, open_tab }
import ../testing/links { removals, route_a }
import ../testing/strokes { at, brisk }
import ../testing/visitor {
  begin_stroke, draw, draw_straight_up, hold_count, hold_place, on_phone, skip_to_end, to,
}

with test_tabs

const on_handles = "Draw on from the ⊕ handle, or pause for one on the climber."

test "the hint asks for a line until one has been drawn, and is then about the holds" {
  set_time_limit(120s)
  tab = open_tab("/")
  tab.click("Clear the wall")
  draw(tab, at(1000, 1000), [to(1000, 1400, brisk)])
  tab.click("Daydream")
  expect tab.texts(css(".hint"))
    == ["Draw your own line, or pick a hold to drag or remove. {on_handles}"]

  tab.click("Clear the wall")
  draw_straight_up(tab)
  expect tab.texts(css(".hint"))
    == ["Drag a hold to move it, or pick one to remove it. {on_handles}"]
  tab.click("Daydream")
  expect tab.texts(css(".hint"))
    == ["Drag a hold to move it, or pick one to remove it. {on_handles}"]
  tab.click("Clear the wall")
  expect tab.texts(css(".hint")) == ["Draw a line up the cliff."]
}

const to_the_top = "/#v2-04q--33405k01948s6ek019-"
const small_windows = [(360, 640), (375, 553), (844, 390)]

fn expect_to_hide_none_of(tab: BrowserTab, selector: Str) {
  strip = tab.bounding_box(css(".hint, .tools"))
  others = tab.bounding_boxes(css(selector))
  expect others.size > 0 and not others.any(other => other.overlaps(strip))
}

test "in a small window, the hint hides no hold, and none of the finish" {
  set_time_limit(120s)
  for (width, height) in small_windows {
    tab = on_phone("/", width: width, height: height)
    for address in ["/", route_a, to_the_top] {
      if address != "/" { tab.visit(address) }
      skip_to_end(tab)
      expect tab.is_visible(css(".hint")) and tab.is_visible("It goes!")
      expect_to_hide_none_of(tab, ".hold, .finish, .hand, .thought, .handle")
    }

    count = hold_count(tab)
    visitor.tap(tab, hold_place(tab, 37))
    expect tab.texts(css(".tools strong")) == ["Hold 37"] and hold_count(tab) == count
    expect_to_hide_none_of(tab, ".hold, .finish, .hand, .thought, .handle")
    tab.close()
  }
}

// Each thing that the strip can show. A hold that has been moved has the most buttons.
type Showing = topped | blank | grounded | stuck | unmatched | moved_hold | drawing

fn bring_up(tab: BrowserTab, showing: Showing) {
  tab.visit(match showing {
    :topped => to_the_top
    :blank | :drawing => "/#v2-04q---"
    :grounded => route_a + removals(1, 8)
    :stuck => route_a + removals(13, 22)
    :unmatched => "{route_a}00q3e8668"
    :moved_hold => "{route_a}0002u01k0"
  })

  if showing == :moved_hold { tab.press("n") }
  if showing == :drawing { begin_stroke(tab, at(1000, 1000), [to(1000, 1400, brisk)]) }
}

test "whatever the strip shows in any window, it's clear of the rock, and the rock stays put" {
  set_time_limit(120s)
  windows =
    small_windows[..] + [(390, 844), (360, 1200), (760, 553), (761, 553), (1280, 720), (2400, 390)]

  // Buttons are larger on a touch screen.
  tab = on_phone("/")
  tab.set_reduced_motion(true)
  var rocks = Map<Size, BoundingBox>(), words = Set<Text>()
  for showing in Showing.all {
    bring_up(tab, showing)
    words.add(tab.texts(css(".banner"))[0])
    for i, (width, height) in windows {
      tab.resize(width, height)
      (strip, rock) = (tab.bounding_box(css(".hint, .tools")), tab.bounding_box(css(".turf")))
      expect rocks.get_or_insert(i, rock) == rock
      expect strip.y >= 0.0 and strip.y + strip.height <= rock.y
      expect strip.x >= 0.0 and strip.x + strip.width <= F64(width)

      // Nothing is drawn outside the wall's own box, and no press on it can land on a button.
      expect not strip.overlaps(tab.bounding_box(css(visitor.wall)))
    }
  }

  expect words.size == Showing.all.size
}
