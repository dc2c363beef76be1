// What a visitor does and sees, for the page tests to share. Places are in the wall's millimeters.
import test_tabs { BrowserTab, css, open_blank_tab, open_tab, wait }
import ../rules/point { Point }
import ./strokes { brisk }

pub const wall = ".wall"

// A first visit has a route on the wall already, so this opens a link to an empty one.
pub fn blank_wall() -> BrowserTab { open_tab("/#04q---") }

pub fn on_phone(address: Str, width: Int = 390, height: Int = 844) -> BrowserTab {
  tab = open_blank_tab()
  tab.add_touch_screen()
  tab.resize(width, height)
  tab.visit(address)
  tab
}

pub fn touch(tab: BrowserTab, at: Point, finger: Int = 1) {
  tab.finger_down(css(wall), F64(at.x), F64(-at.y), finger: finger)
}

pub fn tap(tab: BrowserTab, at: Point) {
  touch(tab, at)
  tab.finger_up()
}

pub fn point_at(tab: BrowserTab, x: Int, y: Int) { tab.point_at(css(wall), F64(x), F64(-y)) }

// One straight part of a stroke. The pointer first waits for `rest`, and is then reported every
// `interval` milliseconds. A real one is reported every 16 or so, but each report is slow to test.
pub data Leg { end: Point, speed: Int, rest: Duration, interval: Int }

pub fn to(x: Int, y: Int, speed: Int, rest: Duration = 0ms, interval: Int = 96) -> Leg {
  Leg { end: Point { x, y }, speed, rest, interval }
}

// Presses at `start` and goes along each leg, without letting go.
pub fn begin_stroke(tab: BrowserTab, start: Point, legs: [Leg]) {
  point_at(tab, start.x, start.y)
  tab.pointer_down()
  for i, leg in legs {
    glide(tab, if i == 0 { start } else { legs[i - 1].end }, leg)
  }
}

fn glide(tab: BrowserTab, from: Point, leg: Leg) {
  wait(leg.rest)
  time = 10 * from.distance_to(leg.end) / leg.speed
  steps = max(time.ceil_div(leg.interval), 1)
  for step in 1..=steps {
    wait(Duration.from_ms(time * step / steps - time * (step - 1) / steps))
    place = from.toward(leg.end, step, steps)
    point_at(tab, place.x, place.y)
  }
}

pub fn draw(tab: BrowserTab, start: Point, legs: [Leg]) {
  begin_stroke(tab, start, legs)
  tab.pointer_up()
}

pub fn draw_straight_up(tab: BrowserTab, speed: Int = brisk) {
  draw(tab, Point { x: 6800, y: 300 }, [to(6800, 5000, speed)])
}

// Every place in an attribute such as "M10,-20 30,-40" or "translate(10,-20)".
pub fn places_in(tab: BrowserTab, selector: Str, attribute: Str) -> List<Point> {
  text = tab.attribute(css(selector), attribute) else panic("{selector} has no {attribute}")
  text
    .replace("translate(", "")
    .replace(")", "")
    .replace("M", "")
    .replace("Q", "")
    .words()
    .list()
    .map(point_in)
}

fn point_in(pair: Str) -> Point {
  (x, y) = pair.cut(',')
  Point { x: x.to_int() else panic("no x"), y: -(y?.to_int() else panic("no y")) }
}

pub fn hold_place(tab: BrowserTab, number: Int) -> Point {
  places_in(tab, "#hold-{number}", "transform")[0]
}

pub fn hold_count(tab: BrowserTab) -> Int { tab.count(css(".hold")) }

pub fn hold_places(tab: BrowserTab) -> List<Point> {
  List.filled_by(hold_count(tab), i => hold_place(tab, i + 1))
}

// The shoulder or hip, the elbow or knee, and the hand or foot, as they're drawn.
pub fn limb_places(tab: BrowserTab, limb: Str) -> List<Point> {
  places_in(tab, ".climber .{limb}", "d")
}

pub const limbs: List<Text> = ["left_hand", "right_hand", "left_foot", "right_foot"]

pub fn tips(tab: BrowserTab) -> List<Point> { limbs.map(limb => limb_places(tab, limb)[2]) }

// The move that the climber is on, and how many there are.
pub fn progress(tab: BrowserTab) -> (Int, Int) {
  (at, total) = tab.texts(css(".count"))[0].cut('/')
  (at.trim().to_int() else panic("no move"), total?.trim().to_int() else panic("no total"))
}

pub fn pause_after(tab: BrowserTab, moves: Int) { tab.type("Moves made", "{moves}") }
pub fn skip_to_end(tab: BrowserTab) { pause_after(tab, progress(tab).1) }

pub fn rows(tab: BrowserTab) -> List<Text> { tab.texts(css(".entry")) }
pub fn thoughts(tab: BrowserTab) -> List<Text> { tab.texts(css(".thought")) }
pub fn matches(tab: BrowserTab) -> List<Text> { tab.texts(css("button.entry:has(.tag.match)")) }
pub fn end_handle(tab: BrowserTab) -> Point { places_in(tab, ".handle.end", "transform")[0] }

pub fn expect_finish_label_on(tab: BrowserTab, number: Int) {
  expect tab.texts(css(".finish")) == ["finish"]
    and places_in(tab, ".finish .tape", "d")[0] == hold_place(tab, number)
}

pub fn pick(tab: BrowserTab, at: Point) {
  point_at(tab, at.x, at.y)
  tab.pointer_down()
  tab.pointer_up()
}

pub fn remove_hold(tab: BrowserTab, number: Int) {
  pick(tab, hold_place(tab, number))
  tab.click("Remove")
}

// Takes hold of it and moves it by that much, without letting go.
pub fn begin_drag(tab: BrowserTab, number: Int, right: Int, up: Int) {
  at = hold_place(tab, number)
  point_at(tab, at.x, at.y)
  tab.pointer_down()
  point_at(tab, at.x + right, at.y + up)
}

// Every place where a hand or a foot rests, over the whole climb.
pub fn places_touched(tab: BrowserTab) -> List<Point> {
  var touched = List<Point>()
  for done in 0..=progress(tab).1 {
    pause_after(tab, done)
    touched.extend(tips(tab))
  }

  touched
}

pub fn body_place(tab: BrowserTab) -> Point {
  transform = tab.attribute(css(".climber .body"), "transform") else panic("there's no body")
  point_in(transform.cut(')').0.replace("translate(", ""))
}
