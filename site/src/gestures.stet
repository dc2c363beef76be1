// What the pointer does on the wall. Nothing is saved until a gesture ends, so one that's
// interrupted leaves the wall as it was.
import browser
import widgets/toasts
import ./editor
import ./playback { Bookmark }
import ./rules/climb { Hold }
import ./rules/handles { Handle }
import ./rules/line { Pen }
import ./rules/onward { Refusal, Stump }
import ./rules/point { Point }
import ./rules/stroke { Onward, Stroke }
import ./scene/frame
import ./studio

// A hold that's under the pointer. It has no `place` until it has been moved on purpose.
data Drag { hold: Hold, pressed_at: Point, place: Point? = none }

type Gesture = idle | drawing(stroke: Stroke) | dragging(drag: Drag)

var gesture = Gesture.idle

// Only the pointer that began a gesture can go on with it.
var pointer = 0

// Where the climber was, once the gesture has called them away.
var left: Bookmark? = none

// A press on a hold that hasn't dragged it. It `is_second` if the press before was one too, on that
// same hold, and left it picked.
data Click { id: Size, is_second: Bool }

// It's none if the page's last press was anything else.
var last_click: Click? = none

// Whether a line has been drawn by hand since the page was loaded.
pub var has_drawn = false

pub live is_drawing = @gesture is :drawing(stroke) and stroke.has_begun()
pub live is_dragging = @gesture is :dragging(drag) and drag.place is not none

pub fn press(event: PointerEvent) {
  if event.button != 0 or @gesture is not :idle or is_extra_finger(event) { return }
  @pointer = event.id
  earlier = @last_click.take()
  place = frame.place_of(event)
  hold = hold_under(event)
  if handle_under(event, hold) is some(handle) and studio.stump_after(handle.done) is some(stump) {
    studio.select(none)
    onward = Onward { handle: handle.at, stump }
    @gesture = :drawing(Stroke { pen: Pen(place, time_of(event)), onward })
    return
  }

  @last_click = hold.map(it => Click {
    id: it.id,
    is_second: earlier?.id == it.id and studio.selected == it.id,
  })

  studio.select(hold?.id)
  @gesture = match hold {
    some(held) => :dragging(Drag { hold: held, pressed_at: place })
    none => :drawing(Stroke { pen: Pen(place, time_of(event)) })
  }
}

// This hears every press on the page, and one on the wall after `press` has.
pub fn press_anywhere(event: PointerEvent) {
  if is_extra_finger(event) { cancel() }
  if @gesture is :idle { @last_click = none }
}

pub fn move(event: PointerEvent) {
  if event.id != @pointer { return }
  match @gesture {
    :idle => return
    :drawing(stroke) => go_on_drawing(stroke, event)
    :dragging(drag) => go_on_dragging(drag, event)
  }
}

pub fn release(event: PointerEvent) {
  if event.id != @pointer { return }
  match @gesture {
    :idle => return
    :drawing(stroke) => if stroke.has_begun() { end_stroke(stroke) }
    :dragging(drag) => if drag.place is some(place) {
      editor.tweak_hold(drag.hold.id, :moved(place))
    }
  }

  let_go()
}

// A browser reports one for any two quick presses that start near each other.
pub fn double_click() {
  if @last_click is some(click) and click.is_second and studio.selected == click.id {
    editor.remove_selected()
  }
}

pub fn interrupt(event: PointerEvent) {
  if event.id == @pointer { cancel() }
}

pub fn cancel() {
  if @left is some(earlier) { playback.resume(earlier) }
  let_go()
}

fn let_go() {
  @gesture = :idle
  @left = none
  studio.preview(none)
}

fn call_climber_to(done: Size) {
  @left = @left else playback.bookmark()
  playback.seek(done)
}

// A button that's let go in another window may never be reported.
task cancel_on_blur {
  loop {
    await Window.wait_for(["blur"])
    cancel()
  }
}

// If the wall changes under a gesture, as with Undo, what it was holding may be gone.
task cancel_on_change {
  restart on studio.saved

  let_go()
}

// Holds are small, so a press that's merely near one counts. A removed hold can be picked too.
fn hold_under(event: PointerEvent) -> Hold? {
  place = frame.place_of(event)
  radius = max(150, pixels(if event.touch { 16.0 } else { 9.0 }, event))
  near = (studio.holds + studio.removed_holds).filter(hold => hold.at.is_within(radius, place))
  near.min_by(hold => hold.at.distance_to(place))
}

// A finger gets a target that's 44 pixels across.
fn handle_under(event: PointerEvent, hold: Hold?) -> Handle? {
  radius = max(200, pixels(if event.touch { 22.0 } else { 14.0 }, event))
  handles.pressed(playback.handles, frame.place_of(event), radius, hold)
}

// A busy page hears of many moves in one event, and the wait for it mustn't pass for a rest.
fn lead(edit pen: Pen, event: PointerEvent) {
  for move in if pen.has_rested(time_of(event)) { moves_in(event) } else { [] } {
    pen.move_to(frame.place_of(move), time_of(move))
  }

  pen.move_to(frame.place_of(event), time_of(event))
}

// Some browsers don't keep them.
fn moves_in(event: PointerEvent) -> List<PointerEvent> {
  whole = in_full(event) else return []
  moves = whole.get_coalesced_events() catch _ { return [] }
  moves.map(move => PointerEvent {
    ..event,
    x: event.x + move.client_x - whole.client_x,
    y: event.y + move.client_y - whole.client_y,
    time_stamp: event.time_stamp + move.time_stamp - whole.time_stamp,
  })
}

fn go_on_drawing(take stroke: Stroke, event: PointerEvent) {
  lead(edit stroke.pen, event)
  if stroke.has_begun() {
    studio.preview(stroke.drawn_over(studio.saved))
    call_climber_to(stroke.moves_kept())
  }

  @gesture = :drawing(stroke)
}

fn go_on_dragging(drag: Drag, event: PointerEvent) {
  shift = frame.place_of(event).minus(drag.pressed_at)
  if drag.place is none and shift.length() < pixels(if event.touch { 8.0 } else { 4.0 }, event) {
    return
  }

  place = line.onto_wall(drag.hold.at.plus(shift))
  studio.preview(studio.saved.with_tweak(drag.hold.id, :moved(place)))
  call_climber_to(editor.moves_to_reach(drag.hold.id))
  @gesture = :dragging(Drag { ..drag, place })
  @last_click = none
}

fn end_stroke(stroke: Stroke) {
  if stroke.refusal() is some(refusal) {
    toasts.show(reason_for(refusal))
    cancel()
    return
  }

  editor.draw(stroke)
  @has_drawn = true
  if stroke.runs_out_of_chalk() { toasts.show(reason_for(:no_chalk)) }
}

fn reason_for(refusal: Refusal) -> Text {
  match refusal {
    :too_short => "That line is too short to climb. Draw a longer one."
    :no_chalk => "The chalk ran out. A line can be {line.longest_line / 1000} meters long."
    :no_room => "That line is too near the edge for the climber to get anywhere. Draw another way."
  }
}

// Whether the finger came down while another was on the screen, as in a pinch.
fn is_extra_finger(event: PointerEvent) -> Bool {
  event.touch and in_full(event) is some(whole) and not whole.is_primary
}

fn in_full(event: PointerEvent) -> browser.PointerEvent? {
  browser.event_of(event.handle)?.as<browser.PointerEvent>()
}

fn pixels(count: F64, event: PointerEvent) -> Int {
  frame.whole(count * frame.millimeters_per_pixel(event))
}

fn time_of(event: PointerEvent) -> Int { event.time_stamp.round().to_int_clamped() }
