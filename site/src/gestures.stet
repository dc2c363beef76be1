// What the pointer does on the wall. Nothing is saved until a gesture ends, so one that's
// interrupted leaves the wall as it was.
import widgets/toasts
import ./clicks
import ./editor
import ./playback { Bookmark }
import ./pointer
import ./rules/climb { Hold }
import ./rules/line
import ./rules/onward { Refusal }
import ./rules/point { Point }
import ./rules/stroke { Stroke }
import ./rules/wall
import ./scene/frame
import ./studio
import ./targets

// A hold that's under the pointer. It has no `place` until it has been moved on purpose.
data Drag { hold: Hold, pressed_at: Point, place: Point? = none }

type Gesture = idle | drawing(stroke: Stroke) | dragging(drag: Drag)

var gesture = Gesture.idle

// Only the pointer that began a gesture can go on with it.
var pointer_id = 0

// Where the climber goes back to if the gesture is canceled. It's none until they're called away.
var return_point: Bookmark? = none

// Whether a line has been drawn by hand since the page was loaded.
pub var has_drawn = false

pub live is_drawing = @gesture is :drawing(stroke) and stroke.has_begun()
pub live is_dragging = @gesture is :dragging(drag) and drag.place is not none

pub fn press_on_wall(event: PointerEvent) {
  if event.button == 0 and @gesture is :idle and not pointer.is_extra_finger(event) {
    begin(event)
  } else {
    hear_stray_press(event)
  }
}

// The page hears the wall's presses too. It leaves them to the wall, so each is dealt with once.
pub fn press_on_page(event: PointerEvent) {
  if not pointer.is_on_wall(event) { hear_stray_press(event) }
}

fn begin(event: PointerEvent) {
  target = targets.under(event)
  id = if target is :hold(hold) { some(hold.id) } else { none }
  clicks.hear(id)
  studio.select(id)
  @pointer_id = event.id
  @gesture = match take target {
    :handle(onward) => :drawing(Stroke { pen: pointer.pen_at(event), onward })
    :hold(hold) => :dragging(Drag { hold, pressed_at: frame.place_of(event) })
    :rock => :drawing(Stroke { pen: pointer.pen_at(event) })
  }
}

// A press that begins no gesture. Unless one is still under way, it comes between two clicks.
fn hear_stray_press(event: PointerEvent) {
  if pointer.is_extra_finger(event) { cancel() }
  if @gesture is :idle { clicks.hear(none) }
}

pub fn move(event: PointerEvent) {
  if event.id != @pointer_id { return }
  match @gesture {
    :idle => return
    :drawing(stroke) => go_on_drawing(stroke, event)
    :dragging(drag) => go_on_dragging(drag, event)
  }
}

pub fn release(event: PointerEvent) {
  if event.id != @pointer_id { return }
  match @gesture {
    :idle => return
    :drawing(stroke) => if stroke.has_begun() { end_stroke(stroke) }
    :dragging(drag) => if drag.place is some(place) {
      editor.tweak_hold(drag.hold.id, :moved(place))
    }
  }

  let_go()
}

pub fn interrupt(event: PointerEvent) {
  if event.id == @pointer_id { cancel() }
}

pub fn cancel() {
  if @return_point is some(earlier) { playback.resume(earlier) }
  let_go()
}

fn let_go() {
  @gesture = :idle
  @return_point = none
  studio.preview(none)
}

fn call_climber_to(done: Size) {
  @return_point = @return_point else playback.bookmark()
  playback.seek(done)
}

// A button that's let go in another window may never be reported.
task cancel_on_blur {
  loop {
    await Window.wait_for(["blur"])
    cancel()
  }
}

// If the wall changes under a gesture, as with Undo, what it was holding may be gone.
task cancel_on_change {
  restart on studio.saved

  let_go()
}

fn go_on_drawing(take stroke: Stroke, event: PointerEvent) {
  pointer.move_pen(edit stroke.pen, event)
  if stroke.has_begun() {
    studio.preview(stroke.drawn_over(studio.saved))
    call_climber_to(stroke.moves_kept())
  }

  @gesture = :drawing(stroke)
}

fn go_on_dragging(drag: Drag, event: PointerEvent) {
  shift = frame.place_of(event).minus(drag.pressed_at)
  shake = pointer.pixels(event, for_mouse: 4.0, for_finger: 8.0)
  if drag.place is none and shift.length() < shake { return }

  place = wall.nearest(drag.hold.at.plus(shift))
  studio.preview(studio.saved.with_tweak(drag.hold.id, :moved(place)))
  call_climber_to(editor.moves_to_reach(drag.hold.id))
  @gesture = :dragging(Drag { ..drag, place })
  clicks.hear(none)
}

fn end_stroke(stroke: Stroke) {
  if stroke.refusal() is some(refusal) {
    toasts.show(reason_for(refusal))
    cancel()
    return
  }

  editor.draw(stroke)
  @has_drawn = true
  if stroke.runs_out_of_chalk() { toasts.show(reason_for(:no_chalk)) }
}

fn reason_for(refusal: Refusal) -> Text {
  match refusal {
    :too_short => "That line is too short to climb. Draw a longer one."
    :no_chalk => "The chalk ran out. A line can be {line.longest_line / 1000} meters long."
    :no_room => "That line is too near the edge for the climber to get anywhere. Draw another way."
  }
}
