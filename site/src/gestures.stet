// What the pointer does on the wall. Nothing is saved until a gesture ends, so one that's
// interrupted leaves the wall as it was.
import widgets/toasts
import ./playback
import ./rules/line { Pen }
import ./scene/frame
import ./studio

type Gesture = idle | drawing(pen: Pen)

var gesture = Gesture.idle

// Only the pointer that began a gesture can go on with it.
var pointer = 0

pub live is_drawing = @gesture is :drawing(_)

pub fn press(event: PointerEvent) {
  if event.button != 0 or @gesture is not :idle { return }
  @pointer = event.id
  @gesture = :drawing(Pen(frame.place_of(event), time_of(event)))
}

pub fn move(event: PointerEvent) {
  if event.id != @pointer { return }
  if edit @gesture is :drawing(pen) {
    pen.move_to(frame.place_of(event), time_of(event))
    if pen.marks.size > 1 {
      studio.preview(studio.saved.with_line(pen.marks))
      playback.seek(0)
    }
  }
}

pub fn release(event: PointerEvent) {
  if event.id != @pointer { return }
  ended = @gesture
  cancel()
  if ended is :drawing(pen) { finish_line(pen) }
}

pub fn interrupt(event: PointerEvent) {
  if event.id == @pointer { cancel() }
}

pub fn cancel() {
  @gesture = :idle
  studio.preview(none)
}

// A button that's let go in another window may never be reported.
task cancel_on_blur {
  loop {
    await Window.wait_for(["blur"])
    cancel()
  }
}

fn finish_line(pen: Pen) {
  if line.length_of(pen.marks) >= line.shortest_line {
    studio.change(studio.saved.with_line(pen.marks))
    playback.start_from(0)
  } else if pen.marks.size > 1 {
    toasts.show("That line is too short to climb. Draw a longer one.")
  }

  if pen.is_empty {
    toasts.show("The chalk ran out. A line can be {line.longest_line / 1000} meters long.")
  }
}

fn time_of(event: PointerEvent) -> Int { event.time_stamp.round().to_int_clamped() }
