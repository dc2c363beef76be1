// Reads the browser's pointer events, in the wall's millimeters.
import browser
import ./rules/pen { Pen }
import ./scene/frame

// That many pixels on the screen, with more for a finger than for a mouse.
pub fn pixels(event: PointerEvent, for_mouse: F64, for_finger: F64) -> Int {
  count = if event.touch { for_finger } else { for_mouse }
  frame.whole(count * frame.millimeters_per_pixel(event))
}

// Whether the finger came down while another was on the screen, as in a pinch.
pub fn is_extra_finger(event: PointerEvent) -> Bool {
  event.touch and in_full(event) is some(whole) and not whole.is_primary
}

pub fn is_on_wall(event: PointerEvent) -> Bool {
  browser.event_of(event.handle)?.target_element?.closest(".wall") is not none
}

pub fn pen_at(event: PointerEvent) -> Pen { Pen(frame.place_of(event), time_of(event)) }

// A busy page hears of many moves in one event, and the wait for it mustn't pass for a rest.
pub fn move_pen(edit pen: Pen, event: PointerEvent) {
  for move in if pen.has_rested(time_of(event)) { moves_in(event) } else { [] } {
    pen.move_to(frame.place_of(move), time_of(move))
  }

  pen.move_to(frame.place_of(event), time_of(event))
}

// Some browsers don't keep them.
fn moves_in(event: PointerEvent) -> List<PointerEvent> {
  whole = in_full(event) else return []
  moves = whole.get_coalesced_events() catch _ { return [] }
  moves.map(move => PointerEvent {
    ..event,
    x: event.x + move.client_x - whole.client_x,
    y: event.y + move.client_y - whole.client_y,
    time_stamp: event.time_stamp + move.time_stamp - whole.time_stamp,
  })
}

fn in_full(event: PointerEvent) -> browser.PointerEvent? {
  browser.event_of(event.handle)?.as<browser.PointerEvent>()
}

fn time_of(event: PointerEvent) -> Int { event.time_stamp.round().to_int_clamped() }
