// What a press on the wall is meant for.
import ./playback
import ./pointer
import ./rules/climb { Hold }
import ./rules/handles { Handle }
import ./rules/stroke { Onward }
import ./scene/frame
import ./studio

pub type Target = handle(onward: Onward) | hold(hold: Hold) | rock

pub fn under(event: PointerEvent) -> Target {
  hold = hold_under(event)
  if handle_under(event, hold) is some(handle) and studio.stump_after(handle.done) is some(stump) {
    return :handle(Onward { handle: handle.at, stump })
  }

  if hold is some(held) { :hold(held) } else { :rock }
}

// Holds are small, so a press that's merely near one counts. A removed hold can be picked too.
fn hold_under(event: PointerEvent) -> Hold? {
  place = frame.place_of(event)
  radius = max(150, pointer.pixels(event, for_mouse: 9.0, for_finger: 16.0))
  near = (studio.holds + studio.removed_holds).filter(hold => hold.at.is_within(radius, place))
  near.min_by(hold => hold.at.distance_to(place))
}

// A finger gets a target that's 44 pixels across.
fn handle_under(event: PointerEvent, hold: Hold?) -> Handle? {
  radius = max(200, pointer.pixels(event, for_mouse: 14.0, for_finger: 22.0))
  handles.pressed(playback.handles, frame.place_of(event), radius, hold)
}
