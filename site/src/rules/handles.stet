// The places that a stroke can draw on from.
import ./climb { Hold }
import ./point { Point }

// It stands for the stance that the climber is in with that many moves `done`.
pub data Handle { at: Point, done: Size }

// Of the handles within `radius` of a press, it's the first that's pressed, unless `hold` is as
// near as any of them.
pub fn pressed(handles: [Handle], place: Point, radius: Int, hold: Hold?) -> Handle? {
  near = handles.filter(handle => handle.at.is_within(radius, place))
  if hold is some(held)
      and near.all(handle => held.at.distance_to(place) <= handle.at.distance_to(place)) {
    return none
  }

  near.first()
}
