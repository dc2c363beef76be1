// How a line came to be, which decides the way that it's climbed and set.
import ./climb { Climb }
import ./figure { Figure }
import ./kept { Kept }
import ./line { Mark }
import ./setter
import ./track { Track }

// A `single` line is one stroke. One that's `drawn_on` has a kept climb up to the mark at index
// `join`, where its last stroke starts. It becomes merely `joined` if all of it is set afresh.
pub type Joining = single | joined | drawn_on(kept: Kept, join: Size)

pub fn Joining.trace(self, marks: [Mark]) -> List<Mark> {
  if self is :single { line.trace(marks) } else { line.trace_as_drawn(marks) }
}

pub fn Joining.track(self, marks: [Mark], figure: Figure) -> Track? {
  match self {
    :single => Track.of(marks, figure)
    :joined => Track.of_joined(marks, figure)
    :drawn_on(kept, join) => {
      behind = try Track.up_to(marks[..=join], kept.climb.last_stance().torso.center, figure)
      behind.followed_by(marks[join..], figure)
    }
  }
}

pub fn Joining.set_route(self, track: Track, figure: Figure) -> Climb {
  claim if self is :drawn_on(kept, _) { setter.goes_on_from(kept.climb, result, track) }

  if self is :drawn_on(kept, _) {
    setter.set_onward(track, kept)
  } else {
    setter.set_route(track, figure)
  }
}
