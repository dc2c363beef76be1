// How a line came to be, which decides the way that it's climbed and set.
import ./climb { Climb }
import ./figure { Figure }
import ./kept { Kept }
import ./line { Mark }
import ./setter
import ./track { Track }

// A `single` line is one stroke. One that's `drawn_on` has a kept climb up to the mark at index
// `join`, where its last stroke starts. It becomes merely `joined` if all of it is set afresh.
pub type Joining = single | joined | drawn_on(kept: Kept, join: Size)

// A first stroke that goes downward is turned round, since it's there to be climbed. A line that
// has been drawn on is climbed in the order of its marks, wherever it ends.
fn Joining.turns_round(self, marks: [Mark]) -> Bool { self is :single and line.is_downward(marks) }

pub fn Joining.as_climbed(self, marks: [Mark]) -> List<Mark> {
  if @turns_round(marks) { line.turned_round(marks) } else { marks }
}

// The line is traced before it's turned round. The other way would move its points, and so the
// holds that links name.
pub fn Joining.trace(self, marks: [Mark]) -> List<Mark> {
  points = line.trace(marks)
  if @turns_round(marks) { points.reversed() } else { points }
}

pub fn Joining.track(self, marks: [Mark], figure: Figure) -> Track? {
  match self {
    :single if line.length_of(marks) < line.shortest_line => none
    :single | :joined => Track.of_trace(@trace(marks), figure)
    :drawn_on(kept, join) => {
      behind = try Track.up_to(marks[..=join], kept.climb.last_stance().torso.center, figure)
      behind.followed_by(marks[join..], figure)
    }
  }
}

pub fn Joining.set_route(self, track: Track, figure: Figure) -> Climb {
  claim if self is :drawn_on(kept, _) { setter.goes_on_from(kept.climb, result, track) }

  if self is :drawn_on(kept, _) {
    setter.set_onward(track, kept)
  } else {
    setter.set_route(track, figure)
  }
}
