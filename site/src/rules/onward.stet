// Drawing on from the climber. The sketch is first cut at a handle, and then gets the stroke.
import ./climb { Climb }
import ./kept { Kept, is_same_move, is_same_stance }
import ./line { Mark }
import ./sketch { Sketch }
import ./track { Track }
import ./wall

// The body has to have this far to go, once the stroke is kept from the edges.
const shortest_climb = 200

// What stays of a sketch. Its `line` ends at the handle.
pub data Stump { line: List<Mark>, kept: Kept, keeps_holds: Bool }

// `route` is how the sketch is climbed now, and `way` is its track.
pub fn Stump.of(drawing: Sketch, way: Track, route: Climb, done: Size) -> Stump {
  require done <= route.moves.size
  claim keeps_up_to(route, done, result.kept.climb)
  claim result.kept.climb.moves.size == done

  handle = route.stances()[done]
  along = way.along(handle.station)

  // The cut is just short of the handle, so that the line doesn't overshoot it and hook back. On
  // the way up from the ground, none of the line has been climbed.
  behind = if along < 0 {
    [Mark { at: wall.nearest(way.place(handle.station)), speed: way.speed(handle.station) }]
  } else {
    line.cut(drawing.joining.as_climbed(drawing.marks), max(along - line.spacing, 0))
  }

  marks = behind + [Mark { ..behind[behind.size - 1], at: wall.nearest(handle.torso.center) }]
  new_way = Track.up_to(marks, handle.torso.center, route.figure) else panic("there are marks")
  kept = Kept.up_to(route, done, station => if station >= handle.station {
    new_way.top()
  } else {
    new_way.station_at(way.along(station) - min(along, 0))
  })

  Stump { line: marks, kept, keeps_holds: drawing.kept_for is not none }
}

// Whether `now` has the start and the first `done` moves of `was`, for the same climber.
spec fn keeps_up_to(was: Climb, done: Size, now: Climb) -> Bool {
  now.figure == was.figure
    and is_same_stance(now.start, was.start)
    and now.moves.size >= done
    and every i in 0..done { is_same_move(now.moves[i], was.moves[i]) }
}

// Drawing on never changes a move before the handle, or moves a hold that one of them uses.
pub proof fn keeps_the_climb(
  drawing: Sketch,
  way: Track,
  route: Climb,
  done: Size,
  stroke: [Mark],
  new_way: Track,
) {
  require done <= route.moves.size

  claim if Stump.of(drawing, way, route, done) returns stump {
    if stump.drawn_on(stroke) returns next {
      if next.joining.set_route(new_way, route.figure) returns now { keeps_up_to(route, done, now) }
    }
  }
}

// How much of the chalk is left for the stroke.
fn Stump.chalk(self) -> Size { max(line.longest_line - line.length_of(@line), 0) }

fn Stump.handle(self) -> Mark { @line[@line.size - 1] }

pub fn Stump.runs_out_of_chalk(self, stroke: [Mark]) -> Bool {
  line.length_of([@handle()] + stroke) > @chalk()
}

// The handle, and as much of the stroke as there's chalk for.
fn Stump.onward(self, stroke: [Mark]) -> List<Mark> { line.cut([@handle()] + stroke, @chalk()) }

pub type Refusal = too_short | no_chalk | no_room

// `drawn` is how far the pen went, which leaves out any gap between the handle and the press.
pub fn Stump.refusal(self, stroke: [Mark], drawn: Int) -> Refusal? {
  if drawn < line.shortest_line { return :too_short }
  if @chalk() < line.shortest_line { return :no_chalk }
  if line.length_of(track.inset(@onward(stroke), @kept.climb.figure)) < shortest_climb {
    return :no_room
  }

  none
}

// `stroke` has the marks that come after the handle.
pub fn Stump.drawn_on(self, stroke: [Mark]) -> Sketch {
  claim result.joining is :drawn_on(kept, _) and kept == @kept

  // It's the route as it's set, for the climber that it was kept for.
  claim result.tweaks.is_empty() and result.height == @kept.climb.figure.height
  claim result.kept_for == if @keeps_holds { some(result.height) } else { none }

  height = @kept.climb.figure.height
  Sketch {
    marks: @line + @onward(stroke)[1..],
    joining: :drawn_on(@kept, @line.size - 1),
    height,
    kept_for: if @keeps_holds { height } else { none },
  }
}
