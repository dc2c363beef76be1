// Whether a climb follows its line. A stance's station only says where the solver took it to be, so
// this goes by where the body is drawn. It has the last word, and takes nothing from the search.
import ./climb { Climb, Move }
import ./figure { Figure }
import ./motion
import ./point { Point }
import ./track { Track }

// Time is counted in frames, with this many to a move.
pub const frames = 20

pub fn is_near(track: Track, figure: Figure, body: Point, station: Size) -> Bool {
  claim result == body.is_within(3 * figure.height, track.place(station))

  body.is_within(figure.share(300), track.place(station))
}

// Whether the move is a swing over a flick, and may miss that station. It's let off only the part
// of the line between its own ends, and only where the route as it was set has a swing too.
pub fn may_cut(track: Track, as_set: [Move], move: Move, station: Size) -> Bool {
  claim result
    == (move.style == :swing
      and move.from.station < station < move.to.station
      and (any other in move.from.station + 1..=move.to.station { track.speed(other) >= 120 })
      and any swing in as_set {
        swing.style == :swing and swing.from.station < station < swing.to.station
      })

  swings_over(move, station)
    and as_set.any(swing => swings_over(swing, station))
    and track.has_flick(move.from.station, move.to.station)
}

fn swings_over(move: Move, station: Size) -> Bool {
  move.style == :swing and move.from.station < station < move.to.station
}

// The body goes only a little way in a step, so it's looked at just before and after.
fn body_at(route: Climb, frame: Size) -> Point {
  move = route.moves.get(frame / frames) else return route.last_stance().torso.center
  if move.style != :swing { return move.from.torso.center }
  motion.pose_during(route, frame / frames, F64(frame % frames) / F64(frames)).torso.center
}

fn passes(route: Climb, track: Track, as_set: [Move], station: Size, frame: Size) -> Bool {
  is_near(track, route.figure, body_at(route, frame), station)
    or (route.moves.get(frame / frames) is some(move) and may_cut(track, as_set, move, station))
}

// Whether `times` has a frame for each of the line's first stations, in order, at which the body
// passes it.
spec fn passes_at(route: Climb, track: Track, as_set: [Move], times: [Size]) -> Bool {
  (every station in 1..times.size { times[station - 1] <= times[station] })
    and every station, frame in times {
      frame <= frames * route.moves.size and passes(route, track, as_set, station, frame)
    }
}

// Whether the body passes every station in order, and stops by the last.
pub spec fn follows(route: Climb, track: Track, as_set: [Move]) -> Bool {
  is_near(track, route.figure, route.last_stance().torso.center, track.top())
    and any times: List<Size> {
      times.size == track.top() + 1 and passes_at(route, track, as_set, times)
    }
}

pub fn is_followed(route: Climb, track: Track, as_set: [Move]) -> Bool {
  claim result == follows(route, track, as_set)

  var times = List<Size>(), frame: Size = 0
  for station in 0..=track.top() {
    invariant times.size == station and passes_at(route, track, as_set, times)
    invariant frame == (times.last() else 0)
    invariant every other: List<Size> {
      if other.size > station and passes_at(route, track, as_set, other) { frame <= other[station] }
    }

    while not passes(route, track, as_set, station, frame) {
      invariant (times.last() else 0) <= frame <= frames * route.moves.size
      invariant every other: List<Size> {
        if other.size > station and passes_at(route, track, as_set, other) {
          frame <= other[station]
        }
      }

      if frame >= frames * route.moves.size { return false }
      frame += 1
    }

    times.push(frame)
  }

  prove times.size == track.top() + 1 and passes_at(route, track, as_set, times)
  is_near(track, route.figure, route.last_stance().torso.center, track.top())
}
