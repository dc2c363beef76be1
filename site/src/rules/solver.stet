// Climbs a route whose holds have been changed, without adding any. It follows the original
// sequence for as long as that works, and takes a detour wherever it doesn't.
import ./climb { Climb, Hold, Move, Stance }
import ./detour { Detour }
import ./figure { Figure }
import ./guide { Guide }
import ./posture
import ./track { Track }

// How many moves the climber will take back, to come at a problem another way.
const backtrack = 4

// The climb stops short if no way on is found, and is none if there's no way off the ground.
pub fn solve(original: Climb, track: Track, figure: Figure, holds: [Hold]) -> Climb? {
  claim if result is some(climb) { climb.holds == holds and climb.figure == figure }

  route = Guide.of(original, track, figure, holds)
  start = try first_stance(route)
  Climb.of(figure, holds, start, moves_from(start, route))
}

fn first_stance(route: Guide) -> Stance? {
  if route.stances[0] is some(stance) and stance.is_near_ground(route.figure) { return stance }
  posture.getting_on(route.figure, route.track, route.holds)
}

fn moves_from(start: Stance, route: Guide) -> List<Move> {
  var moves = List<Move>(), next_goal = 0
  loop {
    sources = [start] + moves.map(move => move.to)
    kept = max(moves.size - backtrack, 0)
    way = detour.find(route, sources[kept..], next_goal)
    moves.truncate(kept + way.source)
    moves.extend(way.moves)

    match way.ending {
      :topped | :stuck => return moves
      :further => continue
      :rejoined(index) => {
        next_goal = index + 1
        while route.move(next_goal - 1, moves.last()?.to else start) is some(move) {
          moves.push(move)
          next_goal += 1
        }

        if next_goal == route.stances.size { return moves }
      }
    }
  }
}
