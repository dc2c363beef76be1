// Climbs a route whose holds have been changed, without adding any. It follows the original
// sequence for as long as that works, and takes a detour wherever it doesn't.
import ./climb { Climb, Hold, Move, Stance }
import ./detour
import ./figure { Figure }
import ./guide { Guide }
import ./headway { Headway }
import ./posture
import ./track { Track }

// How many moves the climber will take back, to come at a problem another way.
const backtrack = 4

// The climb stops short if no way on is found, and is none if there's no way off the ground.
pub fn solve(original: Climb, track: Track, figure: Figure, holds: [Hold]) -> Climb? {
  claim if result is some(climb) { climb.holds == holds and climb.figure == figure }

  guide = Guide.of(original, track, figure, holds)
  start = Headway.at_start(guide, try first_stance(guide))
  Climb.of(figure, holds, start.stance, moves_from(start, guide))
}

// A start that's too far from the foot of the line is a last resort.
fn first_stance(guide: Guide) -> Stance? {
  start_where(guide, stance => headway.is_by_foot(guide, stance)) else start_where(guide, _ => true)
}

fn start_where(guide: Guide, is_wanted: fn(Stance) -> Bool) -> Stance? {
  if guide.stances[0] is some(stance)
      and stance.is_near_ground(guide.figure)
      and is_wanted(stance) {
    return stance
  }

  posture.getting_on(guide.figure, guide.track, guide.holds, is_wanted)
}

fn moves_from(start: Headway, guide: Guide) -> List<Move> {
  // The trail has the headway at the start, and after each of the moves.
  var moves = List<Move>(), trail: List<Headway> = [start], next_goal = 0
  loop {
    kept = max(moves.size - backtrack, 0)
    way = detour.find(guide, trail[kept..], next_goal)
    moves.truncate(kept + way.source)
    trail.truncate(moves.size + 1)
    for move in way.moves {
      trail.push(trail[moves.size].after(move, guide) else panic("a detour skips nothing"))
      moves.push(move)
    }

    match way.ending {
      :complete | :stuck => return moves
      :further => continue
      :rejoined(index) => {
        next_goal = index + 1
        while guide.move(next_goal - 1, trail[moves.size].stance) is some(move)
            and trail[moves.size].after(move, guide) is some(next) {
          trail.push(next)
          moves.push(move)
          next_goal += 1
        }

        if next_goal == guide.stances.size and trail[moves.size].is_complete(guide) { return moves }
      }
    }
  }
}
