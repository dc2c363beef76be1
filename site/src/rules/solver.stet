// Climbs a route whose holds have been changed, without adding any. It follows the original
// sequence for as long as that works, and takes a detour wherever it doesn't.
import ./climb { Climb, Hold, Move, Stance }
import ./detour
import ./figure { Figure }
import ./guide { Guide, Headway }
import ./posture
import ./track { Track }

// How many moves the climber will take back, to come at a problem another way.
const backtrack = 4

// The climb stops short if no way on is found, and is none if there's no way off the ground.
pub fn solve(original: Climb, track: Track, figure: Figure, holds: [Hold]) -> Climb? {
  claim if result is some(climb) { climb.holds == holds and climb.figure == figure }

  guide = Guide.of(original, track, figure, holds)
  start = try first_stance(guide)
  Climb.of(figure, holds, start, moves_from(start, guide))
}

// A start that's too far from the foot of the line is a last resort, and counts as no way along it.
fn first_stance(guide: Guide) -> Stance? {
  start_where(guide, stance => guide.starting_at(stance).passed > stance.station)
    else Stance { ..try start_where(guide, _ => true), station: 0 }
}

fn start_where(guide: Guide, is_wanted: fn(Stance) -> Bool) -> Stance? {
  if guide.stances[0] is some(stance)
      and stance.is_near_ground(guide.figure)
      and is_wanted(stance) {
    return stance
  }

  posture.getting_on(guide.figure, guide.track, guide.holds, is_wanted)
}

fn moves_from(start: Stance, guide: Guide) -> List<Move> {
  // The trail has the headway at the start, and after each of the moves.
  var moves = List<Move>(), trail: List<Headway> = [guide.starting_at(start)], next_goal = 0
  loop {
    kept = max(moves.size - backtrack, 0)
    way = detour.find(guide, trail[kept..], next_goal)
    moves.truncate(kept + way.source)
    trail.truncate(moves.size + 1)
    for move in way.moves {
      trail.push(guide.after(trail[moves.size], move) else panic("a detour skips nothing"))
      moves.push(move)
    }

    match way.ending {
      :topped | :stuck => return moves
      :further => continue
      :rejoined(index) => {
        next_goal = index + 1
        while guide.move(next_goal - 1, trail[moves.size].stance) is some(move)
            and guide.after(trail[moves.size], move) is some(headway) {
          trail.push(headway)
          moves.push(move)
          next_goal += 1
        }

        if next_goal == guide.stances.size and guide.is_topped(trail[moves.size]) { return moves }
      }
    }
  }
}
