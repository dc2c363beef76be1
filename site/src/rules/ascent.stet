// A climb with its finish. That's worked out last, so the setter, the solver, a kept climb and a
// link never see a match.
import ./climb { Climb, Hold, Move, Stance }
import ./course
import ./figure { Figure, Limb, Limbs, Torso }
import ./tether
import ./track { Track }

// The climber would rather leave the line than lean further than the easy ones.
const easy_leans = List.filled_by(13, i => 50 * i - 300)
const all_leans = List.filled_by(101, i => 20 * i - 1000)

// A climber who's stuck has no finish hold. `match_start` is how many moves come before the match,
// which is all of them if there's none.
pub type Ascent {
  pub readonly climb: Climb,
  pub readonly finish_hold: Hold?,
  pub readonly match_start: Size,
}

// An ascent's moves, split where the match starts.
pub data Split { before_match: [Move], from_match: [Move] }

// There are no moves for a climber who can't get on.
pub fn split(ascent: read Ascent?) -> Split {
  if ascent is some(found) {
    Split {
      before_match: found.climb.moves[..found.match_start],
      from_match: found.climb.moves[found.match_start..],
    }
  } else {
    Split { before_match: [], from_match: [] }
  }
}

// `route` is either the climb `as_set`, or one that was found after a change.
pub fn Ascent.of(route: Climb, track: Track, as_set: Climb) -> Ascent {
  spec last = route.last_stance()
  spec now = result.climb

  // The finish adds no hold, changes no move, and adds one at most.
  claim now.figure == route.figure and now.holds == route.holds and now.start == route.start
  claim now.moves.starts_with(route.moves) and now.moves.size <= route.moves.size + 1
  claim result.match_start == route.moves.size

  // A changed climb has a finish only if the climber has followed the whole line.
  claim if result.finish_hold is not none and route != as_set {
    course.follows(route, track, as_set.moves)
  }

  // That aside, there's one just when the climber is within ten stations of the line's end.
  claim if route == as_set or course.follows(route, track, as_set.moves) {
    (result.finish_hold is not none) == (last.station + 10 >= track.top())
  }

  claim if result.finish_hold is some(hold) { is_highest(hold, last) }

  // The added move is a plain step, in which a hand joins the other there and the feet stay.
  claim if now.moves.get(route.moves.size) is some(added) {
    result.finish_hold is some(hold)
      and added.is_match
      and added.style == :steady
      and added.limb is :left_hand | :right_hand
      and added.to.grips == Limbs { ..last.grips, left_hand: hold, right_hand: hold }
  }

  // If both hands can reach it as the climber stands, the climb goes, and the body doesn't move.
  claim if result.finish_hold is some(hold)
      and route.figure.reaches(last.torso, :left_hand, hold.at)
      and route.figure.reaches(last.torso, :right_hand, hold.at) {
    result.goes() and now.last_stance().torso == last.torso
  }

  (stance, match_start) = (route.last_stance(), route.moves.size)
  has_climbed_it = track.is_near_top(stance.station)
    and (route == as_set or course.is_followed(route, track, as_set.moves))
  if not has_climbed_it {
    return Ascent { climb: route, finish_hold: none, match_start }
  }

  (left, right) = (stance.grips.left_hand, stance.grips.right_hand)
  is_left_higher = left.at.y > right.at.y or (left.at.y == right.at.y and left.id < right.id)
  (hold, limb) = if is_left_higher { (left, Limb.right_hand) } else { (right, Limb.left_hand) }
  var matched = copy route
  if left.is_apart_from(right)
      and within_reach(route.figure, Stance { ..stance, grips: stance.grips.replacing(limb, hold) })
        is some(to) {
    move = Move { from: stance, to, limb, style: :steady, is_match: true }
    prove every other: Limb { route.holds.has(stance.grips.get(other)) }
    prove every other: Limb { route.holds.has(to.grips.get(other)) }
    prove move.shifts_one_limb()
    _ = matched.add(move)
  }

  Ascent { climb: matched, finish_hold: hold, match_start }
}

// Whether a hand is on that hold, and neither is on one that's higher, or level with a lower
// number.
spec fn is_highest(hold: Hold, stance: Stance) -> Bool {
  hands = [stance.grips.left_hand, stance.grips.right_hand]
  hands.has(hold) and every other in hands {
    other.at.y < hold.at.y or (other.at.y == hold.at.y and other.id >= hold.id)
  }
}

// Whether the climb ends with both hands on the finish hold.
pub fn Ascent.goes(self) -> Bool {
  spec tips = @climb.last_stance().tips()
  claim result
    == (@finish_hold is some(goal)
      and tips.left_hand.is_within(50, goal.at)
      and tips.right_hand.is_within(50, goal.at))

  hold = @finish_hold else return false
  grips = @climb.last_stance().grips
  not grips.left_hand.is_apart_from(hold) and not grips.right_hand.is_apart_from(hold)
}

// The same grips, with the body where it reaches them all, if such a place is found.
fn within_reach(figure: Figure, wanted: Stance) -> Stance? {
  claim if result is some(found) { found.grips == wanted.grips }
  claim if wanted.is_in_reach(figure) { result == wanted }

  if wanted.is_in_reach(figure) { return wanted }
  nearest_in_reach(figure, wanted, easy_leans) else nearest_in_reach(figure, wanted, all_leans)
}

fn nearest_in_reach(figure: Figure, wanted: Stance, leans: [Int]) -> Stance? {
  was = wanted.torso
  torsos =
    leans.filter_map(lean => tether.drawn_in(figure, Torso { ..was, lean }, wanted.grips, Limb.all))
  torso = try torsos.min_by(it => (it.center.distance_to(was.center), (it.lean - was.lean).abs()))
  Stance { ..wanted, torso }
}
