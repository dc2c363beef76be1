// A climb with its finish. That's worked out last, so the setter, the solver, a kept climb and a
// link never see a match.
import ./climb { Climb, Hold, Move, Stance }
import ./figure { Figure, Limb, Torso }
import ./guide
import ./tether
import ./track { Track }

// The climber would rather leave the line than lean further than the easy ones.
const easy_leans = List.filled_by(13, i => 50 * i - 300)
const all_leans = List.filled_by(101, i => 20 * i - 1000)

// A climber who's stuck has no finish hold.
pub type Ascent { pub readonly climb: Climb, pub readonly finish_hold: Hold? }

pub fn Ascent.of(route: Climb, track: Track) -> Ascent {
  stance = route.finish()
  if not guide.is_at_top(stance, track) { return Ascent { climb: route, finish_hold: none } }

  (left, right) = (stance.grips.left_hand, stance.grips.right_hand)
  is_left_higher = left.at.y > right.at.y or (left.at.y == right.at.y and left.id < right.id)
  (hold, limb) = if is_left_higher { (left, Limb.right_hand) } else { (right, Limb.left_hand) }
  var matched = copy route
  if left.is_apart_from(right)
      and within_reach(route.figure, Stance { ..stance, grips: stance.grips.replacing(limb, hold) })
        is some(to) {
    _ = matched.add(Move { from: stance, to, limb, style: :steady, is_match: true })
  }

  Ascent { climb: matched, finish_hold: hold }
}

// Whether the climb ends with both hands on the finish hold.
pub fn Ascent.goes(self) -> Bool {
  hold = @finish_hold else return false
  grips = @climb.finish().grips
  not grips.left_hand.is_apart_from(hold) and not grips.right_hand.is_apart_from(hold)
}

// The same grips, with the body where it reaches them all, if such a place is found.
fn within_reach(figure: Figure, wanted: Stance) -> Stance? {
  if wanted.is_in_reach(figure) { return wanted }
  nearest_in_reach(figure, wanted, easy_leans) else nearest_in_reach(figure, wanted, all_leans)
}

fn nearest_in_reach(figure: Figure, wanted: Stance, leans: [Int]) -> Stance? {
  was = wanted.torso
  torsos =
    leans.filter_map(lean => tether.drawn_in(figure, Torso { ..was, lean }, wanted.grips, Limb.all))
  torso = try torsos.min_by(it => (it.center.distance_to(was.center), (it.lean - was.lean).abs()))
  Stance { ..wanted, torso }
}
