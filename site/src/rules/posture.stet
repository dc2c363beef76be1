// Fitting the body to holds that are already there.
import ./climb { Hold, Stance }
import ./comfort { Ease }
import ./figure { Figure, Limb, Limbs, Torso, each_limb }
import ./point { Point }
import ./track { Track }

// How far the torso may stray from the line, in thousandths of the climber's height.
const corridor = 450

// A bearable stance on these grips, near that part of the track, if one is found. The torso starts
// where the four limbs would like it on average, and each that's unhappy then tugs at it.
pub fn fit(figure: Figure, track: Track, grips: Limbs<Hold>, around: Size) -> Stance? {
  if not can_share(grips) { return none }
  var torso = Torso { center: Point {}, lean: track.torso(around).lean }
  torso.center = strain(figure, torso, grips, :left_hand)
    .plus(strain(figure, torso, grips, :right_hand))
    .plus(strain(figure, torso, grips, :left_foot))
    .plus(strain(figure, torso, grips, :right_foot))
    .scaled(1, 4)

  for _ in 0..8 {
    if settle(edit torso, figure, grips) {
      station = track.station_near(torso.center, around)
      if not torso.center.is_within(figure.share(corridor), track.place(station)) { return none }
      return Stance { torso, grips, station }
    }
  }

  none
}

// How far the limb's hold is from where it would rest.
fn strain(figure: Figure, torso: Torso, grips: Limbs<Hold>, limb: Limb) -> Point {
  grips.get(limb).at.minus(comfort.rest_place(figure, torso, limb))
}

// Returns true if no limb had to tug.
fn settle(edit torso: Torso, figure: Figure, grips: Limbs<Hold>) -> Bool {
  var is_settled = true
  for limb in Limb.all {
    place = grips.get(limb).at
    if Ease.bearable.allows(figure, torso, limb, place) { continue }
    span = place.minus(figure.joint(torso, limb))
    excess = span.length() - figure.length(limb) * 97 / 100
    tug = if excess > 0 {
      span.with_length(excess)
    } else {
      strain(figure, torso, grips, limb).with_length(figure.share(30))
    }

    torso.center = torso.center.plus(tug)
    is_settled = false
  }

  is_settled
}

// Two hands can match on a hold, and so can two feet, but a foot never stands on a hand.
fn can_share(grips: Limbs<Hold>) -> Bool {
  [grips.left_hand.id, grips.right_hand.id].all(
    id => id != grips.left_foot.id and id != grips.right_foot.id
  )
}

pub fn has_match(grips: Limbs<Hold>) -> Bool {
  grips.left_hand.id == grips.right_hand.id or grips.left_foot.id == grips.right_foot.id
}

// A stance from nothing, as at the start of a climb or the end of a swing.
pub fn landing(figure: Figure, track: Track, holds: [Hold], station: Size) -> Stance? {
  torso = track.torso(station)
  near = each_limb(limb => likely_holds(figure, torso, limb, holds))
  var choices = List<Limbs<Hold>>()
  for left_hand in near.left_hand {
    for right_hand in near.right_hand {
      for left_foot in near.left_foot {
        choices.extend(near.right_foot.map(right_foot => Limbs {
          left_hand,
          right_hand,
          left_foot,
          right_foot,
        }))
      }
    }
  }

  choices.sort_by(
    grips => (has_match(grips), Limb.all.sum(limb => strain(figure, torso, grips, limb).length()))
  )
  for grips in choices {
    if fit(figure, track, grips, station) is some(stance) { return stance }
  }

  none
}

// The three holds that would suit the limb best.
fn likely_holds(figure: Figure, torso: Torso, limb: Limb, holds: [Hold]) -> List<Hold> {
  rest = comfort.rest_place(figure, torso, limb)
  var near = holds.filter(hold => hold.at.is_within(figure.length(limb), rest))
  near.sort_by(hold => hold.at.distance_to(rest))
  near.truncate(3)
  near
}
