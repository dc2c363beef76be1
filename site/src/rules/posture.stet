// Fitting the body to holds that are already there.
import ./climb { Hold, Stance }
import ./comfort { Ease }
import ./figure { Figure, Limb, Limbs, Torso, each_limb }
import ./point { Point }
import ./track { Track, lowest_torso }

// How far the torso may stray from the line, in thousandths of the climber's height.
const corridor = 450

// A bearable stance on these grips, near that part of the track, if one is found. The torso starts
// where the four limbs would like it on average, and each that's unhappy then tugs at it.
pub fn fit(figure: Figure, track: Track, grips: Limbs<Hold>, around: Size) -> Stance? {
  if not can_share(grips) { return none }
  var torso = Torso { center: Point {}, lean: track.torso(around).lean }
  torso.center = strain(figure, torso, grips, :left_hand)
    .plus(strain(figure, torso, grips, :right_hand))
    .plus(strain(figure, torso, grips, :left_foot))
    .plus(strain(figure, torso, grips, :right_foot))
    .scaled(1, 4)

  for _ in 0..8 {
    if settle(edit torso, figure, grips) {
      station = track.station_near(torso.center, around)
      if not torso.center.is_within(figure.share(corridor), track.place(station)) { return none }
      return Stance { torso, grips, station }
    }
  }

  none
}

// How far the limb's hold is from where it would rest.
fn strain(figure: Figure, torso: Torso, grips: Limbs<Hold>, limb: Limb) -> Point {
  grips.get(limb).at.minus(comfort.rest_place(figure, torso, limb))
}

// Returns true if no limb had to tug.
fn settle(edit torso: Torso, figure: Figure, grips: Limbs<Hold>) -> Bool {
  var is_settled = true
  for limb in Limb.all {
    place = grips.get(limb).at
    if Ease.bearable.allows(figure, torso, limb, place) { continue }
    span = place.minus(figure.joint(torso, limb))
    excess = span.length() - figure.length(limb) * 97 / 100
    tug = if excess > 0 {
      span.with_length(excess)
    } else {
      strain(figure, torso, grips, limb).with_length(figure.share(30))
    }

    torso.center = torso.center.plus(tug)
    is_settled = false
  }

  is_settled
}

// Two hands can share a hold, and so can two feet, but a foot never stands on a hand.
fn can_share(grips: Limbs<Hold>) -> Bool {
  [grips.left_hand.id, grips.right_hand.id].all(
    id => id != grips.left_foot.id and id != grips.right_foot.id
  )
}

pub fn shares_a_hold(grips: Limbs<Hold>) -> Bool {
  grips.left_hand.id == grips.right_hand.id or grips.left_foot.id == grips.right_foot.id
}

// A hold, and how far it is from where a limb would rest.
data Candidate { hold: Hold, strain: Int }

// A stance from nothing, as at the end of a swing.
pub fn landing(figure: Figure, track: Track, holds: [Hold], station: Size) -> Stance? {
  stance_near(figure, track, holds, station, track.torso(station), _ => true)
}

// A stance to take from the ground. A route that was set for someone taller may start too high for
// that, so the climber looks lower down last.
pub fn getting_on(
  figure: Figure,
  track: Track,
  holds: [Hold],
  is_wanted: fn(Stance) -> Bool,
) -> Stance? {
  on_the_line = [0, 4, 8, 12, 16].filter(it => it <= track.top()).map(it => (it, track.torso(it)))
  low = Torso { center: Point { x: track.place(0).x, y: figure.share(lowest_torso) } }
  for (station, torso) in on_the_line + [(0, low)] {
    found = stance_near(
      figure,
      track,
      holds,
      station,
      torso,
      it => it.is_near_ground(figure) and is_wanted(it),
    )
    if found is not none { return found }
  }

  none
}

// Of the stances that are wanted, the one whose holds suit that torso best.
fn stance_near(
  figure: Figure,
  track: Track,
  holds: [Hold],
  station: Size,
  torso: Torso,
  is_wanted: fn(Stance) -> Bool,
) -> Stance? {
  var choices = combinations(each_limb(limb => candidates(figure, torso, limb, holds)))
    .map(choice => {
      grips = each_limb(limb => choice.get(limb).hold)
      (shares_a_hold(grips), Limb.all.sum(limb => choice.get(limb).strain), grips)
    })

  choices.sort_by(((is_shared, total_strain, _)) => (is_shared, total_strain))
  for (_, _, grips) in choices {
    if fit(figure, track, grips, station) is some(stance) and is_wanted(stance) { return stance }
  }

  none
}

// The three holds that would suit the limb best.
fn candidates(figure: Figure, torso: Torso, limb: Limb, holds: [Hold]) -> List<Candidate> {
  (rest, length) = (comfort.rest_place(figure, torso, limb), figure.length(limb))
  var near = holds
    .filter(hold => hold.at.is_within(length, rest))
    .map(hold => Candidate { hold, strain: hold.at.distance_to(rest) })
  near.sort_by(candidate => candidate.strain)
  near.truncate(3)
  near
}

// Every way to take one candidate for each limb.
fn combinations(options: Limbs<List<Candidate>>) -> List<Limbs<Candidate>> {
  var found = List<Limbs<Candidate>>()
  for left_hand in options.left_hand {
    for right_hand in options.right_hand {
      for left_foot in options.left_foot {
        for right_foot in options.right_foot {
          found.push(Limbs { left_hand, right_hand, left_foot, right_foot })
        }
      }
    }
  }

  found
}
