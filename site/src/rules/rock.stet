// The wall while a route is being set. This is the only place where a hold is made.
import ./climb { Hold }
import ./comfort { Ease, is_in_comfortable_reach }
import ./figure { Figure, Limb }
import ./kept { Kept }
import ./point { Point }

// A limb that needs a hold. It's leaving `from`, and would like one at `spot`. Its shoulder or hip
// will then be at `joint`, and the other limbs are on `taken`.
pub data Reach {
  figure: Figure,
  limb: Limb,
  joint: Point,
  from: Point,
  spot: Point,
  taken: List<Hold>,
}

pub spec fn Reach.could_take(self, hold: Hold) -> Bool {
  not @taken.has(hold) and is_in_comfortable_reach(hold.at, @figure, @limb, @joint, @from, @spot)
}

// A hold is within comfortable reach if it's free, it lies the way that the limb is going, and
// taking it neither stretches nor cramps the climber.
fn Reach.is_comfortable(self, hold: Hold) -> Bool {
  claim result == @could_take(hold)

  not @taken.has(hold)
    and hold.at.minus(@from).dot(@spot.minus(@from)) > 0
    and Ease.comfortable.allows_from(@joint, @figure.length(@limb), @limb, hold.at)
}

// `reasons` has the reach that each hold was made for, or none if it was kept from another route.
pub type Rock {
  pub readonly holds: List<Hold> = [],
  reasons: ProofOnly<List<Reach?>> = proof_only([]),
}
  claim @reasons.size == @holds.size and every i, hold in @holds { hold.id == i }
  // When a hold was added, none of the older ones was within comfortable reach.
  claim every newer, reason in @reasons {
    if reason is some(reach) {
      every older in 0..newer { not reach.could_take(@holds[older]) }
    }
  }

pub fn Rock.new() -> Rock { Rock {} }

pub fn Rock.of(kept: Kept) -> Rock {
  claim result.holds == kept.climb.holds

  Rock { holds: kept.climb.holds, reasons: proof_only(kept.climb.holds.map(_ => none)) }
}

pub fn Rock.hold_for(edit self, reach: Reach) -> Hold {
  spec can_reuse = any hold in old @holds { reach.could_take(hold) }
  claim if can_reuse {
    @holds == old @holds and @holds.has(result) and reach.could_take(result)
  }

  claim if not can_reuse {
    @holds == old @holds + [result] and result.at == reach.spot and not old @holds.has(result)
  }

  usable = @holds.filter(hold => reach.is_comfortable(hold))
  if usable.min_by(hold => hold.at.distance_to(reach.spot)) is some(nearest) { return nearest }

  hold = Hold { id: @holds.size, at: reach.spot }
  @holds.push(hold)
  @reasons = proof_only(@reasons + [some(reach)])
  hold
}
