// The rule on reuse, as it can be read off a finished climb. Only claims use this.
import ./climb { Hold, Move, Stance }
import ./comfort { is_in_comfortable_reach }
import ./figure { Figure, Limb }

pub spec fn held(stance: Stance) -> [Hold] {
  [stance.grips.left_hand, stance.grips.right_hand, stance.grips.left_foot, stance.grips.right_foot]
}

// The holds that the climber has been on, by the end of these moves.
pub spec fn touched(start: Stance, moves: [Move]) -> [Hold] {
  held(start) + moves.flat_map(move => held(move.to))
}

// Whether that hold was free, and within comfortable reach of the limb as it made this move.
pub spec fn could_have_taken(figure: Figure, move: Move, limb: Limb, hold: Hold) -> Bool {
  (from, to) = (move.from.grips.get(limb).at, move.to.grips.get(limb).at)
  not held(move.to).has(hold)
    and is_in_comfortable_reach(hold.at, figure, limb, figure.joint(move.to.torso, limb), from, to)
}

// Whether each limb ends the move on a hold that's `existing`, or else could have taken none of
// them.
pub spec fn reuses_first(figure: Figure, move: Move, existing: [Hold]) -> Bool {
  every limb: Limb {
    existing.has(move.to.grips.get(limb))
      or every hold in existing { not could_have_taken(figure, move, limb, hold) }
  }
}
