// The rules of setting, read off a finished climb. None of this is shared with the setter.
import ../rules/climb { Climb, Hold, Move }
import ../rules/figure { Limb }
import ../rules/track { Track }

// This works in floats, and leaves 3 mm for rounding.
fn could_have_taken(route: Climb, move: Move, limb: Limb, hold: Hold) -> Bool {
  (from, to) = (move.from.grips.get(limb).at, move.to.grips.get(limb).at)
  joint = route.figure.joint(move.to.torso, limb)
  (across, up) = (F64((hold.at.x - joint.x) * limb.side), F64(hold.at.y - joint.y))
  length = F64(route.figure.height) * if limb.is_hand { 3.8 } else { 4.9 }

  Limb.all.all(other => move.to.grips.get(other) != hold)
    and (hold.at.x - from.x) * (to.x - from.x) + (hold.at.y - from.y) * (to.y - from.y) > 0
    and 0.3 * length + 3.0 < across.hypot(up) < 0.9 * length - 3.0
    and across > -0.38 * length + 3.0
    and if limb.is_hand { up > -0.4 * length + 3.0 } else { up < -0.18 * length - 3.0 }
}

// Adds the holds that those moves take, and expects each to have been needed.
pub fn holds_after(route: Climb, take existing: List<Hold>, moves: [Move]) -> List<Hold> {
  for move in moves {
    for limb in Limb.all {
      taken = move.to.grips.get(limb)
      if existing.has(taken) { continue }
      expect not existing.any(hold => could_have_taken(route, move, limb, hold))
      existing.push(taken)
    }
  }

  existing
}

// Only a hold that's already there can draw a limb further than three tenths of the height.
pub fn expect_close_where_slow(route: Climb, way: Track, from: Size = 0, take made: Int = 4) {
  for move in route.moves[from..] {
    is_slow = move.style != :swing and way.speed(move.to.station) < 28
    if is_slow and move.style != :delicate {
      expect move.target().id < made and move.distance() >= 3 * route.figure.height
    }

    expect move.style != :delicate or is_slow
    for limb in Limb.all { made = max(made, move.to.grips.get(limb).id + 1) }
  }
}
