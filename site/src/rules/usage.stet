// What each hold is used for.
import ./climb { Climb, Hold, Stance }
import ./figure { Limb }

pub table Use | label: Str {
  unused      | "not used"
  hands       | "handhold"
  feet        | "foothold"
  both        | "for hands and feet"
}

// Each time that a limb takes a hold, in order, beginning with the four that the climb starts on.
pub fn placements(climb: Climb) -> List<(Limb, Hold)> {
  Limb.all.map(limb => (limb, climb.start.grips.get(limb))) + climb.moves.flat_map(move => {
    Limb.all
      .filter(limb => move.to.grips.get(limb) != move.from.grips.get(limb))
      .map(limb => (limb, move.to.grips.get(limb)))
  })
}

// The use of each hold, by its id. Those that aren't used are left out.
pub fn uses(climb: Climb) -> Map<Size, Use> {
  var found = Map<Size, Use>()
  for (limb, hold) in placements(climb) {
    use: Use = if limb.is_hand { :hands } else { :feet }
    found[hold.id] = if (found.get(hold.id) else use) == use { use } else { :both }
  }

  found
}

// How many moves of `attempt` bring the climber to the hold. If it isn't used there, they bring
// the climber to the place where `original` used it.
pub fn moves_to_reach(id: Size, attempt: Climb, original: Climb) -> Size {
  attempt.stances().find_where(stance => is_using(stance, id)) else {
    station = original.stances().first_where(stance => is_using(stance, id))?.station else 0
    return attempt.moves.count(move => move.to.station <= station)
  }
}

fn is_using(stance: Stance, id: Size) -> Bool {
  Limb.all.any(limb => stance.grips.get(limb).id == id)
}
