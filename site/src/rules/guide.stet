// The route as it was set, seen against the holds that are there now.
import ./climb { Climb, Hold, Move, Stance }
import ./comfort
import ./figure { Figure, Limb, each_limb }
import ./posture
import ./track { Track }

// `stances` has one entry for each of the original's, which is none if it no longer works.
pub data Guide {
  track: Track,
  figure: Figure,
  set_for: Figure,
  holds: List<Hold>,
  moves: List<Move>,
  stances: List<Stance?>,
}

pub fn Guide.of(original: Climb, track: Track, figure: Figure, holds: [Hold]) -> Guide {
  by_id = Map.of(holds, hold => (hold.id, hold))
  stances = original.stances().map(stance => carried_over(stance, track, figure, by_id))
  Guide { track, figure, set_for: original.figure, holds, moves: original.moves, stances }
}

fn carried_over(stance: Stance, track: Track, figure: Figure, by_id: Map<Size, Hold>) -> Stance? {
  if Limb.all.any(limb => not by_id.has(stance.grips.get(limb).id)) { return none }
  grips = each_limb(limb => by_id.get(stance.grips.get(limb).id) else panic("it was just found"))
  if comfort.is_bearable(figure, Stance { ..stance, grips }) { return Stance { ..stance, grips } }
  Stance { ..try posture.fit(figure, track, grips, stance.station), station: stance.station }
}

// The original move at `index`, if it can still be made. `from` has that move's first grips.
pub fn Guide.move(self, index: Size, from: Stance) -> Move? {
  move = Move { ..try @moves.get(index), from, to: try @stances[index + 1] }

  // A kept move has its marks from the line that it was set on, which may not be quite this one.
  if @figure == @set_for and move == @moves[index] { return move }
  if move.style == :swing {
    return if @can_swing(move) { move } else { none }
  }

  if move.shifts_one_limb() { @track.step(@figure, from, move.to, move.limb) } else { none }
}

// A swing that the line asked for may be far longer than one that's made up to cross a gap.
pub fn Guide.can_swing(self, move: Move) -> Bool {
  move.is_fair_swing(@figure)
    and (move.flies_within(@figure.share(750)) or @is_familiar_swing(move))
}

// Whether the swing stands in for one of the route's own, by spanning its middle. That settles only
// how far it may go and what it costs, so it's asked once of the whole swing. Whether it may miss
// any of the line is for `course.may_cut`, which goes station by station and needs a real flick.
pub fn Guide.is_familiar_swing(self, swing: Move) -> Bool {
  @moves.any(
    move => move.style == :swing
      and swing.from.station < (move.from.station + move.to.station) / 2 < swing.to.station
  )
}
