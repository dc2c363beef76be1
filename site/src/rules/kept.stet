// The part of a climb that stays when its line is drawn on.
import ./climb { Climb, Hold, Move, Stance }
import ./figure { Limb, each_limb }
import ./motion
import ./reuse { touched }

// It uses every one of its holds. They're numbered from 0 with no gaps, so new ones can follow.
pub type Kept { pub readonly climb: Climb }
  claim every i, hold in @climb.holds { hold.id == i }
  claim every hold in @climb.holds { touched(@climb.start, @climb.moves).has(hold) }

pub fn Kept.of(climb: Climb) -> Kept? {
  claim if result is some(kept) { kept.climb == climb }
  claim (result is not none)
    == every i, hold in climb.holds { hold.id == i and touched(climb.start, climb.moves).has(hold) }

  for i, hold in climb.holds {
    if hold.id != i or not is_used(hold, climb.start, climb.moves) { return none }
  }

  Kept { climb }
}

fn is_used(hold: Hold, start: Stance, moves: [Move]) -> Bool {
  claim result == touched(start, moves).has(hold)

  start.has_hold(hold) or moves.any(move => move.to.has_hold(hold))
}

// Whether the body and every limb are in the same places. Holds may have other numbers.
pub spec fn is_same_stance(now: Stance, was: Stance) -> Bool {
  now.torso == was.torso and every limb: Limb { now.grips.get(limb).at == was.grips.get(limb).at }
}

pub spec fn is_same_move(now: Move, was: Move) -> Bool {
  now.limb == was.limb
    and now.style == was.style
    and is_same_stance(now.from, was.from)
    and is_same_stance(now.to, was.to)
}

// The start of the route and its first `done` moves. They go on a new track, where `station_for`
// finds each of the old one's stations.
pub fn Kept.up_to(route: Climb, done: Size, station_for: fn(Size) -> Size) -> Kept {
  require done <= route.moves.size
  claim result.climb.figure == route.figure and is_same_stance(result.climb.start, route.start)
  claim result.climb.moves.size == done
  claim every i, move in result.climb.moves { is_same_move(move, route.moves[i]) }

  // The holds that they use stay where they are, in their order, and every other goes.
  spec staying = route.holds.filter(hold => touched(route.start, route.moves[..done]).has(hold))
  claim result.climb.holds.size == staying.size
  claim every i, hold in result.climb.holds { hold.at == staying[i].at }

  used = route.holds.filter(hold => is_used(hold, route.start, route.moves[..done]))
  holds = List.filled_by(used.size, id => Hold { id, at: used[id].at })
  start = renumbered(route.start, used, station_for(route.start.station))
  moves = route.moves[..done].map(move => Move {
    ..move,
    was_damped: motion.is_damped(route, move),
    from: renumbered(move.from, used, station_for(move.from.station)),
    to: renumbered(move.to, used, station_for(move.to.station)),
  })

  prove every move in moves {
    every limb: Limb {
      holds.get(move.to.grips.get(limb).id) == move.to.grips.get(limb)
    }
  }

  Kept.of(copy_of(route, holds, start, moves)) else panic("no hold is on the wall twice")
}

// New numbers break no rule, so none of the moves is refused.
fn copy_of(route: Climb, holds: [Hold], start: Stance, moves: [Move]) -> Climb {
  proved require moves.size <= route.moves.size
  proved require every i, move in moves { is_same_move(move, route.moves[i]) }
  proved require every i, move in moves {
    move.from == if i == 0 { start } else { moves[i - 1].to }
  }

  proved require every move in moves {
    every limb: Limb { holds.has(move.to.grips.get(limb)) }
  }

  proved require every i, move in moves {
    every limb: Limb {
      if route.moves[i].to.grips.get(limb) == route.moves[i].from.grips.get(limb) {
        move.to.grips.get(limb) == move.from.grips.get(limb)
      }
    }
  }

  claim result.figure == route.figure and result.holds == holds and result.start == start
  claim result.moves == moves

  var climb = Climb.of(route.figure, holds, start, []) else panic("the start is as it was")
  for i, move in moves {
    invariant climb.figure == route.figure and climb.holds == holds and climb.start == start
    invariant climb.moves == moves[..i]

    prove is_same_move(move, route.moves[i])
    prove move.from == (climb.moves.last()?.to else start)
    is_added = climb.add(move)
    prove is_added
  }

  climb
}

fn renumbered(stance: Stance, used: [Hold], station: Size) -> Stance {
  claim is_same_stance(result, stance) and result.station == station
  claim every limb: Limb {
    used.find(stance.grips.get(limb)) == result.grips.get(limb).id
  }

  grips = each_limb(limb => {
    hold = stance.grips.get(limb)
    Hold { ..hold, id: used.find(hold) else panic("a kept move's holds are kept") }
  })

  Stance { torso: stance.torso, grips, station }
}
