// The route as it was set, seen against the holds that are there now.
import ./climb { Climb, Hold, Move, Stance }
import ./comfort
import ./course
import ./figure { Figure, Limb, each_limb }
import ./motion
import ./point { Point }
import ./posture
import ./track { Track }

// `stances` has one entry for each of the original's, which is none if it no longer works.
pub data Guide {
  track: Track,
  figure: Figure,
  set_for: Figure,
  holds: List<Hold>,
  moves: List<Move>,
  stances: List<Stance?>,
}

pub fn Guide.of(original: Climb, track: Track, figure: Figure, holds: [Hold]) -> Guide {
  by_id = Map.of(holds, hold => (hold.id, hold))
  stances = original.stances().map(stance => carried_over(stance, track, figure, by_id))
  Guide { track, figure, set_for: original.figure, holds, moves: original.moves, stances }
}

fn carried_over(stance: Stance, track: Track, figure: Figure, by_id: Map<Size, Hold>) -> Stance? {
  if Limb.all.any(limb => not by_id.has(stance.grips.get(limb).id)) { return none }
  grips = each_limb(limb => by_id.get(stance.grips.get(limb).id) else panic("it was just found"))
  if comfort.is_bearable(figure, Stance { ..stance, grips }) { return Stance { ..stance, grips } }
  Stance { ..try posture.fit(figure, track, grips, stance.station), station: stance.station }
}

// The original move at `index`, if it can still be made. `from` has that move's first grips.
pub fn Guide.move(self, index: Size, from: Stance) -> Move? {
  move = Move { ..try @moves.get(index), from, to: try @stances[index + 1] }

  // A kept move has its marks from the line that it was set on, which may not be quite this one.
  if @figure == @set_for and move == @moves[index] { return move }
  if move.style == :swing {
    return if @can_swing(move) { move } else { none }
  }

  if move.shifts_one_limb() { @track.step(@figure, from, move.to, move.limb) } else { none }
}

// A swing that the line asked for may be far longer than one that's made up to cross a gap.
pub fn Guide.can_swing(self, move: Move) -> Bool {
  move.is_fair_swing(@figure)
    and (move.flies_within(@figure.share(750)) or @is_flicked(move.from, move.to))
}

pub fn Guide.is_flicked(self, from: Stance, to: Stance) -> Bool {
  @moves.any(
    move => move.style == :swing
      and from.station < (move.from.station + move.to.station) / 2 < to.station
  )
}

// The last 30 cm of the line needn't be climbed.
pub fn is_at_top(stance: Stance, track: Track) -> Bool { stance.station + 10 >= track.top() }

// A stance, and how many of the line's stations the body has `passed` in order on the way there.
pub data Headway { stance: Stance, passed: Size }

pub fn Guide.starting_at(self, stance: Stance) -> Headway {
  Headway { stance, passed: @passed_from(0, station => @is_near(stance.torso.center, station)) }
}

// It's none if the move would leave some of the line behind unclimbed.
pub fn Guide.after(self, before: Headway, move: Move) -> Headway? {
  var passed = before.passed
  if move.style == :swing {
    for frame in 0..course.frames {
      // How a swing is made depends on where the climb will end, so both ways have to do.
      progress = F64(frame) / F64(course.frames)
      bodies = [false, true].map(it => motion.body_in_swing(@figure, move, progress, it))
      passed = @passed_from(
        passed,
        station => bodies.all(body => @is_near(body, station))
          or course.may_cut(@track, @moves, move, station),
      )
    }
  }

  passed = @passed_from(passed, station => @is_near(move.to.torso.center, station))
  if move.to.station > passed { none } else { Headway { stance: move.to, passed } }
}

pub fn Guide.is_topped(self, headway: Headway) -> Bool {
  is_at_top(headway.stance, @track)
    and headway.passed > @track.top()
    and @is_near(headway.stance.torso.center, @track.top())
}

fn Guide.is_near(self, body: Point, station: Size) -> Bool {
  course.is_near(@track, @figure, body, station)
}

fn Guide.passed_from(self, take passed: Size, passes: fn(Size) -> Bool) -> Size {
  while passed <= @track.top() and passes(passed) { passed += 1 }
  passed
}
