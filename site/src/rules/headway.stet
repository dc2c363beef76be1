// The search's running count of how much of the line the body has passed.
//
// It asks what `course.is_followed` does, but a move at a time, so that the search can drop a move
// as soon as it skips something. It's a little stricter, since it can't yet tell how a swing will
// be drawn. No finish rests on its being right, because `course` checks the whole climb afresh.
import ./climb { Move, Stance }
import ./course
import ./guide { Guide }
import ./motion
import ./point { Point }
import ./track

// A stance, and how many of the line's stations the body has `passed` in order on the way there.
pub data Headway { stance: Stance, passed: Size }

// Whether a climber can start in that stance without skipping any of the line below it.
pub fn is_by_foot(guide: Guide, start: Stance) -> Bool { passed_at(guide, start) > start.station }

// One who starts further up has climbed none of the line, whichever station is nearest. They stand
// for its foot, so that's where the search goes on from, and where drawing on cuts the line.
pub fn Headway.at_start(guide: Guide, start: Stance) -> Headway {
  station = if is_by_foot(guide, start) { start.station } else { track.foot }
  Headway { stance: Stance { ..start, station }, passed: passed_at(guide, start) }
}

// It's none if the move would leave some of the line behind unclimbed.
pub fn Headway.after(self, move: Move, guide: Guide) -> Headway? {
  in_flight = if move.style == :swing { passed_in_swing(guide, move, @passed) } else { @passed }
  passed = passed_at(guide, move.to, before: in_flight)
  if move.to.station > passed { none } else { Headway { stance: move.to, passed } }
}

// Whether the body has passed the whole line, and stopped by its end.
pub fn Headway.is_complete(self, guide: Guide) -> Bool {
  guide.track.is_near_top(@stance.station)
    and @passed > guide.track.top()
    and is_near(guide, @stance.torso.center, guide.track.top())
}

fn passed_at(guide: Guide, stance: Stance, before: Size = 0) -> Size {
  count_on(guide, before, station => is_near(guide, stance.torso.center, station))
}

fn passed_in_swing(guide: Guide, swing: Move, take passed: Size) -> Size {
  for frame in 0..course.frames {
    // Whether a swing is damped depends on where the climb will end, so both ways have to do.
    progress = F64(frame) / F64(course.frames)
    bodies =
      [false, true].map(damped => motion.body_in_swing(guide.figure, swing, progress, damped))
    passed = count_on(
      guide,
      passed,
      station => bodies.all(body => is_near(guide, body, station))
        or course.may_cut(guide.track, guide.moves, swing, station),
    )
  }

  passed
}

fn count_on(guide: Guide, take passed: Size, passes: fn(Size) -> Bool) -> Size {
  while passed <= guide.track.top() and passes(passed) { passed += 1 }
  passed
}

fn is_near(guide: Guide, body: Point, station: Size) -> Bool {
  course.is_near(guide.track, guide.figure, body, station)
}
