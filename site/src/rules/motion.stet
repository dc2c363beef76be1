// The climber's pose at every instant of a move, and not only at its ends.
import math { pi }
import ./climb { Climb, Move }
import ./figure { Figure, Limb, Pose, Torso, each_limb }
import ./point { Point }
import ./tether

// `progress` runs from 0 to 1 over the move.
pub fn pose_during(climb: Climb, index: Size, progress: F64) -> Pose {
  require index < climb.moves.size
  spec move = climb.moves[index]
  claim result.figure == climb.figure

  // However far a move has got, the other three limbs are right on their holds.
  claim every limb: Limb {
    if move.style != :swing and limb != move.limb {
      result.tips.get(limb) == move.from.grips.get(limb).at
    }
  }

  // Every limb starts and ends on its holds, including the one that moves, and even in a swing.
  claim if progress == 0.0 { result.tips == move.from.tips() }
  claim if progress == 1.0 { result.tips == move.to.tips() }

  current = climb.moves[index]
  if current.style == :swing {
    swinging(climb.figure, current, progress, is_damped(climb, current))
  } else {
    stepping(climb.figure, current, progress)
  }
}

// Whether the move lands so near the line's end that a full pendulum would take the body past it.
pub fn is_damped(climb: Climb, move: Move) -> Bool {
  room = climb.figure.share(room_to_swing)
  move.was_damped else move.to.torso.center.is_within(room, climb.before_match().torso.center)
}

pub fn last_pose(climb: Climb) -> Pose {
  claim result.tips == climb.last_stance().tips()

  climb.figure.pose(climb.last_stance().torso, climb.last_stance().tips())
}

// Where the body's center is in a swing, for a caller who doesn't yet have the whole climb.
pub fn body_in_swing(figure: Figure, move: Move, progress: F64, damped: Bool) -> Point {
  require move.to.is_in_reach(figure)

  swinging_torso(figure, move, progress, damped).center
}

fn stepping(figure: Figure, move: Move, progress: F64) -> Pose {
  proved require move.from.is_in_reach(figure), move.to.is_in_reach(figure), move.shifts_one_limb()
  claim result.figure == figure
  claim every limb: Limb {
    limb == move.limb or result.tips.get(limb) == move.from.grips.get(limb).at
  }

  claim if progress == 0.0 { result.tips == move.from.tips() }
  claim if progress == 1.0 {
    result.torso == move.to.torso and result.tips == move.to.tips()
  }

  // The weight shifts onto the other side while the limb is in the air, if there's slack for it.
  plain = torso_on_the_way(figure, move, eased(progress, 0.0, 1.0))
  sway = Point { x: -move.limb.side * figure.share(18) }.scaled(arch(progress, 0.0, 1.0), 1000)
  torso = as_far_as_held(figure, move, plain, Torso { ..plain, center: plain.center.plus(sway) })

  bow = Point { x: move.limb.side * move.distance() / 7 }.scaled(arch(progress, 0.05, 0.9), 1000)
  tip = move.source().at.toward(move.target().at, eased(progress, 0.05, 0.9), 1000).plus(bow)
  figure.pose(torso, move.from.tips().replacing(move.limb, tip))
}

// A match can turn the body at full stretch, where the straight way would pull a limb off its hold.
fn torso_on_the_way(figure: Figure, move: Move, part: Int) -> Torso {
  straight = move.from.torso.toward(move.to.torso, part, 1000)
  if not move.is_match or keeps_hold(figure, move, straight) { return straight }
  resting = Limb.all.filter(limb => limb != move.limb)
  tether.drawn_in(figure, straight, move.from.grips, resting) else straight
}

// The torso that's nearest to `bold`, on the way from `plain`, from which the three resting limbs
// still reach their holds. If there's none, the torso stays where the move began.
fn as_far_as_held(figure: Figure, move: Move, plain: Torso, bold: Torso) -> Torso {
  proved require move.to.is_in_reach(figure)
  claim result == move.from.torso or keeps_hold(figure, move, result)
  claim if bold == move.to.torso
      and move.to.grips == move.from.grips.replacing(move.limb, move.target()) {
    result == bold
  }

  claim if plain == bold == move.from.torso { result == bold }

  for eighths in reverse 0..=8 {
    torso = plain.toward(bold, eighths, 8)
    if keeps_hold(figure, move, torso) { return torso }
  }

  move.from.torso
}

fn keeps_hold(figure: Figure, move: Move, torso: Torso) -> Bool {
  claim result == every limb: Limb {
    limb == move.limb or figure.reaches(torso, limb, move.from.grips.get(limb).at)
  }

  Limb.all.all(
    limb => limb == move.limb or figure.reaches(torso, limb, move.from.grips.get(limb).at)
  )
}

// A swing is a wind-up, a flight, and a pendulum under the hand that caught. These are the moments
// at which the flight begins and ends.
const launch = 0.25
const catch_moment = 0.55

// The pendulum takes the body less than this past its landing, in thousandths of the height.
const room_to_swing = 200

fn swinging(figure: Figure, move: Move, progress: F64, damped: Bool) -> Pose {
  proved require move.from.is_in_reach(figure), move.to.is_in_reach(figure)
  claim result.figure == figure
  claim if progress == 0.0 { result.tips == move.from.tips() }
  claim if progress == 1.0 { result.tips == move.to.tips() }

  torso = swinging_torso(figure, move, progress, damped)
  figure.pose(torso, each_limb(limb => {
    (from, to) = (move.from.grips.get(limb).at, move.to.grips.get(limb).at)
    if limb == move.limb {
      from.toward(to, eased(progress, launch, catch_moment - 0.1), 1000)
    } else {
      let_go =
        from.toward(flung(figure, torso, limb), eased(progress, launch + 0.05, catch_moment), 1000)
      let_go.toward(to, eased(progress, if limb.is_hand { 0.68 } else { 0.82 }, 1.0), 1000)
    }
  }))
}

// In a `damped` swing the body just settles in from behind, without passing its landing.
fn swinging_torso(figure: Figure, move: Move, progress: F64, damped: Bool) -> Torso {
  proved require move.to.is_in_reach(figure)
  claim if progress == 0.0 { result == move.from.torso }
  claim if progress == 1.0 { result == move.to.torso }

  from = move.from.torso
  flight = move.to.torso.center.minus(from.center)

  // The more sideways the flight, the further the legs trail behind at the catch.
  var trail = move.limb.side * (250 + 250 * flight.x.abs() / max(flight.length(), 1))
  if damped and hanging(figure, move, trail).center.minus(move.to.torso.center).dot(flight) > 0 {
    trail = 0
  }

  if progress < launch {
    crouch = flight.with_length(-figure.share(90)).scaled(arch(progress, 0.0, launch), 1000)
    as_far_as_held(figure, move, from, Torso { ..from, center: from.center.plus(crouch) })
  } else if progress < catch_moment {
    // This is the second half of an ease, so the body leaves at full speed and then slows.
    flown = 2 * eased(progress, 2.0 * launch - catch_moment, catch_moment) - 1000
    flying = from.toward(hanging(figure, move, trail), flown, 1000)
    dip = Point { y: -flight.x.abs() / 9 }.scaled(arch(progress, launch, catch_moment), 1000)
    Torso { ..flying, center: flying.center.plus(dip) }
  } else {
    since = (progress - catch_moment) / (1.0 - catch_moment)
    turns = if damped { 0.5 } else { 2.5 }
    tilt = (F64(trail) * (turns * pi * since).cos()).to_int_clamped()
    hanging(figure, move, tilt * (1000 - thousandths(progress, catch_moment, 1.0)) / 1000)
  }
}

// The landing's torso, turned about the grip. The arm that caught keeps its length.
fn hanging(figure: Figure, move: Move, tilt: Int) -> Torso {
  claim if tilt == 0 { result == move.to.torso }

  grip = move.target().at
  shoulder = figure.joint(move.to.torso, move.limb).minus(grip)
  swung = Torso { center: grip, lean: tilt }.point_at(shoulder.x, shoulder.y)
  lean = move.to.torso.lean + tilt
  Torso { center: swung.minus(figure.joint(Torso { center: Point {}, lean }, move.limb)), lean }
}

// Where a limb that has let go is thrown.
fn flung(figure: Figure, torso: Torso, limb: Limb) -> Point {
  if limb.is_hand {
    torso.point_at(limb.side * figure.share(400), figure.share(120))
  } else {
    torso.point_at(limb.side * figure.share(130), -figure.share(590))
  }
}

// Rises steadily from 0 to 1000 as `progress` goes from `start` to `end`.
fn thousandths(progress: F64, start: F64, end: F64) -> Int {
  claim if progress <= start { result == 0 } else if progress >= end { result == 1000 }

  if progress <= start { return 0 }
  if progress >= end { return 1000 }
  (1000.0 * (progress - start) / (end - start)).round().to_int_clamped()
}

// The same, but it starts and stops smoothly.
fn eased(progress: F64, start: F64, end: F64) -> Int {
  claim if progress <= start { result == 0 } else if progress >= end { result == 1000 }

  part = thousandths(progress, start, end)
  part * part * (3000 - 2 * part) / 1_000_000
}

// Rises from 0 to 1000 and falls back as `progress` goes from `start` to `end`.
fn arch(progress: F64, start: F64, end: F64) -> Int {
  claim if progress <= start or progress >= end { result == 0 }

  part = eased(progress, start, end)
  4 * part * (1000 - part) / 1000
}
