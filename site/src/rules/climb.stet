// What counts as a climb. The code that sets and solves routes only proposes moves, and nothing is
// shown until it has been accepted here.
import ./figure { Figure, Limb, Limbs, Torso, each_limb }
import ./point { Point }

// A limb that goes no further than this, in millimeters, isn't seen to move.
const least_move = 50

// How far a delicate move and a swing may go, in thousandths of the climber's height.
pub const close_range = 300
pub const least_flight = 200
const most_flight = 1450

// How high a hand reaches from the ground, likewise. A foot can step up by the length of its leg.
const standing_reach = 1150

// A hold keeps its id when it's dragged.
pub data Hold { key id: Size, at: Point }

// The climber at rest, with every limb on a hold. `station` says how far along the line that is.
pub data Stance { torso: Torso, grips: Limbs<Hold>, station: Size }

pub fn Stance.tips(self) -> Limbs<Point> {
  claim every limb: Limb { result.get(limb) == @grips.get(limb).at }

  each_limb(limb => @grips.get(limb).at)
}

pub fn Stance.is_in_reach(self, figure: Figure) -> Bool {
  claim result == every limb: Limb { figure.reaches(@torso, limb, @grips.get(limb).at) }

  Limb.all.all(limb => figure.reaches(@torso, limb, @grips.get(limb).at))
}

pub fn Stance.has_hold(self, hold: Hold) -> Bool {
  claim result == any limb: Limb { @grips.get(limb) == hold }

  Limb.all.any(limb => @grips.get(limb) == hold)
}

fn Stance.is_on(self, holds: [Hold]) -> Bool {
  claim result == every limb: Limb { holds.has(@grips.get(limb)) }

  Limb.all.all(limb => holds.has(@grips.get(limb)))
}

// Whether someone who's standing on the ground can get a hand or a foot onto its hold.
pub fn Stance.is_near_ground(self, figure: Figure) -> Bool {
  Limb.all.any(limb => {
    highest = if limb.is_hand { figure.share(standing_reach) } else { figure.length(limb) }
    @grips.get(limb).at.y <= highest
  })
}

pub type Style = delicate | steady | swing

// In a swing, `limb` is the hand that catches. A move that's kept from another climb says whether
// it `was_damped` there, since that depends on where the climb ended. The step that brings the
// second hand to the finish hold `is_match`.
pub data Move {
  from: Stance,
  to: Stance,
  limb: Limb,
  style: Style,
  was_damped: Bool? = none,
  is_match: Bool = false,
}

pub fn Move.source(self) -> Hold { @from.grips.get(@limb) }
pub fn Move.target(self) -> Hold { @to.grips.get(@limb) }
pub fn Move.distance(self) -> Int { @source().at.distance_to(@target().at) }

// Holds can be dragged on top of each other, so another hold isn't always another place.
pub fn Hold.is_apart_from(self, other: Hold) -> Bool { not @at.is_within(least_move, other.at) }

// Whether `limb` goes to a hold that's somewhere else, while the other three stay on theirs.
pub fn Move.shifts_one_limb(self) -> Bool {
  claim result == every limb: Limb {
    if limb == @limb {
      not @to.grips.get(limb).at.is_within(50, @from.grips.get(limb).at)
    } else {
      @to.grips.get(limb) == @from.grips.get(limb)
    }
  }

  @target().is_apart_from(@source()) and @to.grips == @from.grips.replacing(@limb, @target())
}

// Whether the limb goes no more than three tenths of the climber's height.
pub fn Move.is_close(self, figure: Figure) -> Bool {
  claim result == @to.grips.get(@limb).at.is_within(3 * figure.height, @from.grips.get(@limb).at)

  @target().at.is_within(figure.share(close_range), @source().at)
}

// Whether a hand catches a grip that was out of its reach. That hand and the body each go more than
// a fifth of the climber's height, and the body goes no more than 1.45 times that height.
pub fn Move.is_fair_swing(self, figure: Figure) -> Bool {
  spec millimeters = 10 * figure.height
  spec grip = @to.grips.get(@limb).at
  claim result
    == (@limb is :left_hand | :right_hand
      and not figure.reaches(@from.torso, @limb, grip)
      and not grip.is_within(millimeters / 5, @from.grips.get(@limb).at)
      and not @to.torso.center.is_within(millimeters / 5, @from.torso.center)
      and @to.torso.center.is_within(millimeters * 145 / 100, @from.torso.center))

  @limb.is_hand
    and not figure.reaches(@from.torso, @limb, @target().at)
    and not @target().at.is_within(figure.share(least_flight), @source().at)
    and not @flies_within(figure.share(least_flight))
    and @flies_within(figure.share(most_flight))
}

pub fn Move.flies_within(self, distance: Int) -> Bool {
  @to.torso.center.is_within(distance, @from.torso.center)
}

// The rules for one move, whichever holds are on the wall.
pub fn Move.is_allowed(self, figure: Figure) -> Bool {
  (if @style == :swing { @is_fair_swing(figure) } else { @shifts_one_limb() })
    and (@style != :delicate or @is_close(figure))
    and @from.is_in_reach(figure)
    and @to.is_in_reach(figure)
}

pub type Climb {
  pub readonly figure: Figure,
  pub readonly holds: List<Hold>,
  pub readonly start: Stance,
  pub readonly moves: List<Move>,
}
  // Outside marked swings, exactly three limbs stay on their holds while the fourth moves.
  claim every move in @moves { move.style == :swing or move.shifts_one_limb() }
  // Marking a move as a swing doesn't let it go any distance, or nowhere.
  claim every move in @moves { move.style != :swing or move.is_fair_swing(@figure) }
  // A move that's marked as delicate is a close one.
  claim every move in @moves { move.style != :delicate or move.is_close(@figure) }
  // No limb is stretched beyond its length.
  claim @start.is_in_reach(@figure)
  claim every move in @moves {
    move.from.is_in_reach(@figure) and move.to.is_in_reach(@figure)
  }
  // The climber never hangs from a hold that has been removed, or from where one used to be.
  claim @start.is_on(@holds) and every move in @moves { move.to.is_on(@holds) }
  // They get on from the ground. From there, a foot can step up 49% of their height, and a hand
  // can reach 115% of it.
  claim 10 * min(@start.grips.left_foot.at.y, @start.grips.right_foot.at.y) <= 49 * @figure.height
    or 10 * min(@start.grips.left_hand.at.y, @start.grips.right_hand.at.y) <= 115 * @figure.height
  // They never jump from place to place between moves.
  claim every i, move in @moves {
    move.from == if i == 0 { @start } else { @moves[i - 1].to }
  }

// The climb that goes as far as the proposed moves keep the rules.
pub fn Climb.of(figure: Figure, holds: [Hold], start: Stance, proposed: [Move]) -> Climb? {
  claim (result is not none)
    == (start.is_in_reach(figure) and start.is_on(holds) and start.is_near_ground(figure))
  claim if result is some(climb) {
    climb.figure == figure and climb.holds == holds and climb.start == start
  }

  // It keeps the proposed moves in order, and stops only at one that breaks a rule.
  claim if result is some(climb) {
    climb.moves.size <= proposed.size and climb.moves == proposed[..climb.moves.size]
  }

  claim if result is some(climb) and proposed.get(climb.moves.size) is some(refused) {
    not may_follow(climb, refused)
  }

  if not start.is_in_reach(figure) or not start.is_on(holds) { return none }
  if not start.is_near_ground(figure) { return none }
  var climb = Climb { figure, holds, start, moves: [] }
  for i, move in proposed {
    invariant climb.moves == proposed[..i]

    if not climb.add(move) { break }
  }

  climb
}

// All that's asked of a climb's next move.
spec fn may_follow(climb: Climb, move: Move) -> Bool {
  move.from == (climb.moves.last()?.to else climb.start)
    and (move.style == :swing or move.shifts_one_limb())
    and (move.style != :swing or move.is_fair_swing(climb.figure))
    and (move.style != :delicate or move.is_close(climb.figure))
    and move.to.is_in_reach(climb.figure)
    and move.to.is_on(climb.holds)
}

pub fn Climb.add(edit self, move: Move) -> Bool {
  claim result == may_follow(old self, move)
  claim @moves == if result { old @moves + [move] } else { old @moves }
  claim identical(self, Climb { ..old self, moves: @moves })

  if move.from != @last_stance() or not move.is_allowed(@figure) or not move.to.is_on(@holds) {
    return false
  }

  @moves.push(move)
  true
}

// Adds a move that's known to keep the rules, on a wall that may have gained holds for it.
pub fn Climb.extend(edit self, move: Move, holds: [Hold]) {
  proved require move.from == @last_stance(), move.is_allowed(@figure)
  proved require every hold in @holds { holds.has(hold) }
  proved require every limb: Limb { holds.has(move.to.grips.get(limb)) }
  claim @figure == old @figure and @start == old @start
  claim @holds == holds and @moves == old @moves + [move]

  @holds = holds
  @moves.push(move)
}

// Where the climb stops, whether or not the climber has got to a finish.
pub fn Climb.last_stance(self) -> Stance { @moves.last()?.to else @start }
pub fn Climb.stances(self) -> List<Stance> { [@start] + @moves.map(move => move.to) }

// Where the line leaves the climber. A match may then take the body a little way off it.
pub fn Climb.before_match(self) -> Stance {
  if @moves.last() is some(last) and last.is_match { last.from } else { @last_stance() }
}
