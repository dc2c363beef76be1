// A kept climb as numbers for a link. It's written out in full, since the drags, removals and
// heights that led to it have gone, and there may have been any number of them.
import ./climb { Climb, Hold, Move, Stance, Style }
import ./figure { Figure, Limb, Torso, each_limb }
import ./kept { Kept }
import ./point { Point }
import ./wall

// A body can be off the wall's side, and can lean either way, but a link has no negative numbers.
const shift = Point { x: 5000, y: 5000 }
const most_lean = 250

// The setter can leave a hold a few millimeters over an edge.
const most_overhang = 500

// A stance is its body's x, y and lean, its station and its four holds. A move is its limb, its
// style and whether it was damped, and then the stance that it ends in.
const stance_size = 8
const move_size = 3 + stance_size

pub fn holds_of(kept: Kept) -> List<Int> { kept.climb.holds.flat_map(hold => of_place(hold.at)) }

pub fn moves_of(kept: Kept) -> List<Int> {
  of_stance(kept.climb.start) + kept.climb.moves.flat_map(of_move)
}

fn of_move(move: Move) -> List<Int> {
  [Int(move.limb), Int(move.style), if move.was_damped == true { 1 } else { 0 }]
    + of_stance(move.to)
}

fn of_place(place: Point) -> List<Int> { [place.x + shift.x, place.y + shift.y] }

fn of_stance(stance: Stance) -> List<Int> {
  of_place(stance.torso.center)
    + [stance.torso.lean + most_lean, stance.station]
    + Limb.all.map(limb => Int(stance.grips.get(limb).id))
}

// Anyone can write an address, so this refuses a climb that breaks any rule.
pub fn read(figure: Figure, hold_numbers: [Int], move_numbers: [Int]) -> Kept? {
  holds = try holds_in(hold_numbers)
  if move_numbers.size < stance_size { return none }
  start = try stance_in(move_numbers[..stance_size], holds)
  var moves = List<Move>()
  for numbers in move_numbers[stance_size..].chunks(move_size) {
    [limb, style, damped, ..] = numbers else return none
    moves.push(Move {
      from: moves.last()?.to else start,
      to: try stance_in(numbers[3..], holds),
      limb: try Limb.all.get(limb),
      style: try Style.all.get(style),
      was_damped: try [false, true].get(damped),
    })
  }

  climb = try Climb.of(figure, holds, start, moves)
  if climb.moves.size == moves.size { Kept.of(climb) } else { none }
}

fn holds_in(numbers: [Int]) -> List<Hold>? {
  var holds = List<Hold>()
  for pair in numbers.chunks(2) {
    [x, y] = pair else return none
    at = Point { x, y }.minus(shift)
    if not at.is_within(most_overhang, wall.nearest(at)) { return none }
    holds.push(Hold { id: holds.size, at })
  }

  holds
}

fn stance_in(numbers: [Int], holds: [Hold]) -> Stance? {
  [x, y, lean, station, _, _, _, _] = numbers else return none
  ids = numbers[4..]
  if lean > 2 * most_lean or ids.any(id => id >= holds.size) { return none }
  Stance {
    torso: Torso { center: Point { x, y }.minus(shift), lean: lean - most_lean },
    grips: each_limb(limb => holds[ids[Int(limb)]]),
    station: try Size.of(station),
  }
}
