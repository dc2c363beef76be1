// Sets a route on a blank wall. The torso moves along the track a little at a time, and whichever
// limb has been left furthest behind gets a hold ahead of it.
import ./climb { Climb, Hold, Move, Stance }
import ./comfort { Ease }
import ./figure { Figure, Limb, Limbs, Torso, each_limb }
import ./line
import ./point { Point }
import ./rock { Reach, Rock }
import ./spots
import ./track { Track }

// These are in thousandths of the climber's height. A stride is how far one limb goes in a move.
const shortest_stride = 170
const longest_stride = 400
const shortest_swing = 550
const longest_swing = 1300

type Setter { track: Track, figure: Figure, rock: Rock = Rock() }

pub fn set_route(track: Track, figure: Figure) -> Climb {
  var setter = Setter { track, figure }
  start = setter.stance_at(0, each_limb(_ => Point { x: track.place(0).x }), leader: :left_hand)

  // The limit is never reached in practice. It's there so that no line can hang the page.
  var moves = List<Move>(), stance = start
  while stance.station < track.top() and moves.size < 4 * track.top() {
    move = setter.swing(stance) else setter.step(stance, moves.last()?.limb)
    stance = move.to
    moves.push(move)
  }

  Climb.of(figure, setter.rock.holds, start, moves) else panic("the first stance is out of reach")
}

// Moves one limb, and takes the torso as far along as the other three allow.
fn Setter.step(edit self, from: Stance, last_moved: Limb?) -> Move {
  limb = @next_limb(from, last_moved)
  furthest = min(from.station + @stations(@stride(from.station) / 4) + 1, @track.top())
  var station = from.station
  while station < furthest
      and Limb.all.all(other => other == limb or @can_keep(from, other, station + 1)) {
    station += 1
  }

  torso = @track.torso(station)
  taken = Limb.all.map(other => from.grips.get(other))
  hold = @grip(torso, limb, from.grips.get(limb).at, @wish(limb, station), taken)
  to = Stance { torso, grips: from.grips.replacing(limb, hold), station }
  @track.step(@figure, from, to, limb)
}

// A limb that's stopping the torso goes first. Otherwise hands and feet tend to take turns.
fn Setter.next_limb(self, from: Stance, last_moved: Limb?) -> Limb {
  urgency = each_limb(limb => {
    lag = from.grips.get(limb).at.distance_to(@wish(limb, from.station))
    has_turn = last_moved is some(last) and last.is_hand != limb.is_hand
    (
      not @can_keep(from, limb, from.station + 1),
      last_moved != limb,
      if has_turn { lag * 5 / 4 } else { lag },
    )
  })

  Limb.all.max_by(limb => urgency.get(limb)) else panic("there are four limbs")
}

fn Setter.can_keep(self, stance: Stance, limb: Limb, station: Int) -> Bool {
  Ease.bearable.allows(@figure, @track.torso(station), limb, stance.grips.get(limb).at)
}

// The slower the pen went, the closer the moves.
fn Setter.stride(self, station: Int) -> Int {
  briskness = Int(@track.speed(station)).clamp(15, 55) - 15
  shortest_stride + (longest_stride - shortest_stride) * briskness / 40
}

// The place that will suit the limb best halfway through its stay on the next hold.
fn Setter.wish(self, limb: Limb, station: Int) -> Point {
  comfort.rest_place(@figure, @track.torso(station + @stations(@stride(station) * 3 / 8)), limb)
}

// A swing, if a flick starts here and goes somewhere. A long flick becomes several equal swings.
fn Setter.swing(edit self, from: Stance) -> Move? {
  var end = from.station
  while end < @track.top() and @track.style(end + 1) == :swing { end += 1 }
  flick = end - from.station
  if flick < @stations(shortest_swing / 2) { return none }

  length = flick.ceil_div(flick.ceil_div(@stations(longest_swing)))
  station = min(from.station + max(length, @stations(shortest_swing * 3 / 2)), @track.top())
  flight = @track.place(station).minus(from.torso.center)
  if flight.length() < @figure.share(shortest_swing) { return none }

  leader: Limb = if flight.x < 0 { :left_hand } else { :right_hand }
  untouched = @rock
  move = Move { from, to: @stance_at(station, from.tips(), leader), limb: leader, style: :swing }
  if move.is_fair_swing(@figure) { return move }

  // A flick that curls back can end on a grip that's near, and then its holds aren't wanted.
  @rock = untouched
  none
}

// Finds a hold for every limb at once. The leading hand and the opposite foot go highest.
fn Setter.stance_at(edit self, station: Size, from: Limbs<Point>, leader: Limb) -> Stance {
  torso = @track.torso(station)
  var taken = List<Hold>()
  for limb in Limb.all {
    is_high = (limb.side == leader.side) == limb.is_hand
    lift = Point { y: @figure.share(if is_high { 110 } else { -20 }) }
    wish = comfort.rest_place(@figure, torso, limb).plus(lift)
    taken.push(@grip(torso, limb, from.get(limb), wish, taken))
  }

  Stance { torso, grips: each_limb(limb => taken[Int(limb)]), station }
}

fn Setter.grip(
  edit self,
  torso: Torso,
  limb: Limb,
  from: Point,
  wish: Point,
  taken: [Hold],
) -> Hold {
  spot = spots.spot_near(wish, @figure, torso, limb, @rock.holds)
  @rock.hold_for(Reach { figure: @figure, torso, limb, from, spot, taken })
}

// How many stations cover that many thousandths of the climber's height.
fn Setter.stations(self, thousandths: Int) -> Int { @figure.share(thousandths) / line.spacing }
