// Sets a route on a blank wall. The torso moves along the track a little at a time, and whichever
// limb has been left furthest behind gets a hold ahead of it.
import ./climb { Climb, Hold, Move, Stance, close_range, least_flight }
import ./comfort { Ease }
import ./figure { Figure, Limb, Limbs, each_limb }
import ./kept { Kept }
import ./line
import ./point { Point }
import ./reuse { held, reuses_first, touched }
import ./rock { Reach, Rock }
import ./spots
import ./track { Track }
import ./wall

// These are in thousandths of the climber's height. A stride is how far one limb goes in a move.
const shortest_stride = 170
const longest_stride = 400
const shortest_swing = 550
const longest_swing = 1300

// A flick this short can be a swing, since the body flies on past its end, up to `full_swing`.
const shortest_flick = shortest_swing / 2
const full_swing = shortest_swing * 3 / 2

// Links name holds by their numbers, so each way that routes have been set is kept. The first
// edition had no short swings at the line's end.
pub type Edition = first | second

// A kept climb can end nearer an edge than a line is ever climbed, where a new hold could miss the
// rock. So a setter that goes on from one `minds_edges`.
type Setter { track: Track, figure: Figure, edition: Edition, minds_edges: Bool = false }

// A move, and the wall as it will be if the move is made. One that's dropped leaves no holds
// behind.
data Attempt { move: Move, rock: Rock }

// Whether the body is on the line, at the very station that the stance names.
spec fn is_on_line(track: Track, stance: Stance) -> Bool {
  stance.torso.center == track.place(stance.station)
}

// Whether the move suits the speed of the line, given the holds that were there `before` it.
spec fn suits(track: Track, figure: Figure, move: Move, before: [Hold]) -> Bool {
  if move.style == :swing {
    track.speed(move.from.station + 1) >= 120
  } else if track.speed(move.to.station) <= 27 {
    move.style == :delicate
      or (before.has(move.to.grips.get(move.limb)) and not move.is_close(figure))
  } else {
    move.style == :steady
  }
}

// What the setter asks of each move, given the holds that were there `before` it.
spec fn Attempt.is_sound(self, track: Track, figure: Figure, before: [Hold], from: Stance) -> Bool {
  @move.from == from
    and @move.is_allowed(figure)
    and reuses_first(figure, @move, before)
    and is_on_line(track, @move.to)
    and suits(track, figure, @move, before)
    and @rock.holds.starts_with(before)
    and (every hold in before + held(@move.to) { @rock.holds.has(hold) })
    and every hold in @rock.holds { before.has(hold) or held(@move.to).has(hold) }
}

pub fn set_route(track: Track, figure: Figure, edition: Edition = :second) -> Climb {
  claim result.figure == figure

  // The body starts where the line does, and is on the line after every move.
  claim result.start.station == 0 and is_on_line(track, result.start)
  claim every move in result.moves { is_on_line(track, move.to) }

  // A hold is added only for a limb that takes it, and only if no earlier one would have done.
  claim every hold in result.holds { touched(result.start, result.moves).has(hold) }
  claim every i, move in result.moves {
    reuses_first(figure, move, touched(result.start, result.moves[..i]))
  }

  // A swing starts only at a flick. A step is delicate just where the line is slow, and there it
  // always is, unless it goes to an earlier hold that's further off.
  claim every i, move in result.moves {
    suits(track, figure, move, touched(result.start, result.moves[..i]))
  }

  setter = Setter { track, figure, edition }
  var rock = Rock()
  start = setter.stance_at(
    edit rock,
    0,
    each_limb(_ => Point { x: track.place(0).x }),
    leader: :left_hand,
  )

  so_far = Climb.of(figure, rock.holds, start, [])
    else panic("the first stance is always in reach, and near the ground")
  setter.climb_on(so_far, rock)
}

// Sets the rest of the track, from where the kept climb ends.
pub fn set_onward(track: Track, kept: Kept) -> Climb {
  claim goes_on_from(kept.climb, result, track)

  setter = Setter { track, figure: kept.climb.figure, edition: :second, minds_edges: true }
  setter.climb_on(kept.climb, Rock.of(kept))
}

// Whether `route` is `so_far`, and then moves that keep every rule of a newly set route.
pub spec fn goes_on_from(so_far: Climb, route: Climb, track: Track) -> Bool {
  route.figure == so_far.figure
    and route.start == so_far.start
    and route.moves.starts_with(so_far.moves)
    and route.holds.starts_with(so_far.holds)
    and (every hold in route.holds { touched(route.start, route.moves).has(hold) })
    and every i in so_far.moves.size..route.moves.size {
      is_well_set(track, route.figure, route.moves[i], touched(route.start, route.moves[..i]))
    }
}

spec fn is_well_set(track: Track, figure: Figure, move: Move, before: [Hold]) -> Bool {
  is_on_line(track, move.to)
    and reuses_first(figure, move, before)
    and suits(track, figure, move, before)
}

fn Setter.climb_on(self, so_far: Climb, take rock: Rock) -> Climb {
  proved require so_far.figure == @figure, rock.holds == so_far.holds
  proved require every hold in so_far.holds { touched(so_far.start, so_far.moves).has(hold) }
  claim goes_on_from(so_far, result, @track)

  var route = copy so_far

  // The limit is never reached in practice. It's there so that no line can hang the page.
  for _ in 0..4 * @track.top() {
    invariant route.figure == @figure and route.start == so_far.start and rock.holds == route.holds
    invariant route.moves.starts_with(so_far.moves) and route.holds.starts_with(so_far.holds)
    invariant every hold in rock.holds { touched(route.start, route.moves).has(hold) }
    invariant every hold in touched(route.start, route.moves) { rock.holds.has(hold) }
    invariant every i in so_far.moves.size..route.moves.size {
      is_on_line(@track, route.moves[i].to)
    }

    invariant every i in so_far.moves.size..route.moves.size {
      reuses_first(@figure, route.moves[i], touched(route.start, route.moves[..i]))
    }

    invariant every i in so_far.moves.size..route.moves.size {
      suits(@track, @figure, route.moves[i], touched(route.start, route.moves[..i]))
    }

    stance = route.last_stance()
    if stance.station >= @track.top() { break }
    next = @swing(rock, stance) else @run_up(rock, stance, route.moves.last()?.limb) else break
    spec earlier = route.moves
    spec before = touched(route.start, route.moves)
    prove reuses_first(@figure, next.move, before)
    prove suits(@track, @figure, next.move, before)
    rock = next.rock
    route.extend(next.move, rock.holds)
    prove touched(route.start, route.moves) == before + held(route.last_stance())
    prove route.moves[..earlier.size] == earlier
    prove every i in 0..earlier.size {
      route.moves[..i] == earlier[..i] and route.moves[i] == earlier[i]
    }
  }

  route
}

// The usual step, unless that goes into the last flick and leaves no swing, where another would.
fn Setter.run_up(self, rock: Rock, from: Stance, last_moved: Limb?) -> Attempt? {
  proved require every hold in held(from) { rock.holds.has(hold) }
  claim if result is some(attempt) { attempt.is_sound(@track, @figure, rock.holds, from) }

  usual = try @step(rock, from, last_moved)
  if not @is_in_last_flick(usual.move.to.station) or @can_swing_after(usual) { return usual }
  for limb in @by_urgency(from, last_moved) {
    for station in reverse from.station..=@furthest(from, limb) {
      attempt = @step_to(copy rock, from, limb, station) else continue
      if @can_swing_after(attempt) { return attempt }
    }
  }

  usual
}

fn Setter.can_swing_after(self, step: Attempt) -> Bool {
  @swing(step.rock, step.move.to) is not none
}

// Moves the most urgent limb, and takes the torso as far along as the other three allow. Where the
// line is slow, a shorter way or another limb is tried if that move isn't close. If each of them
// has to reuse a hold that's further off, the first stands.
fn Setter.step(self, rock: Rock, from: Stance, last_moved: Limb?) -> Attempt? {
  proved require every hold in held(from) { rock.holds.has(hold) }
  claim if result is some(attempt) { attempt.is_sound(@track, @figure, rock.holds, from) }

  var first: Attempt? = none
  for rank, limb in @by_urgency(from, last_moved) {
    furthest = @furthest(from, limb)

    // Every choice but the first has to make headway, or two limbs could take turns for ever.
    nearest = if rank == 0 { min(from.station + 1, furthest) } else { from.station + 1 }
    for station in reverse nearest..=furthest {
      attempt = @step_to(copy rock, from, limb, station) else continue
      if attempt.move.style == :delicate or @track.style(station) != :delicate { return attempt }
      if first is none { first = attempt }
    }
  }

  first
}

// The last station that the torso can get to while that limb moves.
fn Setter.furthest(self, from: Stance, limb: Limb) -> Size {
  limit = min(from.station + @stations(@stride(from.station) / 4) + 1, @track.top())
  var station = from.station
  while station < limit
      and Limb.all.all(other => other == limb or @can_keep(from, other, station + 1)) {
    station += 1
  }

  station
}

fn Setter.step_to(self, take rock: Rock, from: Stance, limb: Limb, station: Size) -> Attempt? {
  proved require every hold in held(from) { rock.holds.has(hold) }
  claim if result is some(attempt) { attempt.is_sound(@track, @figure, old rock.holds, from) }

  // A kept stance may not lean as the track does, and only keeps its holds if it stays as it is.
  var torso = @track.torso(station)
  if station == from.station { torso.lean = from.torso.lean }
  source = from.grips.get(limb).at
  is_slow = @track.style(station) == :delicate
  range = if is_slow { some(@figure.share(close_range)) } else { none }
  spot = try spots.spot_near(
    @wish(limb, station),
    @figure,
    torso,
    limb,
    rock.holds,
    source,
    range: range,
    minds_edges: @minds_edges,
  )
  (joint, taken) = (@figure.joint(torso, limb), Limb.all.map(other => from.grips.get(other)))
  reach = Reach { figure: @figure, limb, joint, from: source, spot, taken }
  hold = rock.hold_for(reach)

  to = Stance { torso, grips: from.grips.replacing(limb, hold), station }
  move = @track.step(@figure, from, to, limb)
  prove every other in reach.taken { other.at == source or held(to).has(other) }
  prove every other in old rock.holds {
    if reuse.could_have_taken(@figure, move, limb, other) and hold.at == spot {
      reach.could_take(other)
    }
  }

  if move.is_allowed(@figure) { Attempt { move, rock } } else { none }
}

// A limb that's stopping the torso goes first. Otherwise hands and feet tend to take turns.
fn Setter.by_urgency(self, from: Stance, last_moved: Limb?) -> List<Limb> {
  ease = each_limb(limb => {
    lag = from.grips.get(limb).at.distance_to(@wish(limb, from.station))
    has_turn = last_moved is some(last) and last.is_hand != limb.is_hand
    (
      @can_keep(from, limb, from.station + 1),
      last_moved == limb,
      -if has_turn { lag * 5 / 4 } else { lag },
    )
  })

  Limb.all.sorted_by(limb => ease.get(limb))
}

fn Setter.can_keep(self, stance: Stance, limb: Limb, station: Int) -> Bool {
  Ease.bearable.allows(@figure, @track.torso(station), limb, stance.grips.get(limb).at)
}

// The slower the pen went, the closer the moves.
fn Setter.stride(self, station: Int) -> Int {
  briskness = Int(@track.speed(station)).clamp(15, 55) - 15
  shortest_stride + (longest_stride - shortest_stride) * briskness / 40
}

// The place that will suit the limb best halfway through its stay on the next hold.
fn Setter.wish(self, limb: Limb, station: Int) -> Point {
  comfort.rest_place(@figure, @track.torso(station + @stations(@stride(station) * 3 / 8)), limb)
}

// A swing, if a flick starts here and goes somewhere.
fn Setter.swing(self, before: Rock, from: Stance) -> Attempt? {
  claim if result is some(attempt) { attempt.is_sound(@track, @figure, before.holds, from) }

  if @track.style(from.station + 1) != :swing { return none }
  @long_swing(before, from) else @short_swing(before, from)
}

// A long flick becomes several equal swings.
fn Setter.long_swing(self, before: Rock, from: Stance) -> Attempt? {
  proved require @track.speed(from.station + 1) >= 120
  claim if result is some(attempt) { attempt.is_sound(@track, @figure, before.holds, from) }

  end = @track.flick_end(from.station)
  flick = end - from.station
  if flick < @stations(shortest_flick) { return none }

  exact = from.station + flick.ceil_div(flick.ceil_div(@stations(longest_swing)))
  longer = min(max(exact, from.station + @stations(full_swing)), @track.top())

  // The last swing goes a little past the end of a short flick, unless the line turns back there.
  (first, second) = if exact == end { (longer, exact) } else { (exact, longer) }
  for station in [first, second] {
    flight = @track.place(station).minus(from.torso.center)
    if flight.length() < @figure.share(shortest_swing) { continue }
    if @swing_to(before, from, station, hands_for(flight)[0]) is some(attempt) { return attempt }
  }

  none
}

// Where the line's end leaves no room for a long swing, a shorter one goes as far as it can. The
// leading hand may have to reuse a hold that it could already reach, and then the other one
// catches.
fn Setter.short_swing(self, before: Rock, from: Stance) -> Attempt? {
  proved require @track.speed(from.station + 1) >= 120
  claim if result is some(attempt) { attempt.is_sound(@track, @figure, before.holds, from) }

  if not @is_in_last_flick(from.station) { return none }
  for station in reverse from.station..=@track.top() {
    flight = @track.place(station).minus(from.torso.center)
    if flight.length() < @figure.share(least_flight) { continue }
    for hand in hands_for(flight) {
      if @swing_to(before, from, station, hand) is some(attempt) { return attempt }
    }
  }

  none
}

// Whether the line goes on from here in a flick, and ends before a full swing would. The whole
// flick counts, with any part that the body has already passed.
fn Setter.is_in_last_flick(self, station: Size) -> Bool {
  @edition != :first
    and station + @stations(full_swing) >= @track.top()
    and @track.style(station + 1) == :swing
    and @track.flick_end(station) - @track.flick_start(station) >= @stations(shortest_flick)
}

// The hand on the side that the body flies to comes first.
fn hands_for(flight: Point) -> [Limb; 2] {
  if flight.x < 0 { [:left_hand, :right_hand] } else { [:right_hand, :left_hand] }
}

fn Setter.swing_to(self, before: Rock, from: Stance, station: Size, leader: Limb) -> Attempt? {
  proved require @track.speed(from.station + 1) >= 120
  claim if result is some(attempt) { attempt.is_sound(@track, @figure, before.holds, from) }

  var rock = before
  move = Move {
    from,
    to: @stance_at(edit rock, station, from.tips(), leader),
    limb: leader,
    style: :swing,
  }

  if @minds_edges and rock.holds[before.holds.size..].any(hold => not wall.has(hold.at)) {
    return none
  }

  // A flick that curls back can end on a grip that's too near for a swing.
  if move.is_allowed(@figure) { Attempt { move, rock } } else { none }
}

// Finds a hold for every limb at once. The leading hand and the opposite foot go highest.
fn Setter.stance_at(
  self,
  edit rock: Rock,
  station: Size,
  from: Limbs<Point>,
  leader: Limb,
) -> Stance {
  claim result.station == station and is_on_line(@track, result)
  claim rock.holds.starts_with(old rock.holds)
  claim every hold in old rock.holds { rock.holds.has(hold) }
  claim every hold in held(result) { rock.holds.has(hold) }
  claim every hold in rock.holds { old rock.holds.has(hold) or held(result).has(hold) }
  claim every limb: Limb {
    old rock.holds.has(result.grips.get(limb)) or every hold in old rock.holds {
      held(result).has(hold)
        or not comfort.is_in_comfortable_reach(
          hold.at,
          @figure,
          limb,
          @figure.joint(result.torso, limb),
          from.get(limb),
          result.grips.get(limb).at,
        )
    }
  }

  torso = @track.torso(station)
  var taken = List<Hold>()
  for limb in Limb.all {
    is_high = (limb.side == leader.side) == limb.is_hand
    lift = Point { y: @figure.share(if is_high { 110 } else { -20 }) }
    wish = comfort.rest_place(@figure, torso, limb).plus(lift)
    (joint, source) = (@figure.joint(torso, limb), from.get(limb))
    spot = spots.spot_near(wish, @figure, torso, limb, rock.holds, source)
      else panic("a limb's rest place is always comfortable")
    reach = Reach { figure: @figure, limb, joint, from: source, spot, taken: copy taken }
    taken.push(rock.hold_for(reach))
  }

  Stance { torso, grips: each_limb(limb => taken[Int(limb)]), station }
}

// How many stations cover that many thousandths of the climber's height.
fn Setter.stations(self, thousandths: Int) -> Int { @figure.share(thousandths) / line.spacing }
