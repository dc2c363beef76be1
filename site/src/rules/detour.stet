// Searches for a way round a place where the route no longer works. It's an A* search over stances,
// whose costs favor the moves that the route already had.
import ./climb { Hold, Move, Stance, Style }
import ./figure { Limb, Limbs }
import ./guide { Guide }
import ./headway { Headway }
import ./posture

// The search gives up after trying this many stances, so that dragging a hold stays smooth.
const patience = 300

// A detour that hasn't rejoined the route stops after this many stations, and another takes over.
const horizon = 60

// A step is familiar if it's one of this many of the guide's next moves.
const lookahead = 12

// A swing, or a search that runs out of patience, has to gain this many stations to be worthwhile.
const least_gain = 8

// What the search would rather avoid. The aim is to change as little of the sequence as possible.
table Cost       | points: Int {
  familiar_move  | 4
  skipped_move   | 5
  new_move       | 13
  shared_hold    | 8
  familiar_swing | 15
  made_up_swing  | 80
  not_rejoining  | 40
}

// `rejoined` has the index of one of the guide's stances.
pub type Ending = rejoined(Size) | complete | further | stuck

// The moves begin at the stance that's at index `source` of those that were offered.
pub data Detour { source: Size, moves: List<Move>, ending: Ending }

// `pointer` is the index of the guide's move that would come next.
data Node { at: Headway, cost: Int, pointer: Size, origin: Origin }
type Origin = source(Size) | after(parent: Size, limb: Limb, style: Style)

// An ending that the search could settle for, and the node that it's at.
data Offer { cost: Int, index: Size, ending: Ending }

// What's known of a set of grips: the lowest cost yet of getting onto them, or that no body fits.
type Finding = reached(cost: Int) | unfit

// `base` is the station where the trouble began, and `goals` has the guide's stances beyond it,
// with their indexes.
type Search {
  guide: read Guide,
  base: Size,
  goals: List<(Size, Stance)>,
  landings: List<Stance>,
  nodes: List<Node> = [],
  queue: Heap<(Int, Int)> = Heap(),
  findings: Map<(Int, Int, Int, Int), Finding> = Map(),
  best: Offer? = none,
}

// Finds a way on from one of `sources`, of which the last is the best to start from. It may rejoin
// the guide at its stance `first_goal`, or at any later one.
pub fn find(guide: Guide, sources: [Headway], first_goal: Size) -> Detour {
  base = sources[sources.size - 1].stance.station
  var search = Search {
    guide,
    base,
    goals: goals_ahead(guide, base, first_goal),
    landings: landings_ahead(guide, base),
  }

  for i, at in sources {
    given_up = sources.size - 1 - i
    search.add(Node {
      at,
      cost: given_up * Cost.familiar_move.points,
      pointer: max(first_goal - 1 - given_up, 0),
      origin: :source(i),
    })
  }

  for _ in 0..patience {
    (estimate, newest) = search.queue.pop((a, b) => a < b) else break
    if search.best is some(offer) and offer.cost <= estimate { break }
    search.expand(-newest)
  }

  if search.best is some(offer) { return search.detour_to(offer.index, offer.ending) }
  high_point = search.high_point()
  has_gained = search.nodes[high_point].at.stance.station >= base + least_gain
  search.detour_to(high_point, if has_gained { :further } else { :stuck })
}

fn goals_ahead(guide: Guide, base: Size, first: Size) -> List<(Size, Stance)> {
  var goals = List<(Size, Stance)>()
  for index in first..guide.stances.size {
    stance = guide.stances[index] else continue
    if base - 10 <= stance.station <= base + 2 * horizon { goals.push((index, stance)) }
  }

  goals
}

fn landings_ahead(guide: Guide, base: Size) -> List<Stance> {
  List
    .filled_by(20, i => min(base + least_gain + 5 * i, guide.track.top()))
    .filter_map(station => posture.landing(guide.figure, guide.track, guide.holds, station))
}

fn Search.expand(edit self, index: Size) {
  node = @nodes[index]
  for limb in Limb.all {
    joint = @guide.figure.joint(node.at.stance.torso, limb)
    range = @guide.figure.length(limb) + @guide.figure.share(200)
    for hold in @guide.holds {
      if hold.at.is_within(range, joint) and hold.is_apart_from(node.at.stance.grips.get(limb)) {
        @try_step(index, limb, hold)
      }
    }
  }

  for stance in @goals.map(goal => goal.1) + @landings { @try_swing(index, stance) }
}

fn Search.try_step(edit self, parent: Size, limb: Limb, hold: Hold) {
  node = @nodes[parent]
  from = node.at.stance
  grips = from.grips.replacing(limb, hold)
  skipped = @moves_skipped(node.pointer, limb, hold)
  cost = node.cost + step_cost(skipped, grips)
  if not @is_worth_trying(grips, cost) { return }

  to = @fit(grips, from.station) else return
  step = @guide.track.step(@guide.figure, from, to, limb)
  at = @after_step(node.at, step) else return
  pointer = node.pointer + (skipped.map(count => count + 1) else 0)
  @add(Node { at, cost, pointer, origin: :after(parent, limb, step.style) })
}

// How many of the guide's moves from `pointer` on come before this step, if it's one of the next
// few.
fn Search.moves_skipped(self, pointer: Size, limb: Limb, hold: Hold) -> Size? {
  count = @guide.moves.size
  upcoming = @guide.moves[min(pointer, count)..min(pointer + lookahead, count)]
  upcoming.find_where(move => move.limb == limb and move.target().id == hold.id)
}

fn step_cost(skipped: Size?, grips: Limbs<Hold>) -> Int {
  plain = skipped.map(count => Cost.familiar_move.points + count * Cost.skipped_move.points)
    else Cost.new_move.points
  if posture.shares_a_hold(grips) { plain + Cost.shared_hold.points } else { plain }
}

// Grips that don't fit are never tried again.
fn Search.fit(edit self, grips: Limbs<Hold>, around: Size) -> Stance? {
  stance = posture.fit(@guide.figure, @guide.track, grips, around)
  if stance is none { @findings[key_of(grips)] = :unfit }
  stance
}

// A step onto a goal's grips ends in the goal's stance, unless that's on a later pass of the line.
fn Search.after_step(self, before: Headway, step: Move) -> Headway? {
  if @goal_on(step.to.grips) is some((_, goal))
      and before.after(Move { ..step, to: goal }, @guide) is some(at_goal) {
    return at_goal
  }

  before.after(step, @guide)
}

fn Search.try_swing(edit self, parent: Size, landing: Stance) {
  node = @nodes[parent]
  from = node.at.stance
  if landing.station < from.station + least_gain { return }
  if not @is_worth_trying(landing.grips, node.cost + Cost.familiar_swing.points) { return }

  // A swing onto a goal's grips ends in the goal's stance, so that's the one to measure.
  to = @goal_on(landing.grips)?.1 else landing
  limb: Limb = if to.torso.center.x < from.torso.center.x { :left_hand } else { :right_hand }
  swing = Move { from, to, limb, style: :swing }
  if not @guide.can_swing(swing) { return }

  kind: Cost = if @guide.is_familiar_swing(swing) { :familiar_swing } else { :made_up_swing }
  cost = node.cost + kind.points + (landing.station - from.station)
  if @is_worth_trying(to.grips, cost) and node.at.after(swing, @guide) is some(at) {
    @add(Node { ..node, at, cost, origin: :after(parent, limb, :swing) })
  }
}

fn key_of(grips: Limbs<Hold>) -> (Int, Int, Int, Int) {
  (grips.left_hand.id, grips.right_hand.id, grips.left_foot.id, grips.right_foot.id)
}

fn Search.is_worth_trying(self, grips: Limbs<Hold>, cost: Int) -> Bool {
  match @findings.get(key_of(grips)) {
    none => true
    some(:reached(least)) => cost < least
    some(:unfit) => false
  }
}

fn Search.goal_on(self, grips: Limbs<Hold>) -> (Size, Stance)? {
  @goals.first_where(((_, goal)) => goal.grips == grips)
}

fn Search.add(edit self, node: Node) {
  index = @nodes.size
  @findings[key_of(node.at.stance.grips)] = :reached(node.cost)
  if @goal_on(node.at.stance.grips) is some((at, goal)) and goal.station <= node.at.passed {
    @offer(node.cost + max(at - node.pointer, 0) * Cost.skipped_move.points, index, :rejoined(at))
  } else if node.at.is_complete(@guide) {
    penalty = if @goals.is_empty() { 0 } else { Cost.not_rejoining.points }
    @offer(node.cost + penalty, index, :complete)
  } else if node.at.stance.station >= @base + horizon {
    @offer(node.cost + Cost.not_rejoining.points, index, :further)
  }

  // Of two nodes that look equally good, the newer is tried first, since it's further on.
  @queue.push((node.cost + @estimate(node.at.stance), -index), (a, b) => a < b)
  @nodes.push(node)
}

fn Search.offer(edit self, cost: Int, index: Size, ending: Ending) {
  if @best is some(best) and best.cost <= cost { return }
  @best = Offer { cost, index, ending }
}

// A guess at what it will cost to get from this stance to an ending.
fn Search.estimate(self, stance: Stance) -> Int {
  var least = 2 * max(min(@base + horizon, @guide.track.top()) - stance.station, 0)
    + Cost.not_rejoining.points
  for (_, goal) in @goals {
    misplaced = Limb.all.count(limb => goal.grips.get(limb).id != stance.grips.get(limb).id)
    stations_away = (goal.station - stance.station).abs()
    least = min(least, max(Cost.skipped_move.points * misplaced, 2 * stations_away))
  }

  least
}

// The furthest stance that was reached without a lot of shuffling.
fn Search.high_point(self) -> Size {
  scores = @nodes.map(node => 4 * node.at.stance.station - node.cost)
  scores.find(scores.max() else 0) else panic("there's always a source")
}

fn Search.detour_to(self, index: Size, ending: Ending) -> Detour {
  var moves = List<Move>(), node = @nodes[index]
  loop {
    match node.origin {
      :source(source) => return Detour { source, moves: moves.reversed(), ending }
      :after(parent, limb, style) => {
        moves.push(Move { from: @nodes[parent].at.stance, to: node.at.stance, limb, style })
        node = @nodes[parent]
      }
    }
  }
}
