// The sketch that's on the wall, and the route that follows from it.
import extra/undo { History }
import ./rules/ascent { Ascent, split }
import ./rules/climb { Climb, Hold }
import ./rules/comparison
import ./rules/figure { Figure }
import ./rules/onward { Stump }
import ./rules/sketch { Sketch }
import ./rules/solver
import ./rules/usage { Use }

// Changes that come in a burst, as from a slider or a held key, are undone together.
pub type Burst = single | height | nudge(id: Size)

pub var saved = Sketch {}
var history = History<Sketch>.new(max_steps: 200)
var last_burst = Burst.single

pub live can_undo = @history.can_undo()
pub live can_redo = @history.can_redo()
live is_untouched = not @can_undo and not @can_redo

// What the sketch would become if the gesture that's under way ended now.
var draft: Sketch? = none

// The id of the hold that was picked last, which may since have been removed.
pub var selected: Size? = none

// A route that arrives whole is revealed a hold at a time, from the ground up.
pub var openings = 0
pub var is_just_opened = false

pub live shown = @draft else @saved
pub live marks = @shown.marks
pub live joining = @shown.joining
pub live climber = Figure { height: @shown.height }

live model = Figure { height: @shown.set_for() }
live way = @joining.track(@marks, @model)
pub live as_set: Climb? = @way.map(it => @joining.set_route(it, @model))
pub live holds_as_set: List<Hold> = @as_set?.holds else []
pub live holds = @shown.holds(@holds_as_set)
pub live removed_holds = @holds_as_set.filter(hold => @shown.tweaks.get(hold.id) is some(:removed))

pub live is_altered = @climber != @model or not @shown.tweaks.is_empty()
pub live route: Climb? = if @is_altered { solved() } else { @as_set }

// The route stops short of the match, and the ascent has it.
live ascent_as_set: Ascent? = with_finish(@as_set)
pub live ascent: Ascent? = if @is_altered { with_finish(@route) } else { @ascent_as_set }
pub live finish_hold: Hold? = @ascent?.finish_hold

pub live rows = comparison.compare(split(@ascent_as_set), split(@ascent))

// How many rows there are up to the last move that's made. Any others were dropped after it.
pub live rows_reached: Size =
  @rows.find_last_where(row => row.index is not none).map(last => last + 1) else 0

pub live uses = @route.map(it => usage.uses(it)) else Map<Size, Use>()

// The climb that's shown is this climber's, on the holds that are shown.
tested claim if @route is some(route) { route.holds == @holds and route.figure == @climber }

// Changes go to the saved sketch, so the hold that's picked is always one of its own.
tested claim if @selected is some(id) { @shown.is_set_like(@saved) and id < @holds_as_set.size }

pub type Outcome = blank | grounded | stuck | unmatched | topped

pub live outcome: Outcome = match (@way, @ascent) {
  (none, _) => :blank
  (_, none) => :grounded
  (_, some(ascent)) if ascent.goes() => :topped
  else => if @finish_hold is none { :stuck } else { :unmatched }
}

fn with_finish(climb: Climb?) -> Ascent? { Ascent.of(try climb, try @way, try @as_set) }

fn solved() -> Climb? { solver.solve(try @as_set, try @way, @climber, @holds) }

// What would stay if the line were drawn on from that many moves into the climb.
pub fn stump_after(done: Size) -> Stump? { Stump.of(@shown, try @way, try @route, done) }

pub fn preview(next: Sketch?) {
  @draft = next
  if next is not none { @is_just_opened = false }
  select(@selected)
}

// The holds of a line that's still being drawn can't be picked.
pub fn select(id: Size?) {
  @selected = if @shown.is_set_like(@saved) { id } else { none }
}

pub fn end_burst() { @last_burst = :single }

pub fn change(next: Sketch, burst: Burst = :single) {
  if next != @saved {
    if burst == :single or burst != @last_burst { @history.record(@saved) }
    @last_burst = burst
  }

  put_up(next)
}

// The first sketch that's opened has nothing before it to go back to.
pub fn open(next: Sketch) {
  @openings += 1
  if @is_untouched and @saved.marks.is_empty() { put_up(next) } else { change(next) }
  @is_just_opened = true
}

pub fn undo() {
  var earlier = copy @saved
  @history.undo(edit earlier)
  end_burst()
  put_up(earlier)
}

pub fn redo() {
  var later = copy @saved
  @history.redo(edit later)
  end_burst()
  put_up(later)
}

fn put_up(next: Sketch) {
  if not next.is_set_like(@saved) { @selected = none }
  @draft = none
  @is_just_opened = false
  @saved = next
}
