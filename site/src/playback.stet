// How far the climber has got. A position counts moves, so 2.5 is halfway through the third.
import ./rules/climb { Move, Style }
import ./rules/figure { Pose }
import ./rules/handles { Handle }
import ./rules/motion
import ./rules/skeleton
import ./studio

const waiting_place = 1500

var position = 0.0

// The climber goes on until they reach this position.
var goal = 0.0

pub var speed = 1

pub live moves: List<Move> = studio.ascent?.climb.moves else []
live match_start: Size = studio.ascent?.match_start else 0
live end = F64(@moves.size)
pub live is_playing = @position < min(@goal, @end)
pub live moves_done = min(@position.floor().to_int_clamped(0), @moves.size)
pub live is_at_start = @position == 0.0
pub live is_at_end = @position >= @end

// The move that's being made, or else the one that was made last.
pub live current: Size? = Size.of(min(@position.ceil().to_int_clamped(0), @moves.size) - 1)

// Whether that's the last move of a climb that goes, or there are none.
pub live is_topping_out = studio.outcome == :topped and (@is_at_end or @current == @moves.size - 1)

pub live pose: Pose = match studio.ascent?.climb {
  none => skeleton.standing(studio.climber, waiting_place)
  some(route) if @moves_done >= route.moves.size => motion.last_pose(route)
  some(route) => motion.pose_during(route, @moves_done, @position - F64(@moves_done))
}

// One on the body comes first, since it wins where they overlap. Neither keeps the match.
pub live handles: List<Handle> = match studio.ascent?.climb {
  none => []
  some(route) => {
    at_end = Handle { at: route.last_stance().torso.center, done: @match_start }
    on_body = Handle { at: @pose.torso.center, done: @moves_done }
    if @is_playing or @is_at_end or on_body == at_end { [at_end] } else { [on_body, at_end] }
  }
}

table milliseconds_for(style: Style) -> F64 {
  :delicate => 400.0
  :steady   => 440.0
  :swing    => 2000.0
}

task climb_on {
  run while @is_playing

  var last_frame = await Window.next_frame()
  loop {
    now = await Window.next_frame()

    // A hidden tab gets no frames, so a long gap counts as a short one.
    elapsed = min(now - last_frame, 100.0) * F64(@speed)
    last_frame = now
    move = @moves.get(@moves_done) else return
    @position = min(@position + elapsed / milliseconds_for(move.style), min(@goal, @end))
  }
}

// Stops with that many moves done.
pub fn seek(done: Int) {
  @position = F64(done.clamp(0, @moves.size))
  @goal = @position
}

// Climbs on from there, unless the person would rather that things didn't move by themselves.
pub fn start_from(done: Int) {
  seek(done)
  if not Window.matches_media("(prefers-reduced-motion: reduce)") { @goal = @end }
}

// How far along the line the climber is, which means the same after the moves have changed.
pub data Place { station: Size, is_playing: Bool, is_at_end: Bool }

pub fn place() -> Place {
  station = @moves.get(@moves_done)?.from.station else @moves.last()?.to.station else 0
  Place { station, is_playing: @is_playing, is_at_end: @is_at_end }
}

// A match starts at the last station, but isn't ahead of a climber who had finished.
pub fn return_to(earlier: Place) {
  candidates = @moves[..if earlier.is_at_end { @match_start } else { @moves.size }]
  seek(candidates.find_where(move => move.from.station >= earlier.station) else @moves.size)
  if earlier.is_playing { @goal = @end }
}

// Just where the climber is, for as long as the moves stay the same.
pub type Bookmark { position: F64, goal: F64 }

pub fn bookmark() -> Bookmark { Bookmark { position: @position, goal: @goal } }

pub fn resume(earlier: Bookmark) {
  @position = earlier.position
  @goal = earlier.goal
}

pub fn toggle() {
  if @is_playing {
    @goal = @position
  } else {
    if @is_at_end { @position = 0.0 }
    @goal = @end
  }
}

// A second press while a single move is being made finishes it, and makes the next.
pub fn step_forward() {
  if @is_playing and @goal == F64(@moves_done + 1) { @position = @goal }
  @goal = F64(@moves_done + 1)
}

pub fn show_move(index: Size) {
  seek(index)
  step_forward()
}

pub fn step_back() { seek(@current else 0) }

pub fn change_speed() {
  @speed = if @speed == 4 { 1 } else { @speed * 2 }
}
