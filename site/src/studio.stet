// The sketch that's on the wall, and the route that follows from it.
import ./rules/climb { Climb, Hold }
import ./rules/figure { Figure }
import ./rules/setter
import ./rules/sketch { Sketch }
import ./rules/track { Track }

pub var saved = Sketch {}

// What the sketch would become if the gesture that's under way ended now.
var draft: Sketch? = none

pub live shown = @draft else @saved
pub live marks = @shown.marks
pub live climber = Figure { height: @shown.height }

live way = Track.of(@marks, @climber)
pub live route: Climb? = @way.map(it => setter.set_route(it, @climber))
pub live holds: List<Hold> = @route?.holds else []

pub fn preview(next: Sketch?) { @draft = next }

pub fn change(next: Sketch) {
  @draft = none
  @saved = next
}
