// Routes for the tests of the rules, worked out as the page would.
import ../rules/ascent { Ascent }
import ../rules/climb { Climb }
import ../rules/figure { Figure, Height }
import ../rules/joining { Joining }
import ../rules/line { Mark }
import ../rules/onward { Stump }
import ../rules/sketch { Sketch }
import ../rules/solver
import ../rules/track { Track }

// All that the page works out from a sketch.
pub data Worked { drawing: Sketch, way: Track, as_set: Climb, route: Climb }

// It's none if the line is too short, or the climber can't get on.
pub fn worked_out(drawing: Sketch) -> Worked? {
  (model, climber) = (Figure { height: drawing.set_for() }, Figure { height: drawing.height })
  way = try drawing.joining.track(drawing.marks, model)
  as_set = drawing.joining.set_route(way, model)
  route = if model == climber and drawing.tweaks.is_empty() {
    as_set
  } else {
    try solver.solve(as_set, way, climber, drawing.holds(as_set.holds))
  }

  Worked { drawing, way, as_set, route }
}

pub fn set_on(marks: [Mark], height: Height = 170) -> Worked {
  worked_out(Sketch { marks, height }) else panic("the line is too short")
}

pub fn track_of(marks: [Mark], height: Height = 170) -> Track? {
  Joining.single.track(marks, Figure { height })
}

pub fn Worked.ascent(self) -> Ascent { Ascent.of(@route, @way, @as_set) }
pub fn Worked.stump(self, done: Size) -> Stump { Stump.of(@drawing, @way, @route, done) }

pub fn Worked.drawn_on(self, done: Size, stroke: [Mark]) -> Worked {
  worked_out(@stump(done).drawn_on(stroke)) else panic("a kept climb has a start")
}
