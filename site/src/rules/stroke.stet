// A stroke that's being drawn. One from a handle draws on, and any other starts a new route.
import ./line
import ./onward { Refusal, Stump }
import ./pen { Pen }
import ./point { Point }
import ./sketch { Sketch }

// Where the handle is, and what stays of the sketch that's drawn on from there.
pub data Onward { handle: Point, stump: Stump }

pub data Stroke { pen: Pen, onward: Onward? = none }

// Until then it's only a press, which changes nothing and needs no word of refusal.
pub fn Stroke.has_begun(self) -> Bool { @pen.marks.size > 1 }

pub fn Stroke.moves_kept(self) -> Size { @onward?.stump.kept.climb.moves.size else 0 }

// The sketch that the stroke makes of the one that's `saved`.
pub fn Stroke.drawn_over(self, saved: Sketch) -> Sketch {
  onward = @onward else return saved.with_line(@pen.marks)
  onward.stump.drawn_on(@pen.marks_after(onward.handle))
}

// Each kind is measured as far as its line is saved. From a handle, that's right to the pen's tip.
// A new line stops at the pen's last mark, and would get no route if that left it too short.
pub fn Stroke.refusal(self) -> Refusal? {
  if @onward is some(onward) {
    onward.stump.refusal(@pen.marks_after(onward.handle), line.length_of(@pen.whole_stroke()))
  } else if line.length_of(@pen.marks) < line.shortest_line {
    :too_short
  } else {
    none
  }
}

pub fn Stroke.runs_out_of_chalk(self) -> Bool {
  @pen.is_out_of_chalk
    or (@onward is some(onward) and onward.stump.runs_out_of_chalk(@pen.marks_after(onward.handle)))
}
