// Everything that a person has chosen. The holds and the climb are worked out from this.
import ./figure { Height }
import ./line { Mark }

pub data Sketch { marks: List<Mark> = [], height: Height = 170 }

pub fn Sketch.with_line(self, marks: [Mark]) -> Sketch { Sketch { marks, height: @height } }
