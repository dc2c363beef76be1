// Strokes for the tests to share.
import random
import ../rules/line { Mark, Speed }
import ../rules/point { Point }
import ../rules/wall

// Every speed in the tests is in tenths of a meter a second, as a mark's is.
pub const slow = 10
pub const steady = 45
pub const brisk = 60
pub const light_flick = 170
pub const flick = 200

pub fn at(x: Int, y: Int) -> Point { Point { x, y } }

// Each corner is an x, a y, and the speed on the way there.
pub fn stroke(corners: [(Int, Int, Int)]) -> List<Mark> {
  corners.map(((x, y, speed)) => Mark { at: Point { x, y }, speed })
}

pub fn straight_up(speed: Speed) -> List<Mark> { stroke([(4000, 0, speed), (4000, 7000, speed)]) }

// The marks, and then a straight part at that angle from the right.
pub fn extended(marks: [Mark], degrees: Int, length: Int, speed: Int) -> List<Mark> {
  angle = F64(degrees).to_radians()
  (x, y) = (F64(length) * angle.cos(), F64(length) * angle.sin())
  end = marks[marks.size - 1].at.plus(Point { x: x.to_int_clamped(), y: y.to_int_clamped() })
  marks + [Mark { at: wall.nearest(end), speed }]
}

// A corner of a generated stroke, which can be anywhere on the wall.
pub data Corner { x: u8, y: u8, speed: u8 }

pub fn scribble(corners: [Corner]) -> List<Mark> {
  var marks = stroke(corners.map(it => (Int(it.x) * 31, Int(it.y) * 32, Int(it.speed) % 251)))
  while line.length_of(marks) > line.longest_line { _ = marks.pop() }
  marks
}

// Curves of every tightness, as a hand would draw them, with the speed changing as they go.
pub fn doodle(seed: Int) -> List<Mark> {
  var rng = random.new(seed)
  var at = Point { x: rng.below(8000), y: rng.below(3000) }
  var marks = List<Mark>(), heading = 1.5, turn = 0.0, speed = brisk
  for _ in 0..rng.between(20, 160) {
    if rng.chance(0.15) { turn = (rng.float() - 0.5) * rng.float() * 2.0 }
    if rng.chance(0.08) { speed = rng.below(180) }
    heading += turn
    step = Point {
      x: (120.0 * heading.cos()).to_int_clamped(),
      y: (120.0 * heading.sin()).to_int_clamped(),
    }

    at = wall.nearest(at.plus(step))
    marks.push(Mark { at, speed })
  }

  marks
}

// A line that goes back and forth over one small patch, where the holds get crowded.
pub fn tangle(seed: Int) -> List<Mark> {
  var rng = random.new(seed), marks = List<Mark>()
  width = rng.between(100, 2500)
  while marks.size < 300 and line.length_of(marks) < 26_000 {
    at = Point { x: 3000 + rng.below(width), y: 1500 + rng.below(width) }
    marks.push(Mark { at, speed: if seed % 2 == 0 { slow } else { rng.below(250) } })
  }

  marks
}
