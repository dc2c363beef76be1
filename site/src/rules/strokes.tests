// Strokes for the tests to share.
import ./line { Mark, Speed }
import ./point { Point }

pub const slow = 10
pub const brisk = 60
pub const flick = 200

// Each corner is an x, a y, and the speed on the way there.
pub fn stroke(corners: [(Int, Int, Int)]) -> List<Mark> {
  corners.map(((x, y, speed)) => Mark { at: Point { x, y }, speed })
}

pub fn straight_up(speed: Speed) -> List<Mark> { stroke([(4000, 0, speed), (4000, 7000, speed)]) }
