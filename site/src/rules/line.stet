// The shape of a line, and how fast each part of it was drawn.
import ./climb { Style }
import ./point { Point }

// The chalk runs out after 30 meters, which bounds the work that any line can cause.
pub const longest_line = 30_000

// Anything shorter is taken for a click or a slip.
pub const shortest_line = 600

// A line goes downward if it ends more than this far below its start.
const least_descent = 1200

// The distance between the points that `trace` gives.
pub const spacing = 30

// In tenths of a meter a second, measured on the wall.
pub const top_speed = 250
pub type Speed = Int where 0 <= it <= top_speed

pub data Mark { at: Point, speed: Speed }

pub table style_for(speed: Speed) -> Style {
  0..=27   => :delicate
  28..=119 => :steady
  else     => :swing
}

pub fn length_of(marks: [Mark]) -> Int {
  var total = 0
  for i in 1..marks.size { total += marks[i - 1].at.distance_to(marks[i].at) }
  total
}

// The marks as evenly spaced points, with the hand's tremor taken out.
pub fn trace(marks: [Mark]) -> List<Mark> { smoothed(resampled(marks)) }

pub fn is_downward(marks: [Mark]) -> Bool {
  (some(first), some(last)) = (marks.first(), marks.last()) else return false
  last.at.y < first.at.y - least_descent
}

// The same line from its other end. Each part keeps its speed.
pub fn turned_round(marks: [Mark]) -> List<Mark> {
  last = marks.size - 1
  List.filled_by(marks.size, i => Mark {
    ..marks[last - i],
    speed: marks[min(last - i + 1, last)].speed,
  })
}

// As much of the line as that length of chalk would draw.
pub fn cut(marks: [Mark], length: Size) -> List<Mark> {
  var left = Int(length)
  for i in 1..marks.size {
    (from, to) = (marks[i - 1], marks[i])
    gap = from.at.distance_to(to.at)
    if gap > left {
      return marks[..i] + [Mark { ..to, at: from.at.toward(to.at, left, gap) }]
    }

    left -= gap
  }

  marks
}

// Points at every `spacing` along the marks. A mark's speed is that of the part leading up to it.
pub fn resampled(marks: [Mark]) -> List<Mark> {
  var points = List<Mark>(), along = 0
  for i in 1..marks.size {
    (from, to) = (marks[i - 1], marks[i])
    gap = from.at.distance_to(to.at)
    while along < gap {
      points.push(Mark { at: from.at.toward(to.at, along, gap), speed: to.speed })
      along += spacing
    }

    along -= gap
  }

  if marks.last() is some(last) { points.push(last) }
  points
}

// Each point becomes the average of its neighbors. It has fewer near the ends, which stay put.
fn smoothed(points: [Mark]) -> List<Mark> {
  List.filled_by(points.size, i => {
    radius = min(5, min(i, points.size - 1 - i))
    near = points[i - radius..=i + radius]
    total = Point { x: near.sum(point => point.at.x), y: near.sum(point => point.at.y) }
    Mark { at: total.scaled(1, near.size), speed: near.sum(point => Int(point.speed)) / near.size }
  })
}
