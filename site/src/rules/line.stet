// The line that a person draws, and how fast they drew each part of it.
import ./climb { Style }
import ./point { Point }

pub const wall_width = 8000
pub const wall_height = 8400

// The chalk runs out after 30 meters, which bounds the work that any line can cause.
pub const longest_line = 30_000

// Anything shorter is taken for a click or a slip.
pub const shortest_line = 600

// The distance between the points that `trace` gives.
pub const spacing = 30

// The pen has to move this far to make another mark.
pub const least_gap = 80

// How often a moving pointer is reported, at the slowest, in milliseconds.
const frame_time = 20

// In tenths of a meter a second, measured on the wall.
pub const top_speed = 250
pub type Speed = Int where 0 <= it <= top_speed

pub data Mark { at: Point, speed: Speed }

pub table style_for(speed: Speed) -> Style {
  0..=27   => :delicate
  28..=119 => :steady
  else     => :swing
}

// The nearest place that's on the wall.
pub fn onto_wall(place: Point) -> Point {
  Point { x: place.x.clamp(0, wall_width), y: place.y.clamp(0, wall_height) }
}

pub fn is_on_wall(place: Point) -> Bool { onto_wall(place) == place }

pub fn length_of(marks: [Mark]) -> Int {
  var total = 0
  for i in 1..marks.size { total += marks[i - 1].at.distance_to(marks[i].at) }
  total
}

// A stroke in progress. Times are in milliseconds. The `tip` may be a little past the last mark.
pub type Pen {
  pub readonly marks: List<Mark>,
  marked_at: Int,
  tip: Point,
  pub readonly is_out_of_chalk: Bool = false,
}

pub fn Pen.new(place: Point, time: Int) -> Pen {
  Pen { marks: [Mark { at: onto_wall(place), speed: 0 }], marked_at: time, tip: onto_wall(place) }
}

pub fn Pen.move_to(edit self, place: Point, time: Int) {
  at = onto_wall(place)
  gap = @marks[@marks.size - 1].at.distance_to(at)
  @tip = at
  if gap < least_gap or @is_out_of_chalk { return }
  if length_of(@marks) + gap > longest_line {
    @is_out_of_chalk = true
    return
  }

  speed = min(10 * gap / max(time - @marked_at, 1), top_speed)
  @marks.push(Mark { at, speed })
  @marked_at = time
}

// The marks, and the last little way that was too short to make one.
pub fn Pen.whole_stroke(self) -> List<Mark> {
  last = @marks[@marks.size - 1]
  if @tip == last.at or @is_out_of_chalk { @marks } else { @marks + [Mark { ..last, at: @tip }] }
}

// The marks that follow on from a handle. The press may have been to one side of it, so those that
// are no further from it than that are left out.
pub fn Pen.marks_after(self, handle: Point) -> List<Mark> {
  var marks = @whole_stroke()

  // A pen can rest on the handle before it sets off. So if its next speed would have taken it to
  // its first mark within a frame, that's taken to be how fast it went.
  if marks.size > 2 and length_of(marks[..2]) <= Int(marks[2].speed) * frame_time / 10 {
    marks[1].speed = max(marks[1].speed, marks[2].speed)
  }

  offset = handle.distance_to(marks[0].at)
  marks[(marks.find_where(mark => handle.distance_to(mark.at) > offset) else marks.size)..]
}

// The stroke as evenly spaced points, with the hand's tremor taken out. One that was drawn downward
// is turned round, since it's there to be climbed.
pub fn trace(marks: [Mark]) -> List<Mark> {
  points = trace_as_drawn(marks)
  if is_downward(marks) { points.reversed() } else { points }
}

pub fn trace_as_drawn(marks: [Mark]) -> List<Mark> { smoothed(resampled(marks)) }

fn is_downward(marks: [Mark]) -> Bool {
  (some(first), some(last)) = (marks.first(), marks.last()) else return false
  last.at.y < first.at.y - 2 * shortest_line
}

// The marks in the order of their `trace`. Each part keeps its speed.
pub fn as_climbed(marks: [Mark]) -> List<Mark> {
  if not is_downward(marks) { return marks }
  last = marks.size - 1
  List.filled_by(marks.size, i => Mark {
    ..marks[last - i],
    speed: marks[min(last - i + 1, last)].speed,
  })
}

// As much of the line as that length of chalk would draw.
pub fn cut(marks: [Mark], length: Size) -> List<Mark> {
  var left = Int(length)
  for i in 1..marks.size {
    (from, to) = (marks[i - 1], marks[i])
    gap = from.at.distance_to(to.at)
    if gap > left {
      return marks[..i] + [Mark { ..to, at: from.at.toward(to.at, left, gap) }]
    }

    left -= gap
  }

  marks
}

// Points at every `spacing` along the marks. A mark's speed is that of the part leading up to it.
pub fn resampled(marks: [Mark]) -> List<Mark> {
  var points = List<Mark>(), along = 0
  for i in 1..marks.size {
    (from, to) = (marks[i - 1], marks[i])
    gap = from.at.distance_to(to.at)
    while along < gap {
      points.push(Mark { at: from.at.toward(to.at, along, gap), speed: to.speed })
      along += spacing
    }

    along -= gap
  }

  if marks.last() is some(last) { points.push(last) }
  points
}

// Each point becomes the average of its neighbors. It has fewer near the ends, which stay put.
fn smoothed(points: [Mark]) -> List<Mark> {
  List.filled_by(points.size, i => {
    radius = min(5, min(i, points.size - 1 - i))
    near = points[i - radius..=i + radius]
    total = Point { x: near.sum(point => point.at.x), y: near.sum(point => point.at.y) }
    Mark { at: total.scaled(1, near.size), speed: near.sum(point => Int(point.speed)) / near.size }
  })
}
