// The line that a person draws, and how fast they drew each part of it.
import ./climb { Style }
import ./point { Point }

pub const wall_width = 8000
pub const wall_height = 8400

// The chalk runs out after 30 meters, which bounds the work that any line can cause.
pub const longest_line = 30_000

// Anything shorter is taken for a click or a slip.
pub const shortest_line = 600

// The distance between the points that `trace` gives.
pub const spacing = 30

// The pen has to move this far to make another mark.
pub const least_gap = 80

// A pointer rests when it stays within a `tremor` of where it is for that many milliseconds or
// more.
const tremor = 10
const shortest_rest = 100

// How often a moving pointer is reported, on most screens.
const frame_time = 16

// In tenths of a meter a second, measured on the wall.
pub const top_speed = 250
pub type Speed = Int where 0 <= it <= top_speed

pub data Mark { at: Point, speed: Speed }

pub table style_for(speed: Speed) -> Style {
  0..=27   => :delicate
  28..=119 => :steady
  else     => :swing
}

// The nearest place that's on the wall.
pub fn onto_wall(place: Point) -> Point {
  Point { x: place.x.clamp(0, wall_width), y: place.y.clamp(0, wall_height) }
}

pub fn is_on_wall(place: Point) -> Bool { onto_wall(place) == place }

pub fn length_of(marks: [Mark]) -> Int {
  var total = 0
  for i in 1..marks.size { total += marks[i - 1].at.distance_to(marks[i].at) }
  total
}

// Where the pointer was, and when, in milliseconds.
data Report { at: Point, time: Int }

// A stroke in progress. Its `reports` leave out tremors. The `tip` may be a little past the last
// mark.
pub type Pen {
  reports: List<Report>,
  pub readonly marks: List<Mark>,
  tip: Point,
  pub readonly is_out_of_chalk: Bool = false,
}

pub fn Pen.new(place: Point, time: Int) -> Pen {
  at = onto_wall(place)
  Pen { reports: [Report { at, time }], marks: [Mark { at, speed: 0 }], tip: at }
}

// Whether a move at that time would be the end of a rest.
pub fn Pen.has_rested(self, time: Int) -> Bool {
  time - @reports[@reports.size - 1].time >= shortest_rest
}

pub fn Pen.move_to(edit self, place: Point, time: Int) {
  @tip = onto_wall(place)
  if @is_out_of_chalk or @tip.is_within(tremor, @reports[@reports.size - 1].at) { return }
  @reports.push(Report { at: @tip, time })

  // This report may show that the move before it was quicker, so the marks are all made again.
  marks = marks_for(@reports)
  if length_of(marks) > longest_line { @is_out_of_chalk = true } else { @marks = marks }
}

fn marks_for(reports: [Report]) -> List<Mark> {
  var marks: List<Mark> = [Mark { at: reports[0].at, speed: 0 }], time = 0
  for i in 1..reports.size {
    time += time_moving(reports, i)
    gap = marks[marks.size - 1].at.distance_to(reports[i].at)
    if gap < least_gap { continue }
    marks.push(Mark { at: reports[i].at, speed: min(10 * gap / max(time, 1), top_speed) })
    time = 0
  }

  marks
}

// How long the move to that report took. After a rest, the pointer set off no more than a frame
// before it was reported, and the next report shows if this screen's frames are shorter.
fn time_moving(reports: [Report], index: Size) -> Int {
  require 1 <= index < reports.size

  time = reports[index].time - reports[index - 1].time
  if time < shortest_rest { return time }
  next = reports.get(index + 1) else return frame_time
  min(next.time - reports[index].time, frame_time)
}

// The marks, and the last little way that was too short to make one.
pub fn Pen.whole_stroke(self) -> List<Mark> {
  last = @marks[@marks.size - 1]
  if @tip == last.at or @is_out_of_chalk { @marks } else { @marks + [Mark { ..last, at: @tip }] }
}

// The marks that follow on from a handle. The press may have been to one side of it, so those that
// are no further from it than that are left out.
pub fn Pen.marks_after(self, handle: Point) -> List<Mark> {
  marks = @whole_stroke()
  offset = handle.distance_to(marks[0].at)
  marks[(marks.find_where(mark => handle.distance_to(mark.at) > offset) else marks.size)..]
}

// The stroke as evenly spaced points, with the hand's tremor taken out. One that was drawn downward
// is turned round, since it's there to be climbed.
pub fn trace(marks: [Mark]) -> List<Mark> {
  points = trace_as_drawn(marks)
  if is_downward(marks) { points.reversed() } else { points }
}

pub fn trace_as_drawn(marks: [Mark]) -> List<Mark> { smoothed(resampled(marks)) }

fn is_downward(marks: [Mark]) -> Bool {
  (some(first), some(last)) = (marks.first(), marks.last()) else return false
  last.at.y < first.at.y - 2 * shortest_line
}

// The marks in the order of their `trace`. Each part keeps its speed.
pub fn as_climbed(marks: [Mark]) -> List<Mark> {
  if not is_downward(marks) { return marks }
  last = marks.size - 1
  List.filled_by(marks.size, i => Mark {
    ..marks[last - i],
    speed: marks[min(last - i + 1, last)].speed,
  })
}

// As much of the line as that length of chalk would draw.
pub fn cut(marks: [Mark], length: Size) -> List<Mark> {
  var left = Int(length)
  for i in 1..marks.size {
    (from, to) = (marks[i - 1], marks[i])
    gap = from.at.distance_to(to.at)
    if gap > left {
      return marks[..i] + [Mark { ..to, at: from.at.toward(to.at, left, gap) }]
    }

    left -= gap
  }

  marks
}

// Points at every `spacing` along the marks. A mark's speed is that of the part leading up to it.
pub fn resampled(marks: [Mark]) -> List<Mark> {
  var points = List<Mark>(), along = 0
  for i in 1..marks.size {
    (from, to) = (marks[i - 1], marks[i])
    gap = from.at.distance_to(to.at)
    while along < gap {
      points.push(Mark { at: from.at.toward(to.at, along, gap), speed: to.speed })
      along += spacing
    }

    along -= gap
  }

  if marks.last() is some(last) { points.push(last) }
  points
}

// Each point becomes the average of its neighbors. It has fewer near the ends, which stay put.
fn smoothed(points: [Mark]) -> List<Mark> {
  List.filled_by(points.size, i => {
    radius = min(5, min(i, points.size - 1 - i))
    near = points[i - radius..=i + radius]
    total = Point { x: near.sum(point => point.at.x), y: near.sum(point => point.at.y) }
    Mark { at: total.scaled(1, near.size), speed: near.sum(point => Int(point.speed)) / near.size }
  })
}
