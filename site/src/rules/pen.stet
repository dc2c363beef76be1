// Turns the pointer's moves into a line's marks, and leaves the time of its rests out of their
// speeds.
import ./line { Mark }
import ./point { Point }
import ./wall

// The pen has to move this far to make another mark.
pub const least_gap = 80

// A pointer rests when it stays within a `tremor` of where it is for that many milliseconds or
// more.
const tremor = 10
const shortest_rest = 100

// How often a moving pointer is reported, on most screens.
const frame_time = 16

// Where the pointer was, and when, in milliseconds.
data Report { at: Point, time: Int }

// A stroke in progress. Its `reports` leave out tremors. The `tip` may be a little past the last
// mark.
pub type Pen {
  reports: List<Report>,
  pub readonly marks: List<Mark>,
  tip: Point,
  pub readonly is_out_of_chalk: Bool = false,
}

pub fn Pen.new(place: Point, time: Int) -> Pen {
  at = wall.nearest(place)
  Pen { reports: [Report { at, time }], marks: [Mark { at, speed: 0 }], tip: at }
}

// Whether a move at that time would be the end of a rest.
pub fn Pen.has_rested(self, time: Int) -> Bool {
  time - @reports[@reports.size - 1].time >= shortest_rest
}

pub fn Pen.move_to(edit self, place: Point, time: Int) {
  @tip = wall.nearest(place)
  if @is_out_of_chalk or @tip.is_within(tremor, @reports[@reports.size - 1].at) { return }
  @reports.push(Report { at: @tip, time })

  // This report may show that the move before it was quicker, so the marks are all made again.
  marks = marks_for(@reports)
  if line.length_of(marks) > line.longest_line { @is_out_of_chalk = true } else { @marks = marks }
}

fn marks_for(reports: [Report]) -> List<Mark> {
  var marks: List<Mark> = [Mark { at: reports[0].at, speed: 0 }], time = 0
  for i in 1..reports.size {
    time += time_moving(reports, i)
    gap = marks[marks.size - 1].at.distance_to(reports[i].at)
    if gap < least_gap { continue }
    marks.push(Mark { at: reports[i].at, speed: min(10 * gap / max(time, 1), line.top_speed) })
    time = 0
  }

  marks
}

// How long the move to that report took. After a rest, the pointer set off no more than a frame
// before it was reported, and the next report shows if this screen's frames are shorter.
fn time_moving(reports: [Report], index: Size) -> Int {
  require 1 <= index < reports.size

  time = reports[index].time - reports[index - 1].time
  if time < shortest_rest { return time }
  next = reports.get(index + 1) else return frame_time
  min(next.time - reports[index].time, frame_time)
}

// The marks, and the last little way that was too short to make one.
pub fn Pen.whole_stroke(self) -> List<Mark> {
  last = @marks[@marks.size - 1]
  if @tip == last.at or @is_out_of_chalk { @marks } else { @marks + [Mark { ..last, at: @tip }] }
}

// The marks that follow on from a handle. The press may have been to one side of it, so those that
// are no further from it than that are left out.
pub fn Pen.marks_after(self, handle: Point) -> List<Mark> {
  marks = @whole_stroke()
  offset = handle.distance_to(marks[0].at)
  marks[(marks.find_where(mark => handle.distance_to(mark.at) > offset) else marks.size)..]
}
