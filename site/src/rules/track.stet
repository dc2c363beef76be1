// The way that the climber's torso goes. That's the line, brought down to the ground and kept far
// enough from the edges for every limb to find rock.
import ./climb { Move, Stance, Style }
import ./figure { Figure, Limb, Torso }
import ./line { Mark, Speed }
import ./point { Point }
import ./wall

// The speed that's given to the part between the ground and a line that starts in mid-air.
const approach_speed = 60

// How high the torso starts, in thousandths of the climber's height.
pub const lowest_torso = 620

// The station where every track starts.
pub const foot = 0

// A station is a position in `points`. For each point of the line's trace, `reached` has the
// station where the body gets to it.
pub type Track { points: List<Mark>, reached: List<Size> }
  claim @points.size > 0

pub fn Track.of_trace(trace: [Mark], figure: Figure) -> Track? {
  Track.from_ground(kept_from_edges(trace, figure), figure)
}

// It follows the marks and ends at `body`, even if that's nearer an edge than a line is ever
// climbed.
pub fn Track.up_to(marks: [Mark], body: Point, figure: Figure) -> Track? {
  way = inset(marks, figure)
  Track.from_ground(way + [Mark { ..try way.last(), at: body }], figure)
}

fn Track.from_ground(way: [Mark], figure: Figure) -> Track? {
  first = try way.first()
  ground = Point { x: first.at.x, y: figure.share(lowest_torso) }
  whole = [ground, first.at].map(at => Mark { at, speed: approach_speed }) + way
  points = line.resampled(whole)
  if points.is_empty() { none } else { Track { points, reached: stations_of(whole)[2..] } }
}

// This track, and then a stroke that starts at its top. The stroke is smoothed by itself, so that
// it leaves that very point at its own speed.
pub fn Track.followed_by(self, stroke: [Mark], figure: Figure) -> Track {
  way = [@point(@top())] + inset(stroke, figure)
  onward = line.resampled(way)
  if onward.is_empty() { panic("the way has a point") }
  reached = stations_of(way)[min(2, way.size)..].map(station => Size(@top() + station))
  Track {
    points: @points[..@top()] + onward,
    reached: @reached[..max(@reached.size - 1, 0)] + reached,
  }
}

// Where the body goes to follow those marks in their order.
pub fn inset(marks: [Mark], figure: Figure) -> List<Mark> {
  kept_from_edges(line.trace(marks), figure)
}

fn kept_from_edges(points: [Mark], figure: Figure) -> List<Mark> {
  margin = figure.share(480)
  points.map(point => {
    x = point.at.x.clamp(margin, wall.width - margin)
    y = point.at.y.clamp(figure.share(lowest_torso), wall.height - margin)
    Mark { ..point, at: Point { x, y } }
  })
}

// The station that each of these points has once they're resampled.
fn stations_of(way: [Mark]) -> List<Size> {
  var stations = List<Size>(), length = 0
  for i, point in way {
    length += way[max(i - 1, 0)].at.distance_to(point.at)
    stations.push(length.ceil_div(line.spacing))
  }

  stations
}

// How much of the line has been climbed on first getting to that station, in millimeters. It's
// negative on the way up from the ground. Unlike a station, it means the same for any climber.
pub fn Track.along(self, station: Size) -> Int {
  short_of_line = station - (@reached.first() else 0)
  if short_of_line < 0 { return line.spacing * short_of_line }
  line.spacing * @reached.count(earlier => earlier < station)
}

pub fn Track.station_at(self, along: Int) -> Size {
  index = along / line.spacing
  if index < 0 {
    max((@reached.first() else 0) + index, 0)
  } else {
    @reached.get(index) else @top()
  }
}

pub fn Track.top(self) -> Size { @points.size - 1 }

// The last 30 cm of the line needn't be climbed.
pub fn Track.is_near_top(self, station: Size) -> Bool { station + 10 >= @top() }

// Stations beyond either end count as that end.
fn Track.point(self, station: Int) -> Mark { @points[station.clamp(0, @top())] }

pub fn Track.place(self, station: Int) -> Point { @point(station).at }

pub fn Track.speed(self, station: Int) -> Speed {
  claim any point in @points { point.at == @place(station) and point.speed == result }

  @point(station).speed
}

pub fn Track.style(self, station: Int) -> Style { line.style_for(@speed(station)) }

// How far back and how far on from that station the line is a flick without a break.
pub fn Track.flick_start(self, station: Size) -> Size {
  var start = station
  while start > 0 and @style(start) == :swing { start -= 1 }
  start
}

pub fn Track.flick_end(self, station: Size) -> Size {
  var end = station
  while end < @top() and @style(end + 1) == :swing { end += 1 }
  end
}

// Whether any of the line from one station on to the other is a flick.
pub fn Track.has_flick(self, from: Size, to: Size) -> Bool {
  for station in from + 1..=to {
    if @style(station) == :swing { return true }
  }

  false
}

// A move of one limb, which is never a swing, however fast the line was drawn. It's delicate if
// it's close, and the line is slow where it ends.
pub fn Track.step(self, figure: Figure, from: Stance, to: Stance, limb: Limb) -> Move {
  claim result.from == from and result.to == to and result.limb == limb
  claim result.style
    == if @speed(to.station) <= 27 and result.is_close(figure) { :delicate } else { :steady }

  move = Move { from, to, limb, style: :delicate }
  if @style(to.station) == :delicate and move.is_close(figure) {
    move
  } else {
    Move { ..move, style: :steady }
  }
}

// The torso leans a little into the way that the line is going.
pub fn Track.torso(self, station: Int) -> Torso {
  Torso { center: @place(station), lean: (@place(station + 15).x - @place(station - 15).x) / 6 }
}

// Only nearby stations are tried, so that a line which crosses itself can't be cut short.
pub fn Track.station_near(self, place: Point, around: Size) -> Size {
  var best = min(around, @top()), least = Int.max_value()
  for station in max(around - 16, 0)..=min(around + 16, @top()) {
    gap = @points[station].at.minus(place)
    if gap.dot(gap) < least {
      best = station
      least = gap.dot(gap)
    }
  }

  best
}
