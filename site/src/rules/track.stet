// The way that the climber's torso goes. That's the line, brought down to the ground and kept far
// enough from the edges for every limb to find rock.
import ./climb { Move, Stance, Style }
import ./figure { Figure, Limb, Torso }
import ./line { Mark, Speed }
import ./point { Point }

// The speed that's given to the part between the ground and a line that starts in mid-air.
const approach_speed = 60

// How high the torso starts, in thousandths of the climber's height.
pub const lowest_torso = 620

// A station is a position in `points`.
pub type Track { points: List<Mark> }
  claim @points.size > 0

pub fn Track.of(marks: [Mark], figure: Figure) -> Track? {
  if line.length_of(marks) < line.shortest_line { return none }
  margin = figure.share(480)
  floor = figure.share(lowest_torso)
  inset = line.trace(marks).map(point => {
    x = point.at.x.clamp(margin, line.wall_width - margin)
    y = point.at.y.clamp(floor, line.wall_height - margin)
    Mark { ..point, at: Point { x, y } }
  })

  first = try inset.first()
  approach =
    [Point { x: first.at.x, y: floor }, first.at].map(at => Mark { at, speed: approach_speed })
  points = line.resampled(approach + inset)
  if points.is_empty() { none } else { Track { points } }
}

pub fn Track.top(self) -> Size { @points.size - 1 }

// Stations beyond either end count as that end.
fn Track.point(self, station: Int) -> Mark { @points[station.clamp(0, @top())] }

pub fn Track.place(self, station: Int) -> Point { @point(station).at }

pub fn Track.speed(self, station: Int) -> Speed {
  claim any point in @points { point.at == @place(station) and point.speed == result }

  @point(station).speed
}

pub fn Track.style(self, station: Int) -> Style { line.style_for(@speed(station)) }

// How far back and how far on from that station the line is a flick without a break.
pub fn Track.flick_start(self, station: Size) -> Size {
  var start = station
  while start > 0 and @style(start) == :swing { start -= 1 }
  start
}

pub fn Track.flick_end(self, station: Size) -> Size {
  var end = station
  while end < @top() and @style(end + 1) == :swing { end += 1 }
  end
}

// A move of one limb, which is never a swing, however fast the line was drawn. It's delicate if
// it's close, and the line is slow where it ends.
pub fn Track.step(self, figure: Figure, from: Stance, to: Stance, limb: Limb) -> Move {
  claim result.from == from and result.to == to and result.limb == limb
  claim result.style
    == if @speed(to.station) <= 27 and result.is_close(figure) { :delicate } else { :steady }

  move = Move { from, to, limb, style: :delicate }
  if @style(to.station) == :delicate and move.is_close(figure) {
    move
  } else {
    Move { ..move, style: :steady }
  }
}

// The torso leans a little into the way that the line is going.
pub fn Track.torso(self, station: Int) -> Torso {
  Torso { center: @place(station), lean: (@place(station + 15).x - @place(station - 15).x) / 6 }
}

// Only nearby stations are tried, so that a line which crosses itself can't be cut short.
pub fn Track.station_near(self, place: Point, around: Size) -> Size {
  var best = min(around, @top()), least = Int.max_value()
  for station in max(around - 16, 0)..=min(around + 16, @top()) {
    gap = @points[station].at.minus(place)
    if gap.dot(gap) < least {
      best = station
      least = gap.dot(gap)
    }
  }

  best
}
