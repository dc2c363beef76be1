// The line as it was drawn, with each stretch in the style of the moves that it asks for.
import ../rules/climb { Style }
import ../rules/joining { Joining }
import ../rules/line { Mark }
import ../rules/point { Point }
import ./frame

const head_height = 1500

data Stretch { style: Style, places: List<Point> }

fn stretches(trace: [Mark]) -> List<Stretch> {
  var found = List<Stretch>()
  for point in trace {
    style = line.style_for(point.speed)
    if found.size > 0 { found[found.size - 1].places.push(point.at) }
    if found.last()?.style != style { found.push(Stretch { style, places: [point.at] }) }
  }

  found
}

pub view Chalk(marks: List<Mark>, joining: Joining) {
  drawn = stretches(joining.trace(marks))

  <g class="chalk">
    // A line that starts in mid-air is joined to the ground, since the climb begins there.
    if drawn.first()?.places[0] is some(start) and start.y > head_height {
      <path class="line approach" d={frame.path_through([Point { x: start.x, y: 300 }, start])}/>
    }
    for i, stretch in drawn key i {
      <path class="line {stretch.style.name}" d={frame.path_through(stretch.places)}/>
    }
  </g>
}
