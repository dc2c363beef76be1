// The line as it was drawn, with each stretch in the style of the moves that it asks for.
import ../rules/climb { Style }
import ../rules/line { Mark }
import ../rules/point { Point }
import ./frame

data Stretch { style: Style, places: List<Point> }

fn stretches(marks: [Mark]) -> List<Stretch> {
  var found = List<Stretch>()
  for point in line.trace(marks) {
    style = line.style_for(point.speed)
    if found.size > 0 { found[found.size - 1].places.push(point.at) }
    if found.last()?.style != style { found.push(Stretch { style, places: [point.at] }) }
  }

  found
}

pub view Chalk(marks: List<Mark>) {
  <g class="chalk">
    for i, stretch in stretches(marks) key i {
      <path class="line {stretch.style.name}" d={frame.path_through(stretch.places)}/>
    }
  </g>
}
