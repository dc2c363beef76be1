// The holds, colored by what uses them.
import ../rules/climb { Climb, Hold }
import ../rules/usage { Use }
import ../studio
import ./frame

// Each shape is in two halves, so that a hold for both hands and feet can have both colors.
const shapes: List<(Text, Text)> = [
  ("M-95,5Q-90,-65 -15,-68T95,0Z", "M-95,0H95Q80,62 0,60T-95,0Z"),
  ("M-100,5L-62,-52L45,-62L100,0Z", "M-100,0H100L50,58L-45,66Z"),
  ("M-80,5Q-70,-85 15,-75Q85,-60 82,0Z", "M-80,0H82Q60,80 -10,68Q-80,55 -80,0Z"),
  ("M-105,5Q-60,-70 30,-55L105,0Z", "M-105,0H105Q30,85 -60,48Z"),
]

// A hold's size tells what it was made for. Delicate moves get crimps, and swings get jugs.
fn size_of(hold: Hold, route: Climb) -> F64 {
  first = route.moves.first_where(move => move.target().id == hold.id) else return 0.85
  match first.style {
    :swing => 1.45
    :steady => if first.limb.is_hand { 1.0 } else { 0.75 }
    :delicate => if first.limb.is_hand { 0.72 } else { 0.58 }
  }
}

live sizes: List<F64> =
  studio.route.map(route => route.holds.map(hold => size_of(hold, route))) else []

live uses = studio.route.map(route => usage.uses(route)) else Map<Size, Use>()

pub view Holds() {
  <g class="holds">
    for hold in studio.holds {
      <Grip hold={hold} size={@sizes.get(hold.id) else 1.0} use={@uses.get(hold.id) else :unused}/>
    }
  </g>
}

view Grip(hold: Hold, size: F64, use: Use) {
  (upper, lower) = shapes[hold.id % shapes.size]

  <g class="hold {use.name}" id="hold-{hold.id + 1}" transform={frame.moved_to(hold.at)}>
    <g class="sprout">
      <g transform="scale({size}) rotate({hold.id * 47 % 70 - 35})">
        <path class="shadow" d={upper + lower} transform="translate(14 24)"/>
        <path class="lower" d={lower}/>
        <path class="upper" d={upper}/>
        <path class="shine" d="M-42,-26Q-15,-46 22,-38"/>
      </g>
    </g>
  </g>
}
