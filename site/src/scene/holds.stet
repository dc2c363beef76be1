// The holds, colored by what uses them, and the scars that are left where they used to be.
import ../rules/climb { Climb, Hold }
import ../rules/usage { Use }
import ../studio
import ./frame

// Each shape has an outline and an underside. A hold for both hands and feet has two colors.
const shapes: List<(Text, Text)> = [
  (
    "M-92,-18L-48,-76L42,-82L94,-20L70,58L-8,84L-76,52Z",
    "M-92,-18L-20,14L94,-20L70,58L-8,84L-76,52Z",
  ),
  ("M-104,10L-58,-62L50,-70L102,-8L52,72L-52,70Z", "M-104,10L26,-6L102,-8L52,72L-52,70Z"),
  ("M-88,30L-56,-60L14,-92L88,-30L74,62L-20,80Z", "M-88,30L4,-4L88,-30L74,62L-20,80Z"),
  ("M-100,-36L-10,-74L92,-52L80,28L4,88L-68,40Z", "M-100,-36L-6,8L86,-10L80,28L4,88L-68,40Z"),
]

// A hold's size tells what it was made for. Delicate moves get crimps, and swings get jugs.
fn size_of(hold: Hold, route: Climb) -> F64 {
  first = route.moves.first_where(move => move.target().id == hold.id) else return 0.85
  match first.style {
    :swing => 1.4
    :steady => if first.limb.is_hand { 1.0 } else { 0.8 }
    :delicate => if first.limb.is_hand { 0.76 } else { 0.64 }
  }
}

live sizes: List<F64> =
  studio.as_set.map(route => route.holds.map(hold => size_of(hold, route))) else []

pub view Holds() {
  <g class="holds" key={studio.openings}>
    for hold in studio.removed_holds {
      <circle class="scar" id="scar-{hold.id + 1}" r="90" transform={frame.moved_to(hold.at)}/>
    }
    for hold in studio.holds {
      <Grip
        hold={hold}
        size={@sizes.get(hold.id) else 1.0}
        use={studio.uses.get(hold.id) else :unused}
      />
    }
  </g>
}

view Grip(hold: Hold, size: F64, use: Use) {
  var delay = if studio.is_just_opened { 22 * hold.id } else { 0 }

  (outline, underside) = shapes[hold.id % shapes.size]

  <g class="hold {use.name}" id="hold-{hold.id + 1}" transform={frame.moved_to(hold.at)}>
    <circle class="target" r="150"/>
    <g class="sprout" style.animation-delay="{@delay}ms">
      <g transform="scale({size}) rotate({hold.id * 47 % 70 - 35})">
        <path class="shadow" d={outline} transform="translate(16 26)"/>
        <path class="upper" d={outline}/>
        <path class="lower" d={underside}/>
        <circle class="bolt" cy="-22" r="13"/>
      </g>
    </g>
  </g>
}

// A ring round the hold that's picked. It's drawn over the climber, who may be in the way.
pub view Selection() {
  for hold in studio.holds + studio.removed_holds if hold.id == studio.selected {
    <circle class="selection" r="175" transform={frame.moved_to(hold.at)}/>
  }
}
