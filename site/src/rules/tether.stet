// A limb on a hold keeps the body's center inside a circle. This finds where the circles all meet.
import ./climb { Hold }
import ./figure { Figure, Limb, Limbs, Torso }
import ./point { Point }

// A tether is this much shorter than its limb, so that rounding can't take a hold out of reach.
const slack = 2

data Tether { anchor: Point, length: Int }

// The nearest torso with the same lean from which those limbs reach their grips, if one is found.
pub fn drawn_in(figure: Figure, torso: Torso, grips: Limbs<Hold>, limbs: [Limb]) -> Torso? {
  tethers = limbs.map(limb => Tether {
    anchor: grips.get(limb).at.minus(figure.joint(torso, limb)).plus(torso.center),
    length: figure.length(limb) - slack,
  })

  // The nearest place is where the body is, or where one tether is taut, or where two are.
  centers = [torso.center]
    + tethers.map(it => torso.center.pulled_within(it.length, it.anchor))
    + tethers.flat_map(one => tethers.filter_map(other => crossing(one, other)))
  centers
    .map(center => Torso { ..torso, center })
    .filter(it => limbs.all(limb => figure.reaches(it, limb, grips.get(limb).at)))
    .min_by(it => it.center.distance_to(torso.center))
}

// One of the two places where both are taut. Swapping them gives the other.
fn crossing(one: Tether, other: Tether) -> Point? {
  span = other.anchor.minus(one.anchor)
  gap_squared = span.dot(span)
  along = one.length * one.length - other.length * other.length + gap_squared
  across_squared = 4 * gap_squared * one.length * one.length - along * along
  if gap_squared == 0 or across_squared < 0 { return none }

  across = across_squared.isqrt()
  turned = Point { x: span.x * along - span.y * across, y: span.y * along + span.x * across }
  one.anchor.plus(turned.scaled(1, 2 * gap_squared))
}
