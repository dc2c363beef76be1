// Where a hand or a foot can usefully be. Reach alone would allow a foot behind an ear.
import ./climb { Stance }
import ./figure { Figure, Limb, Torso }
import ./point { Point }

// These are percentages of the limb's length, measured from its shoulder or hip. `inward` is how
// far it may cross toward the other side. A hand may be `hand_drop` below the shoulder at most, and
// a foot has to be `foot_drop` below the hip at least.
pub table Ease | longest: Int | shortest: Int | inward: Int | hand_drop: Int | foot_drop: Int {
  comfortable  | 90           | 30            | 38          | 40             | 18
  bearable     | 99           | 20            | 50          | 55             | 8
}

pub fn Ease.allows(self, figure: Figure, torso: Torso, limb: Limb, place: Point) -> Bool {
  @allows_from(figure.joint(torso, limb), figure.length(limb), limb, place)
}

// This spares a caller with many places to try from finding the joint for each.
pub fn Ease.allows_from(self, joint: Point, length: Int, limb: Limb, place: Point) -> Bool {
  outward = 100 * (place.x - joint.x) * limb.side
  drop = 100 * (joint.y - place.y)

  place.is_within(length * @longest / 100, joint)
    and not place.is_within(length * @shortest / 100, joint)
    and outward >= -length * @inward
    and if limb.is_hand { drop <= length * @hand_drop } else { drop >= length * @foot_drop }
}

// Whether `place` is within comfortable reach of a limb that's going `from` one place `to` another,
// and whose shoulder or hip ends at `joint`. This is README.md's wording, for the claims to use. It
// has its own sums and numbers, so that a slip in the table or in the code can't change it too.
pub spec fn is_in_comfortable_reach(
  place: Point,
  figure: Figure,
  limb: Limb,
  joint: Point,
  from: Point,
  to: Point,
) -> Bool {
  opaque

  claim if place == from { not result }

  is_hand = limb is :left_hand | :right_hand
  length = 10 * figure.height * (if is_hand { 38 } else { 49 }) / 100
  (shortest, longest) = (length * 3 / 10, length * 9 / 10)
  (right, up) = (place.x - joint.x, place.y - joint.y)
  across = if limb is :left_hand | :left_foot { right } else { -right }

  (place.x - from.x) * (to.x - from.x) + (place.y - from.y) * (to.y - from.y) > 0
    and shortest * shortest < right * right + up * up <= longest * longest
    and 100 * across <= 38 * length
    and if is_hand { 100 * up >= -40 * length } else { 100 * up <= -18 * length }
}

pub fn is_bearable(figure: Figure, stance: Stance) -> Bool {
  Limb.all.all(limb => Ease.bearable.allows(figure, stance.torso, limb, stance.grips.get(limb).at))
}

// Where the limb would be if the climber could choose.
pub fn rest_place(figure: Figure, torso: Torso, limb: Limb) -> Point {
  percent = Point { x: 29 * limb.side, y: if limb.is_hand { 42 } else { -62 } }
  figure.joint(torso, limb).plus(percent.scaled(figure.length(limb), 100))
}
