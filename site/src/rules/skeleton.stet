// Where the elbows and knees go.
import ./figure { Figure, Limb, Pose, Torso, each_limb }
import ./point { Point }

// Each bone is half of its limb. A bent joint also points toward or away from the wall, so only
// part of the bend is seen, and a bone can look shorter than it is but never longer.
pub fn bend_of(pose: Pose, limb: Limb) -> Point {
  (joint, tip) = (pose.figure.joint(pose.torso, limb), pose.tips.get(limb))
  span = tip.minus(joint)
  length = pose.figure.length(limb)
  bulge = (length * length - span.dot(span)).isqrt() / 2

  // Elbows bend out and down, and knees bend out and up.
  turn = if limb.is_hand { limb.side } else { -limb.side }
  sideways = Point { x: span.y * turn, y: -span.x * turn }
  joint.toward(tip, 1, 2).plus(sideways.scaled(bulge * 3, 4 * (span.length() + 1)))
}

// Where a hand of that radius is drawn so that it can't hide the other. As the two come together,
// each moves to its own side.
pub fn hand_beside_other(pose: Pose, limb: Limb, radius: Int) -> Point {
  (left, right) = (pose.tips.left_hand, pose.tips.right_hand)
  beside = left.toward(right, 1, 2).plus(Point { x: limb.side * radius })
  nearness = (4 * radius - left.distance_to(right)).clamp(0, 2 * radius)
  pose.tips.get(limb).toward(beside, nearness, 2 * radius)
}

// On the ground, with one hand shading their eyes.
pub fn standing(figure: Figure, x: Int) -> Pose {
  torso = Torso { center: Point { x, y: figure.share(630) - 90 }, lean: -30 }
  figure.pose(torso, each_limb(limb => match limb {
    :left_hand => torso.point_at(-figure.share(135), -figure.share(235))
    :right_hand => torso.point_at(figure.share(60), figure.share(295))
    else => Point { x: x + limb.side * figure.share(85), y: -90 }
  }))
}
