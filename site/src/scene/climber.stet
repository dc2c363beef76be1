// The climber, seen from behind.
import ../rules/figure { Limb, Pose }
import ../rules/point { Point }
import ../rules/skeleton
import ./frame

// The body is drawn in thousandths of its height, so this scales and tilts it into place.
fn body_transform(pose: Pose) -> Text {
  degrees = (F64(pose.torso.lean) / 1000.0).asin().to_degrees()
  "{frame.moved_to(pose.torso.center)} rotate({degrees.to_fixed(1)}) scale({F64(pose.figure.height) / 100.0})"
}

// If it `shows_both_hands`, they're drawn last and side by side, so that neither is hidden.
pub view Climber(pose: Pose, shows_both_hands: Bool) {
  hand_radius = pose.figure.share(30)
  hands = [Limb.left_hand, Limb.right_hand]

  <g class="climber" role="img" aria-label="The climber">
    <Leg pose={pose} limb={:left_foot}/>
    <Leg pose={pose} limb={:right_foot}/>
    for limb in hands {
      <Arm pose={pose} limb={limb}/>
      if not shows_both_hands { <Hand at={pose.tips.get(limb)} radius={hand_radius}/> }
    }
    <g class="body" transform={body_transform(pose)}>
      <path class="neck" d="M-22,-215H22V-150H-22Z"/>
      <path class="seat" d="M-78,85H78L90,160Q60,205 0,190Q-60,205 -90,160Z"/>
      <path
        class="shirt"
        d="M-112,-150Q0,-198 112,-150Q96,-40 78,20L82,104Q0,122 -82,104L-78,20Q-96,-40 -112,-150Z"
      />
      <path class="stripe" d="M-100,-92Q0,-112 100,-92L94,-58Q0,-78 -94,-58Z"/>
      <path class="chalk-bag" d="M-27,108H27L23,170Q0,184 -23,170Z"/>
      <path class="chalk-rim" d="M-27,110H27"/>
      <circle class="hair" cy="-256" r="61"/>
      <path class="helmet" d="M-72,-250A72,78 0 0 1 72,-250Q0,-228 -72,-250Z"/>
      <path class="vents" d="M-26,-296v24M0,-302v30M26,-296v24"/>
    </g>
    for limb in hands if shows_both_hands {
      <Hand at={skeleton.hand_beside_other(pose, limb, hand_radius)} radius={hand_radius}/>
    }
  </g>
}

view Hand(at: Point, radius: Int) {
  <circle class="hand" transform={frame.moved_to(at)} r={radius}/>
}

view Arm(pose: Pose, limb: Limb) {
  (shoulder, hand) = (pose.figure.joint(pose.torso, limb), pose.tips.get(limb))
  elbow = skeleton.bend_of(pose, limb)

  <path
    class="arm {limb.name}"
    d={frame.path_through([shoulder, elbow, hand])}
    stroke-width={pose.figure.share(46)}
  />
  <path
    class="sleeve"
    d={frame.path_through([shoulder, shoulder.toward(elbow, 2, 5)])}
    stroke-width={pose.figure.share(64)}
  />
}

view Leg(pose: Pose, limb: Limb) {
  (hip, foot) = (pose.figure.joint(pose.torso, limb), pose.tips.get(limb))
  knee = skeleton.bend_of(pose, limb)
  scale = F64(pose.figure.height) / 100.0

  <path
    class="leg {limb.name}"
    d={frame.path_through([hip, knee, foot])}
    stroke-width={pose.figure.share(46)}
  />
  <path
    class="trousers"
    d={frame.path_through([hip, knee, knee.toward(foot, 1, 2)])}
    stroke-width={pose.figure.share(76)}
  />
  <path
    class="shoe"
    d="M-30,-26Q0,-42 24,-18L58,6Q64,24 44,25H-22Q-38,10 -30,-26Z"
    transform="{frame.moved_to(foot)} scale({scale * F64(limb.side)} {scale})"
  />
}
