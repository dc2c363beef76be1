// What shows the move that the climber is on.
import ../playback
import ./frame

// The limb's whole reach, and the hold that it's going for, with the number that the list uses.
pub view MoveCue() {
  move = playback.current.map(index => playback.moves[index]) else return

  if not playback.is_at_end {
    <g class="cue" class.foot={not move.limb.is_hand}>
      <circle
        class="reach"
        r={playback.pose.figure.length(move.limb)}
        transform={frame.moved_to(playback.pose.figure.joint(playback.pose.torso, move.limb))}
      />
      <g class="goal" transform={frame.moved_to(move.target().at)}>
        <circle r="150"/>
        <text x={move.limb.side * 300} y="-90">{move.target().id + 1}</text>
      </g>
    </g>
  }
}
