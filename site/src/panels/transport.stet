// The controls for playing the climb, which sit on the grass below it.
import icons { Icon }
import ../keyboard
import ../playback

live play_label = if playback.is_playing {
  "Pause"
} else if playback.is_at_end and not playback.is_at_start {
  "Climb again"
} else {
  "Play"
}

pub view Transport() {
  live has_moves = not playback.moves.is_empty()

  <div class="transport dark" role="group" aria-label="Playback">
    <button
      class="icon ghost"
      aria-label="Previous move"
      disabled={playback.is_at_start or not @has_moves}
      on.click={playback.step_back()}
    >
      <Icon name={icons.skip_back}/>
    </button>
    <button
      class="icon play"
      aria-label={@play_label}
      disabled={not @has_moves}
      on.click={playback.toggle()}
    >
      if playback.is_playing {
        <Icon name={icons.pause}/>
      } else if @play_label == "Play" {
        <Icon name={icons.play}/>
      } else {
        <Icon name={icons.rotate_ccw}/>
      }
    </button>
    <button
      class="icon ghost"
      aria-label="Next move"
      disabled={playback.is_at_end}
      on.click={playback.step_forward()}
    >
      <Icon name={icons.skip_forward}/>
    </button>
    <input
      type="range"
      aria-label="Moves made"
      min="0"
      max={playback.moves.size}
      disabled={not @has_moves}
      value={playback.moves_done}
      on.input={playback.seek(value)}
      on.keydown={keyboard.keep_arrows(event)}
    />
    <span class="count">
      "{playback.current.map(index => index + 1) else 0} / {playback.moves.size}"
    </span>
    <button
      class="ghost speed"
      aria-label="Speed: {playback.speed}×"
      on.click={playback.change_speed()}
    >
      "{playback.speed}×"
    </button>
  </div>
}
