// The climber's height, and whether the holds are set again to suit it.
import ../editor
import ../keyboard
import ../rules/figure { Height, shortest, tallest }
import ../studio

fn feet_and_inches(height: Height) -> Text {
  inches = (height * 100 + 127) / 254
  "{inches / 12} ft {inches % 12}"
}

pub view Fitting() {
  live height: Int = studio.shown.height

  <section class="fitting">
    <div class="height">
      <label for="height">"Height"</label>
      <input
        id="height"
        type="range"
        min={shortest}
        max={tallest}
        value={@height}
        on.input={if Height.of(value) is some(chosen) { editor.set_height(chosen) }}
        on.pointerdown={studio.end_burst()}
        on.keydown={keyboard.keep_arrows(event)}
      />
      <output for="height">
        "{@height} cm " <small>{feet_and_inches(studio.shown.height)}</small>
      </output>
    </div>
    <label class="keep">
      <input
        type="checkbox"
        role="switch"
        checked={studio.shown.kept_for is not none}
        disabled={studio.outcome == :blank}
        on.change={editor.keep_holds(checked)}
      />
      if studio.shown.kept_for is some(kept) {
        "Keep the holds that were set for {kept} cm"
      } else {
        "Keep these holds, and try other heights"
      }
    </label>
  </section>
}
