// The route's name and figures, and the key to the drawing, as a guidebook would give them.
import ../gestures
import ../playback
import ../rules/daydream
import ../rules/usage
import ../studio

live name = if gestures.is_drawing {
  "Something new…"
} else if studio.outcome == :blank {
  "A blank cliff"
} else {
  daydream.name_for(studio.marks)
}

// How many times a limb takes a hold that has already been used.
live reuses = (studio.ascent.map(it => usage.placements(it.climb).size) else 0) - studio.uses.size

pub view Topo() {
  <section class="topo" aria-label="The route">
    <h2>{@name}</h2>
    <dl>
      <div><dt>"Holds"</dt><dd>{studio.holds.size}</dd></div>
      <div><dt>"Reuses"</dt><dd>{@reuses}</dd></div>
      <div><dt>"Moves"</dt><dd>{playback.moves.size}</dd></div>
      <div><dt>"Swings"</dt><dd>{playback.moves.count(move => move.style == :swing)}</dd></div>
    </dl>
    <ul aria-label="Key">
      <li><span class="swatch hands"></span>"Hand"</li>
      <li><span class="swatch feet"></span>"Foot"</li>
      <li><span class="swatch both"></span>"Both"</li>
      <li><span class="swatch unused"></span>"Unused"</li>
      <li><span class="stroke slow"></span>"Slow"</li>
      <li><span class="stroke flick"></span>"Flick"</li>
    </ul>
  </section>
}
