// The moves, one to a row, with any changes from the sequence that was set.
import icons { Icon }
import ../editor
import ../playback
import ../rules/climb { Move }
import ../rules/comparison { Row }
import ../rules/figure { Limb }
import ../studio

// In pixels, as in sequence.css.
fn height_of(row: Row) -> Int {
  if row.move.style == :swing { 50 } else { 32 }
}

live current_row = studio.rows.find_where(row => row.index == (playback.current else 0)) else 0

fn centimeters(move: Move) -> Int { (move.distance() + 5) / 10 }

// Where a swing leaves the three limbs that don't catch it.
fn landing_of(move: Move) -> Text {
  Limb.all
    .filter(limb => limb != move.limb)
    .map(limb => "{limb.label.lower_ascii()} to {move.to.grips.get(limb).id + 1}")
    .join(", ")
}

pub view Sequence() {
  // The list follows the climber, and scrolls nothing but itself.
  task follow {
    restart on @current_row

    await next_draw()
    Window.scroll("moves", 0, studio.rows[..max(@current_row - 3, 0)].sum(height_of))
  }

  <section class="sequence" aria-label="The sequence">
    if studio.is_altered {
      <div class="changes">
        <p role="status">
          {comparison.summary(studio.rows)} if studio.outcome == :unmatched {
            ". No way to match the finish hold was found."
          } else if studio.outcome != :topped {
            ". No way to the top was found."
          }
        </p>
        <button class="small ghost" on.click={editor.restore_all()}>
          <Icon name={icons.undo_2}/>"Reset"
        </button>
      </div>
    }
    if studio.rows.is_empty() {
      <p class="nothing">"The moves will be listed here."</p>
    }
    <ol id="moves">
      for i, row in studio.rows key i { <Entry row={row}/> }
    </ol>
  </section>
}

view Entry(row: Row) {
  <li class.added={row.change == :added} class.altered={row.change is :altered(_)}>
    if row.index is some(index) {
      <button
        class="plain entry"
        aria-current={if playback.current == index { some("step") } else { none }}
        on.click={playback.show_move(index)}
      >
        <span class="ordinal">{index + 1}</span>
        <Words row={row}/>
      </button>
    } else {
      <del class="entry"><span class="ordinal">"–"</span><Words row={row}/></del>
    }
  </li>
}

view Words(row: Row) {
  move = row.move
  earlier = if row.change is :altered(was) { centimeters(was) } else { centimeters(move) }
  is_as_long = earlier == centimeters(move)

  <span class="dot" class.foot={not move.limb.is_hand}></span>
  <span class="what">"{move.limb.label} to {move.target().id + 1}"</span>
  if row.change == :added { <span class="tag new">"new"</span> }
  if row.change is :altered(_) and is_as_long { <span class="tag new">"altered"</span> }
  if move.style != :steady {
    <span class="tag {move.style.name}">{move.style.name}</span>
  }
  if move.is_match { <span class="tag match">"match"</span> }
  <span class="distance">
    if not is_as_long { "{earlier} → " }
    "{centimeters(move)} cm"
  </span>
  if move.style == :swing { <span class="landing">{landing_of(move)}</span> }
}
