// The changes that a person can make. Each also sends the climber to where its effect will show.
import widgets/toasts
import ./playback
import ./rules/daydream
import ./rules/figure { Height }
import ./rules/point { Point }
import ./rules/sketch { Sketch, Tweak }
import ./rules/stroke { Stroke }
import ./rules/usage
import ./rules/wall
import ./studio

// How many moves before a changed hold the replay begins.
const run_up = 4

pub fn draw(stroke: Stroke) {
  studio.change(stroke.drawn_over(studio.saved))
  playback.start_from(stroke.moves_kept())
}

pub fn clear() {
  studio.change(studio.saved.with_line([]))
  playback.start_from(0)
}

pub fn open(drawing: Sketch) {
  studio.open(drawing)
  playback.start_from(0)
}

pub fn dream_another() {
  open(studio.saved.with_line(daydream.line_for(Random.below(1_000_000))))
}

pub fn tweak_hold(id: Size, tweak: Tweak?) {
  studio.change(studio.saved.with_tweak(id, tweak))
  playback.start_from(moves_to_reach(id) - run_up)
}

// Picks the hold that was set just after this one, or with a `step` of -1, just before it.
pub fn select_next(step: Int) {
  count = studio.holds_as_set.size
  if count == 0 { return }
  from: Int = studio.selected.map(id => Int(id)) else if step > 0 { -1 } else { 0 }
  id = (from + step).floor_mod(count)
  studio.select(id)
  playback.seek(moves_to_reach(id))
}

pub fn nudge_selected(shift: Point) {
  hold = studio.holds.first_where(it => it.id == studio.selected) else return
  place = wall.nearest(hold.at.plus(shift))
  studio.change(studio.saved.with_tweak(hold.id, :moved(place)), burst: :nudge(hold.id))
  playback.seek(moves_to_reach(hold.id))
}

pub fn remove_selected() {
  if studio.selected is some(id) { tweak_hold(id, :removed) }
}

pub fn restore_selected() {
  if studio.selected is some(id) { tweak_hold(id, none) }
}

// Goes back to the route as it was set, with the climber that it was set for.
pub fn restore_all() {
  studio.change(Sketch { ..studio.saved.untweaked(), height: studio.saved.set_for() })
  playback.start_from(0)
}

pub fn set_height(height: Height) {
  refit(studio.saved.with_height(height, studio.saved.kept_for), :height)
}

pub fn keep_holds(is_kept: Bool) {
  height = studio.saved.height
  refit(studio.saved.with_height(height, if is_kept { some(height) } else { none }), :single)
}

fn refit(next: Sketch, burst: studio.Burst) {
  if next.joining != studio.saved.joining {
    toasts.show("The holds were set afresh for this height. Undo brings your route back.")
  } else if next.tweaks.size < studio.saved.tweaks.size {
    toasts.show("The holds were set afresh for this height. Undo brings your changes back.")
  }

  place = playback.place()
  studio.change(next, burst: burst)
  playback.return_to(place)
}

pub fn undo() {
  place = playback.place()
  studio.undo()
  playback.return_to(place)
}

pub fn redo() {
  place = playback.place()
  studio.redo()
  playback.return_to(place)
}

pub fn moves_to_reach(id: Size) -> Size {
  (some(attempt), some(original)) = (studio.route, studio.as_set) else return 0
  usage.moves_to_reach(id, attempt, original)
}
