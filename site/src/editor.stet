// The changes that a person can make. Each also sends the climber to where its effect will show.
import ./playback
import ./rules/line { Mark }
import ./rules/sketch { Tweak }
import ./rules/usage
import ./studio

// How many moves before a changed hold the replay begins.
const run_up = 4

pub fn draw(marks: [Mark]) {
  studio.change(studio.saved.with_line(marks))
  playback.start_from(0)
}

pub fn tweak_hold(id: Size, tweak: Tweak?) {
  studio.change(studio.saved.with_tweak(id, tweak))
  playback.start_from(moves_to_reach(id) - run_up)
}

pub fn remove_selected() {
  if studio.selected is some(id) { tweak_hold(id, :removed) }
}

pub fn restore_selected() {
  if studio.selected is some(id) { tweak_hold(id, none) }
}

pub fn restore_all() {
  studio.change(studio.saved.untweaked())
  playback.start_from(0)
}

pub fn moves_to_reach(id: Size) -> Size {
  (some(attempt), some(original)) = (studio.route, studio.as_set) else return 0
  usage.moves_to_reach(id, attempt, original)
}
