// How a climb's sequence differs from the one that was set.
import diff
import ./ascent { Split }
import ./climb { Move }

// An `altered` move takes the same limb to the same hold, but one of its ends is somewhere else.
// In a swing every limb moves, so the ends of all four count.
pub type Change = same | altered(was: Move) | added | dropped

// `index` is the move's place in the present climb, which a dropped move hasn't got.
pub data Row { move: Move, index: Size?, change: Change }

// Every move of both sequences, in order. The matches are compared by themselves, so that they
// can't change how the other moves pair up.
pub fn compare(original: Split, present: Split) -> List<Row> {
  rows_for(original.before_match, present.before_match, 0)
    + rows_for(original.from_match, present.from_match, present.before_match.size)
}

// `first` is the index that `present` starts at in its climb.
fn rows_for(original: [Move], present: [Move], first: Size) -> List<Row> {
  diff.items(original.map(gist), present.map(gist)).map(item => match item {
    :removed(before) => Row { move: original[before], index: none, change: :dropped }
    :added(after) => Row { move: present[after], index: first + after, change: :added }
    :same(before, after) => Row {
      move: present[after],
      index: first + after,
      change: change_in(original[before], present[after]),
    }
  })
}

fn gist(move: Move) -> (Int, Int, Bool) { (Int(move.limb), move.target().id, move.style == :swing) }

fn change_in(was: Move, now: Move) -> Change {
  is_same = if now.style == :swing {
    was.from.grips == now.from.grips and was.to.grips == now.to.grips
  } else {
    was.source() == now.source() and was.target() == now.target()
  }

  if is_same { :same } else { :altered(was) }
}

// For example, "Moves: 2 new, 1 altered, 3 dropped".
pub fn summary(rows: [Row]) -> Text {
  counts = [
    (rows.count(row => row.change == :added), "new"),
    (rows.count(row => row.change is :altered(_)), "altered"),
    (rows.count(row => row.change == :dropped), "dropped"),
  ]
  parts = counts.filter(((count, _)) => count > 0).map(((count, word)) => "{count} {word}")
  if parts.is_empty() { "The same moves still work" } else { "Moves: {parts.join(", ")}" }
}
