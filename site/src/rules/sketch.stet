// Everything that a person has chosen. The holds and the climb are worked out from this.
import ./climb { Hold }
import ./figure { Height }
import ./joining { Joining }
import ./line { Mark }
import ./point { Point }

pub type Tweak = moved(to: Point) | removed

// `tweaks` says what has been done to the holds since they were set, by their ids. While there's a
// `kept_for`, the holds stay as they were set for that height, whoever climbs them.
pub data Sketch {
  marks: List<Mark> = [],
  joining: Joining = :single,
  height: Height = 170,
  kept_for: Height? = none,
  tweaks: Map<Size, Tweak> = Map(),
}

pub fn Sketch.with_line(self, marks: [Mark]) -> Sketch { Sketch { marks, height: @height } }

pub fn Sketch.set_for(self) -> Height { @kept_for else @height }

// Whether both sketches start from the same holds, so that an id means the same in each.
pub fn Sketch.is_set_like(self, other: Sketch) -> Bool {
  @marks == other.marks and @joining == other.joining and @set_for() == other.set_for()
}

pub fn Sketch.with_height(self, height: Height, kept_for: Height?) -> Sketch {
  claim result.marks == @marks and result.height == height and result.kept_for == kept_for

  // A tweak is never carried over to a different hold that happens to have the same id.
  spec has_same_holds = (kept_for else height) == (@kept_for else @height)
  claim if has_same_holds { result.tweaks == @tweaks } else { result.tweaks.is_empty() }

  // A kept climb stays with its holds. Without them, a joined line is still climbed as it was.
  claim result.joining == if has_same_holds or @joining == :single { @joining } else { :joined }

  next = Sketch { ..self, height, kept_for }
  if next.is_set_like(self) { return next }
  Sketch { ..next.untweaked(), joining: if @joining is :single { :single } else { :joined } }
}

// A tweak of none puts the hold back where it was set.
pub fn Sketch.with_tweak(self, id: Size, tweak: Tweak?) -> Sketch {
  claim result.tweaks.get(id) == tweak
  claim every other: Size {
    other == id or result.tweaks.get(other) == @tweaks.get(other)
  }

  claim identical(result, Sketch { ..self, tweaks: result.tweaks })

  var next = self
  if tweak is some(change) { next.tweaks[id] = change } else { _ = next.tweaks.swap_remove(id) }
  next
}

pub fn Sketch.untweaked(self) -> Sketch { Sketch { ..self, tweaks: Map() } }

// The holds that are on the wall now, given those that were set.
pub fn Sketch.holds(self, as_set: [Hold]) -> List<Hold> {
  claim every hold in result { @tweaks.get(hold.id) != some(:removed) }

  // Every other hold is there, in its order, and none is added.
  spec kept = as_set.filter(hold => @tweaks.get(hold.id) != some(:removed))
  claim result.size == kept.size and every i, hold in result { hold.id == kept[i].id }

  // A dragged hold is where it was dropped, and the rest are where they were set.
  claim every i, hold in result {
    hold.at == if @tweaks.get(hold.id) is some(:moved(to)) { to } else { kept[i].at }
  }

  as_set.filter_map(hold => match @tweaks.get(hold.id) {
    none => some(hold)
    some(:moved(at)) => some(Hold { ..hold, at })
    some(:removed) => none
  })
}
