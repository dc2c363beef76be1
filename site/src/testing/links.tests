// The links that several tests open. Places are meters from the left and then meters up.
import ../rules/link
import ../rules/sketch { Sketch }

// Route A goes from (4, 0.2) to (4, 7), with 28 holds, 32 moves and a match. Move 14 is its one
// swing. Before the match, the left hand is on hold 28, at (3.642, 7.535), and the right is on 27.
pub const marks_of_a = "33405k0193342bc0193343h004q3345eg019"
pub const route_a = "/#v2-04q--{marks_of_a}-"

// It's from before links had a version.
pub const older_a = "/#04q--{marks_of_a}-"

// These changes remove hold 9, and drag hold 20 to (4.5, 5.6).
pub const changes_to_a = "0087pr00000j3h04bk"
pub const altered_a = route_a + changes_to_a

// A steady line as long as A's, on which the climber is stuck after 17 moves.
pub const route_with_gap = "/#v2-04q--33405k0193345eg019-" + removals(15, 22)

// The changes that remove the holds with those numbers, and every one between.
pub fn removals(first: Int, last: Int) -> Text {
  List.filled_by(last - first + 1, i => "{(first - 1 + i).to_radix(36, width: 3)}7pr000").join("")
}

pub fn address_of(drawing: Sketch) -> Text { "/#{link.write(drawing)}" }

pub fn sketch_at(address: Str) -> Sketch {
  link.open(address.replace("/#", ""))?.sketch else panic("the link is broken")
}
