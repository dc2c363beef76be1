# A Line Worth Climbing

This is a web page for daydreaming about climbs. You draw a line up a cliff, and it sprouts
handholds and footholds. A small climber then climbs them, one hand or foot at a time. If you drag
or remove a hold, the page shows how the moves have to change.

It's made of HTML and SVG, and written in Stet. It has no server, and it stores and sends nothing.

## Run it, and draw a first route

Run this in the project's folder, and open <http://127.0.0.1:8080>.

    stet run --watch

1. Press on the rock near the ground, draw upward, and let go. The climber sets off at once.
2. Draw another line. Go slowly for close, delicate moves, and flick for a swing.
3. Drag a hold aside, and watch the list of moves change. **Undo** puts it back.
4. Draw from the ⊕ handle to go on from where the climber stopped.

**Daydream** draws a line for you, and `?` lists the keys.

The page's address holds the whole route. For example, this link opens "Sunday Lullaby", which goes
straight up the middle of the wall on 28 holds. It has 33 moves, of which the 14th is a swing, and
ends with the climber saying "It goes!".

<http://127.0.0.1:8080/#v2-04q--33405k0193342bc0193343h004q3345eg019->

## What is proved, and what is only tested

Stet's prover has shown that the three main promises hold for every line, height and change.

- Outside marked swings, exactly three limbs stay on holds while the fourth moves.
- No limb ever stretches beyond its length.
- A hold within comfortable reach is reused before a new one is added.

"The rules" below gives them exactly, and marks every proved rule as **Proved**. The proofs are
about calls that return, so they don't rule out a panic. The other rules are only tested, and these
are the gaps that matter most.

- It's only tested that a new route, or a stroke that draws on, is climbed to its end with its holds
  near the line. A climb that stopped short or skipped a part would keep every proved rule.
- It's only tested that a flick gets a swing, and how a stroke's speed is measured and smoothed.
- It's only tested that the search usually finds a way up changed holds, that every move it finds is
  allowed, and that a stuck climber has skipped nothing so far.
- All that's drawn or listed is only tested, and so are the pointer, the keys, and reading and
  writing links. After every event of every page test, the page checks that the rules get the right
  holds and height, that the picked hold is one of the saved route's, that its link gives the route
  back, and that "It goes!" waits for both hands.

Two things were only tried by hand: asking the browser for the moves that a busy page missed, and
what **Copy link** says when the clipboard is refused.

## Known limits

- A first stroke of a little over 60 cm can be refused, since up to 8 cm at its end isn't counted.
- A stroke that crosses a handle from off its center can be refused as "too near the edge".
- A link from the very first page can put a change on another hold, with no notice. That page set
  some lines in a way that its links don't record.
- A link that's cut between two changes opens without the later ones, with no notice.
- The longest routes take seconds to edit.
- Stet's pages are experimental. This one has been tried only in Chromium, and on no real phone.

## The rules

A *route as it's set* has no drags or removals, and is climbed at the height that it was set for.
What's said of its moves leaves out the match, and any that were kept by drawing on.

### The line

The wall is 8 m wide and 8.4 m high, and a line can be from 60 cm to 30 m long. A part of it is
*slow* below 2.8 m/s, measured on the wall, and is a *flick* from 12 m/s.

The *line as it's climbed* is smoothed, and is joined to the ground if it starts higher. A first
stroke that ends more than 1.2 m below its start is climbed the other way. The body keeps 48% of the
climber's height from the top and the sides, and 62% from the ground, so a line that's drawn nearer
an edge is climbed further in.

A *rest* is a tenth of a second or more in which the pointer stays within 1 cm of where it is on the
wall. Its time isn't counted, so it never slows the line on either side. The move that ends it is
taken to last 16 ms, or as long as the next move if that's less. A busy page asks the browser for
the moves that it missed, and if the browser hasn't kept them, that wait passes for a rest.

### Every climb

- **Proved.** A climb starts with a hand on a hold within 115% of the climber's height of the
  ground, or a foot within 49%. It uses only the holds that it was given, and each move starts where
  the last one ended.
- **Proved.** Every move but a swing takes one limb to a hold that's more than 5 cm away. That limb
  starts on its old hold and ends on its new one, and the other three are on theirs at every
  instant.
- **Proved.** In every pose, and on every hold that it takes, a hand or a foot is within its limb's
  length of the shoulder or hip. An arm is 38% of the height, and a leg is 49%. The shoulders and
  hips are within 18% of the height of the body's center, though just where is only tested.
- **Proved.** A move that's marked delicate goes no more than three tenths of the height.
- **Proved.** A hand catches every swing, on a grip that was out of its reach. That hand and the
  body each go more than a fifth of the height, and the body no more than 1.45 times it. Every limb
  starts and ends on its holds.
- The limb that moves is off both holds on the way, and doesn't jump. The drawn elbows and knees
  keep the bones' lengths, to the millimeter.

### Setting a route

- **Proved.** On a route as it's set, the body is on the line as it's climbed after every move.
- **Proved.** Every hold on it is taken by some limb, and a limb takes a new one only if no earlier
  hold was within comfortable reach.
- **Proved.** Only a step that ends on a slow part is delicate, and every such step is, unless it
  reuses a hold that's further off. Tests show that over nine in ten are delicate.
- **Proved.** A swing starts only at a flick.

A hold is *within comfortable reach* of the limb that's moving if no limb is on it at the end of the
move, it lies the way that the limb is going, and it's then between three and nine tenths of the
limb's length from the shoulder or hip. It also mustn't be more than 38% of that length across the
body. A hand's can be at most 40% of it below the shoulder, and a foot's is at least 18% below the
hip. So a hold that was in such reach only as the move began needn't be reused.

A straight flick in mid-line, away from the edges, is a swing if it's at least 30 cm longer than
seven tenths of the height, or nine tenths if it goes down. One that's shorter, or that curls back,
may be climbed in steps. A swing may go on past the end of a short flick, even over a slow part.

A level or rising flick that would be a swing in mid-line is also one at or near the line's end, if
at least 45% of the height is left of the line as it's climbed where the flick starts. With less to
go, it may be climbed in steps. The body settles at the line's end without swinging past it. The
limits on swings and the rule on reuse come first, so a flick that hooks back within about a third
of the height may still get none.

### Changing the holds

You can drag a hold, or pick it and **Remove** it. **Height** sets the route afresh for a climber of
120 to 210 cm, unless **Keep these holds** is on. Then that climber tries the same holds.

- **Proved.** A dragged hold is where it was dropped, a removed one is gone, the rest are where they
  were set, and none is added. Changing one hold changes no other, and a change isn't carried over
  to another hold when the height changes.
- The climber looks for another way on the holds that are left. A gap may take a swing, which
  carries the body no more than three quarters of the height, and a big gap leaves them stuck. The
  search is limited, so "stuck" means that no way was found, and not that there is none.
- New and altered moves turn blue, on the wall and in the list, and dropped ones are struck out. A
  swing is altered if any hold that it leaves or lands on is. Unused holds are gray.

### Following the line

- **Proved.** A climb that differs from the route as it's set has a finish only if the body passes
  within three tenths of the height of every part of the line as it's climbed, in order, and stops
  that near its end. The next two rules say how that's judged.
- Only a swing over a flick may cut a corner by more. It's let off just the part of the line between
  its ends that the route as it's set swings over too. The proof takes the search's word for where
  along the line those ends are, and otherwise goes by where the body really is.
- In a step, the body counts where it starts and where it ends. In a swing, it counts at 20 points
  on the way. The match isn't counted.
- If no such way is found, the climber is stuck, and stops before skipping any of the line. So one
  who can only get on well above its foot may be stuck there. So may one whose kept moves miss some
  of a joined line, once a hold is changed.

### The finish

The wall labels one hold "finish" from the start. The other hand joins it there in a last move,
which is tagged "match". The finish is chosen again after every change, and the match turns blue or
is struck out as other moves do. A climber who's stuck or can't get on has neither.

- **Proved.** So long as a changed climb has followed the line, there's a finish hold just when the
  climber is counted as being within 30 cm of its end, so that much needn't be climbed. It's the
  higher of the hands' two holds, or on a tie the one with the lower number.
- **Proved.** The finish adds no hold, changes no move, and adds one move at most. That match is
  neither a swing nor delicate, and leaves both hands on the finish hold and the feet where they
  were. That the other moves also play as before is only tested.
- **Proved.** A climb is done just when it ends with both hands within 5 cm of the finish hold. It
  always is done, and the body stays as it is, if both can reach that hold as the climber stands.
- "It goes!" is shown only when the climb is done. No move is added if both hands are that near
  already, as when one hold has been dragged onto the other.
- If the hand can't reach, the body leans, and if that's not enough it shifts off the line, seldom
  by more than 20 cm. This can miss a position that has under 5 mm to spare. If none is found,
  there's no match. The hold is still labeled, and the page says that the climber can't match it.

### Drawing on

A ⊕ handle shows where the body ends the climb, even a stuck one. While the climber is paused
earlier, a second shows on their body, and wins where the two overlap. In mid-move, it stands for
the last finished move. A match is never kept, so the handle at the end stands for the stance before
it, and a route has one finish however many strokes it took.

A stroke from a handle draws on, and any other starts a new route. A press is on a handle within
20 cm of it, or within 22 pixels for a finger and 14 for a mouse if that's more. A press near both a
handle and a hold goes to the nearer.

- **Proved.** The start and every move up to the handle stay as they're climbed now, with the same
  limb, the same mark, and the body and all four limbs in the same places. That they also play as
  before is only tested.
- **Proved.** The holds that those moves use stay where they now are, and no other hold stays.
  They're numbered from 1 in their old order, ahead of the new ones, and each counts for reuse. The
  result has no drags or removals, and is set for the climber on the wall.
- The rest of the line goes. The stroke is climbed from the handle, the way that it was drawn, by
  the rules of any new route. The climb plays on from the handle, and it's all one step of Undo.
- The kept line and the stroke share the 30 m of chalk, and the stroke stops where that does. If the
  body is off the line, the kept line is led across to it, which takes chalk too.
- A stroke is refused, and the page says why, if the pen drew under 60 cm, if under 60 cm of chalk
  is left, or if it's under 20 cm long once it's kept from the edges.
- The climber gets stuck on the stroke only if no limb that has to move finds a hold that the rules
  allow. No hold is put off the rock, so that could happen where drags, or holds kept from a shorter
  climber, have left the body right at an edge.
- **Height** sets the whole joined line afresh, in the direction that it's climbed, and says that
  Undo brings the route back. **Keep these holds** keeps all of its holds.

### The controls

- You can pause, step or scrub through the climb, or click a move in the list to see it. The keys
  can do everything but draw a line. **Undo** goes back up to 200 steps, until the page is reloaded.
- A double click or tap removes a hold, but only when both presses are on that same hold. A press
  that picks a hold never also removes one.
- Escape cancels a stroke or a drag, and so does a second finger anywhere on the page. After one
  that's refused or canceled, the route is unchanged, and the climber is where they were, playing or
  paused as before. The wall doesn't zoom.
- A swing is marked on the wall and in the list, where its row says where all four limbs land. The
  words "swing" and "finish" move aside from the holds, and stay put if the wall has no room.
- The hint, or the picked hold's buttons, have a strip to themselves above the wall. It's as tall as
  the longest hint needs, so the wall doesn't shift when it changes. Once you've drawn your own
  line, the hint is about the holds and handles, until the page is reloaded.

### Links

The address holds the route from a fifth of a second after each change, so a reload keeps it and
**Copy link** shares it. A link gives back the very route that it was copied from. The finish and
the moves of a changed climb aren't in it. They're found again, so older links get a finish too, and
their changed moves may differ from those that an older page found.

A link names holds by their numbers, so it has a version, which keeps each drag or removal on the
hold that it was made on. "Known limits" has the one exception.

- A line of one stroke has the version `v2`.
- A line that has been drawn on has `v3`. That has the kept holds and moves written out, so it can
  be about 17 KB long, and is treated as broken if they break a rule of a climb. Its last stroke is
  set again.
- A link with any other version is treated as broken.
- **Proved.** A link with no version keeps its line and heights. It's from before the short swings
  at a line's end, and keeps its drags and removals just when the holds are set the same with those
  swings and without. Otherwise it's marked as having lost them. That the page then says so, and
  that a route without those swings is set as it was before they came, are only tested.

## Working on it

    stet test       # runs the tests, some of which need Chromium
    stet prove      # proves the claims
    stet release    # writes the site to site/dist

The code is in site/src, and a module's tests are beside it.

| Where | What it has |
|-|-|
| `rules/` | These are plain functions on whole millimeters. `figure`, `climb`, `motion`, `setter`, `sketch` and `ascent` have the main claims. |
| `rules/pen`, `stroke`, `line`, `joining`, `track` | They turn the pointer's moves into the line as it's climbed. |
| `rules/setter`, `spots`, `rock` | They place the holds. `reuse` and `comfort` give the claims their own copy of the rule on reuse. |
| `rules/solver`, `guide`, `detour`, `headway` | They search for a way up changed holds. `course` then checks, by itself, that the line was followed. |
| `rules/ascent`, `onward`, `link` | They add the finish, cut a route at a handle, and read and write addresses. |
| `studio`, `playback`, `editor`, `address` | They have the page's state, and the changes to it. |
| `gestures`, `pointer`, `targets`, `clicks`, `keyboard` | They hear the pointer and the keys. |
| `scene/` and `panels/` | They draw the SVG and the HTML. |
| `testing/` | It has the helpers that tests share. `following.tests` and `finish.tests` each test one subject across modules. |

A change to where holds are set needs a new `Edition` of the setter, and a new version for links.
Tests in link.tests pin many routes and joins to catch that.

In a page, this version of Stet can give true for `tweak == some(:removed)` when the tweak is
`:moved`, so the page's code tests for that case with `is`.

The page uses Stet's look, icons, toasts, tooltips, dialog, shortcuts and extra/undo. It leaves out
three parts that might seem to fit.

- extra/zoomable takes drags and double clicks to pan and zoom, and here those draw and remove.
- extra/data_table sorts and filters, and the moves are a list whose order is the whole point.
- extra/diff_view compares text, and these rows are buttons that play a move. `diff.items` compares
  them instead.
