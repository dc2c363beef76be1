# A Line Worth Climbing

Draw a line up a cliff, and it sprouts handholds and footholds. A small climber then climbs them,
one hand or foot at a time. It's a web page of HTML and SVG, written in Stet. Stet's pages are
experimental, and this one has been tried only in Chromium.

    stet run --watch    # serves it at http://127.0.0.1:8080
    stet test           # the page tests need Chromium
    stet prove
    stet release        # writes the site to site/dist

## Using it

- **Draw** anywhere on the rock. Slow parts become close, delicate moves, and flicks become swings.
  **Daydream** draws a line for you. Once you've drawn your own, the hint is about the holds and
  handles, until the page is reloaded.
- **Draw on** from a ⊕ handle, to keep the climb so far and go another way from there.
- **Drag a hold,** or pick it and **Remove** it. The climber finds another way on the holds that are
  left, and none is added. New and altered moves turn blue, on the wall and in the list, and dropped
  ones are struck out. A swing is altered if any of the holds that it leaves or lands on is. A gap
  may take a swing, and a big one leaves the climber stuck. Unused holds are gray.
- A double click or tap removes a hold too, but only when both presses are on that same hold. A
  press that picks a hold never also removes one.
- A second finger, anywhere on the page, cancels a stroke or a drag, as Escape does. After one
  that's refused or canceled, the route is unchanged, and the climber is where they were, playing or
  paused as before. The wall doesn't zoom.
- **Height** sets the route afresh for a climber of 120 to 210 cm. Turn on **Keep these holds** to
  see how someone of another height gets up the same ones.
- Pause, step or scrub through the climb, or click a move in the list to see it. A swing's row says
  where all four limbs land. On the wall, the word "swing" moves aside from any hold.
- The address holds the whole route from a fifth of a second after each change, so a reload keeps it
  and **Copy link** shares it. Nothing else is stored or sent. **Undo** goes back up to 200 steps,
  until the page is reloaded.
- The hint, or the picked hold's buttons, have a strip to themselves above the wall. It's as tall as
  the longest hint needs, so the wall doesn't shift when it changes.
- Press `?` for the keys. They can do everything but draw a line.

The wall is 8 m wide and 8.4 m high, and a line can be from 60 cm to 30 m long. A climb always
starts at the ground, so a line that starts higher is joined to it, and a first stroke that ends
well below its start is climbed the other way. To get on, a hand's first hold has to be within 115%
of the climber's height of the ground, or a foot's within 49%. The body keeps 48% of that height
from the top and the sides, and 62% from the ground, so a line that's drawn nearer an edge is
climbed further in.

**A rest is a tenth of a second or more in which the pointer stays within 1 cm of where it is,**
measured on the wall. It never slows the line on either side of it, because its time isn't counted.
The move that ends it is taken to last 16 ms, or as long as the next move if that's less. A page
that's too busy to hear the pointer asks the browser for the moves that it missed. In a browser that
doesn't keep them, such a wait passes for a rest.

A level or rising flick that would be a swing in mid-line is also one at or near the line's end, if
the body has at least 45% of the climber's height still to go from where the flick starts. That's
measured on the line as it's climbed, once it's kept from the edges. With less to go, it may be
climbed in steps. The body stops at the line's end, and settles there without swinging past it. The
limits on swings and the rule on reuse come first, so a flick that hooks back within about a third
of the height may still get none. That happened to 2 of 545,000 generated endings.

### Following the line

After drags, removals or another height, a climb has a finish only if the body passes within three
tenths of the climber's height of every part of the line as it's climbed, in order, and stops that
near its end. If no such way is found, the climber is stuck, and stops before skipping any of it.

- The line as it's climbed starts at the ground. So a climber who can only get on well above its
  foot may be stuck there. So may one whose kept moves miss some of a joined line, once a hold is
  changed.
- Only a flick's swing may cut a corner by more. That's a swing over a flick, and it's let off just
  the part of the line between its ends that the route as it's set swings over too.
- In a step, the body counts where it starts and where it ends. In a swing, it counts at 20 points
  on the way. The match comes afterward, and isn't counted.

### The finish

Once the climber has got to the end of the line, the higher of their hands' two holds is the finish
hold, or on a tie the one with the lower number. The wall labels it "finish" from the start. The
other hand then joins it, in a last move that's tagged "match" and is never a swing or delicate.
"It goes!" is shown only with both hands on that hold.

- The finish adds no hold, and changes no other move. It's chosen again after a drag, a removal or
  another height, and the match turns blue or is struck out as other moves do. A climber who's stuck
  or can't get on has neither a finish hold nor a match.
- No move is added if both hands are on the finish hold already. A hand counts as on it within 5 cm,
  as when one hold has been dragged onto the other, since no move is that short.
- The body stays as it is if the hand can reach. Otherwise it leans, and if that's not enough it
  shifts off the line, seldom by more than 20 cm. The feet stay on their holds.
- If no position is found from which both hands and both feet reach, there's no match, since no limb
  may stretch. The hold is still labeled, and the page says that the climber can't match it. That
  happened to none of about a million generated new routes, and to about one in 150 whose holds had
  been dragged and removed at random.

### Drawing on

A handle shows where the body ends the climb, even a stuck one. While the climber is paused earlier,
a second shows on their body, and wins where the two overlap. In mid-move, it stands for the last
finished move. A stroke from a handle draws on, and any other starts a new route. A press near both
a handle and a hold goes to the nearer.

- The start and the moves up to the handle stay as they're climbed now, and the holds that they use
  stay where they now are, numbered from 1 in their old order. The other holds and the rest of the
  line go. The result is the route as it's set, for the climber on the wall, and is one step of
  Undo.
- The stroke is climbed from the handle to its end, the way that it was drawn, by the rules of any
  new route. Every kept hold counts for reuse. The climb then plays on from the handle.
- A match is never kept. The handle at the end stands for the stance before it, so a route has one
  finish, however many strokes it took.
- A stroke under 60 cm, or under 20 cm once it's kept from the edges, changes nothing, and the page
  says why. The kept line and the stroke share the 30 m of chalk.
- **Height** sets the whole joined line afresh, in the direction that it's climbed, and says that
  Undo brings the route back. **Keep these holds** keeps them all.

A press is on a handle within 20 cm of it, or 22 pixels for a finger and 14 for a mouse if that's
more. The 60 cm are what the pen drew. If the body is off the line, the kept line is led across to
it, which takes chalk too. A stroke needs 60 cm of chalk, and stops where the chalk does.

The climber gets stuck on a new stroke only if no limb that has to move finds a hold that the rules
allow. That could happen where drags, or holds kept from a shorter climber, have left the body right
at an edge, since no hold is put off the rock. It happened in none of 128,000 generated joins. As on
any route, the last 30 cm needn't be climbed.

### Links

A link gives back the very route that it was copied from. It names holds by their numbers, so every
link that the page writes has a version. That's `v2` for a line of one stroke, and `v3` for one that
has been drawn on. A link never puts a drag or a removal on any hold but the one that it was made
on. The finish isn't in a link. It's worked out from the climb, so older links get one too. The
moves of a changed climb are found again too, and may differ from those that an older page found.

- A link with no version is from before finishing swings. If its line still gets the very same
  holds, it opens with its drags and removals. Otherwise it opens with just its line and heights,
  and the page says so if that drops anything.
- A `v3` link has the kept holds and moves written out, so it's longer, at about 17 KB for the
  longest route. It's treated as broken if they break a rule of a climb. Its last stroke is set
  again.
- A link with any other version is treated as a broken one.

A change to where holds are set needs a new `Edition` of the setter, and a new version. A test pins
the routes of 182 lines in each edition to catch that, and another pins about 120 joins.

## The rules, and how far they're proved

Below, "a route as it's set" is one with no drags or removals, climbed at the height that it was set
for. What's said of it leaves out the match, and any moves that were kept by drawing on. The rest of
the table holds for every move, and across every join.

| Rule | Proved | Only tested |
|-|-|-|
| Outside marked swings, exactly three limbs stay on holds while the fourth moves. | Every move that isn't a swing takes one limb to a hold that's more than 5 cm away. That limb starts on its old hold and ends on its new one, and the other three are right on theirs at every instant. | That the fourth is off both holds on the way and doesn't jump, and that a swing is marked on the wall and in the list. |
| No limb stretches beyond its length. | In every pose, swings included, each hand and foot is within its limb's length of the shoulder or hip. That's 38% of the climber's height for an arm, and 49% for a leg. Every hold that's taken is within that reach, and the shoulders and hips are within 18% of the height of the body's center. | Just where the shoulders and hips are, and that the drawn elbows and knees keep the bones' lengths, to the millimeter. |
| A hold within comfortable reach is reused before a new one is added. | On a route as it's set, every hold is taken by some limb, and a limb takes a new one only if no earlier hold was within comfortable reach, as it's defined below. | Just where the shoulders and hips are. A separate test reads this rule off finished routes. |
| Slow parts become close, delicate moves. | A move that's marked delicate goes no more than three tenths of the climber's height, even after holds are changed. On a route as it's set, only a step that ends on a slow part is delicate, and every such step is, unless it reuses a hold that's further off. | That over nine in ten of those steps are delicate, taken over 80 curved lines at each of three heights, and how the speed of each part is measured and smoothed. |
| Flicks become swings to distant grips. | A hand catches every swing, on a grip that was out of its reach. That hand and the body each go more than a fifth of the climber's height, and the body no more than 1.45 times it. Every limb starts and ends on its holds. On a route as it's set, a swing starts only at a flick. | That a flick does get a swing, on generated straight flicks of every direction and speed, and on level and rising ones that finish a line. That the body doesn't pass the line's end during a swing. That a swing which is made up to cross a gap carries the body no more than three quarters of its height. |

A hold is *within comfortable reach* of the limb that's moving if no limb is on it at the end of the
move, it lies the way that the limb is going, and it's then between three and nine tenths of the
limb's length from the shoulder or hip. It also mustn't be more than 38% of that length across the
body. A hand's can be at most 40% of it below the shoulder, and a foot's is at least 18% below the
hip. So a hold that lies another way, or that was in such reach only as the move began, needn't be
reused. The claims have their own copy of this definition, and the code is proved to agree with it.

Reuse comes before closeness. So about one step in twenty on a slow curve is a long one, to a hold
that was already there, and isn't marked delicate. A part is slow below 2.8 m/s on the wall, and a
flick from 12 m/s. The flicks that are tested in mid-line are at least 30 cm longer than seven
tenths of the climber's height, or nine tenths if they go down, and are away from the edges. One
that's shorter, or that curls back, may be climbed in steps. A swing may also go on past the end of
a short flick, even over a slow part.

It's also proved that:

- A climb starts with a hand or a foot on a hold that's in reach from the ground. It uses only the
  holds that it was given, and each move starts where the last one ended.
- On a route as it's set, the body is on the line after every move. That's the line once it has been
  smoothed, joined to the ground and kept from the edges, all of which is only tested.
- After changes, a dragged hold is where it was dropped, a removed one is gone, the rest are where
  they were set, and none is added. Changing one hold changes no other, and a change isn't carried
  over to another hold when the height changes.
- A climb that differs from the route as it's set has a finish hold only if the body has followed
  the whole line, as "Following the line" says. That goes by where the body really is, except that
  the ends of a flick's swing are where along the line the search counted them to be.
- That aside, there's a finish hold just when the climber is counted as being within 30 cm of the
  line's end. It's the higher hand's, or the lower number on a tie.
- The finish adds no hold, changes no move, and adds one move at most. That's a match, which is
  neither a swing nor delicate, and leaves both hands on the finish hold and the feet where they
  were.
- A climb counts as done just when it ends with both hands within 5 cm of its finish hold. It always
  is done if both can reach that hold as the climber stands. Finding a position when they can't is
  only tested, and can miss one that has under 5 mm to spare.
- Drawing on keeps the start and every move up to the handle, with the same limb, the same mark, and
  the body and all four limbs in the same places. The holds that they use stay where they are, in
  their order, numbered with no gaps and ahead of the new ones, and no other hold stays. Each of
  them counts for reuse. The result has no drags or removals, and is for the same climber.
- A link with no version keeps its line and heights. It keeps its drags and removals just when the
  holds are set the same with finishing swings and without, and is marked as having lost them
  otherwise. That doesn't protect a link from the very first page, which set some lines in a third
  way. Its changes can land on other holds with no notice.

**It isn't proved that a route as it's set is climbed to its end.** Every move is checked against
the rules above, but a climb that stopped short or skipped a part would keep them all. It's only
tested, on generated lines and heights, that a new route reaches the end of its line with its holds
near it, and that a stroke which draws on is climbed to its end.

Once holds are changed, or kept for another height, the search for a way is limited. So "stuck"
means that none was found, and not that there is none. It's only tested that the search usually
finds one, that every move it finds passes the check, and that a climber who's stuck has skipped
nothing so far.

These are only tested too:

- After every event of every page test: that the rules are given the right holds and height, that
  the picked hold is one of the saved route's, that a link gives back the route that it was made
  from, and that "It goes!" waits for both hands.
- Reading and writing links, the notice of lost changes, and that a route without finishing swings
  is set as it was just before they came.
- In drawing on: finding the handle that was pressed, cutting the line, sharing the chalk, refusing
  a stroke and leaving the match out.
- That a rest doesn't slow the line, on generated strokes. Asking the browser for the moves that a
  busy page missed was only tried by hand.
- That a press which picks a hold doesn't remove one, that an abandoned stroke or drag changes
  nothing, and that the hint is clear of the wall. Touch was emulated, with no real phone.
- That the other moves play as before, once a match is added or a line is drawn on.
- All that's drawn or listed. That includes finding room for the words "swing" and "finish", which
  stay by their arrow or hold if the wall has none.

The proofs are about calls that return, and so don't rule out a panic.

## The code

| In site/src | |
|-|-|
| `rules/` | Plain functions on whole millimeters. `figure`, `climb`, `setter`, `sketch` and `motion` have the main claims, and `reuse` has the rule on reuse in their terms. `setter` places the holds, and `solver` and `detour` climb changed ones. `course` says whether such a climb follows its line. `ascent` adds the finish, and `tether` finds where the body can match from. `onward` cuts a route at a handle, `kept` has the climb that stays, and `joining` says how a joined line is climbed. `link` reads and writes addresses. |
| `studio`, `editor`, `playback`, `gestures`, `keyboard`, `address` | The page's state, and what changes it. |
| `scene/` and `panels/` | The SVG and the HTML. |

The page uses Stet's look, icons, toasts, tooltips, dialog, shortcuts and extra/undo. It leaves out
three parts that might seem to fit:

- extra/zoomable takes drags and double clicks to pan and zoom, and here those draw and remove.
- extra/data_table sorts and filters, and the moves are a list whose order is the whole point.
- extra/diff_view compares text, and these rows are buttons that play a move. `diff.items` compares
  them instead.

In a page, this version of Stet can give true for `tweak == some(:removed)` when the tweak is
`:moved`, so the page's code tests for that case with `is`.
