# Reviews

## 2027-01-09, of commit 5c93d38

Places are meters from the left and then meters up. Route A is
`#v2-04q--33405k0193342bc0193343h004q3345eg019-`. Each bug was seen in the released page in
Chromium, with emulated mouse and touch. No real phone was tried.

### What was tried

- In the page: drawing, drawing on, drags, removals, heights, keys, Undo and reloads, in chosen and
  in 350 random steps. Eleven window sizes, 17 odd or broken links, links from the first page that
  landed, and lines of up to 30 m at the extreme heights.
- SPEC.md's three rules, read off the drawn climber on 24 new, changed and joined routes. That was
  10,751 frames and 560 new holds, and none broke a rule.
- On the rules: 1,500 seeds of curves, tangles and joins, and over 40,000 single removals and
  nudges.

Nothing panicked, every reload gave its route back, and each new or joined route ended with both
hands on one hold.

### Bugs, worst first

1. **On a small phone, or one held sideways, the hint hides the finish.**
   - Input: open the page with no link in a window of 360 × 640, 375 × 553 or 844 × 390, and go to
     the last move. Route A's label is hidden too at the last two sizes.
   - Right: the label "finish", both hands on their hold and "It goes!" can be seen, as TICKET.md
     asks.
   - Seen: the hint covers all three, and two to four holds. At 844 × 390 it also covers the ⊕
     handle that it says to draw from. At 390 × 664 and on a desktop, the finish can be seen.
2. **One tap on a hold can remove it.**
   - Input: on a touch screen of 844 × 390, 667 × 375 or 932 × 430, open
     `#v2-04q--33405k01948s6ek019-`, and tap hold 37 or 38 once.
   - Right: the hold is picked, and nothing changes. README.md says to pick it and then Remove it.
   - Seen: "Hold 37, removed", and the address gains `0107pr000`. Undo brings it back. It didn't
     happen with the phone upright.
3. **After one removal, the climber skips most of the line and says "It goes!".**
   - Input: open `#v2-04q--33405k0193342bc0193340rs019-`, which goes from (4, 0.2) up to (4, 3) and
     back down to (4, 1). It has 26 moves, and the body gets 2.85 m up. Remove hold 8.
   - Right: the climber goes up to the turn and back, or is shown as stuck. SPEC.md has them climb
     the line, and TICKET.md gives no finish to a climber who hasn't got to its end.
   - Seen: 7 moves, in which the body never gets above 1.51 m, and then a finish and "It goes!".
     The 22 dropped moves are struck out, but nothing says that the line wasn't climbed. Removing
     hold 9 does the same, and removing hold 10 gives the whole climb.
4. **A link from the first page puts its removal on another hold, without a word.**
   - Input: `#04q--33405k00a3341jk00a4mo2bc00a33433400a-0137pr000`. The page of commit 8285019 wrote
     it when hold 40, at (5.28, 4.08), was removed, leaving 48 holds.
   - Right: those same holds and that removal, or else no removal and a notice. README.md says that
     a link never puts a removal on any hold but the one that it was made on.
   - Seen: 51 holds, with the one at (5.21, 3.71) removed, and no notice. A later page could have
     written the same text and meant this, so the owner may prefer to narrow the promise.
5. **A first stroke of a little over 60 cm is refused.**
   - Input: draw from (1, 2) to (1, 2.65) at 4.5 m/s, with a pointer event every 16 ms.
   - Right: a route, since README.md says that a line can be from 60 cm long. A stroke of that
     length and speed from a handle is taken.
   - Seen: "That line is too short to climb." A stroke of 67 cm got that too.

### For the owner to decide

- **Should a climber who can't match move a foot first?** On A, drag hold 27 to (4.4, 8), and they
  say "I can't match it!". So did 3 of 8,133 single removals on daydreams, and 9 of 150 daydreams
  that were set for 170 cm and climbed at 120. README.md allows it, and TICKET.md has no such case.
- **Do two holds within 5 cm count as one?** On A with `00q2uf5tb` added, "It goes!" is shown with
  the hands on 27 and 28 and no match. README.md allows it, and TICKET.md asks for one hold.
- **How near the line's end is near enough, once holds are changed?** README.md excuses the last
  30 cm. `#v2-05u--1jk05k0191jk3340193343340193343js0191jk3js019-00r7pr000` goes with the body 58 cm
  from the end, off to one side. The furthest after a single removal was 80 cm.
- **Should a link that has lost its end say so?** If it's cut between two of its drags or removals,
  it opens without the later ones, and with no notice. Any other cut that was tried is refused.
- **Is over 2 s for each pointer move bearable on the longest routes?** That's a drag of hold 100 on
  `#v2-05u-03c-0rs05k00a5eg0go00a0rs1mc00a5eg2s000a0rs3xo00a3uw5sc00a-`, which was set for 120 cm
  and is climbed at 210. The slowest single change of height took 4 s.

## 2027-01-09, a second look, of commit e6a50ab

The code is the same as above, so those five bugs stand and aren't repeated. Each bug here was seen
in the released page in Chromium, with emulated mouse and touch and a pointer event every 16 ms. No
real phone was tried. Route B is `#v2-04q--33405k019334334019-`, which ends at (4, 4).

### What was tried

- Timing and fingers: rests before flicks, strokes of up to 28 m sent at their real pace, quick
  taps, shaky taps, a pinch, and presses off a handle's center.
- The rest of the page: the keys as the focus moves, double clicks on a hold's buttons, Back and
  Forward, 200 steps of Undo, 25 joins and a reload, and the list's scrolling at five window sizes.
- On the rules: 3,794 lines between edges and corners, and 2,094 joins set afresh at three heights,
  all of which went. Each join's link gave it back. The body never jumped in a step, after any of
  8,195 single removals. Over 11,000 climbs on holds kept for another height didn't panic, nor did
  25,000 with one or two holds removed.
- `stet test --js`, which runs the rules' tests as JavaScript, passed.

### Bugs, worst first

1. **A rest before a flick turns the start of the flick into delicate moves.**
   - Input: on B, press the handle, rest for half a second, and flick to (4, 5.9) at 40 m/s. That's
     1,900 pixels a second on a phone that's 390 wide.
   - Right: one swing of 209 cm and the match, as with no rest. README.md says that resting on the
     handle before a flick doesn't slow the flick.
   - Seen: seven steps, five of them delicate, and then a swing of 121 cm. At 30 m/s it's right.
   - A rest in mid-stroke does it at 17 m/s too. Draw from (6, 0.2) to (6, 3) at 4.5 m/s, rest,
     flick 80 cm up, and go on at 4.5 m/s to (6, 6.5). There are two delicate moves and no swing,
     where with no rest there's a swing and nothing delicate. A flick that gathered speed smoothly
     lost less, at most 26 cm.
2. **Tapping one hold and then its neighbor removes the neighbor.**
   - Input: on a touch screen of 390 × 844, open A. Tap hold 26, and a quarter of a second later tap
     hold 28, as when the first tap picked the wrong one.
   - Right: hold 28 is picked, and nothing changes. Neither hold was tapped twice.
   - Seen: "Hold 28, removed", so the finish hold is gone, and the address gains `00r7pr000`. Undo
     brings it back. Holds 12 and 16 do the same, as do 3 and 5. Those pairs are 17 to 20 pixels
     apart, and one that was 24 apart was safe. Unlike bug 2 above, it happens with the phone
     upright, and far from the Remove button.
3. **A stroke in the middle of the wall is refused as "too near the edge".**
   - Input: on that touch screen, open B. Press at (4, 4.4), which is 19 pixels above the handle and
     counts as on it, and draw down to (4, 3.7) at 4.5 m/s.
   - Right: the climb goes on to (4, 3.7). The pen drew 70 cm, and ends 30 cm from the handle and
     over 3 m from every edge, so neither of README.md's limits applies.
   - Seen: no change, and "That line is too near the edge for the climber to get anywhere." A stroke
     from (4, 4.35) got that too.
4. **A slip on bare rock sends the climber back to the start, and stops the climb.**
   - Input: on that touch screen, let A play, and tap bare rock with a finger that slides 4 pixels.
     Or with a mouse, pause A after move 14, and draw 30 cm on bare rock, or cancel a longer stroke
     there with Escape.
   - Right: the climber goes back to where they were. README.md says so of a stroke that's refused
     or interrupted, though it says it under "Drawing on".
   - Seen: the route is unchanged, but the climber is paused at "0 / 33".

### For the owner to decide

- **Should a pinch replace the route?** On a phone, spreading two fingers on bare rock doesn't zoom.
  The first finger draws a new line, and only Undo brings the old route back.
- **Should picking a hold take the arrow keys from Height?** Open A with `0087pr000` added, put the
  focus on Height, and press N and then Up. Hold 1 is picked but doesn't move. The height becomes
  171 and the removal is dropped, with the usual notice. A test has sliders keep their arrows.
- **Should a first stroke that gives nothing to climb be refused?** One from (6.5, 0.1) to
  (6.5, 0.9) replaces the route with four holds, a match and "It goes!". From a handle, a stroke
  with under 20 cm to climb is refused.
