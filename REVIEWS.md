# Reviews

## 2027-01-09, of commit 5c93d38

Places are meters from the left and then meters up. Route A is
`#v2-04q--33405k0193342bc0193343h004q3345eg019-`. Each bug was seen in the released page in
Chromium, with emulated mouse and touch. No real phone was tried.

### What was tried

- In the page: drawing, drawing on, drags, removals, heights, keys, Undo and reloads, in chosen and
  in 350 random steps. Eleven window sizes, 17 odd or broken links, links from the first page that
  landed, and lines of up to 30 m at the extreme heights.
- SPEC.md's three rules, read off the drawn climber on 24 new, changed and joined routes. That was
  10,751 frames and 560 new holds, and none broke a rule.
- On the rules: 1,500 seeds of curves, tangles and joins, and over 40,000 single removals and
  nudges.

Nothing panicked, every reload gave its route back, and each new or joined route ended with both
hands on one hold.

### Bugs, worst first

1. **On a small phone, or one held sideways, the hint hides the finish.**
   - Input: open the page with no link in a window of 360 × 640, 375 × 553 or 844 × 390, and go to
     the last move. Route A's label is hidden too at the last two sizes.
   - Right: the label "finish", both hands on their hold and "It goes!" can be seen, as TICKET.md
     asks.
   - Seen: the hint covers all three, and two to four holds. At 844 × 390 it also covers the ⊕
     handle that it says to draw from. At 390 × 664 and on a desktop, the finish can be seen.
2. **One tap on a hold can remove it.**
   - Input: on a touch screen of 844 × 390, 667 × 375 or 932 × 430, open
     `#v2-04q--33405k01948s6ek019-`, and tap hold 37 or 38 once.
   - Right: the hold is picked, and nothing changes. README.md says to pick it and then Remove it.
   - Seen: "Hold 37, removed", and the address gains `0107pr000`. Undo brings it back. It didn't
     happen with the phone upright.
3. **After one removal, the climber skips most of the line and says "It goes!".**
   - Input: open `#v2-04q--33405k0193342bc0193340rs019-`, which goes from (4, 0.2) up to (4, 3) and
     back down to (4, 1). It has 26 moves, and the body gets 2.85 m up. Remove hold 8.
   - Right: the climber goes up to the turn and back, or is shown as stuck. SPEC.md has them climb
     the line, and TICKET.md gives no finish to a climber who hasn't got to its end.
   - Seen: 7 moves, in which the body never gets above 1.51 m, and then a finish and "It goes!".
     The 22 dropped moves are struck out, but nothing says that the line wasn't climbed. Removing
     hold 9 does the same, and removing hold 10 gives the whole climb.
4. **A link from the first page puts its removal on another hold, without a word.**
   - Input: `#04q--33405k00a3341jk00a4mo2bc00a33433400a-0137pr000`. The page of commit 8285019 wrote
     it when hold 40, at (5.28, 4.08), was removed, leaving 48 holds.
   - Right: those same holds and that removal, or else no removal and a notice. README.md says that
     a link never puts a removal on any hold but the one that it was made on.
   - Seen: 51 holds, with the one at (5.21, 3.71) removed, and no notice. A later page could have
     written the same text and meant this, so the owner may prefer to narrow the promise.
5. **A first stroke of a little over 60 cm is refused.**
   - Input: draw from (1, 2) to (1, 2.65) at 4.5 m/s, with a pointer event every 16 ms.
   - Right: a route, since README.md says that a line can be from 60 cm long. A stroke of that
     length and speed from a handle is taken.
   - Seen: "That line is too short to climb." A stroke of 67 cm got that too.

### For the owner to decide

- **Should a climber who can't match move a foot first?** On A, drag hold 27 to (4.4, 8), and they
  say "I can't match it!". So did 3 of 8,133 single removals on daydreams, and 9 of 150 daydreams
  that were set for 170 cm and climbed at 120. README.md allows it, and TICKET.md has no such case.
- **Do two holds within 5 cm count as one?** On A with `00q2uf5tb` added, "It goes!" is shown with
  the hands on 27 and 28 and no match. README.md allows it, and TICKET.md asks for one hold.
- **How near the line's end is near enough, once holds are changed?** README.md excuses the last
  30 cm. `#v2-05u--1jk05k0191jk3340193343340193343js0191jk3js019-00r7pr000` goes with the body 58 cm
  from the end, off to one side. The furthest after a single removal was 80 cm.
- **Should a link that has lost its end say so?** If it's cut between two of its drags or removals,
  it opens without the later ones, and with no notice. Any other cut that was tried is refused.
- **Is over 2 s for each pointer move bearable on the longest routes?** That's a drag of hold 100 on
  `#v2-05u-03c-0rs05k00a5eg0go00a0rs1mc00a5eg2s000a0rs3xo00a3uw5sc00a-`, which was set for 120 cm
  and is climbed at 210. The slowest single change of height took 4 s.
