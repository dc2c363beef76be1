# A Line Worth Climbing

Draw a line up a cliff, and it sprouts handholds and footholds. A small climber then climbs them,
one hand or foot at a time. It's a web page of HTML and SVG, written in Stet. Stet's pages are
experimental, and this one has been tried only in Chromium.

    stet run --watch    # serves it at http://127.0.0.1:8080
    stet test           # the page tests need Chromium
    stet prove
    stet release        # writes the site to site/dist

## Using it

- **Draw** anywhere on the rock. Slow parts become close, delicate moves, and flicks become swings.
  **Daydream** draws a line for you.
- **Drag a hold,** or pick it and **Remove** it. The climber finds another way on the holds that are
  left, and none is added. New and altered moves turn blue, on the wall and in the list, and dropped
  ones are struck out. A gap may take a swing, and a big one leaves the climber stuck.
- **Height** sets the route afresh for a climber of 120 to 210 cm. Turn on **Keep these holds** to
  see how someone of another height gets up the same ones.
- Pause, step or scrub through the climb, or click a move in the list to see it.
- The address holds the whole route, so a reload keeps it and **Copy link** shares it. Nothing else
  is stored or sent. Press `?` for the keys.

The wall is 8 m wide and 8.4 m high, and a line can be from 60 cm to 30 m long. A climb always
starts at the ground, so a line that starts higher is joined to it, and one that ends well below its
start is climbed the other way.

## The rules, and how far they're proved

| Rule | Proved | Only tested |
|-|-|-|
| Outside marked swings, exactly three limbs stay on holds while the fourth moves. | Every move that isn't a swing takes one limb to a different hold, and the other three are right on their holds at every instant of it. | That the fourth is off both holds on the way, and that a swing is marked on the wall and in the list. |
| No limb stretches beyond its length. | In every pose, swings included, each hand and foot is within its limb's length of the shoulder or hip. Every hold that's taken is within that reach. | The body's proportions, and that the drawn elbows and knees keep the bones' lengths, to the millimeter. |
| A hold within comfortable reach is reused before a new one is added. | When a limb asks for a hold, it gets an existing comfortable one if there is one, and a new one is added only if there's none. | That the setter asks with the climber's true position, and what counts as comfortable. A separate test reads this rule off finished routes. |

A hold is *within comfortable reach* of the limb that's moving if no limb is on it, it lies the way
that the limb is going, and it's between three and nine tenths of the limb's length from the
shoulder or hip at the end of the move. It also mustn't be far across the body, far below the
shoulder for a hand, or as high as the hip for a foot. The numbers are in `rules/comfort.stet`.

It's also proved that a climb uses only the holds that it was given, that a removed hold is never
among those, that each move starts where the last one ended, and that a change to a hold isn't
carried over to another when the height changes.

The setter and the solver only propose moves, and a proved check takes them for as long as they keep
the rules. So a climb that went nowhere would satisfy every claim. It's only tested, on generated
lines and heights, that a new route reaches the end of its line with its holds near it, and that the
check refuses none of the solver's moves. The solver's search is limited, so "stuck" means that it
found no way, and not that there is none. The proofs are about calls that return. That the page
hands the rules the right holds and height is only tested, as is all that's drawn, listed or put in
a link.

## The code

| In site/src | |
|-|-|
| `rules/` | Plain functions on whole millimeters. `figure`, `climb`, `rock` and `motion` have the main claims. `setter` places the holds, and `solver` and `detour` climb changed ones. |
| `studio`, `editor`, `playback`, `gestures`, `keyboard`, `address` | The page's state, and what changes it. |
| `scene/` and `panels/` | The SVG and the HTML. |

The page uses Stet's look, icons, toasts, tooltips, dialog, shortcuts and extra/undo. It leaves out
three parts that might seem to fit:

- extra/zoomable takes drags and double clicks to pan and zoom, and here those draw and remove.
- extra/data_table sorts and filters, and the moves are a list whose order is the whole point.
- extra/diff_view compares text, and these rows are buttons that play a move. `diff.items` compares
  them instead.

In a page, this version of Stet can give true for `tweak == some(:removed)` when the tweak is
`:moved`, so the page's code tests for that case with `is`.
