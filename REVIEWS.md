# Reviews

## 2027-01-09, at bb0ccb7
I found three bugs. None loses data or moves a point visibly, and only the first is likely to stop
a designer. The options are the defaults unless they're given.

### Bugs, worst first
**1. Under a fill, a curve that turns back can reach the subdivision limit with few creases.**
- Input: the frame is from (0, 0) to (400, 100), with left 0 and right 400. The badge starts at
  (0, 0) and has 25 scallops: for i from 0 to 24, a quadratic by (16 i + 8, -10) to (16 i + 16, 0).
  Then it has lines to (400, 100) and (0, 100), and is closed. The artwork is one open cubic from
  (0, 10) by (400, 10) and (400, 90) to (0, 90).
- Right answer: about 47 curves, and nothing rough. It crosses a crease 36 times, and README.md says
  that it takes "thousands of sharp creases" to need a higher `max_halvings`. The default allows
  4,096 curves. The same artwork, split in two at (300, 50), gets its 47 curves with 7 halvings.
- What it did: `apply` failed with `:subdivision_limit`, and `apply_lossy` listed the segment as
  rough after making 44 curves. It needs 13 halvings. With 100 scallops it needs 15 for 158 curves,
  where a line across them all needs 7.
- Four creases can be enough. With left 0 and right 2000, the badge starts at (0, 0). For i from 0
  to 4, it has a cubic by (400 i + 279, 89) and (400 i + 400, 0) to (400 i + 400, 0). Then it has
  lines to (2000, 2000) and (0, 2000). The cubic from (340, 90) by (40, 0) and (10, 20) to (330, 50)
  fails in the same way, and takes 77 curves with 13 halvings.
- The font in bench/, whose curves are short, didn't meet this in up to 400 scallops.

**2. A cubic with both handles on one end can come back heading the wrong way.** The handle moves
by only about 1e-14, but README.md takes a curve's direction from it.
- Input: an open outline from (30.1, 20.1), with a cubic whose handles and end are all (10.1, 10.1),
  and then a line to (-9.9, 10.1). There are no warps, and `wants_lines` is on.
- Right answer: two lines. The cubic is exactly straight and ends at a corner of 27 degrees, and
  README.md says that "a stem that's exactly straight is always a line".
- What it did: the first stayed a cubic, with handles (10.100000000000001, 10.1) and (10.1, 10.1).
  So it did under a push that's far away. Given as a line, the same stem comes back as one.
- With lines off, it breaks rule 7. Start at (110.1, 60.1), with the same cubic, and then a line to
  (-89.9, -39.9). That's one straight run, so its join should stay smooth. With no warps, or at
  strength 0, the first handle comes back as (10.099999999999994, 10.100000000000001), and the join
  turns by 135 degrees.

**3. A badge with an upright spike is accepted, if the spike is one curve.**
- Input: the same frame, with left 0 and right 400. The closed badge starts at (0, 0), and has a line
  to (200, 0), a quadratic by (200, -80) back to (200, 0), and lines to (400, 0), (400, 100) and
  (0, 100). The artwork is the frame's own rectangle.
- Right answer: `:bad_badge(0, :extra_crossing)`. The upright line at 200 meets it all along a spike
  that's 40 long. The same spike, drawn as two lines, is refused.
- What it did: it filled the badge as if it had no spike.

### For the owner to decide
README.md or NOTES.md names each of these gaps. I tried them, and they could hurt a user.
- **A narrow fold can be missed, and full strength called safe.** On the rectangle from (0, 0) to
  (400, 100), a bulge of -1.0001 in the frame from (0, 0) to (410, 100) flips a strip 4 wide at
  x = 205. No fold is reported. Nor is one for a bulge of -1 in a frame 420 wide, which pinches the
  rectangle shut. Should a bulge be searched, as a push is?
- **A setting that's weaker than the safe one may fold.** Four corners that turn that rectangle half
  way round have a safe strength of 1, and fold at 0.5. A slider that stops at `safe_strength` isn't
  safe. Only NOTES.md says so.
- **Lines can put a visible corner in a join that was drawn nearly smooth.** At a tolerance of 1,
  take a line from (-10, 0) to (0, 0), and a cubic by (1, 0.001) and (2, 0.1) to (3, 0.2). The join
  turns by 0.06 degrees without lines, and 3.8 with them. A retracted handle counts a join of up to
  10 degrees as smooth, but lines count only 0.001. This is the second question in NOTES.md.
- **Overlap isn't a fold.** An arc of 400 degrees lays the rectangle over itself, with no warning.

### What I tried
I called the package from a driver, and checked it against a plain version of my own. Neither is
committed. Apart from the bugs above, these found nothing:
- 30,000 generated bends, with lines on and off, many of them on a coarse grid to make ties. I
  checked the tolerance, the joins, the folds, the safe strength, and that the two calls agree.
- Hundreds of searches for the largest error. No curve or line was over 0.91 of the tolerance.
- 310,000 bends for smooth joins, with retracted handles, and as far as 100,000 from the origin.
- 780,000 small badges of any shape, for which ones fit, and 220,000 fills for the limit.
- Over 600,000 small pushes after other warps, for a missed patch. In the one that my check
  flagged, a badge's edge was upright at `left`, for a length that's lost in rounding.
- Stacks of up to 1,000 pushes that fold, which took 0.2 s at most.
- README.md's first example, in a new project that adds the package.

## 2027-01-09, a second review, at 387fb9f
I found three more bugs. The first two give a wrong answer with no warning, but each takes unusual
input. The options are the defaults unless they're given. The frame is from (0, 0) to (400, 100),
and the bar is that rectangle as a closed outline.

### Bugs, worst first
**1. After about nine ordinary warps, a push's fold can be missed, and full strength called safe.**
- Input: the bar, under these warps in that frame: arcs of -60, 45, 90, -60 and 30 degrees, bulges
  of 1 and -0.5, and arcs of -30 and -45. Then a push at (206, 48), of radius 4 and offset (0, 4).
- Right answer: a fold near (206, 50), and a safe strength of 0.55, by rule 8. `move_points` gives
  an area of -0.69 there. The patch is about 3.3 by 2.2, and only has to hold a circle 0.8 across.
  README.md's limit on layers is for artwork that's piled up, and this isn't: before the push, the
  bar overlaps itself nowhere, and its areas grow by between 0.89 and 1.59.
- What it did: both calls returned no folds, and a safe strength of 1. With the first arc left out,
  or with `grid_cells` 400, the fold is reported and the safe strength is 0.55.
- It gets likelier as the stack grows. I put such a push after random stacks, mostly of arcs and
  bulges, 1,500 of each length. It was missed after 1% of those with 10 warps, 7% with 12, 38% with
  16 and 82% with 24. The shortest stack that I saw hide one had 8.

**2. A rounding error in a badge's handle can throw artwork hundreds of units away.**
- Input: a fill of the frame, with left 0 and right 400. The closed badge starts at (0, 100), has a
  cubic by (0, 100.00000000000001) and (200, 50) to (400, 100), and lines to (400, 300) and
  (0, 300). So its first handle is retracted, but for the last digit. The artwork is the rectangle
  from (-10, 0) to (400, 100), which reaches a little beyond `left`.
- Right answer: (-10, 0) lands on (-10, 102.5), since the edge carries on with a slope of -0.25.
  That's the answer with the handle at exactly 100, and the same badge and handle give it when
  they're moved 10 to the right. Refusing the badge as too steep would be fair too.
- What it did: it landed on (-10, -716.7), in `apply` and in `move_points`, with no warning. With
  the handle at 99.99999999999999 it landed on (-10, 921.7), with 41 folds and a safe strength of 0.1.
- It can stop artwork that's inside its frame too. The badge starts at (0, 5019.1), has a cubic by
  (0, 5019.099999999999) and (200, 5004.1) to (400, 5001.1), and lines to (400, 5200) and (0, 5200).
  `apply` fails on the bar with `:subdivision_limit`. With the handle at 5019.1, it takes 9 curves.
- I only saw this where `left` is 0, and the handle's point is on it.

**3. Beside a repeated point, a retracted handle comes out at a corner or a loose end.** It moves by
only a 32nd of the tolerance, but an editor would show it as a handle.
- Input: an open outline starts at (100, -80), has two lines that both end at (100, 0), and then a
  cubic by (100, 0) and (150, 0) to (150, 50). The warp is a twist at (80, 20), of radius 100 and
  90 degrees.
- Right answer: the cubic's first handle stays on its point, (105.61714, 31.99009), as it does
  without the line of no length. The corner is 90 degrees, and README.md says that a handle stays
  retracted "at a corner, at a loose end".
- What it did: the handle came back at (105.61729, 31.99024). So it did at a loose end, with the
  outline starting at (100, 0) and having just the line of no length and the cubic.

### For the owner to decide
Each of these follows from README.md or NOTES.md. I tried them, and they could hurt a user.
- **Barely touching an edge with a push can make `apply` fail.** On the rectangle from (0, 0) to
  (1600, 100), a push at (807, 9.999) of radius 10 and offset (0, 5) moves the top edge by 4e-11,
  and reaches the subdivision limit. At a y of 10 or 9.998 it doesn't, so a designer who drags the
  push could meet it by chance. With 13 halvings it takes 31 curves.
- **So can one long drag of a brush.** Pull the bar's top edge up with 19 pushes, each at
  (200, -8 i) for i from 0 to 18, of radius 20 and offset (0, -8). Nothing folds, and 13 halvings
  give 116 curves. Should the limit count a segment's curves, and not its halvings?
- **An outline that misses its start by rounding can get a corner there.** Take the closed outline
  that starts at (100, 0) with bug 3's cubic, and has lines to (0, 50), (0, 0) and
  (100.00000000000001, 0). Under that twist it turns by 2.7 degrees at its start, across a speck of
  a closing line. Ending at 100, it stays smooth. A badge's speck is ignored, but the artwork's isn't.

### What I tried
I called the package from a project that adds it, and checked it against a plain version of my own.
Neither is committed. Apart from the above, and the first review's bug 1, these found nothing:
- 129,000 bends with one or more fills anywhere in a stack of up to 20 warps, with mirrors, quarter
  turns, strengths up to 2, and lines on and off, for the tolerance. In 14,000 of them, lines
  under smooth badges kept their joins smooth.
- 16,000 badges with retracted handles, at many sizes and places, and half of them with the last
  digit off. None was refused.
- `move_points` on 307,000 points, in lists whose lengths are at the edges of its batches, for
  where they land and how they're stretched. `Frame.around` on 100,000 outlines.
- One outline of 300,000 segments, one with 200,000 repeated points, a badge of 200,000 lines, a
  grid of 3,000 cells, 100,000 strength steps, and strokes of 1,000 pushes. None took a second.
- README.md's commands for the demo and the benchmark.
