# Reviews

## 2027-01-09, at bb0ccb7
I found three bugs. None loses data or moves a point visibly, and only the first is likely to stop
a designer. The options are the defaults unless they're given.

### Bugs, worst first
**1. Under a fill, a curve that turns back can reach the subdivision limit with few creases.**
- Input: the frame is from (0, 0) to (400, 100), with left 0 and right 400. The badge starts at
  (0, 0) and has 25 scallops: for i from 0 to 24, a quadratic by (16 i + 8, -10) to (16 i + 16, 0).
  Then it has lines to (400, 100) and (0, 100), and is closed. The artwork is one open cubic from
  (0, 10) by (400, 10) and (400, 90) to (0, 90).
- Right answer: about 47 curves, and nothing rough. It crosses a crease 36 times, and README.md says
  that it takes "thousands of sharp creases" to need a higher `max_halvings`. The default allows
  4,096 curves. The same artwork, split in two at (300, 50), gets its 47 curves with 7 halvings.
- What it did: `apply` failed with `:subdivision_limit`, and `apply_lossy` listed the segment as
  rough after making 44 curves. It needs 13 halvings. With 100 scallops it needs 15 for 158 curves,
  where a line across them all needs 7.
- Four creases can be enough. With left 0 and right 2000, the badge starts at (0, 0). For i from 0
  to 4, it has a cubic by (400 i + 279, 89) and (400 i + 400, 0) to (400 i + 400, 0). Then it has
  lines to (2000, 2000) and (0, 2000). The cubic from (340, 90) by (40, 0) and (10, 20) to (330, 50)
  fails in the same way, and takes 77 curves with 13 halvings.
- The font in bench/, whose curves are short, didn't meet this in up to 400 scallops.

**2. A cubic with both handles on one end can come back heading the wrong way.** The handle moves
by only about 1e-14, but README.md takes a curve's direction from it.
- Input: an open outline from (30.1, 20.1), with a cubic whose handles and end are all (10.1, 10.1),
  and then a line to (-9.9, 10.1). There are no warps, and `wants_lines` is on.
- Right answer: two lines. The cubic is exactly straight and ends at a corner of 27 degrees, and
  README.md says that "a stem that's exactly straight is always a line".
- What it did: the first stayed a cubic, with handles (10.100000000000001, 10.1) and (10.1, 10.1).
  So it did under a push that's far away. Given as a line, the same stem comes back as one.
- With lines off, it breaks rule 7. Start at (110.1, 60.1), with the same cubic, and then a line to
  (-89.9, -39.9). That's one straight run, so its join should stay smooth. With no warps, or at
  strength 0, the first handle comes back as (10.099999999999994, 10.100000000000001), and the join
  turns by 135 degrees.

**3. A badge with an upright spike is accepted, if the spike is one curve.**
- Input: the same frame, with left 0 and right 400. The closed badge starts at (0, 0), and has a line
  to (200, 0), a quadratic by (200, -80) back to (200, 0), and lines to (400, 0), (400, 100) and
  (0, 100). The artwork is the frame's own rectangle.
- Right answer: `:bad_badge(0, :extra_crossing)`. The upright line at 200 meets it all along a spike
  that's 40 long. The same spike, drawn as two lines, is refused.
- What it did: it filled the badge as if it had no spike.

### For the owner to decide
README.md or NOTES.md names each of these gaps. I tried them, and they could hurt a user.
- **A narrow fold can be missed, and full strength called safe.** On the rectangle from (0, 0) to
  (400, 100), a bulge of -1.0001 in the frame from (0, 0) to (410, 100) flips a strip 4 wide at
  x = 205. No fold is reported. Nor is one for a bulge of -1 in a frame 420 wide, which pinches the
  rectangle shut. Should a bulge be searched, as a push is?
- **A setting that's weaker than the safe one may fold.** Four corners that turn that rectangle half
  way round have a safe strength of 1, and fold at 0.5. A slider that stops at `safe_strength` isn't
  safe. Only NOTES.md says so.
- **Lines can put a visible corner in a join that was drawn nearly smooth.** At a tolerance of 1,
  take a line from (-10, 0) to (0, 0), and a cubic by (1, 0.001) and (2, 0.1) to (3, 0.2). The join
  turns by 0.06 degrees without lines, and 3.8 with them. A retracted handle counts a join of up to
  10 degrees as smooth, but lines count only 0.001. This is the second question in NOTES.md.
- **Overlap isn't a fold.** An arc of 400 degrees lays the rectangle over itself, with no warning.

### What I tried
I called the package from a driver, and checked it against a plain version of my own. Neither is
committed. Apart from the bugs above, these found nothing:
- 30,000 generated bends, with lines on and off, many of them on a coarse grid to make ties. I
  checked the tolerance, the joins, the folds, the safe strength, and that the two calls agree.
- Hundreds of searches for the largest error. No curve or line was over 0.91 of the tolerance.
- 310,000 bends for smooth joins, with retracted handles, and as far as 100,000 from the origin.
- 780,000 small badges of any shape, for which ones fit, and 220,000 fills for the limit.
- Over 600,000 small pushes after other warps, for a missed patch. In the one that my check
  flagged, a badge's edge was upright at `left`, for a length that's lost in rounding.
- Stacks of up to 1,000 pushes that fold, which took 0.2 s at most.
- README.md's first example, in a new project that adds the package.
