# Notes

## Rules that must always hold
1. An outline that I closed comes back exactly closed, with no gap however small.
2. I get back as many outlines as I gave, in the same order.
3. If any sampled point is flipped over, I'm told of a fold there.
4. If I bend again at the strength that I was told is safe, no fold is reported, and every stronger
   setting that was tested does fold.
5. Points land where the plain formulas put them, and the new curves stay within my tolerance.
6. A segment that fits in the curves that I allow, and in 50 halvings, is never refused or listed as
   rough. The exception is that with `max_halvings` over 16, `apply` may go by its estimate, which
   refuses such a segment with a chance of at most one in 2^64. Of one that doesn't fit, I'm always
   told, and it never becomes more curves than I allow.
7. A join that was smooth stays smooth, retracted handle or not, wherever the warps don't crush the
   artwork. Only on a fill's crease may it become a corner. Asking for lines never visibly sharpens
   one that turns by less than a degree.
8. If a push flips a patch inside my artwork's frame that can hold a circle a fifth of its radius
   across, I'm told of a fold in it, however long the stack, and it flips none that large at the
   safe strength. README.md has the limits, such as the search by 1,024 points where a long stack
   also piles the artwork up.
9. If a fill comes last, at strength 1, whatever reaches it inside its frame ends up inside my
   badge, within my tolerance, unless I'm told of the subdivision limit.
10. By itself, at strength 1 or less, a fill never folds artwork that's inside its frame, unless its
    areas are too small for a number to hold.
11. Every segment comes back as a cubic curve unless I ask for lines, and asking only turns straight
    curves into lines. It never adds, drops or moves a point where two segments meet, or changes the
    folds, the safe strength or what I'm told of the subdivision limit.

## Other rules
- An outline with no segments is moved as a point, and still has no segments. If it's flipped
  over, that's reported as four folds.
- A warp with small details adds points near them, however little it moves the artwork, unless
  its amount is exactly 0. So does a twist or a push whose rim an outline only grazes.
- A result that's 0 may be 0.0 or -0.0.
- Folds are judged on the whole stack. A point whose area is crushed to exactly nothing counts as a
  fold, and so does a mirror image, but two mirror images make none.
- A push adds at most one fold of its own, after the grid's. It adds none if the grid's nearest
  point is in the same patch.
- The subdivision limit is disclosed for the strength that was asked for and for the safe one. It
  isn't for a setting between them, since that was turned down for a fold anyway, or for a safe
  strength of 0, which needs no trial.
- If a bend both overflows and reaches the limit, `apply` may fail with either. A segment that would
  only overflow after more halvings than `max_halvings` is rough.
- A retracted handle only comes out at a join that turns by 10 degrees or less, and only if its
  curve would otherwise go the wrong way. One counts as retracted if its length is at most a
  billionth of its point's coordinates.
- A badge's edges have to be more than a trillionth of their coordinates apart. A stray segment or a
  gap of about a hundredth of that is taken for rounding, and ignored.
- A badge that goes over part of an edge twice doesn't fit, since an upright line meets it once for
  each time that it passes.
- An outline may get a point where two of a badge's segments join smoothly, and stays smooth there.
  A join that turns by less than about 0.0006 degrees counts as smooth.
- With lines on, a segment of no length is no corner: the curves on either side of it still join.
- If two straight curves can't both be lines without sharpening their join, one may still be.
