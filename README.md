# bend
This package arches, twists and bulges vector artwork, or fills a badge with it. It's for programs
that let a designer make a headline wave like a flag, and still print it sharply.

You give it outlines and a stack of warps. It returns smooth cubic curves, with points added where
they're needed. It also tells you if the artwork folded over, and how much weaker the warps have to
be so that it doesn't.

It's proved that no call panics, that your outlines keep their number and order, and that closed
ones stay exactly closed. Where points land, and that curves stay within your tolerance, is only
tested. [What's proved, and what's tested](#whats-proved-and-whats-tested) has the whole list.

## Bending your first outline
Make a project, and add this package to it:

    stet new poster tool empty && cd poster
    stet add PATH_TO_THIS_FOLDER art/bend

Put this in src/main.stet, and run it with `stet run`. It drags the middle of a shape down, and then
arches it.

```stet
import art/bend { Frame, Options, Outline, Point, Segment, Warp }

fn main() {
  sides: List<Segment> = [
    :line(Point(400.0, 0.0)),
    :quadratic(Point(440.0, 50.0), Point(400.0, 100.0)),
    :line(Point(0.0, 100.0)),
  ]

  artwork = [Outline { start: Point(0.0, 0.0), segments: sides, is_closed: true }]
  frame = Frame.around(artwork) else panic("there's an outline")
  warps: List<Warp> = [
    :push(frame.center(), radius: 80.0, offset: Point(0.0, 60.0)),
    :arc(frame, degrees: 90.0),
  ]

  var bent = bend.apply(artwork, warps)
  if not bent.folds.is_empty() {
    Console.print("That folds, so here it is at strength {bent.safe_strength}.")
    bent = bend.apply(artwork, warps, Options { strength: bent.safe_strength })
  }

  Console.print("The outline now has {bent.outlines[0].segments.size} curves.")
}
```

It prints:

```text
That folds, so here it is at strength 0.75.
The outline now has 39 curves.
```

To see what the warps look like, run the demo from this folder. It draws a headline under each kind
of warp, and in a shield and a disc:

    stet build demo/main.stet -o tmp/demo && tmp/demo > tmp/demo.svg

## Outlines
An outline is a start and a list of segments, each of which is a line, a quadratic curve or a cubic
curve. A closed outline that doesn't end at its start gets a straight line there, which is bent too.
`Frame.around` gives the upright rectangle around some outlines, which most warps need.

## Warps
As in SVG, y grows downward. Warps run first to last, each on what the one before it made.

| Warp | What it does |
|-|-|
| `:arc(frame, degrees)` | Arches the frame. A negative angle makes a smile. |
| `:wave(pole_x, wavelength, amplitude)` | Waves it up and down like a flag. |
| `:bulge(frame, amount)` | Swells the middle, by half at 0.5. A negative amount pinches it. |
| `:corners(frame, top_left, top_right, bottom_right, bottom_left)` | Stretches the frame to four new corners. |
| `:twist(center, radius, degrees)` | Turns the center clockwise, fading out at the radius. |
| `:push(center, radius, offset)` | Drags the center, fading out at the radius. |
| `:fill(frame, badge, left, right)` | Fills an outline that you drew, between two x positions. |

## Calls and options
| Call | What it does |
|-|-|
| `apply(outlines, warps, options)` | It returns the new `outlines`, their `folds` and the `safe_strength`. It fails if the subdivision limit is reached. |
| `apply_lossy(outlines, warps, options)` | It does the same, but carries on at the limit, and lists those segments in `rough`. |
| `move_points(points, warps, strength)` | It returns where each point lands, and the local stretching there. |

All three fail on a number that isn't finite, a size that isn't positive, a badge that doesn't fit,
or an overflow. They name the first warp at fault.

| Option | Default | What it sets |
|-|-|-|
| `strength` | 1 | How much of each warp is applied. 0 changes nothing. |
| `tolerance` | 0.01 | How far a curve may stray from the exact warp, in your units. |
| `max_halvings` | 12 | The subdivision limit, from 0 to 50. A segment becomes at most 2 to this power curves. |
| `grid_cells` | 32 | The size of a grid over the artwork that's also checked for folds. 0 turns it off, and the search under pushes too. |
| `strength_steps` | 20 | How many equal steps the search takes from `strength` down to 0. It's at least 1. |
| `wants_lines` | false | Whether straight curves come back as lines. Otherwise every segment is a cubic. |

Making an `Options` with `max_halvings` or `strength_steps` out of range, or a negative
`grid_cells`, panics in your own code. So check those first if a user types them.

## Folds and the safe strength
A fold is a place where the warps flip the artwork over. Each one in `folds` says where it is in
your artwork, where it lands, and which outline it's on. The blank space between letters is checked
too, since a fold there can slide one letter over another. Such a fold is on no outline.

The outlines come back at the strength that you asked for, even if they fold. If they do, the
package tries weaker settings, each of which is one strength that scales the whole stack.
`safe_strength` is the strongest tested setting that has no fold, so bend again at that to get
artwork without any.

Folds are found by sampling five points on each new curve, and a grid over the artwork. There's also
a search under each push that's strong enough to fold. If the patch that a push flips inside the
artwork's frame can hold a circle a fifth of the push's radius across, a fold in it is reported,
wherever the grid falls. That goes for any number of warps before the push, and for each setting
that's tested.

## The subdivision limit
Each of your segments is halved until its curves are within the tolerance. By default, one segment
may become 4,096 curves, which is 2 to the power `max_halvings`. A segment that needs more than that
reaches the subdivision limit, and is called rough.

You're always told of that. `apply` fails promptly with `:subdivision_limit`, and names the first
rough segment. `apply_lossy` halves such a segment at most `max_halvings` times and lists it in
`rough`, so its curves may stray further than the tolerance. That suits a quick preview.

## Smooth joins
Where two of your segments join smoothly, their curves do too, except on a fill's crease or where
the warps crush the artwork. A curve's direction at its end is toward the nearest control point, in
order, that isn't on that end.

A handle that lies on its own point is called retracted. At a smooth join, it may come out of that
point by up to a 32nd of the tolerance, so keep enough digits when you save the curves. It stays
retracted at a corner, at a loose end, at strength 0 and with no warps. Rounding never parts two
handles that are on one end, so such a cubic keeps its direction, and becomes a line as any straight
stem does.

## Filling a badge
```stet
corners = [Point(400.0, 0.0), Point(400.0, 200.0), Point(150.0, 300.0), Point(0.0, 200.0)]
sides = corners.map(corner => Segment.line(corner))
shield = Outline { start: Point(0.0, 0.0), segments: sides, is_closed: true }
filled = bend.apply(artwork, [:fill(frame, shield, left: 0.0, right: 400.0)])
```

The frame's width is spread evenly from `left` to `right`, so upright stems stay upright. At each x,
the frame's top goes to the badge's top edge and its bottom to the bottom edge. The rest is spaced
evenly, also above and below the frame. Beyond `left` and `right` the edges carry on straight, and
artwork folds past where they cross. At another strength, each point moves that share of the way.

A badge may be drawn either way round, from any start. It fits if:
- It has `is_closed` set. If it doesn't end at its start, a straight line completes it. Segments of
  no length are ignored.
- Every upright line strictly between `left` and `right` meets it in exactly two points.
- Those two edges are still apart at `left` and at `right`, and from one to the other neither is
  ever steeper than 100 to 1. So for a disc, choose them a little inside its sides.

The rest can be any shape, and an upright side may lie exactly at `left` or `right`. A badge that
doesn't fit fails with `:bad_badge(index, misfit)` at any strength, and the message says what's
wrong.

A corner in either edge creases the artwork along an upright line. An outline that crosses a crease
gets one sharp corner there, unless that's too faint to matter within the tolerance. The tolerance
holds however small the badge's details are. By itself, at strength 1 or less, a fill never folds
artwork that's inside its frame.

## Lines where it's straight
```stet
bent = bend.apply(artwork, warps, Options { wants_lines: true })
```

With `wants_lines`, a curve that's straight comes back as a `:line` between the same two ends, from
`apply` and from `apply_lossy`. It's straight if each of its handles is at most a tenth of the
tolerance from the line that joins its ends. That line stops at those ends.

It makes no difference what kind of segment a curve came from, and it works at strength 0 and with
no warps. No point where two segments meet is added, dropped or moved, so lines that run on from
each other aren't merged, and one of no length is kept. The folds, the safe strength and what you're
told of the subdivision limit don't change.

A straight curve stays cubic in two cases:
- **Its line would sharpen a smooth join.** A join that turns by less than 1 degree without lines
  turns by at most 0.001 degrees more with them. One that turns by less than 0.001 degrees still
  does. A join of 1 degree or more isn't protected. So a stem that's exactly straight is always a
  line, but a nearly straight piece of a gentle arc isn't.
- **Under a fill, its line might leave the tolerance.** That takes a handle which is over a
  twentieth of the tolerance from the line, and a line which is over 0.85 of the tolerance from the
  exact warp, so it's rare.

## Limits
### What's accepted
- A fill's `left` has to be less than its `right`.
- The frame of an arc or a bulge may have a height of exactly 0, so a lone level line can be arched
  in its own frame. The frame of `:corners` or `:fill` may not.

### Limits on folds
- A setting that's weaker than the safe one isn't tested, and may fold.
- Artwork that overlaps without flipping, as under an arc of more than 360 degrees, isn't a fold.
- A push's patch is measured in the picture that the push acts on. One that's too small for the
  circle may be missed, and so may another warp's fold that lies wholly between samples.
- The search under a push holds for a radius down to a millionth of the artwork's longer side.
  Smaller pushes are searched too, but rounding may hide their folds.
- Where earlier warps pile up the artwork, as an arc of thousands of turns does, only 10,000 layers
  are searched. If the stack is long too, they're the layers that 1,024 points of the artwork are
  on.
- Setting `grid_cells` to 0 turns that search off, with the grid.

### Limits on subdivision
- A segment also reaches the limit if some part of it needs more than 50 halvings, however few its
  curves. A cut under a fill counts as one. The limit is the same in both calls, and at each
  strength that's tested.
- Each cut at one of a badge's details adds a curve, so a segment that crosses thousands of sharp
  creases needs a higher `max_halvings`.
- `apply` reports input that isn't valid ahead of the limit.
- `apply` fails in little memory, but it still has to check the segments before the rough one, and
  may hold up to about 64 curves for each. If the limit is only reached at the safe strength, it has
  to finish testing that setting first, which costs as much as in `apply_lossy`.
- With `max_halvings` over 16, counting up to the limit could take years. So `apply` first estimates
  a segment's curves by sampling, and fails if they're clearly too many. The chance of that for a
  segment that fits is at most one in 2^64. Otherwise it counts them, which is slow for a segment
  that's only a few percent over a very high limit.
- `apply_lossy` makes every curve, so its answer can be huge. Each segment may become 2 to the power
  `max_halvings` curves of 56 bytes, and each of those may have four folds of 56 bytes. At the
  default of 12, that's 230 KB of curves for a segment, and 20 GB for the poster below. For a
  preview, lower `max_halvings`: at 4, that poster's curves take at most 80 MB. A looser tolerance
  isn't enough, since a warp's small details add points at any tolerance.

### Limits on joins and lines
- Rounding turns a smooth join by less than 0.001 degrees, if the tolerance is at least a billionth
  of your coordinates.
- Beside a repeated point, a retracted handle may come out at a corner or a loose end.
- A closed outline that misses its start by rounding can get a corner of a few degrees there, if
  that handle is retracted.
- Rounding may decide whether a curve that's right on the limit is straight.

### Limits on badges
- Rounding may decide a badge that only just fits, or only just doesn't.
- A badge's upright spike is accepted if it's drawn as one curve.
- A badge's upright handle at `left` or `right` may be accepted if it's very short, about 0.002 in a
  badge 400 wide. Artwork beyond the frame can then land hundreds of units away.
- A badge's handle that's on an end of its curve, but for rounding, acts as a retracted one. That's
  within a billionth of the curve's size, or of the width from `left` to `right` if that's less, or
  else within 1e-14 of the badge's coordinates.
- Exactly on a crease, `move_points` gives the stretching of either side.
- A fill that shrinks areas by over 300 powers of ten, so that they round to 0, does fold artwork
  that's inside its frame.

## What's proved, and what's tested
It's proved that no call panics, whatever arguments it gets, and that `apply`, `apply_lossy` and
`move_points` always end. A call can still run out of memory, and the proofs suppose that it
doesn't.

Below, a *piece* is the part of one of your segments that becomes one new curve. A *sample* is a
point that's checked for a fold: five on each piece, and those of the grid and under pushes.

These are proved whenever `apply` or `apply_lossy` returns a result, with `wants_lines` on or off:
- You get as many outlines as you gave, in the same order. Each is made from yours at that position
  and nothing else, with one segment for each piece. Without `wants_lines`, every segment is a
  cubic.
- An outline is closed just if yours was, and a closed one ends exactly where it starts.
- `folds` has each sample that's flipped over, in order, and nothing else.
- If you bend again at `safe_strength`, with the same other options, and get a result, it has no
  folds.
- No segment becomes more than 2 to the power `max_halvings` curves.
- At the strength that you asked for, every segment that needs more than that, or more than 50
  halvings, is listed in `rough`, and `apply` only returns if there's none. A segment that needs no
  more isn't listed, at either strength.
- If `apply` returns, so does `apply_lossy`, with the same answer.
- Your artwork had only finite numbers.

These are proved of turning `wants_lines` on:
- It doesn't change whether `apply_lossy` returns a result.
- Each outline keeps its start and its number of segments. Each segment is unchanged, or is a line
  to the same end in place of a straight curve.
- `folds` and `safe_strength` are the same, and `rough` has the same entries.
- With no fill in the stack, a straight curve becomes a line if neither of its ends is a join of
  less than 1 degree.

The proofs compare the fast code with a simple version, model.stet. The two share their arithmetic,
so a mistake there would pass. These are only tested:
- **The arithmetic.** That covers where points land and how they're stretched, and so whether a
  sample is really flipped. It also covers whether a curve is within the tolerance, and so whether
  it needs halving, and that smooth joins stay smooth. The error between samples is estimated.
- **That the right points are sampled.** Every piece is proved to be. But parts of the grid are
  skipped where bounds.stet says that they can't fold, and those bounds and the grid's frame are
  only tested. So is that the search under a push finds every patch that's large enough. Where two
  pieces meet, only the second one's sample is reported, and it's only tested that the two agree.
- **That `safe_strength` is the strongest.** An answer of 0 would always meet the proof. It's only
  tested that each tested setting above it folds, and that strength 0 moves nothing.
- **The rest of `rough`.** That covers its order, and that it has no repeats. At the safe strength,
  the search skips outlines that are proved not to fold. It's proved to list the rough segments of
  the others, and only tested that the skipped ones have none.
- **A fill's promises.** Those are which badges fit, that a crease gets its corner, that artwork
  ends up inside the badge, and that a fill by itself doesn't fold it. The proofs above do hold with
  fills in the stack.
- **Which curves become lines.** That covers whether a curve is straight and a join is smooth, and
  what becomes of a straight curve at a smooth join or under a fill. It's also only tested that
  lines keep joins smooth, and are within the tolerance.
- **When a call fails.** It's only tested that good input gets a result, and that an overflow is a
  failure. So is that `apply` fails promptly at the limit, names the first rough segment with lines
  on or off, and has no other reason to fail where `apply_lossy` returns. That includes its estimate
  at a high limit.
- **Everything that `move_points` and `Frame.around` return.**

The tests mostly use generated artwork. They compare it with the plain version in tests/plain.tests,
and with tests/reference.tests, which skips no samples and has to give equal numbers. That one is
told which point under a push to sample, where a badge's edges are, and where a fill cuts a curve.
It makes no lines, so those are checked against the same bend without them, by the plain version.
Each bound is tested directly too. The scripts in test/ run the same tests on optimized code, and
check that builds with and without vector instructions give the same numbers, on one core and on
four. They also run the first example above.

To check all of this yourself, run `stet prove --thorough` and `stet test --thorough --scripts`.

## Speed
These times are from a designer's working session, on a machine with AVX-512. Each stack has two to
six warps, and a third of the bends fold.

| Each call | On one core | On four | Peak memory |
|-|-|-|-|
| A headline of 25 letters and 370 segments | 22 µs | 22 µs | 2 MB |
| A poster of 5,900 outlines and 88,000 segments | 3.1 ms | 1.4 ms | 45 MB |
| `move_points` on 10,000 points | 59 µs | 33 µs | 2 MB |

The poster's peak includes the poster itself, and 14 MB for its longest list of folds. Artwork of
more than about 750 segments, and lists of more than 1,280 points, are shared among the idle cores.
The answers are equal on any number of them, and `STET_CORES` limits it.

Five things cost more:
- A fill isn't vectorized. That headline takes about 0.2 ms in a badge of 20 curves, or 0.5 ms if
  each has a retracted handle, and the poster takes 30 ms on four cores. The time grows with the
  number of the badge's segments that the artwork crosses, and so does that of a failure at the
  limit. Curved edges that run a billionth apart take a second to check.
- `wants_lines` adds about 3 µs to the headline and 0.25 ms to the poster on four cores, which is 10
  to 20%. That's a larger share of a simpler bend, and half again with no warps. Under a fill it
  adds under 10%. It adds nothing when it's off.
- Each retracted handle adds up to about 80 ns.
- Each push that folds is traced back through the warps before it. A headline under a dozen takes
  about 0.2 ms, but under 150 it takes 15 to 130 ms. After more than about ten arcs, tracing one
  takes about 0.03 ms for each earlier warp and each strength, or over ten times that if its patch
  is off the artwork.
- If hundreds of segments each need more than about 64 curves, or any needs more halvings than
  `max_halvings`, `apply` looks for the limit before it makes them, which can double its time.
  Either call may count up to the limit for each segment that needs those halvings, at 30 ns a
  curve.

To time the session yourself, run `stet build bench/main.stet -o tmp/bench && tmp/bench`.
bench/calls.stet times single calls.
