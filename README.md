# bend
Arches, twists and bulges vector artwork. Give it outlines and a stack of warps. It returns smooth
cubic curves, with points added where they're needed, and tells you if the artwork folded over.

Add it to a project with `stet add PATH_TO_THIS_FOLDER art/bend`, and then:

```stet
import art/bend { Frame, Options, Outline, Point, Segment, Warp }

fn main() {
  sides: List<Segment> = [
    :line(Point(400.0, 0.0)),
    :quadratic(Point(440.0, 50.0), Point(400.0, 100.0)),
    :line(Point(0.0, 100.0)),
  ]

  artwork = [Outline { start: Point(0.0, 0.0), segments: sides, is_closed: true }]
  frame = Frame.around(artwork) else panic("there's an outline")
  warps: List<Warp> = [
    :push(frame.center(), radius: 80.0, offset: Point(0.0, 60.0)),
    :arc(frame, degrees: 90.0),
  ]

  var bent = bend.apply(artwork, warps)
  if not bent.folds.is_empty() {
    Console.print("That folds, so here it is at strength {bent.safe_strength}.")
    bent = bend.apply(artwork, warps, Options { strength: bent.safe_strength })
  }

  Console.print("The outline now has {bent.outlines[0].segments.size} curves.")
}
```

The demo draws a headline under each kind of warp:

    stet build demo/main.stet -o tmp/demo && tmp/demo > tmp/demo.svg

## Warps
As in SVG, y grows downward. Warps run first to last, each on what the one before it made.

| Warp | What it does |
|-|-|
| `:arc(frame, degrees)` | Arches the frame. A negative angle makes a smile. |
| `:wave(pole_x, wavelength, amplitude)` | Waves it up and down like a flag. |
| `:bulge(frame, amount)` | Swells the middle, by half at 0.5. A negative amount pinches it. |
| `:corners(frame, top_left, top_right, bottom_right, bottom_left)` | Stretches the frame to four new corners. |
| `:twist(center, radius, degrees)` | Turns the center clockwise, fading out at the radius. |
| `:push(center, radius, offset)` | Drags the center, fading out at the radius. |

## Calls
| Call | What it does |
|-|-|
| `apply(outlines, warps, options)` | Returns the new `outlines`, their `folds`, and `safe_strength`, the strongest tested setting with no fold. It fails with `:subdivision_limit` if that's reached. |
| `apply_lossy(outlines, warps, options)` | Carries on at the limit, and lists those segments in `rough`. |
| `move_points(points, warps, strength)` | Returns where each point lands, and the local stretching there. |

All three fail on a number that isn't finite, a size that isn't positive, or an overflow.

| Option | Default | What it sets |
|-|-|-|
| `strength` | 1 | How much of each warp is applied. 0 changes nothing. |
| `tolerance` | 0.01 | How far a curve may stray from the exact warp, in your units. |
| `max_halvings` | 12 | The subdivision limit. A segment becomes at most 2 to this power curves. |
| `grid_cells` | 32 | The size of a grid over the artwork that's also checked for folds. 0 turns it off. |
| `strength_steps` | 20 | How many equal steps the search takes from `strength` down to 0. |

Folds are found by sampling: five points on each new curve, and the grid. One that lies wholly
between samples is missed. Artwork that overlaps without flipping, as under an arc of more than 360
degrees, isn't a fold.

## What's proved, and what's tested
Proved, for every call that returns a result:
- There are as many outlines as you gave. Each is closed just if yours at that position was, and a
  closed one ends on exactly the point where it starts.
- Bending again at a `safe_strength` other than 0, with the same other options, reports no fold.
- `apply` only returns what `apply_lossy` would, and only if that lists nothing as rough.

Only tested, mostly on generated artwork against the plain version in tests/plain.tests:
- Points and their stretching match the plain version, and each outline is the warp of yours at
  that position, to within the tolerance. The error between samples is estimated.
- Smooth joins stay smooth.
- Every flipped sample is reported, and every reported fold is real.
- Each tested setting above `safe_strength` folds, and strength 0 moves nothing.
- Every segment that reaches the subdivision limit is listed as rough.

The vector loops' indexes are proved to be in range. Those into the lists of pieces are checked at
run time.

## Speed
With a stack of all six warps, on one core with AVX-512:

| Work | Time |
|-|-|
| `move_points` | 8 ns a point, where the plain version takes 21 ns and gives no stretching |
| A four-letter headline | 26 µs, or 190 µs if it folds |
| A poster of 840,000 segments | 90 ms, or 190 ms if it folds |

To time it yourself: `stet build bench/calls.stet -o tmp/calls && tmp/calls`.
