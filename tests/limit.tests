// `apply` fails promptly at the subdivision limit, and names the first rough segment.

import bend { Frame, Options, Outline, Point, Rough, Segment, Warp }
import random
import ./drawn { any_mixed_stack }
import ./samples { any_artwork, between, line, mirror, rectangle }

const fine_wave: List<Warp> = [:wave(pole_x: 0.0, wavelength: 0.001, amplitude: 10.0)]
const first_side = Rough { outline: 0, segment: 0, strength: 1.0 }

fn squares(count: Size) -> List<Outline> {
  List.filled_by(count, i => {
    (left, top) = (60.0 * F64(i % 200), 60.0 * F64(i / 200))
    rectangle(Frame { left, top, right: left + 50.0, bottom: top + 50.0 })
  })
}

test "a poster under a very fine wave fails at its first segment" {
  expect bend.apply(squares(22_000), fine_wave) fails :subdivision_limit(rough)
    and rough == first_side
}

test "a bad outline is reported ahead of the limit" {
  var artwork = squares(22_000)
  artwork[21_999].start = Point(F64.nan(), 0.0)
  expect bend.apply(artwork, fine_wave) fails :bad_outline(21_999)
}

test "it fails in time wherever the first rough segment is, however high the limit" (seed: u32) {
  var rng = random.new(seed)
  max_halvings = 30 + rng.below(21)
  wave = Warp.wave(pole_x: 0.0, wavelength: (0.5).powi(max_halvings), amplitude: 10.0)

  // The wave leaves upright lines straight, and every other segment would take billions of curves.
  (outline, segment) = (rng.below(2000), rng.below(600))
  steps = List.filled_by(segment + 1 + rng.below(600), i => {
    Segment.line(Point(50.0 * F64(max(i + 1 - segment, 0)), F64(i + 1)))
  })

  artwork = List.filled(outline, line(Point(0.0, 0.0), Point(0.0, 90.0)))
    + [Outline { start: Point(0.0, 0.0), segments: steps, is_closed: rng.chance(0.5) }]
    + squares(rng.below(100))
  warps: List<Warp> = if rng.chance(0.5) { [wave] } else { [wave, mirror] }
  expect bend.apply(artwork, warps, Options {
    max_halvings,
    tolerance: 1.0,
  }) fails :subdivision_limit(rough) and rough == Rough { outline, segment, strength: 1.0 }
}

test "it returns what the lossy call does, or names the first segment that that lists" (seed: u32) {
  var rng = random.new(seed)
  artwork = any_artwork(edit rng) + any_artwork(edit rng) + any_artwork(edit rng)

  // Some of these need so many curves that `apply` looks for the limit before it makes them.
  ripples = Warp.wave(0.0, wavelength: 10.0.pow(between(edit rng, 0.0, 2.0)), amplitude: 3.0)
  warps = any_mixed_stack(edit rng) + [ripples]
  options = Options { max_halvings: 6 + rng.below(8), grid_cells: 2, strength_steps: 2 }
  lossy = bend.apply_lossy(artwork, warps, options)
  if lossy.rough.first() is some(first) {
    expect bend.apply(artwork, warps, options) fails :subdivision_limit(rough) and rough == first
  } else {
    expect bend.apply(artwork, warps, options) == lossy
  }
}

test "a bend that needs very many curves, but not the limit, still gets them" {
  ripples: List<Warp> = [:wave(pole_x: 0.0, wavelength: 1.0, amplitude: 10.0)]
  bent = bend.apply(squares(30), ripples)
  expect bent.outlines.sum(outline => outline.segments.size) > 25_000
  expect bent == bend.apply_lossy(squares(30), ripples)

  too_long = line(Point(0.0, -1e308), Point(0.0, 1e308))
  expect bend.apply(squares(70) + [too_long], ripples) fails :overflow
}

test "a poster in a badge with too many corners fails at its first segment" {
  teeth = List.filled_by(800, i => Segment.line(Point(0.5 * F64(i + 1), F64((i + 1) % 2))))
  frame = Frame { left: 0.0, top: 0.0, right: 50.0, bottom: 50.0 }
  fill = Warp.fill(frame, drawn.with_top(Point(0.0, 0.0), teeth), left: 0.0, right: 400.0)
  expect bend.apply(List.filled(22_000, rectangle(frame)), [fill], Options {
    max_halvings: 9,
  }) fails :subdivision_limit(rough) and rough == first_side
}
