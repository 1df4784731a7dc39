// A segment only reaches the subdivision limit if it needs too many curves. Then `apply` fails
// promptly, and names the first one that does.

import bend { Frame, Options, Outline, Point, Rough, Segment, Warp }
import random { Rng }
import ./checks { by_both_calls, checked }
import ./drawn
import ./plain
import ./samples { any_artwork, banner, bar, between, line, long_bar, rectangle }
import ./stacks { any_mixed_stack, any_stack, arch, mirror }

const fine_wave: List<Warp> = [:wave(pole_x: 0.0, wavelength: 0.001, amplitude: 10.0)]
const first_side = Rough { outline: 0, segment: 0, strength: 1.0 }

fn squares(count: Size) -> List<Outline> {
  List.filled_by(count, i => {
    (left, top) = (60.0 * F64(i % 200), 60.0 * F64(i / 200))
    rectangle(Frame { left, top, right: left + 50.0, bottom: top + 50.0 })
  })
}

test "reaching the subdivision limit is a failure, or else is listed once for each segment" {
  // Upright lines stay straight, so only the rectangle's top and bottom need halving.
  artwork = [line(Point(5.0, 0.0), Point(5.0, 90.0)), bar]
  ripples: List<Warp> = [:wave(pole_x: 0.0, wavelength: 10.0, amplitude: 3.0)]
  options = Options { max_halvings: 3 }
  expect bend.apply(artwork, ripples, options) fails :subdivision_limit(Rough {
    outline: 1,
    segment: 0,
    ..,
  })

  bent = bend.apply_lossy(artwork, ripples, options)
  expect bent.rough.map(rough => (rough.outline, rough.segment)) == [(1, 0), (1, 2)]
  expect bent.outlines[1].segments.size == 8 + 1 + 8 + 1
  expect bent.outlines[1].end() == bent.outlines[1].start
}

test "a rough place gives its strength, and may be the line that completes an outline" {
  twist: List<Warp> = [:twist(center: Point(0.0, 50.0), radius: 5.0, degrees: 90.0)]
  bent = bend.apply_lossy([bar], twist, Options { strength: 0.5, max_halvings: 3 })
  expect bent.rough == [Rough { outline: 0, segment: 3, strength: 0.5 }]
}

test "the limit isn't reported if the last halving that's allowed is enough" {
  rule = line(Point(0.0, 0.0), Point(400.0, 0.0))
  expect bend.apply([rule], arch, Options { max_halvings: 3 }).outlines[0].segments.size == 8
  expect bend.apply([rule], arch, Options { max_halvings: 2 }) fails :subdivision_limit(_)
}

test "an outline is within tolerance unless it's listed as rough" (seed: u32) {
  var rng = random.new(seed)
  (artwork, warps) = (any_artwork(edit rng), any_stack(edit rng))
  bent = bend.apply_lossy(artwork, warps, Options { max_halvings: rng.below(6) })
  for i, outline in artwork {
    if bent.rough.any(rough => rough.outline == i) { continue }
    expect plain.worst_error(outline, bent.outlines[i], warps) is some(error) and error <= 0.01
  }
}

test "a tolerance that's finer than rounding reaches the limit" {
  options = Options { tolerance: 1e-300, max_halvings: 4 }
  expect bend.apply([bar], arch, options) fails :subdivision_limit(_)
}

test "a curve that turns back in a scalloped badge only needs room for its curves" {
  scallops = List.filled_by(25, i => {
    Segment.quadratic(Point(16.0 * F64(i) + 8.0, -10.0), Point(16.0 * F64(i + 1), 0.0))
  })

  warps: List<Warp> = [:fill(banner, drawn.with_top(Point(0.0, 0.0), scallops), 0.0, 400.0)]
  turn = Segment.cubic(Point(400.0, 10.0), Point(400.0, 90.0), Point(0.0, 90.0))
  hook = Outline { start: Point(0.0, 10.0), segments: [turn], is_closed: false }
  enough = Options { max_halvings: each(12, 6) }
  expect checked(hook, warps, enough).segments.size == 47
  expect bend.apply([hook], warps, enough).folds == []

  lossy = by_both_calls([hook], warps, Options { max_halvings: 5 })
  expect lossy.rough == [first_side] and lossy.outlines[0].segments.size <= 32
}

test "a push that barely touches an edge is within the limit" {
  push = Warp.push(Point(807.0, 9.999), radius: 10.0, offset: Point(0.0, 5.0))
  expect checked(long_bar, [push]).segments.size == 31
  expect bend.apply([long_bar], [push]).folds == []
}

test "one long drag of a brush is within the limit" {
  drag = List.filled_by(19, i => Warp.push(Point(200.0, -8.0 * F64(i)), 20.0, Point(0.0, -8.0)))
  expect checked(bar, drag).segments.size == 116
  expect bend.apply([bar], drag).folds == []
}

test "a very fine wave still reaches the limit, and gets no more curves than it allows" {
  lossy = by_both_calls([bar], fine_wave)
  expect lossy.rough == [first_side, Rough { ..first_side, segment: 2 }]
  expect lossy.outlines[0].segments.size == 4096 + 1 + 4096 + 1
}

test "a segment is rough just if it needs more curves than the limit allows" (seed: u32) {
  var rng = random.new(seed)
  strokes = List.filled_by(1 + rng.below(12), _ => samples.any_stroke(edit rng))
  warps = any_small_brushes(edit rng, strokes) + any_mixed_stack(edit rng)
  roomy = Options { tolerance: 0.1, max_halvings: 50, grid_cells: 0, strength_steps: 1 }
  needed = bend.apply(strokes, warps, roomy).outlines

  // The limit is just above or just below what one of them needs.
  enough = (needed[rng.below(needed.size)].segments.size - 1).bit_width()
  options = Options { ..roomy, max_halvings: max(enough - rng.below(2), 0) }
  lossy = by_both_calls(strokes, warps, options)
  var expected = List<Rough>()
  for i, outline in lossy.outlines {
    expect outline.segments.size <= 1 << options.max_halvings
    if needed[i].segments.size <= 1 << options.max_halvings {
      expect outline == needed[i]
    } else {
      expected.push(Rough { ..first_side, outline: i })
    }
  }

  expect lossy.rough == expected

  // Under a mirror everything folds, so half of the strength is tested, with the same limit.
  flipped = warps + [stacks.zoom(0.25, 1.0)]
  halfway = Options { ..options, strength: 2.0, strength_steps: 2 }
  tested = bend.apply_lossy(strokes, flipped, halfway)
  if tested.safe_strength == 1.0 {
    counts = bend.apply(strokes, flipped, roomy).outlines.map(outline => outline.segments.size)
    for i, count in counts {
      expect tested.rough.has(Rough { ..first_side, outline: i })
        == (count > 1 << options.max_halvings)
    }
  }
}

// Each is on one of the strokes, and may be so small that it takes many halvings to reach.
fn any_small_brushes(edit rng: Rng, strokes: [Outline]) -> List<Warp> {
  List.filled_by(rng.below(6), _ => {
    center = plain.point_on(plain.curves(strokes[rng.below(strokes.size)])[0], rng.float())
    radius = 10.0.pow(between(edit rng, -7.0, 1.0))
    if rng.chance(0.5) {
      Warp.twist(center, radius, degrees: between(edit rng, -300.0, 300.0))
    } else {
      Warp.push(center, radius, offset: samples.near(edit rng, Point(0.0, 0.0), 0.2 * radius))
    }
  })
}

test "a segment that needs more than 50 halvings is rough, however few its curves" {
  speck: List<Warp> = [:twist(Point(0.0, 0.0), radius: 1e-20, degrees: 90.0)]
  (rule, options) =
    ([line(Point(0.0, 0.0), Point(400.0, 0.0))], Options { max_halvings: each(12, 50) })
  lossy = by_both_calls(rule, speck, options)
  expect lossy.rough == [first_side] and lossy.outlines[0].segments.size == options.max_halvings + 1
}

test "a poster under a very fine wave fails at its first segment" {
  expect bend.apply(squares(22_000), fine_wave) fails :subdivision_limit(rough)
    and rough == first_side
}

test "a bad outline is reported ahead of the limit" {
  var artwork = squares(22_000)
  artwork[21_999].start = Point(F64.nan(), 0.0)
  expect bend.apply(artwork, fine_wave) fails :bad_outline(21_999)
}

test "apply fails in time wherever the first rough segment is, at any limit" (seed: u32) {
  var rng = random.new(seed)
  max_halvings = 30 + rng.below(21)
  wave = Warp.wave(pole_x: 0.0, wavelength: (0.5).powi(max_halvings), amplitude: 10.0)

  // The wave leaves upright lines straight, and every other segment would take billions of curves.
  (outline, segment) = (rng.below(2000), rng.below(600))
  steps = List.filled_by(segment + 1 + rng.below(600), i => {
    Segment.line(Point(50.0 * F64(max(i + 1 - segment, 0)), F64(i + 1)))
  })

  artwork = List.filled(outline, line(Point(0.0, 0.0), Point(0.0, 90.0)))
    + [Outline { start: Point(0.0, 0.0), segments: steps, is_closed: rng.chance(0.5) }]
    + squares(rng.below(100))
  warps: List<Warp> = if rng.chance(0.5) { [wave] } else { [wave, mirror] }
  expect bend.apply(artwork, warps, Options {
    max_halvings,
    tolerance: 1.0,
  }) fails :subdivision_limit(rough) and rough == Rough { outline, segment, strength: 1.0 }
}

const unit = [line(Point(0.0, 0.0), Point(1.0, 0.0))]

// The wave makes 2 to this power curves of that line, and the twist adds a few.
fn ripples_and_speck(halvings: Int) -> List<Warp> {
  wave = Warp.wave(pole_x: 0.0, wavelength: 2.0 * (0.5).powi(halvings), amplitude: 1e-20)
  [:twist(Point(0.3, 0.0), radius: 1e-9, degrees: 90.0), wave]
}

test "a limit that's too high to count up to is still reached promptly, by just twice the curves" {
  max_halvings = each(17, 30, 45)
  expect bend.apply(unit, ripples_and_speck(max_halvings + 1), Options {
    max_halvings,
  }) fails :subdivision_limit(rough) and rough == first_side
}

test "at a high limit, a few curves still decide whether a segment is rough" {
  options = Options { max_halvings: 17, grid_cells: 0 }
  expect bend.apply(unit, ripples_and_speck(16), options).outlines[0].segments.size > 1 << 16
  expect bend.apply(unit, ripples_and_speck(17), options) fails :subdivision_limit(_)
}

test "apply returns the lossy call's answer, or names its first rough segment" (seed: u32) {
  var rng = random.new(seed)
  artwork = any_artwork(edit rng) + any_artwork(edit rng) + any_artwork(edit rng)

  // Some of these need so many curves that `apply` looks for the limit before it makes them.
  ripples = Warp.wave(0.0, wavelength: 10.0.pow(between(edit rng, 0.0, 2.0)), amplitude: 3.0)
  warps = any_mixed_stack(edit rng) + [ripples]
  options = Options { max_halvings: 6 + rng.below(8), grid_cells: 2, strength_steps: 2 }
  _ = by_both_calls(artwork, warps, options)
}

test "a bend that needs very many curves, but not the limit, still gets them" {
  ripples: List<Warp> = [:wave(pole_x: 0.0, wavelength: 1.0, amplitude: 10.0)]
  bent = bend.apply(squares(30), ripples)
  expect bent.outlines.sum(outline => outline.segments.size) > 25_000
  expect bent == bend.apply_lossy(squares(30), ripples)

  too_long = line(Point(0.0, -1e308), Point(0.0, 1e308))
  expect bend.apply(squares(70) + [too_long], ripples) fails :overflow
}

test "a poster in a badge with too many corners fails at its first segment" {
  teeth = List.filled_by(800, i => Segment.line(Point(0.5 * F64(i + 1), F64((i + 1) % 2))))
  frame = Frame { left: 0.0, top: 0.0, right: 50.0, bottom: 50.0 }
  fill = Warp.fill(frame, drawn.with_top(Point(0.0, 0.0), teeth), left: 0.0, right: 400.0)
  expect bend.apply(List.filled(22_000, rectangle(frame)), [fill], Options {
    max_halvings: 9,
  }) fails :subdivision_limit(rough) and rough == first_side
}
