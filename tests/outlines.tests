// Bent outlines keep their order and their closure, and stay within the tolerance. Bad input is
// refused.

import bend { Frame, Options, Outline, Point, Rough, Segment, Warp }
import random { Rng }
import ./checks { expect_refusal }
import ./plain { direction, distance }
import ./samples { any_artwork, any_stroke, banner, bar, between, line, near, rectangle }
import ./stacks { any_mixed_stack, any_stack, arch, maybe_warp }

test "bent outlines stay in order, closed, and within tolerance of the plain version" (seed: u32) {
  var rng = random.new(seed)
  (artwork, warps) = (any_artwork(edit rng), any_stack(edit rng))
  (strength, tolerance) = (between(edit rng, 0.05, 1.2), 10.0.pow(between(edit rng, -3.0, 1.0)))
  bent = bend.apply(artwork, warps, Options { strength, tolerance, max_halvings: 20 }).outlines
  expect bent.size == artwork.size

  for i, outline in artwork {
    expect bent[i].is_closed == outline.is_closed
    expect not outline.is_closed or bent[i].end() == bent[i].start
    expect plain.worst_error(outline, bent[i], warps, strength) is some(error)
      and error <= tolerance
  }
}

test "each of many outlines is bent exactly as it would be alone" {
  // These fill several groups, and one of them is larger than a group by itself.
  var artwork =
    List.filled_by(150, i => rectangle(Frame { ..banner, left: F64(i), right: F64(2 * i + 5) }))
  zigzag = List.filled_by(300, i => Segment.line(Point(F64(i), F64(i % 2))))
  artwork.insert(70, Outline { start: Point(0.0, 9.0), segments: zigzag, is_closed: true })

  bent = bend.apply(artwork, arch).outlines
  expect bent == artwork.map(outline => bend.apply([outline], arch).outlines[0])
}

test "the line that completes a closed outline is bent too" {
  twist: List<Warp> = [:twist(center: Point(0.0, 50.0), radius: 40.0, degrees: 90.0)]
  bent = bend.apply([bar], twist).outlines[0]
  expect bent.segments.size > 10 and bent.end() == bent.start
  expect plain.worst_error(bar, bent, twist) is some(error) and error <= 0.01
}

test "no outlines come back as none, and an outline that's only a point is moved as one" {
  expect bend.apply([], arch).outlines == []

  dot = Outline { start: Point(30.0, 40.0), segments: [], is_closed: each(true, false) }
  moved = bend.move_points([dot.start], arch)[0].point
  expect bend.apply([dot], arch).outlines == [Outline { ..dot, start: moved }]
}

test "points are only added where they're needed" {
  expect bend.apply([bar], []).outlines[0].segments.size == 4

  // An arc leaves upright lines straight, and a bulge makes a parabola, which one cubic can draw.
  expect bend.apply([line(Point(9.0, 0.0), Point(9.0, 100.0))], arch).outlines[0].segments.size == 1
  expect bend.apply([bar], [:bulge(banner, 0.8)]).outlines[0].segments.size == 4

  push = Warp.push(center: Point(50.0, 0.0), radius: 2.0, offset: Point(0.0, 1.0))
  segments = bend.apply([line(Point(0.0, 0.0), Point(400.0, 0.0))], [push]).outlines[0].segments
  expect segments.any(segment => segment.end().y > 0.9)
  expect segments.count(segment => segment.end().x > 110.0) <= 3
}

test "a warp that's turned right down adds no points, however small its details" {
  center = Point(30.0, 0.0)
  warps: List<Warp> = [
    :wave(pole_x: 0.0, wavelength: 0.01, amplitude: 0.0),
    :twist(center, radius: 0.01, degrees: 0.0),
    :push(center, radius: 0.01, offset: Point(0.0, 0.0)),
  ]

  expect bend.apply([bar], warps).outlines[0].segments.size == 4
}

test "a small push is noticed where an earlier warp has stretched the artwork onto it" {
  stretch =
    Warp.corners(banner, Point(0.0, 0.0), Point(4e4, 0.0), Point(4e4, 100.0), Point(0.0, 100.0))
  warps: List<Warp> = [stretch, :push(Point(137.0, 0.0), radius: 3.0, offset: Point(0.0, 1.0))]
  segments = bend.apply([line(Point(0.0, 0.0), Point(4.0, 0.0))], warps).outlines[0].segments
  expect segments.any(segment => segment.end().y > 0.9)
}

test "a push is noticed where a line only clips its rim, between two samples" {
  rule = line(Point(-1480.0, 3960.0), Point(2480.0, 3960.0))
  push: List<Warp> = [:push(Point(0.0, 0.0), radius: 4000.0, offset: Point(0.0, 2000.0))]
  bent = bend.apply([rule], push).outlines[0]
  expect plain.worst_error(rule, bent, push) is some(error) and error <= 0.01
}

test "a curve that only clips a brush is within tolerance, whatever comes before and after" (
  seed: u32,
) {
  var rng = random.new(seed)
  for _ in 0..10 {
    (stroke, before, after) = (any_stroke(edit rng), maybe_warp(edit rng), maybe_warp(edit rng))
    (brush, dent) = any_clipping_brush(edit rng, stroke, before)
    (across, down) = (10.0.pow(between(edit rng, 0.0, 2.0)), 10.0.pow(between(edit rng, 0.0, 2.0)))
    warps = before + [brush] + after + [stacks.zoom(across, down)]

    // It's about the size of the dent, so that leaving out even a part of that is noticed.
    tolerance = max(dent * max(across, down) * between(edit rng, 0.05, 1.0), 1e-6)
    bent = bend.apply([stroke], warps, Options { tolerance, max_halvings: 20, strength_steps: 1 })
    expect plain.worst_error(stroke, bent.outlines[0], warps) is some(error) and error <= tolerance
  }
}

// Returns a push or a twist whose rim just takes in some point of the warped stroke, from one side,
// and about how far it moves that point.
fn any_clipping_brush(edit rng: Rng, stroke: Outline, warps: [Warp]) -> (Warp, F64) {
  (controls, t) = (plain.curves(stroke)[0], rng.float())
  [point, next] =
    [t, t + 1e-6].map(at => plain.move(plain.point_on(controls, at), warps)) else never
  ahead = direction(point, next)
  side = Point(-ahead.y, ahead.x).times(if rng.chance(0.5) { 1.0 } else { -1.0 })
  (radius, depth) = (10.0.pow(between(edit rng, 1.5, 3.3)), 10.0.pow(between(edit rng, -3.5, -1.3)))
  center = point.plus(side.times(radius * (1.0 - depth)))
  brush: Warp = if rng.chance(0.5) {
    :push(center, radius, offset: near(edit rng, Point(0.0, 0.0), radius))
  } else {
    :twist(center, radius, degrees: between(edit rng, -90.0, 90.0))
  }

  (brush, distance(plain.move(point, [brush]), point))
}

test "a squiggle in the middle of a bulge is within tolerance" {
  turns = Segment.cubic(Point(158.0, 86.0), Point(250.0, 16.0), Point(182.0, 46.0))
  squiggle = Outline { start: Point(206.0, 48.0), segments: [turns], is_closed: false }
  bulge: List<Warp> = [:bulge(banner, 0.5)]
  bent = bend.apply([squiggle], bulge).outlines[0]
  expect plain.worst_error(squiggle, bent, bulge) is some(error) and error <= 0.01
}

test "a tolerance that a curve just misses gets a closer one, however it doubles back" (seed: u32) {
  var rng = random.new(seed)
  for _ in 0..40 {
    squiggle = any_squiggle(edit rng, banner.center())

    // Each of these turns from bending one way to the other at the banner's center.
    warps = List.filled_by(1 + rng.below(2), _ => match rng.below(3) {
      0 => Warp.wave(pole_x: 200.0, wavelength: between(edit rng, 400.0, 2000.0), amplitude: 30.0)
      else => Warp.bulge(banner, between(edit rng, -0.9, 0.9))
    })

    var tolerance = 1e9
    for _ in 0..2 {
      bent = bend.apply([squiggle], warps, Options { tolerance, grid_cells: 0 }).outlines[0]
      error = plain.worst_error(squiggle, bent, warps) else panic("the curves don't match")
      expect error <= tolerance
      tolerance = max(0.99 * error, 1e-9)
    }
  }
}

// One curve that crosses the center about three times, both across and down.
fn any_squiggle(edit rng: Rng, center: Point) -> Outline {
  size = near(edit rng, Point(0.0, 0.0), 10.0)
  [start, first, second, end] = [1.0, -5.0, 5.0, -1.0].map(reach => {
    arm = near(edit rng, Point(reach, reach), 1.0)
    center.plus(Point(arm.x * size.x, arm.y * size.y))
  }) else never

  Outline { start, segments: [:cubic(first, second, end)], is_closed: false }
}

test "bad outlines, warps and options are refused" {
  expect bend.apply([bar, line(Point(0.0, 0.0), Point(F64.nan(), 0.0))], arch) fails :bad_outline(1)
  expect bend.apply([bar], [:bulge(banner, F64.nan())]) fails :bad_warp(0)
  expect bend.apply([bar], arch, Options { strength: -1.0 }) fails :bad_strength

  tolerance = each(0.0, -1.0, F64.nan(), F64.infinity())
  expect bend.apply([bar], arch, Options { tolerance }) fails :bad_tolerance
}

test "the strength is judged first, then the warps, then the tolerance, and then the outlines" {
  lost = [Outline { start: Point(F64.nan(), F64.nan()), segments: [], is_closed: false }]
  flat: List<Warp> = [:wave(pole_x: 0.0, wavelength: 0.0, amplitude: 1.0)]
  (warps, strength, tolerance, message) = each(
    (flat, -1.0, 0.0, "the strength has to be finite, and 0 or more"),
    (flat, 1.0, 0.0, "warp 0 has a number that isn't finite, or a size that isn't positive"),
    (List<Warp>(), 1.0, 0.0, "the tolerance has to be finite, and more than 0"),
    (List<Warp>(), 1.0, 0.01, "outline 0 has a point that isn't finite"),
  )

  expect_refusal(lost, warps, Options { strength, tolerance }, message)
}

test "a lone level line can be arched or bulged in its own frame" {
  rule = [line(Point(0.0, 50.0), Point(400.0, 50.0))]
  frame = Frame.around(rule) else panic("there's an outline")
  arched = bend.apply(rule, [:arc(frame, degrees: 90.0)])
  outline = arched.outlines[0]
  expect distance(outline.start, Point(19.937, 124.585)) < 5e-4
  expect outline.segments.any(segment => distance(segment.end(), Point(200.0, 50.0)) < 5e-4)
  expect distance(outline.end(), Point(380.063, 124.585)) < 5e-4 and arched.folds == []
  expect bend.apply(rule, [:bulge(frame, 0.5)]) == bend.apply(rule, [])
}

test "a flat frame can't be stretched, and no frame may be upside down or have no width" {
  (left, right) = (Point(0.0, 50.0), Point(400.0, 50.0))
  flat = Frame { left: 0.0, top: 50.0, right: 400.0, bottom: 50.0 }
  warp = each(
    Warp.corners(flat, left, right, right, left),
    Warp.arc(Frame { ..flat, bottom: 49.0 }, degrees: 90.0),
    Warp.bulge(Frame { ..flat, bottom: 49.0 }, 0.5),
    Warp.arc(Frame { ..flat, right: 0.0 }, degrees: 90.0),
    Warp.bulge(Frame { ..flat, right: 0.0 }, 0.5),
    Warp.arc(Frame { ..flat, top: F64.infinity(), bottom: F64.infinity() }, degrees: 90.0),
  )

  expect bend.apply([line(left, right)], [warp]) fails :bad_warp(0)
}

test "an overflow is a failure, even for the lossy call" {
  expect bend.apply_lossy([bar], [:bulge(banner, 1e308)]) fails :overflow
  expect bend.apply_lossy([line(Point(-1e308, 0.0), Point(1e308, 0.0))], []) fails :overflow
}

test "a problem says where it is" {
  limit = bend.Problem.subdivision_limit(Rough { outline: 3, segment: 7, strength: 1.0 })
  expect "{limit}" == "segment 7 of outline 3 needs more halvings than max_halvings allows"
  expect "{bend.Problem.bad_outline(2)}" == "outline 2 has a point that isn't finite"
}

test "a bad number is refused wherever it is in an outline, whatever the warps" (seed: u32) {
  var rng = random.new(seed), numbers = List.filled_by(14, _ => between(edit rng, 0.0, 100.0))
  numbers[rng.below(14)] = each(F64.nan(), F64.infinity(), -F64.infinity())
  at = numbers.chunks(2).map(pair => Point(pair[0], pair[1]))
  segments: List<Segment> = [:line(at[1]), :quadratic(at[2], at[3]), :cubic(at[4], at[5], at[6])]
  (artwork, warps) = (any_artwork(edit rng), any_mixed_stack(edit rng))
  bad = Outline { start: at[0], segments, is_closed: rng.chance(0.5) }
  expect bend.apply(artwork + [bad, bad], warps) fails :bad_outline(index) and index == artwork.size
  expect bend.move_points(at, warps) fails :bad_point(index) and not at[index].is_finite()
}

test "a bad outline is named even if an earlier one overflows, or it's only a point" {
  dot = Outline { start: Point(F64.nan(), 0.0), segments: [], is_closed: each(true, false) }
  expect bend.apply([bar, dot], [:bulge(banner, 1e308)]) fails :bad_outline(1)
  expect bend.apply([dot], []) fails :bad_outline(0)
}
