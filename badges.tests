import math { tau }
import random
import ./shapes { Segment }
import ./tests/drawn {
  any_badge, bow_tie, disc, lens, polygon, redrawn, ribbon, shield, stair, with_top,
}
import ./tests/plain
import ./tests/samples { between }

test "a badge's edges are the plain version's, between left and right and beyond" (seed: u32) {
  var rng = random.new(seed)
  outline = any_badge(edit rng)
  (left, right) =
    each((0.0, 400.0), (between(edit rng, 0.0, 199.0), between(edit rng, 200.0, 400.0)))
  badge = Badge.of(outline, left, right)
  knots = plain.curves(outline).map(curve => curve[0].x + between(edit rng, -1e-3, 1e-3))
  for x in knots + List.filled_by(20, _ => between(edit rng, -50.0, 450.0)) {
    (top, bottom) = plain.edges_at(x, outline, left, right)
    slack = if left <= x <= right { 1e-10 } else { 1e-7 }
    expect (badge.top.height(x).y - top).abs() < slack
    expect (badge.bottom.height(x).y - bottom).abs() < slack
    expect not left <= x <= right or 0.0 < badge.least_gap <= bottom - top + 1e-10
  }
}

test "a badge that doesn't fit says why, however it's drawn" {
  hook =
    with_top(Point(0.0, 0.0), [:cubic(Point(600.0, 0.0), Point(-200.0, 50.0), Point(400.0, 50.0))])
  (outline, left, right, misfit) = each(
    (shield, 0.0, 401.0, Misfit.too_narrow),
    (shield, -1.0, 400.0, Misfit.too_narrow),
    (shield, 500.0, 600.0, Misfit.too_narrow),
    (lens, 0.0, 300.0, Misfit.edges_meet),
    (lens, 100.0, 400.0, Misfit.edges_meet),
    (bow_tie, 0.0, 400.0, Misfit.edges_meet),
    (disc, 0.0, 360.0, Misfit.too_steep),
    (ribbon, 20.0, 360.0, Misfit.extra_crossing),
    (stair, 0.0, 400.0, Misfit.extra_crossing),
    (hook, 0.0, 400.0, Misfit.extra_crossing),
  )

  drawing = redrawn(outline, each(0..6), each(false, true))
  expect Badge.of(drawing, left, right) fails Misfit(reason) and reason == misfit
}

test "a badge has to be closed, and more than a point or a line" {
  expect Badge.of(Outline { ..lens, is_closed: false }, 100.0, 300.0) fails :open
  expect Badge.of(polygon([(5.0, 5.0)]), 0.0, 10.0) fails :too_narrow
  expect Badge.of(polygon([(0.0, 0.0), (10.0, 5.0)]), 0.0, 10.0) fails :edges_meet
}

test "an edge may be as steep as 100 to 1, even in the middle of a curve" {
  spike = [Point(10.0, 0.0), Point(11.0, -100.0), Point(12.0, 0.0), Point(400.0, 0.0)]
  expect Badge.of(with_top(Point(0.0, 0.0), spike.map(at => Segment.line(at))), 0.0, 400.0) succeeds

  // At its middle, it rises by its height for every 200 across.
  (height, fits) = each((19_990.0, true), (20_010.0, false))
  slide = Segment.cubic(Point(200.0, -height), Point(200.0, 0.0), Point(400.0, 0.0))
  expect (Badge.of(with_top(Point(0.0, -height), [slide]), 0.0, 400.0) succeeds) == fits
}

test "a disc fits until it's too steep" {
  expect Badge.of(disc, 0.011, 399.989) succeeds
  expect Badge.of(disc, 0.009, 300.0) fails :too_steep
}

test "curved edges may come very close, but not touch" {
  // The top dips to its depth, a third of the way along.
  (depth, fits) = each((99.999_999, true), (100.0, false), (100.000_001, false))
  dip = Segment.cubic(Point(100.0, 2.25 * depth), Point(300.0, 0.0), Point(400.0, 0.0))
  expect (Badge.of(with_top(Point(0.0, 0.0), [dip]), 0.0, 400.0) succeeds) == fits
}

test "segments of no length are ignored, and so is where a line's handles are" {
  (start, knot, end) = (Point(0.0, 0.0), Point(100.0, 50.0), Point(400.0, 0.0))
  first: Segment = each(
    Segment.line(knot),
    Segment.quadratic(start, knot),
    Segment.cubic(start, knot, knot),
    Segment.cubic(knot, start, knot),
  )

  top: List<Segment> = [first, :line(knot), :cubic(knot, knot, knot), :line(end), :line(end)]
  edge = Badge.of(with_top(start, top), 0.0, 400.0).top
  for x in [-10.0, 0.0, 50.0, 99.0] {
    expect edge.height(x).y.is_near(x / 2.0, 1e-12) and edge.height(x).slope.is_near(0.5, 1e-12)
  }
}

test "a badge fits though rounding has left its end beside its start" {
  start = tau * F64(each(0..16)) / 16.0
  corners = List.filled_by(17, i => start + tau * F64(i) / 16.0)
  ring = polygon(corners.map(angle => (200.0 * angle.cos(), 200.0 * angle.sin())))
  expect Badge.of(ring, -190.0, 190.0) succeeds
}

test "outside left and right, a badge can be any shape" {
  // The top turns back at both ends, and the tails run out of range.
  top: List<Segment> = [
    :cubic(Point(-900.0, 0.0), Point(1300.0, 0.0), Point(450.0, 0.0)),
    :line(Point(1e308, -1e308)),
    :line(Point(500.0, 1e308)),
  ]

  badge = Badge.of(with_top(Point(-50.0, 0.0), top), 0.0, 400.0)
  expect badge.top.height(123.0).y == 0.0 and badge.least_gap == 100.0
}

test "a badge has a crease at each corner of its edges, and none where they're smooth" {
  expect Badge.of(shield, 0.0, 400.0).creases == [150.0]
  expect Badge.of(shield, 150.0, 400.0).creases == []
  expect Badge.of(disc, 1.0, 399.0).creases == []

  knot = Point(100.0, 0.0)
  hooked: List<Segment> = [:line(knot), :cubic(knot, Point(110.0, 0.0), Point(400.0, 50.0))]
  expect Badge.of(with_top(Point(0.0, 0.0), hooked), 0.0, 400.0).creases == []
}

test "past a retracted handle, an edge carries on in the curve's own direction" {
  (start, end) = (Point(100.0, 0.0), Point(400.0, 0.0))
  top = each(
    Segment.cubic(start, Point(110.0, -50.0), end),
    Segment.cubic(Point(390.0, -50.0), end, end),
  )
  sides: List<Segment> = [top, :line(Point(400.0, 100.0)), :line(Point(100.0, 100.0))]
  edge = Badge.of(Outline { start, segments: sides, is_closed: true }, 100.0, 400.0).top
  expect max(edge.height(0.0).y, edge.height(500.0).y).is_near(500.0, 1e-9)
}
