// Outlines under a fill get a corner at each crease, and stay within the tolerance.

import bend { Frame, Options, Outline, Point, Segment, Warp }
import random
import ./checks { checked }
import ./drawn { any_badge, disc, polygon, redrawn, shield, with_top }
import ./plain { distance }
import ./reference
import ./samples {
  any_artwork, any_point, any_stroke, banner, bar, between, line, long_banner, long_bar,
}
import ./stacks { any_fill, any_filled_stack, any_stack }

const into_shield: List<Warp> = [:fill(long_banner, shield, left: 0.0, right: 400.0)]

// The joins that turn by 0.001 degrees or more.
fn corners(outline: Outline) -> List<Point> {
  curves = plain.curves(outline)
  var found = List<Point>()
  for i in Int(not outline.is_closed)..curves.size {
    degrees = plain.turn(curves[(i - 1).floor_mod(curves.size)], curves[i]) else 180.0
    if degrees >= 0.001 { found.push(curves[i][0]) }
  }

  found
}

fn has_corner(outline: Outline, point: Point) -> Bool {
  corners(outline).any(corner => distance(corner, point) < 1e-6)
}

// A badge as large as the long bar, with a notch in its top at each of these places.
fn notched(xs: [F64], width: F64, depth: F64) -> Warp {
  notches =
    xs.map(x => [(x - width / 2.0, 0.0), (x, depth), (x + width / 2.0, 0.0)].list()).flatten()
  badge = polygon([(0.0, 0.0)].list() + notches + [(1600.0, 0.0), (1600.0, 100.0), (0.0, 100.0)])
  :fill(long_banner, badge, left: 0.0, right: 1600.0)
}

test "the long bar comes back as the shield, whichever way that's drawn" {
  fill = Warp.fill(long_banner, each(shield, redrawn(shield, 3, true)), left: 0.0, right: 400.0)
  outline = checked(long_bar, [fill])
  expect outline.is_closed and outline.end() == outline.start and outline.segments.size == 5
  expect plain.curves(shield).all(side => has_corner(outline, side[0]))

  bent = bend.apply([long_bar], [fill])
  expect bent.folds == [] and bent.safe_strength == 1.0
}

test "a line across the disc stays smooth" {
  rule = line(Point(0.0, 25.0), Point(1600.0, 25.0))
  bent = checked(rule, [:fill(long_banner, disc, left: 40.0, right: 360.0)])
  expect bent.segments.any(segment => distance(segment.end(), Point(200.0, 100.0)) < 0.01)
  expect corners(bent) == []
}

test "the long bar fills a disc that's almost too steep, within the limit" {
  expect corners(checked(long_bar, [:fill(long_banner, disc, left: 0.011, right: 399.989)])).size
    == 4
}

test "a narrow notch is followed, by itself or after a twist" {
  fill = notched([812.0], width: 2.0, depth: 30.0)
  bent = checked(long_bar, [fill])
  expect has_corner(bent, Point(812.0, 30.0)) and bent.segments.size == 7

  twisted = checked(long_bar, [:twist(Point(800.0, 50.0), radius: 200.0, degrees: 30.0), fill])
  expect corners(twisted).size == 10
}

test "a notch is followed however small it is, once a later warp makes it matter" {
  width = each(1e-4, 1e-6)
  fill = notched([812.3], width, depth: width)
  expect checked(long_bar, [fill]).segments.size == 4
  expect corners(checked(long_bar, [fill, stacks.zoom(1.0, 0.1 / width)])).size == 7
}

test "a small, smooth bump is followed, and makes no corner" {
  size = each(1.0, 0.01, 0.001)
  at = [(0.0, 0.0), (1.0, 0.0), (1.0, 30.0), (2.0, 30.0), (3.0, 30.0), (3.0, 0.0), (4.0, 0.0)].map(
    ((x, y)) => Point(123.0 + size * x, size * y)
  )
  top: List<Segment> = [
    :line(at[0]),
    :cubic(at[1], at[2], at[3]),
    :cubic(at[4], at[5], at[6]),
    :line(Point(400.0, 0.0)),
  ]
  bent = checked(long_bar, [:fill(long_banner, with_top(Point(0.0, 0.0), top), 0.0, 400.0)])
  expect corners(bent).size == 4
}

test "a curve that only pokes across a crease, between two samples, gets both corners" {
  // It turns back 0.1 past the crease, a third of the way along.
  hook = Segment.quadratic(Point(800.1, 100.0), Point(200.1, 150.0))
  stroke = Outline { start: Point(500.1, 50.0), segments: [hook], is_closed: false }
  found = corners(checked(stroke, into_shield))
  expect found.size == 2 and found.all(corner => corner.x.is_near(150.0, 1e-9))
}

test "a thousand notches are within the limit, and each corner takes one curve" {
  fill = notched(List.filled_by(1000, i => 1.0 + 1.5 * F64(i)), width: 1.0, depth: 5.0)
  expect bend.apply([long_bar], [fill]).outlines[0].segments.size == 3004
}

test "thousands of faint creases don't each need a point" {
  top = List.filled_by(10_000, i => {
    Segment.line(Point(0.04 * F64(i + 1), 20.0 * (F64(i + 1) / 5000.0).sin()))
  })

  fill = Warp.fill(long_banner, with_top(Point(0.0, 0.0), top), left: 0.0, right: 400.0)
  expect bend.apply([long_bar], [fill]).outlines[0].segments.size < 200
}

test "a cut at a crease counts toward the subdivision limit" {
  expect bend.apply([long_bar], into_shield, Options { max_halvings: 1 }) succeeds

  options = Options { max_halvings: 0 }
  expect bend.apply([long_bar], into_shield, options) fails :subdivision_limit(rough)
    and rough.segment == 2
  lossy = bend.apply_lossy([long_bar], into_shield, options)
  expect lossy.rough.map(place => place.segment) == [2] and lossy.outlines[0].segments.size == 4
}

test "a line that ends on a crease stays one straight curve, whichever side rounding puts it" {
  x = 600.0 + each(0.0, 1e-12, -1e-12)
  kite =
    redrawn(polygon([(x, 100.0), (0.0, 100.0), (x, 50.0), (1600.0, 50.0)]), 0, each(false, true))
  bent = bend.apply([kite], into_shield, Options { max_halvings: 0 }).outlines[0]
  expect plain.worst_error(kite, bent, into_shield) is some(error) and error < 1e-6
}

test "an upright stem along a crease stays one upright curve" {
  bent = bend.apply([line(Point(600.0, -20.0), Point(600.0, 130.0))], into_shield).outlines[0]
  expect plain.curves(bent) is [curve] and curve.all(point => point.x.is_near(150.0, 1e-9))
}

test "with fills anywhere in the stack, an outline is within tolerance unless it's rough" (
  seed: u32,
) {
  var rng = random.new(seed)
  (outline, warps) = (any_stroke(edit rng), any_filled_stack(edit rng))
  options = Options {
    strength: if rng.chance(0.5) { 1.0 } else { between(edit rng, 0.05, 1.2) },
    tolerance: 10.0.pow(between(edit rng, -3.0, 1.0)),
    max_halvings: if rng.chance(0.8) { 30 } else { rng.below(10) },
    grid_cells: 0,
    strength_steps: 1,
  }

  if options.max_halvings == 30 or bend.apply_lossy([outline], warps, options).rough == [] {
    _ = checked(outline, warps, options)
  }
}

test "under a fill, a tolerance that a curve just misses gets a closer one" (seed: u32) {
  var rng = random.new(seed), tolerance = 10.0.pow(between(edit rng, -1.0, 3.0))
  (stroke, warps) = (any_stroke(edit rng), [any_fill(edit rng)].list())
  for _ in 0..4 {
    options = Options { tolerance, max_halvings: 30, grid_cells: 0, strength_steps: 1 }
    (bent, ends) = (checked(stroke, warps, options), reference.curve_ends(stroke, warps, options))
    error = plain.worst_filled_error(stroke, bent, ends, warps, 1.0) else never
    tolerance = max(0.99 * error, 1e-4)
  }
}

test "a smooth stroke only gets a corner on a crease, and none from a smooth badge" (seed: u32) {
  expect_smooth(seed)
}

test "a smooth stroke gets no corner where it starts on a badge's knot, and comes back across it" {
  expect_smooth(1_225_937_486)
}

fn expect_smooth(seed: u32) {
  var rng = random.new(seed)
  is_smooth = rng.chance(0.5)
  (before, badge) = (any_stack(edit rng), any_badge(edit rng, is_smooth))
  warps = before + [Warp.fill(banner, badge, left: 0.0, right: 400.0)]
  options = Options { max_halvings: 30, grid_cells: 0, strength_steps: 1 }
  bent = bend.apply([line(any_point(edit rng), any_point(edit rng))], warps, options).outlines[0]
  for corner in corners(bent) {
    expect not is_smooth and plain.curves(badge).any(side => side[0].x.is_near(corner.x, 1e-7))
  }
}

test "a retracted handle stays smooth under smooth badges, wherever they are in the stack" (
  seed: u32,
) {
  var rng = random.new(seed)
  knot = Point(F64(rng.below(400)), F64(rng.below(100)))
  way = Point(F64(10 + rng.below(90)), F64(rng.below(41) - 20))
  segments: List<Segment> = [:line(knot), :cubic(knot, knot.plus(way), any_point(edit rng))]
  stroke = Outline { start: knot.minus(way), segments, is_closed: false }
  options = Options { max_halvings: 30, grid_cells: 0, strength_steps: 1 }
  expect corners(checked(stroke, any_filled_stack(edit rng, is_smooth: true), options)) == []
}

test "a badge's smooth join makes no corner, even where its handle is retracted" {
  knot = Point(each(100.0, 123.4), 0.0)
  top: List<Segment> = [:line(knot), :cubic(knot, Point(200.0, 0.0), Point(400.0, 60.0))]
  fill = Warp.fill(long_banner, with_top(Point(0.0, 0.0), top), left: 0.0, right: 400.0)
  expect corners(checked(long_bar, [fill], Options { tolerance: each(0.01, 1e-4) })).size == 4
}

test "a badge that's filled twice makes one corner for each crease" {
  (left, creases) = each((0.0, 1), (50.0, 2))
  again = Warp.fill(Frame { ..banner, bottom: 300.0 }, shield, left, right: 400.0)
  found = corners(checked(line(Point(0.0, 80.0), Point(1600.0, 90.0)), into_shield + [again]))
  expect found.size == creases
}

test "what reaches the last fill inside its frame ends up inside the badge" (seed: u32) {
  var rng = random.new(seed)
  (artwork, before) = (any_artwork(edit rng) + [bar], stacks.maybe_warp(edit rng))
  options = Options { tolerance: 10.0.pow(between(edit rng, -2.0, 0.0)), strength_steps: 1 }
  arriving = bend.apply(artwork, before, Options { tolerance: 1e-6, max_halvings: 30 }).outlines
  (frame, badge) = (Frame.around(arriving) else never, any_badge(edit rng))
  bent = bend.apply_lossy(artwork, before + [Warp.fill(frame, badge, 0.0, 400.0)], options)
  for i, outline in bent.outlines {
    if bent.rough.any(rough => rough.outline == i) { continue }
    for curve in plain.curves(outline) {
      expect is_near_badge(plain.point_on(curve, rng.float()), badge, options.tolerance)
    }
  }
}

// Whether the point is no further than this from the badge, either across or down.
fn is_near_badge(point: Point, badge: Outline, reach: F64) -> Bool {
  knots = plain.curves(badge).map(side => side[0].x).filter(x => (x - point.x).abs() <= reach)
  (knots + [point.x, point.x - reach, point.x + reach]).any(x => {
    (top, bottom) = plain.edges_at(x, badge, 0.0, 400.0)
    0.0 <= x <= 400.0 and top - reach <= point.y <= bottom + reach
  })
}
