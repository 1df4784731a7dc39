// A fill moves points into a badge, and refuses a badge that doesn't fit.

import bend { Frame, Misfit, Options, Outline, Point, Problem, Segment, Warp }
import random { Rng }
import ./checks { expect_refusal, lands_at }
import ./drawn { bow_tie, disc, lens, polygon, redrawn, ribbon, shield, stair, with_top }
import ./plain { distance }
import ./reference
import ./samples { any_point, banner, bar, between, line, long_banner, long_bar, rectangle }
import ./stacks { any_fill }

test "points land in the shield, whichever way it's drawn" {
  fill = Warp.fill(long_banner, each(shield, redrawn(shield, 3, true)), left: 0.0, right: 400.0)
  expect lands_at(fill, Point(600.0, 100.0), Point(150.0, 300.0))
  expect lands_at(fill, Point(600.0, 50.0), Point(150.0, 150.0))
  expect lands_at(fill, Point(1100.0, 100.0), Point(275.0, 250.0))
  expect lands_at(fill, Point(600.0, 100.0), Point(375.0, 200.0), strength: 0.5)
}

test "points land in the lens, below it, and along its edges' straight ends" {
  fill = Warp.fill(long_banner, lens, left: 100.0, right: 300.0)
  expect lands_at(fill, Point(0.0, 0.0), Point(100.0, 25.0))
  expect lands_at(fill, Point(800.0, 100.0), Point(200.0, 200.0))
  expect lands_at(fill, Point(800.0, 150.0), Point(200.0, 300.0))
  expect lands_at(fill, Point(-800.0, 0.0), Point(0.0, 75.0))

  stretch = bend.move_points([Point(0.0, 0.0)], [fill])[0].stretch
  expect distance(stretch.across, Point(0.125, -0.0625)) < 1e-9
  expect distance(stretch.down, Point(0.0, 1.5)) < 1e-9
}

test "artwork folds past where the lens's straight edges cross" {
  fill = Warp.fill(long_banner, lens, left: 100.0, right: 300.0)
  bent = bend.apply([line(Point(-2200.0, 50.0), Point(0.0, 50.0))], [fill])
  expect bent.folds != [] and bent.safe_strength == 0.4
}

test "points land in the disc" {
  fill = Warp.fill(long_banner, disc, left: 40.0, right: 360.0)
  expect lands_at(fill, Point(1506.25, 0.0), Point(341.25, 58.75))
  expect lands_at(fill, Point(1506.25, 25.0), Point(341.25, 129.375))
}

test "the ribbon fits between its tails" {
  fill = Warp.fill(long_banner, ribbon, left: 40.0, right: 360.0)
  expect lands_at(fill, Point(0.0, 0.0), Point(40.0, 0.0))
  expect lands_at(fill, Point(1600.0, 100.0), Point(360.0, 100.0))
}

test "on a crease, the stretching is that of one side" {
  fill = Warp.fill(long_banner, shield, left: 0.0, right: 400.0)
  slope = bend.move_points([Point(600.0, 100.0)], [fill])[0].stretch.across.y * 4.0
  expect slope.is_near(100.0 / 150.0, 1e-9) or slope.is_near(-100.0 / 250.0, 1e-9)
}

test "a fill's points and their stretching match the plain version" (seed: u32) {
  var rng = random.new(seed)
  (fill, strength) = (any_fill(edit rng), between(edit rng, 0.05, 1.2))
  points = List.filled_by(20, _ => any_point(edit rng))
  all_moved = bend.move_points(points, [fill], strength)
  expect all_moved == reference.move_points(points, [fill], strength)

  for i, moved in all_moved {
    expect distance(moved.point, plain.move(points[i], [fill], strength)) < 1e-6

    stretch = plain.stretch(points[i], [fill], strength)
    expect distance(moved.stretch.across, stretch.across) < 1e-4
    expect distance(moved.stretch.down, stretch.down) < 1e-4
  }
}

// Fills a badge from 0 to 400, whose top is one curve and whose bottom is level.
fn under_curve(start: Point, top: Segment, bottom: F64) -> List<Warp> {
  segments: List<Segment> = [top, :line(Point(400.0, bottom)), :line(Point(0.0, bottom))]
  [:fill(banner, Outline { start, segments, is_closed: true }, left: 0.0, right: 400.0)]
}

test "the last digit of a badge's retracted handle doesn't throw artwork away" {
  handle = Point(0.0, each(100.0, 100.00000000000001, 99.99999999999999))
  top = Segment.cubic(handle, Point(200.0, 50.0), Point(400.0, 100.0))
  warps = under_curve(Point(0.0, 100.0), top, bottom: 300.0)
  expect lands_at(warps[0], Point(-10.0, 0.0), Point(-10.0, 102.5))

  bent = bend.apply([rectangle(Frame { ..banner, left: -10.0 })], warps)
  expect distance(bent.outlines[0].start, Point(-10.0, 102.5)) < 1e-9
  expect bent.folds == [] and bent.safe_strength == 1.0
}

test "the last digit of a badge's retracted handle doesn't make a bend reach the limit" {
  handle = Point(0.0, each(5019.1, 5019.099999999999))
  top = Segment.cubic(handle, Point(200.0, 5004.1), Point(400.0, 5001.1))
  bent = bend.apply([bar], under_curve(Point(0.0, 5019.1), top, bottom: 5200.0))
  expect bent.outlines[0].segments.size == 9 and bent.folds == []
}

test "a handle that's retracted but for rounding acts as a retracted one, wherever the badge lies" (
  seed: u32,
) {
  var rng = random.new(seed)
  width = 10.0.pow(between(edit rng, -2.0, 4.0))
  left = width * [0.0, -1.0, between(edit rng, -50.0, 50.0)][rng.below(3)]
  level = width * [0.0, between(edit rng, -50.0, 50.0)][rng.below(2)]
  top = any_retracted_curve(edit rng).map(point => Point(left, level).plus(point.times(width)))
  (start, end) = (top[0], top[top.size - 1])
  handles = top[1..top.size - 1].map(handle => {
    if handle == start or handle == end { nudged(edit rng, handle, width) } else { handle }
  })

  (corner, is_backward) = (rng.below(4), rng.chance(0.5))
  [exact, fill] = [top, [start].list() + handles + [end]].map(curve => {
    floor = [end, start].map(point => Segment.line(Point(point.x, level + width)))
    badge = Outline { start, segments: [samples.segment_of(curve)].list() + floor, is_closed: true }
    Warp.fill(banner, redrawn(badge, corner, is_backward), start.x, end.x)
  }) else never

  for x in [-40.0, 0.0, 1e-3, 170.0, 400.0, 440.0] {
    landing = bend.move_points([Point(x, 0.0)], [fill])[0].point
    expect distance(landing, plain.move(Point(x, 0.0), [exact])) < 1e-6 * width
  }

  artwork = [bar, line(Point(-10.0, 0.0), Point(410.0, 0.0))]
  options = Options { tolerance: 1e-4 * width, grid_cells: 4 }
  expect bend.apply(artwork, [fill], options) == bend.apply(artwork, [exact], options)
}

// The control points of a curve from (0, 0) to an x of 1, with a handle or two on an end.
fn any_retracted_curve(edit rng: Rng) -> List<Point> {
  (start, end) = (Point(0.0, 0.0), Point(1.0, between(edit rng, -0.2, 0.2)))
  free = samples.near(edit rng, Point(0.5, 0.0), 0.2)
  match rng.below(7) {
    0 => [start, start, free, end]
    1 => [start, free, end, end]
    2 => [start, start, end, end]
    3 => [start, start, start, end]
    4 => [start, end, end, end]
    5 => [start, start, end]
    else => [start, end, end]
  }
}

// Changes its last digits, or those that it had where a badge of this size was drawn.
fn nudged(edit rng: Rng, point: Point, size: F64) -> Point {
  drawn_at = size * [0.0, 1.0, 1000.0][rng.below(3)]
  [x, y] = [point.x, point.y].map(number => {
    number + F64(rng.between(-3, 3)) * F64.epsilon() * (number.abs() + drawn_at)
  }) else never

  Point(x, y)
}

test "a badge's handle that's short, but more than rounding, still says which way its edge goes on" {
  top = Segment.cubic(Point(each(1e-3, 1e-6), 100.0), Point(200.0, 50.0), Point(400.0, 100.0))
  fill = under_curve(Point(0.0, 100.0), top, bottom: 300.0)[0]
  expect lands_at(fill, Point(-10.0, 0.0), Point(-10.0, 100.0))
}

test "a badge that doesn't fit is refused at any strength, with its warp's position" {
  (badge, left, right, misfit) = each(
    (Outline { ..shield, is_closed: false }, 0.0, 400.0, Misfit.open),
    (shield, 0.0, 401.0, Misfit.too_narrow),
    (lens, 0.0, 300.0, Misfit.edges_meet),
    (disc, 0.0, 360.0, Misfit.too_steep),
    (stair, 0.0, 400.0, Misfit.extra_crossing),
    (bow_tie, 0.0, 400.0, Misfit.edges_meet),
    (ribbon, 20.0, 360.0, Misfit.extra_crossing),
  )

  warps: List<Warp> = [:bulge(long_banner, 0.5), :fill(long_banner, badge, left, right)]
  (strength, wanted) = (each(1.0, 0.0), Problem.bad_badge(1, misfit))
  expect bend.apply([long_bar], warps, Options { strength }) fails problem and problem == wanted
  expect bend.apply_lossy([], warps, Options { strength }) fails problem and problem == wanted
  expect bend.move_points([], warps, strength) fails problem and problem == wanted
}

test "a badge's problem says what's wrong" {
  expect "{Problem.bad_badge(1, :open)}" == "the badge of warp 1 doesn't fit: it isn't closed"
}

fn expect_misfit(badge: Outline, right: F64, reason: Str) {
  fill = Warp.fill(banner, badge, left: 0.0, right)
  expect_refusal([bar], [fill], Options {}, "the badge of warp 0 doesn't fit: {reason}")
}

test "a badge that goes back over its edge doesn't fit, along it or up a spike" {
  detour = each([Point(100.0, 0.0)].list(), [Point(200.0, -40.0), Point(200.0, 0.0)].list())
  top = ([Point(200.0, 0.0)].list() + detour + [Point(400.0, 0.0)]).map(end => Segment.line(end))
  expect_misfit(
    with_top(Point(0.0, 0.0), top),
    right: 400.0,
    "an upright line between left and right meets it in more than two points",
  )
}

test "a badge that's too narrow, pinched or too steep says so" {
  triangle = polygon([(0.0, 0.0), (400.0, 0.0), (400.0, 100.0)])
  cliff = polygon([
    (0.0, 0.0),
    (200.0, 0.0),
    (201.0, -101.0),
    (400.0, -101.0),
    (400.0, 100.0),
    (0.0, 100.0),
  ])

  expect_misfit(shield, right: 401.0, "it doesn't reach from left to right")
  expect_misfit(triangle, right: 400.0, "its top and bottom edges meet")
  expect_misfit(cliff, right: 400.0, "an edge is steeper than 100 to 1")
}

test "a fill with a bad number or no size is a bad warp, even if its badge doesn't fit either" {
  bad = each(F64.nan(), F64.infinity())
  lost = Outline { ..shield, segments: shield.segments + [:line(Point(bad, 0.0))] }
  fill = each(
    Warp.fill(long_banner, shield, left: 200.0, right: 200.0),
    Warp.fill(long_banner, shield, left: 400.0, right: 0.0),
    Warp.fill(long_banner, shield, left: -bad, right: 400.0),
    Warp.fill(long_banner, lost, left: 0.0, right: 400.0),
    Warp.fill(Frame { ..long_banner, bottom: 0.0 }, shield, left: 0.0, right: 400.0),
    Warp.fill(Frame { ..long_banner, right: bad }, ribbon, left: 0.0, right: 400.0),
  )

  expect bend.apply([long_bar], [fill]) fails :bad_warp(0)
}

test "the first warp at fault is the one that's named" {
  (misfit, bad) = (Warp.fill(long_banner, shield, 0.0, 401.0), Warp.bulge(long_banner, F64.nan()))
  expect bend.apply([long_bar], [misfit, bad]) fails :bad_badge(0, _)
  expect bend.apply([long_bar], [bad, misfit]) fails :bad_warp(0)
}

test "a push's fold is found after a fill, between the grid's columns" {
  warps: List<Warp> = [
    :fill(long_banner, shield, left: 0.0, right: 400.0),
    :push(Point(206.0, 120.0), radius: 4.0, offset: Point(0.0, 3.5)),
  ]

  bent = bend.apply([long_bar], warps)
  expect bent.folds != [] and bent.folds.all(fold => 808.0 <= fold.point.x <= 840.0)
  expect bent.safe_strength == 0.65 or bent.safe_strength == 0.7
}

test "by itself, at strength 1 or less, a fill folds nothing inside its frame" (seed: u32) {
  var rng = random.new(seed)

  // The frame may be vastly larger or smaller than the badge, whose edges may all but touch.
  (across, down) =
    (10.0.pow(between(edit rng, -20.0, 20.0)), 10.0.pow(between(edit rng, -20.0, 20.0)))
  frame = Frame { left: -across, top: 2.0 * down, right: 3.0 * across, bottom: 3.0 * down }
  (badge, left, right) = if rng.chance(0.7) {
    (drawn.any_badge(edit rng), 0.0, 400.0)
  } else {
    (lens, 1e-9, 400.0 - 1e-9)
  }

  artwork = [rectangle(frame), line(Point(frame.left, frame.top), Point(frame.right, frame.bottom))]
  strength = each(1.0, 1.0 - 1e-16, rng.float())
  options = Options { strength, max_halvings: 6, grid_cells: 8 }
  bent = bend.apply_lossy(artwork, [:fill(frame, badge, left, right)], options)
  expect bent.folds == [] and bent.safe_strength == strength
}

test "a badge fits however tiny or huge it is, until its numbers overflow" (seed: u32) {
  var rng = random.new(seed)
  size = each(1e-305, 1e-295, 1e300)
  badge = samples.reshaped(drawn.any_badge(edit rng), point => point.times(size))
  expect bend.move_points([], [:fill(long_banner, badge, 10.0 * size, 390.0 * size)]) succeeds

  vast = samples.reshaped(drawn.any_badge(edit rng), point => point.times(1e305))
  _ = bend.move_points([], [:fill(long_banner, vast, 1e306, 3.9e307)]) catch e {
    expect e == :overflow
  }
}

test "a badge whose numbers overflow is an overflow, and not a misfit" {
  vast = samples.reshaped(lens, point => point.times(4e305))
  expect bend.move_points([], [:fill(long_banner, vast, 4e307, 1e308)]) fails :overflow
}
