// With `wants_lines`, straight curves come back as lines, and nothing else changes.

import bend { Bent, Frame, Options, Outline, Point, Rough, Segment, Warp }
import random { Rng }
import ../bench/session { Drag }
import ./checks { bent_alone, by_both_calls }
import ./drawn { shield }
import ./plain { distance, handle_gap }
import ./reference
import ./samples { any_assorted_artwork, banner, bar, between, line }
import ./stacks { any_mixed_stack }

const lines_on = Options { wants_lines: true }
const origin = Point(0.0, 0.0)
const quarter_arch: List<Warp> = [:arc(banner, degrees: 90.0)]

fn with_lines(outline: Outline, warps: [Warp] = [], options: Options = Options {}) -> Outline {
  bent_alone(outline, warps, Options { ..options, wants_lines: true })
}

fn stroke(segments: List<Segment>) -> Outline {
  Outline { start: origin, segments, is_closed: false }
}

// An L for each line and a C for each cubic.
fn kinds(outline: Outline) -> Text {
  outline.segments
    .map(segment => match segment {
      :line(_) => "L"
      :quadratic(_, _) => "Q"
      :cubic(_, _, _) => "C"
    })
    .join("")
}

fn is_at(point: Point, x: F64, y: F64) -> Bool { distance(point, Point(x, y)) < 0.001 }

fn is_polygon(outline: Outline, corners: [(F64, F64)]) -> Bool {
  sides = plain.curves(outline)
  for i, (x, y) in corners {
    if not is_at(sides[i][0], x, y) { return false }
  }

  kinds(outline) == "L".repeat(corners.size) and outline.end() == outline.start
}

test "with no warps, or at strength 0, the bar comes back as four lines" {
  (warps, options) = each((List<Warp>(), Options {}), (quarter_arch, Options { strength: 0.0 }))
  expect with_lines(bar, warps, options)
    == Outline { ..bar, segments: bar.segments + [Segment.line(origin)] }
  expect kinds(bend.apply([bar], warps, options).outlines[0]) == "CCCC"
}

test "the bar fills a shield with five lines" {
  filled = with_lines(bar, [:fill(banner, shield, left: 0.0, right: 400.0)])
  expect is_polygon(filled, [
    (0.0, 0.0),
    (400.0, 0.0),
    (400.0, 200.0),
    (150.0, 300.0),
    (0.0, 200.0),
  ])
}

test "at strength 2, the bar overshoots the shield with five lines, and doesn't fold" {
  fill = Warp.fill(banner, shield, left: 0.0, right: 400.0)
  bent = by_both_calls([bar], [fill], Options { ..lines_on, strength: 2.0 })
  corners = [(0.0, 0.0), (400.0, 0.0), (400.0, 300.0), (150.0, 500.0), (0.0, 300.0)]
  expect is_polygon(bent.outlines[0], corners) and bent.folds == [] and bent.safe_strength == 2.0
}

test "under an arc, only the bar's two ends are lines" {
  (curves, before) = (
    plain.curves(with_lines(bar, quarter_arch)),
    plain.curves(bend.apply([bar], quarter_arch).outlines[0]),
  )
  [right, left] = curves.filter(curve => curve.size == 2) else panic("there aren't two lines")
  expect is_at(right[0], 415.419, 89.229) and is_at(right[1], 344.708, 159.940)
  expect is_at(left[0], 55.292, 159.940) and is_at(left[1], -15.419, 89.229)
  expect curves.size == before.size
  for i, curve in curves { expect curve.size == 2 or curve == before[i] }
}

test "a four-corner stretch keeps the bar's sides straight, but not its diagonal" {
  corners = [(0.0, -50.0), (400.0, 20.0), (380.0, 90.0), (10.0, 150.0)]
  [a, b, c, d] = corners.map(((x, y)) => Point(x, y)) else never
  stretch: List<Warp> = [:corners(banner, a, b, c, d)]
  expect is_polygon(with_lines(bar, stretch), corners)
  expect kinds(with_lines(line(origin, Point(400.0, 100.0)), stretch)) == "C"
}

test "both handles have to be within a tenth of the tolerance of the line" {
  (first, second, tolerance, kind) = each(
    (Point(30.0, 0.0009), Point(70.0, -0.0009), 0.01, "L"),
    (Point(30.0, 0.0009), Point(70.0, -0.0011), 0.01, "C"),
    (Point(30.0, 0.0009), Point(70.0, -0.0011), 0.1, "L"),
    (origin, Point(100.0, 0.0), 0.01, "L"),
    (Point(150.0, 0.0), Point(70.0, 0.0), 0.01, "C"),
  )

  curve = stroke([:cubic(first, second, Point(100.0, 0.0))])
  expect kinds(with_lines(curve, [], Options { tolerance })) == kind
}

test "a stem with both handles on one end becomes a line" {
  (start, end, last) = (Point(30.1, 20.1), Point(10.1, 10.1), Point(-9.9, 10.1))
  stem = Outline { ..stroke([:cubic(end, end, end), :line(last)]), start }
  warps = each(List<Warp>(), [Warp.push(Point(900.0, 0.0), 10.0, Point(0.0, 1.0))].list())
  expect with_lines(stem, warps) == Outline { ..stroke([:line(end), :line(last)]), start }
}

test "a loop stays cubic, and no line is dropped, merged or made up" {
  expect kinds(with_lines(stroke([:cubic(Point(50.0, 0.0), Point(0.0, 50.0), origin)]))) == "C"

  unchanged = each(
    line(origin, origin),
    stroke([]),
    Outline { ..stroke([]), is_closed: true },
    stroke([:line(Point(5.0, 3.0)), :line(Point(5.0, 3.0)), :line(Point(10.0, 6.0))]),
  )

  expect with_lines(unchanged) == unchanged
}

test "a push inside the bar leaves only lines, and the same folds" {
  push: List<Warp> = [:push(Point(200.0, 50.0), radius: 24.0, offset: Point(0.0, 20.0))]
  (before, after) = (bend.apply([bar], push), bend.apply([bar], push, lines_on))
  expect kinds(after.outlines[0]) == "L".repeat(before.outlines[0].segments.size)
  expect after.folds == before.folds and not after.folds.is_empty()
  expect after.safe_strength.is_near(0.65, 1e-12)
}

test "the subdivision limit is disclosed just as it is without lines" {
  fine: List<Warp> = [:wave(pole_x: 0.0, wavelength: 0.001, amplitude: 10.0)]
  expect bend.apply([bar], fine, lines_on) fails :subdivision_limit(rough)
    and rough == Rough { outline: 0, segment: 0, strength: 1.0 }

  listed = bend.apply_lossy([bar], fine, lines_on).rough
  expect listed == bend.apply_lossy([bar], fine).rough and not listed.is_empty()
}

test "straight curves become lines, smooth joins stay smooth, and nothing else changes" (
  seed: u32,
) {
  var rng = random.new(seed)
  (artwork, warps) = (any_assorted_artwork(edit rng), any_mixed_stack(edit rng))
  options = Options {
    strength: [0.0, 1e-4, 1.0][rng.below(3)],
    tolerance: 10.0.pow(between(edit rng, -2.0, 1.0)),
    max_halvings: rng.below(13),
    grid_cells: 4,
    strength_steps: 4,
  }

  wanted = Options { ..options, wants_lines: true }
  (before, after) =
    (bend.apply_lossy(artwork, warps, options), by_both_calls(artwork, warps, wanted))
  expect Bent { ..after, outlines: before.outlines } == before
  expect after.outlines.size == artwork.size
  for i, outline in before.outlines { expect_lines(outline, after.outlines[i], options.tolerance) }
}

test "lines change nothing else in a poster, which is shared among the cores" {
  poster = session.poster(lines: 3)
  frame = Frame.around(poster) else panic("it has outlines")
  warps = each(Drag.new(frame, seed: 3).stack(0.9), [session.scalloped_fill(frame)].list())
  (before, after) = (bend.apply(poster, warps), bend.apply(poster, warps, lines_on))
  expect Bent { ..after, outlines: before.outlines } == before
  expect after.outlines.size == poster.size and after.outlines != before.outlines
  for i, outline in before.outlines { expect_lines(outline, after.outlines[i], 0.01) }
}

test "a bend that's started again, after a look for the limit, still gets its lines" {
  ripples: List<Warp> = [:wave(pole_x: 0.0, wavelength: 1.0, amplitude: 10.0)]
  bent = bend.apply(List.filled(8, bar), ripples, lines_on)
  expect bent.outlines.sum(outline => outline.segments.size) > 40_000
  expect bent.outlines.all(outline => kinds(outline).count("L") == 2)
}

// Compares an outline that was bent without lines to the same one with them.
fn expect_lines(before: Outline, after: Outline, tolerance: F64) {
  expect after.start == before.start and after.is_closed == before.is_closed
  expect after.segments.size == before.segments.size

  (curves, after_curves) = (plain.curves(before), plain.curves(after))
  could_be = curves.map(curve => {
    if handle_gap(curve) <= 0.1 * tolerance { [curve[0], curve[3]].list() } else { curve }
  })

  // A straight curve may only stay cubic if its line would have sharpened a join.
  var is_needed = List.filled(curves.size, false)
  for (a, b) in joins(before) {
    degrees = plain.turn(curves[a], curves[b]) else panic("neither is only a point")
    if degrees >= 1.0 { continue }
    most = if degrees < 0.001 { 0.001 } else { degrees + 0.001 }
    expect is_smooth(after_curves[a], after_curves[b], most)

    do_lines_clash = not is_smooth(could_be[a], could_be[b], most)
    if do_lines_clash or not is_smooth(could_be[a], after_curves[b], most) { is_needed[a] = true }
    if do_lines_clash or not is_smooth(after_curves[a], could_be[b], most) { is_needed[b] = true }
  }

  for i, curve in after_curves {
    expect curve == could_be[i] or (is_needed[i] and curve == curves[i])
  }
}

// The positions of each two curves that meet, leaving out any that are only a point.
fn joins(outline: Outline) -> List<(Int, Int)> {
  var real = List<Int>()
  for i, curve in plain.curves(outline) {
    if curve.any(point => point != curve[0]) { real.push(i) }
  }

  count = if outline.is_closed { real.size } else { max(real.size - 1, 0) }
  List.filled_by(count, i => (real[i], real[(i + 1) % real.size]))
}

fn is_smooth(arriving: [Point], leaving: [Point], most: F64 = 0.001) -> Bool {
  plain.turn(arriving, leaving) is some(degrees) and degrees < most
}

// A straight curve, 10 long and level, whose ends point uphill or downhill by these slopes.
fn wobble(from_x: F64, leaving: F64, arriving: F64) -> Segment {
  :cubic(Point(from_x + 1.0, leaving), Point(from_x + 9.0, -arriving), Point(from_x + 10.0, 0.0))
}

// It turns a join by 0.03 degrees.
const tilt = 0.0005

test "a straight curve stays cubic if its line would put a corner in a smooth join" {
  pause = Segment.line(Point(10.0, 0.0))
  (onward, corner) = (Segment.line(Point(20.0, 10.0 * tilt)), Segment.line(Point(20.0, 0.0)))
  (rest, expected) = each(
    ([onward].list(), "CL"),
    ([pause, pause, onward].list(), "CLLL"),
    ([corner].list(), "LL"),
    ([pause, corner].list(), "LLL"),
    ([Segment.line(Point(0.0, -10.0 * tilt))].list(), "LL"),
  )

  expect kinds(with_lines(stroke([wobble(0.0, 0.0, tilt)].list() + rest))) == expected
}

test "a straight curve stays cubic if its line would sharpen a join of less than a degree" {
  (rise, expected, degrees) = each((0.001, "LC", 0.057), (0.017, "LC", 0.974), (0.03, "LL", 3.814))
  curve = Segment.cubic(Point(1.0, rise), Point(2.0, 0.1), Point(3.0, 0.2))
  outline = Outline { ..stroke([:line(origin), curve]), start: Point(-10.0, 0.0) }
  after = with_lines(outline, [], Options { tolerance: 1.0 })
  [arriving, leaving] = plain.curves(after) else panic("there aren't two segments")
  expect kinds(after) == expected
  expect plain.turn(arriving, leaving) is some(turn) and turn.is_near(degrees, 0.0005)
}

test "lines sharpen no join of less than a degree, and a stem is still always a line" (seed: u32) {
  var rng = random.new(seed)
  outline = any_gentle_outline(edit rng)
  warps = [List<Warp>(), quarter_arch, any_mixed_stack(edit rng)][rng.below(3)]
  options = Options { tolerance: 10.0.pow(between(edit rng, -1.0, 1.0)), strength_steps: 1 }
  after = with_lines(outline, warps, options)
  expect_lines(bend.apply([outline], warps, options).outlines[0], after, options.tolerance)

  if warps.is_empty() {
    for i, segment in outline.segments {
      if segment is :line(_) { expect after.segments[i] == segment }
    }
  }
}

// Its stems and its nearly straight curves meet at anything from no angle to a few degrees.
fn any_gentle_outline(edit rng: Rng) -> Outline {
  start = samples.any_point(edit rng)
  var segments = List<Segment>(), from = start, degrees = between(edit rng, 0.0, 360.0)
  for _ in 0..2 + rng.below(10) {
    var controls = [from].list()
    for i in 0..[1, 2, 3, 3][rng.below(4)] {
      if rng.chance(0.8) {
        degrees += between(edit rng, -3.0, 3.0) * 10.0.pow(between(edit rng, -3.5, 0.0))
      }

      way = Point(degrees.to_radians().cos(), degrees.to_radians().sin())
      controls.push(controls[i].plus(way.times(between(edit rng, 0.5, 10.0))))
    }

    segments.push(samples.segment_of(controls))
    from = controls[controls.size - 1]
  }

  outline = Outline { start, segments, is_closed: rng.chance(0.5) }
  if outline.is_closed { drawn.redrawn(outline, rng.below(12), rng.chance(0.5)) } else { outline }
}

test "curves whose lines run on from each other become lines, unless one of them can't" {
  run = List.filled_by(4, i => wobble(10.0 * F64(i), tilt, tilt))
  expect kinds(with_lines(stroke(run))) == "LLLL"

  // Each line was relying on the next, wherever the outline starts and whichever way it goes.
  sides: List<Segment> = [:line(Point(50.0, 10.0 * tilt)), :line(Point(0.0, 20.0)), :line(origin)]
  ring =
    drawn.redrawn(Outline { ..stroke(run + sides), is_closed: true }, each(0..7), each(false, true))
  after = with_lines(ring)
  expect kinds(after).count("C") == 4
  expect_lines(bend.apply([ring], []).outlines[0], after, 0.01)
}

test "if only one of two curves can be a line, the earlier one is" {
  // One line turns their join by 0.0007 degrees, and two turn it by twice that.
  slope = (0.0007).to_radians()
  bow = List.filled_by(4, i => {
    (middle, end) = (F64(i) + 0.5, F64(i + 1))
    Segment.quadratic(Point(middle, slope * F64(i) * end), Point(end, slope * end * end))
  })

  expect kinds(with_lines(stroke(bow))) == "LCLC"
}

test "a line gets no corner where it grazes a push, or runs into a retracted handle" {
  joint = Point(100.0, 0.0)
  hooked = stroke([:line(joint), :cubic(joint, Point(101.0, 0.0), Point(101.0, 0.0))])
  warp = each(
    Warp.push(Point(50.0, 19.0), radius: 20.0, offset: Point(0.0, 5.0)),
    Warp.twist(Point(80.0, 20.0), radius: 100.0, degrees: 90.0),
  )

  options = Options { tolerance: each(0.1, 1.0) }
  before = bend.apply([hooked], [warp], options).outlines[0]
  after = plain.curves(with_lines(hooked, [warp], options))
  expect after.any(curve => curve.size == 4 and handle_gap(curve) <= 0.1 * options.tolerance)
  for (a, b) in joins(before) { expect is_smooth(after[a], after[b]) }
}

// The fill nudges the banner up by a detail that's too faint to be cut at, between two samples.
fn faint_fill(height: F64) -> Warp {
  edge = [(0.0, 0.0), (201.0, 0.0), (202.0, -height), (203.0, 0.0), (400.0, 0.0)]
  badge = drawn.polygon(edge.list() + edge.reversed().map(((x, y)) => (x, y + 100.0)))
  :fill(banner, badge, left: 0.0, right: 400.0)
}

// Two bulges that lift the middle of the banner. The curve that's fitted to a line across that
// rises by `bow`, and misses the other `hump`.
fn lift(bow: F64, hump: F64) -> List<Warp> {
  (frame, amount) = (Frame { ..banner, top: -1950.0, bottom: 50.0 }, (hump / 1000.0).sqrt())
  [:bulge(frame, amount - bow / 2000.0), :bulge(frame, -amount - bow / 2000.0)]
}

test "a straight curve stays cubic if a badge's faint detail would put its line out of tolerance" {
  rule = line(Point(0.0, 50.0), Point(400.0, 50.0))
  (hump, kind) = each((0.00895, "C"), (0.007, "L"))
  warps = [faint_fill(0.0005)].list() + lift(bow: 0.00074, hump)
  [curve] = plain.curves(bend.apply([rule], warps).outlines[0]) else panic("it was cut")
  expect handle_gap(curve) < 0.001

  peak = plain.move(Point(202.0, 50.0), warps)
  expect distance(peak, plain.point_on(curve, 202.0 / 400.0)) <= 0.01
  expect (plain.distance_to_line(peak, curve[0], curve[3]) > 0.01) == (kind == "C")
  expect kinds(with_lines(rule, warps)) == kind
}

test "a rough curve that's straight becomes a line under a fill too" {
  warps = [faint_fill(0.0005)].list() + lift(bow: 0.00074, hump: 0.02)
  rule = line(Point(0.0, 50.0), Point(400.0, 50.0))
  bent = bend.apply_lossy([rule], warps, Options { ..lines_on, max_halvings: 0 })
  expect kinds(bent.outlines[0]) == "L" and bent.rough.size == 1
}

test "a line is within the tolerance of the exact warp, even if it's only just straight" (
  seed: u32,
) {
  var rng = random.new(seed)
  for _ in 0..10 {
    (from, warps) = (samples.any_point(edit rng), any_mixed_stack(edit rng))
    to = samples.near(edit rng, from, 10.0.pow(between(edit rng, 0.0, 2.5)))
    loose = Options { tolerance: 100.0, max_halvings: 30, grid_cells: 0, strength_steps: 1 }
    gap = handle_gap(plain.curves(bend.apply([line(from, to)], warps, loose).outlines[0])[0])
    options = Options { ..loose, tolerance: max(10.1 * gap, 0.001) }
    [ends] = reference.curve_ends(line(from, to), warps, options) else never
    for i, curve in plain.curves(with_lines(line(from, to), warps, options)) {
      [head, tail] = curve else continue
      (start, end) = (plain.mix(from, to, ends.get(i - 1) else 0.0), plain.mix(from, to, ends[i]))
      for step in 0..=13 {
        exact = plain.move(plain.mix(start, end, F64(step) / 13.0), warps)
        expect plain.distance_to_line(exact, head, tail) <= options.tolerance
      }
    }
  }
}
