// Badges for the other tests.

import bend { Outline, Point, Segment }
import random { Rng }
import ./plain
import ./samples { between }

pub const shield = polygon([(0.0, 0.0), (400.0, 0.0), (400.0, 200.0), (150.0, 300.0), (0.0, 200.0)])

pub const ribbon =
  polygon([(0.0, 0.0), (400.0, 0.0), (360.0, 50.0), (400.0, 100.0), (0.0, 100.0), (40.0, 50.0)])

pub const stair =
  polygon([(0.0, 0.0), (200.0, 0.0), (200.0, 40.0), (400.0, 40.0), (400.0, 100.0), (0.0, 100.0)])

pub const bow_tie = polygon([(0.0, 0.0), (400.0, 100.0), (400.0, 0.0), (0.0, 100.0)])

pub const lens = Outline {
  start: Point(0.0, 100.0),
  segments: [
    :quadratic(Point(200.0, -100.0), Point(400.0, 100.0)),
    :quadratic(Point(200.0, 300.0), Point(0.0, 100.0)),
  ],
  is_closed: true,
}

pub const disc = Outline {
  start: Point(200.0, 0.0),
  segments: [
    :cubic(Point(310.0, 0.0), Point(400.0, 90.0), Point(400.0, 200.0)),
    :cubic(Point(400.0, 310.0), Point(310.0, 400.0), Point(200.0, 400.0)),
    :cubic(Point(90.0, 400.0), Point(0.0, 310.0), Point(0.0, 200.0)),
    :cubic(Point(0.0, 90.0), Point(90.0, 0.0), Point(200.0, 0.0)),
  ],
  is_closed: true,
}

pub fn polygon(corners: [(F64, F64)]) -> Outline {
  points = corners.map(((x, y)) => Point(x, y))
  Outline { start: points[0], segments: points[1..].map(end => Segment.line(end)), is_closed: true }
}

// A badge from 0 to 400, whose bottom is level at 100, and whose top has these curves.
pub fn with_top(start: Point, top: [Segment]) -> Outline {
  sides: List<Segment> = [:line(Point(400.0, 100.0)), :line(Point(0.0, 100.0))]
  Outline { start, segments: top + sides, is_closed: true }
}

// The same shape, drawn from the start of another of its curves, and perhaps the other way round.
pub fn redrawn(outline: Outline, first: Size, is_backward: Bool) -> Outline {
  var curves = plain.curves(outline)
  curves = curves[first % curves.size..] + curves[..first % curves.size]
  if is_backward { curves = curves.reversed().map(curve => curve.reversed()) }
  Outline { start: curves[0][0], segments: curves.map(samples.segment_of), is_closed: true }
}

// It fits anywhere from 0 to 400. Its details are of many sizes, and unless it's smooth it has
// corners and retracted handles.
pub fn any_badge(edit rng: Rng, is_smooth: Bool = false) -> Outline {
  (top, bottom) = (any_edge(edit rng, 0.0, is_smooth), any_edge(edit rng, 100.0, is_smooth))
  back = bottom.reversed().map(curve => curve.reversed())
  segments = top.map(samples.segment_of) + [Segment.line(back[0][0])] + back.map(samples.segment_of)
  redrawn(Outline { start: top[0][0], segments, is_closed: true }, rng.below(20), rng.chance(0.5))
}

// The control points of each of its curves, which stay within 40 of the level.
fn any_edge(edit rng: Rng, level: F64, is_smooth: Bool) -> List<List<Point>> {
  var xs: List<F64> = [0.0, 400.0]
  for _ in 0..rng.below(4) {
    (x, size) = (between(edit rng, 1.0, 370.0), 10.0.pow(between(edit rng, -3.0, 1.0)))
    for i in 0..1 + rng.below(3) { xs.push(x + F64(i) * size) }
  }

  xs.sort()
  var curves = List<List<Point>>(), from = Point(0.0, level), slope = 0.0
  for i in 1..xs.size {
    width = xs[i] - from.x
    rise = between(edit rng, -1.0, 1.0) * min(4.0 * width, 30.0)
    to = Point(xs[i], (from.y + rise).clamp(level - 30.0, level + 30.0))
    if not is_smooth and rng.chance(0.5) { slope = any_slope(edit rng, width) }
    first = from.plus(Point(1.0, slope).times(width * between(edit rng, 0.02, 0.45)))
    slope = any_slope(edit rng, max(width, (xs.get(i + 1) else 0.0) - to.x))
    second = to.minus(Point(1.0, slope).times(width * between(edit rng, 0.02, 0.45)))
    curves.push(match if is_smooth { 0 } else { rng.below(7) } {
      0 | 1 => [from, first, second, to]
      2 => [from, first, to]
      3 => [from, from, second, to]
      4 => [from, first, to, to]
      else => [from, to]
    })

    from = to
  }

  curves
}

fn any_slope(edit rng: Rng, width: F64) -> F64 {
  between(edit rng, -1.0, 1.0) * min(4.0, 20.0 / width)
}
