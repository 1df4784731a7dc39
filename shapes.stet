// The artwork: points, outlines and the boxes around them. As in SVG, y grows downward.

part proofs/shapes

import ./arithmetic { greater, lesser, quadratic_roots }
import ./spans { Span }

pub data Point { x: F64, y: F64 }

pub fn Point.new(x: F64, y: F64) -> Point { Point { x, y } }

pub fn Point.is_finite(self) -> Bool { @x.is_finite() and @y.is_finite() }

// Leaves a 0 as it is if the point is finite, and otherwise makes it NaN. A vector loop can test
// many points at once this way.
internal inline fn Point.taint(self, zero: F64) -> F64 { @x.mul_add(0.0, @y.mul_add(0.0, zero)) }

pub inline fn Point.plus(self, other: Point) -> Point { Point(@x + other.x, @y + other.y) }

pub inline fn Point.minus(self, other: Point) -> Point { Point(@x - other.x, @y - other.y) }

pub inline fn Point.times(self, factor: F64) -> Point { Point(@x * factor, @y * factor) }

// The point that's a share of the way to the other. It's exactly one of them at 0 and at 1.
internal inline fn Point.mix(self, other: Point, share: F64) -> Point {
  @times(1.0 - share).plus(other.times(share))
}

internal inline fn Point.dot(self, other: Point) -> F64 { @x * other.x + @y * other.y }

internal fn Point.cross(self, other: Point) -> F64 { @x * other.y - @y * other.x }

internal fn Point.length(self) -> F64 { @x.hypot(@y) }

// A step's length across plus its length down, which needs no square root.
internal inline fn Point.taxicab_length(self) -> F64 { @abs().total() }

// Each of the next three is the step that goes the same way and is 1 long, by some measure. None is
// finite for a step of no length. They round differently, so swapping them changes answers.
//
// This one has a true length of 1, for measuring distances along it.
internal fn Point.unit(self) -> Point {
  length = @length()
  Point(@x / length, @y / length)
}

// This one is the cheapest, and goes with a length that's measured by `taxicab_length`.
internal inline fn Point.taxicab_unit(self) -> Point { @times(1.0 / @taxicab_length()) }

// This one's longer side is 1. Unlike those, it never overflows, however long or short the step.
internal inline fn Point.square_unit(self) -> Point {
  side = greater(@x.abs(), @y.abs())
  Point(@x / side, @y / side)
}

// These two round once where `plus`, `times` and `dot` would round twice.
internal inline fn Point.plus_times(self, other: Point, factor: F64) -> Point {
  Point(other.x.mul_add(factor, @x), other.y.mul_add(factor, @y))
}

internal inline fn Point.dot_plus(self, other: Point, sum: F64) -> F64 {
  @x.mul_add(other.x, @y.mul_add(other.y, sum))
}

internal inline fn Point.abs(self) -> Point { Point(@x.abs(), @y.abs()) }

internal inline fn Point.total(self) -> F64 { @x + @y }

pub inline fn Point.length_squared(self) -> F64 { @x * @x + @y * @y }

// Each segment starts where the one before it ended. Its control points come before its end.
pub type Segment = line(Point) | quadratic(Point, Point) | cubic(Point, Point, Point)

pub fn Segment.end(self) -> Point {
  match self {
    :line(end) | :quadratic(_, end) | :cubic(_, _, end) => end
  }
}

// The frame around its end and its control points.
internal inline fn Segment.hull(self) -> Frame {
  match self {
    :line(end) => Frame.at(end)
    :quadratic(control, end) => Frame.at(control).union(Frame.at(end))
    :cubic(first, second, end) => Frame.at(first).union(Frame.at(second)).union(Frame.at(end))
  }
}

// A closed outline that doesn't end at its start is completed by a straight line, as in SVG.
pub data Outline { start: Point, segments: List<Segment>, is_closed: Bool }

pub inline fn Outline.end(self) -> Point {
  if @segments.last() is some(segment) { segment.end() } else { @start }
}

// After its last segment comes the line back to its start.
internal inline fn Outline.curve(self, segment: Size) -> Cubic {
  from = if @segments.get(segment - 1) is some(before) { before.end() } else { @start }
  Cubic.of(from, @segments.get(segment) else :line(@start))
}

pub fn Outline.is_finite(self) -> Bool {
  @start.is_finite() and @segments.all(segment => segment.is_finite())
}

internal fn Segment.is_finite(self) -> Bool {
  match self {
    :line(end) => end.is_finite()
    :quadratic(control, end) => control.is_finite() and end.is_finite()
    :cubic(first, second, end) => first.is_finite() and second.is_finite() and end.is_finite()
  }
}

// A cubic Bezier curve, which can stand for any kind of segment.
pub data Cubic { start: Point, first: Point, second: Point, end: Point }

internal spec fn Cubic.is_finite(self) -> Bool {
  @start.is_finite() and @first.is_finite() and @second.is_finite() and @end.is_finite()
}

pub inline fn Cubic.of(start: Point, segment: Segment) -> Cubic {
  match segment {
    :line(end) => Cubic { start, first: third(start, end), second: third(end, start), end }
    :quadratic(control, end) => {
      Cubic { start, first: third(control, start), second: third(control, end), end }
    }
    :cubic(first, second, end) => Cubic { start, first, second, end }
  }
}

// The frame around its ends and its control points.
internal fn Cubic.hull(self) -> Frame { Frame.at(@start).union(@segment().hull()) }

internal inline fn Cubic.segment(self) -> Segment { :cubic(@first, @second, @end) }

// The point that's a third of the way from one point to another.
fn third(from: Point, to: Point) -> Point { from.plus(to.minus(from).times(1.0 / 3.0)) }

// One coordinate of a cubic curve. It's exactly `a` where t is 0, and exactly `d` where t is 1.
inline fn bezier(a: F64, b: F64, c: F64, d: F64, t: F64) -> F64 {
  s = 1.0 - t
  s * s * (s * a + 3.0 * t * b) + t * t * (3.0 * s * c + t * d)
}

pub inline fn Cubic.at(self, t: F64) -> Point {
  Point(
    bezier(@start.x, @first.x, @second.x, @end.x, t),
    bezier(@start.y, @first.y, @second.y, @end.y, t),
  )
}

pub inline fn Cubic.velocity(self, t: F64) -> Point {
  s = 1.0 - t
  early = @first.minus(@start).times(3.0 * s * s)
  middle = @second.minus(@first).times(6.0 * s * t)
  late = @end.minus(@second).times(3.0 * t * t)
  early.plus(middle).plus(late)
}

internal inline fn Cubic.reversed(self) -> Cubic {
  Cubic { start: @end, first: @second, second: @first, end: @start }
}

// A curve's direction is toward the nearest control point, in order, that isn't on its start.
internal inline fn Cubic.way_out(self) -> Point { @way_from(0.0) }

// The same for the rest of the curve from t on, by De Casteljau's construction on the gaps between
// its control points.
internal inline fn Cubic.way_from(self, t: F64) -> Point {
  (early, middle, late) = (@first.minus(@start), @second.minus(@first), @end.minus(@second))
  if t == 0.0 { return first_step(early, middle, late) }

  next = middle.mix(late, t)
  first_step(early.mix(middle, t).mix(next, t), next, late)
}

inline fn first_step(first: Point, second: Point, last: Point) -> Point {
  still = Point(0.0, 0.0)
  if first != still { first } else if second != still { second } else { last }
}

// An upright rectangle.
pub data Frame { left: F64, top: F64, right: F64, bottom: F64 }

pub fn Frame.width(self) -> F64 { @right - @left }

pub fn Frame.height(self) -> F64 { @bottom - @top }

pub fn Frame.center(self) -> Point { Point(@left + @width() / 2.0, @top + @height() / 2.0) }

internal spec fn Frame.holds(self, point: Point) -> Bool {
  @left <= point.x <= @right and @top <= point.y <= @bottom
}

// Whether it holds the segment's end and its control points.
internal spec fn Frame.holds_segment(self, segment: Segment) -> Bool {
  opaque
  match segment {
    :line(end) => @holds(end)
    :quadratic(control, end) => @holds(control) and @holds(end)
    :cubic(first, second, end) => @holds(first) and @holds(second) and @holds(end)
  }
}

// Whether it holds all of the outline's control points.
internal spec fn Frame.is_hull(self, outline: Outline) -> Bool {
  opaque
  @holds(outline.start) and every segment in outline.segments { @holds_segment(segment) }
}

internal inline fn Frame.around_segment(self, segment: Segment) -> Frame {
  spec is_sound = @left <= @right and @top <= @bottom and segment.is_finite()

  claim if is_sound { result.holds_segment(segment) }
  claim every point: Point {
    if is_sound and @holds(point) { result.holds(point) }
  }

  claim every other: Segment {
    if is_sound and @holds_segment(other) { result.holds_segment(other) }
  }

  @union(segment.hull())
}

internal inline fn Frame.padded(self, margin: F64) -> Frame {
  Frame {
    left: @left - margin,
    top: @top - margin,
    right: @right + margin,
    bottom: @bottom + margin,
  }
}

// Whether it's near enough to the origin that rounding moves a curve in it by less than `stray`.
internal inline fn Frame.is_moderate(self) -> Bool {
  (@left.abs() <= 1e8) & (@top.abs() <= 1e8) & (@right.abs() <= 1e8) & (@bottom.abs() <= 1e8)
}

pub const stray = 0.002

// The places that are a share of the way across the frame, and down it.
internal fn Frame.x_at(self, share: F64) -> F64 { (1.0 - share) * @left + share * @right }

internal fn Frame.y_at(self, share: F64) -> F64 { (1.0 - share) * @top + share * @bottom }

internal fn Frame.at(point: Point) -> Frame {
  Frame { left: point.x, top: point.y, right: point.x, bottom: point.y }
}

internal inline fn Frame.union(self, other: Frame) -> Frame {
  Frame {
    left: lesser(@left, other.left),
    top: lesser(@top, other.top),
    right: greater(@right, other.right),
    bottom: greater(@bottom, other.bottom),
  }
}

internal fn Frame.around_all(frames: [Frame]) -> Frame? {
  var whole = try frames.first()
  for frame in frames { whole = whole.union(frame) }
  whole
}

// Returns the smallest frame around the curves themselves, which their control points may lie
// outside. Returns none if there are no outlines.
pub fn Frame.around(outlines: [Outline]) -> Frame? {
  var frame = Frame.at((try outlines.first()).start)
  for outline in outlines { frame = widened(frame, outline) }
  frame
}

// Returns the smallest frame that holds both this one and the outline's curves.
pub fn widened(frame: Frame, outline: Outline) -> Frame {
  var across = Span { low: frame.left, high: frame.right }
  var down = Span { low: frame.top, high: frame.bottom }
  var from = outline.start
  across.add(from.x)
  down.add(from.y)
  for segment in outline.segments {
    to = segment.end()
    across.add(to.x)
    down.add(to.y)
    is_inside = match segment {
      :line(_) => true
      :quadratic(control, _) => across.has(control.x) and down.has(control.y)
      :cubic(_, _, _) => false
    }

    if not is_inside {
      Cubic { start, first, second, end } = Cubic.of(from, segment)
      add_curve(edit across, start.x, first.x, second.x, end.x)
      add_curve(edit down, start.y, first.y, second.y, end.y)
    }

    from = to
  }

  Frame { left: across.low, top: down.low, right: across.high, bottom: down.high }
}

// Widens the span to hold one coordinate of a cubic curve whose ends it holds already.
inline fn add_curve(edit span: Span, a: F64, b: F64, c: F64, d: F64) {
  if span.has(b) and span.has(c) { return }

  // The curve turns back where its slope is 0.
  for t in quadratic_roots((d - a) + 3.0 * (b - c), (a - b) + (c - b), b - a) {
    if 0.0 < t < 1.0 { span.add(bezier(a, b, c, d, t)) }
  }
}
