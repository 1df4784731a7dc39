// Shows that a curve stays in the frame around its control points, however its numbers are rounded.

part of shapes

// Rounding can take a piece's parameter a little past 1, as far as the prover can tell.
pub spec fn is_on_curve(t: F64) -> Bool { 0.0 <= t <= 1.0 + 1e-13 }

pub proof fn stays_in_hull(hull: Frame, start: Point, segment: Segment, t: F64) {
  require hull.is_moderate(), hull.holds(start), hull.holds_segment(segment), is_on_curve(t)
  claim hull.padded(stray).holds(Cubic.of(start, segment).at(t))

  spec curve = Cubic.of(start, segment)
  controls_are_near(hull, start, segment)
  bezier_is_near(
    curve.start.x, curve.first.x, curve.second.x, curve.end.x, t, hull.left, hull.right,
  )
  bezier_is_near(
    curve.start.y, curve.first.y, curve.second.y, curve.end.y, t, hull.top, hull.bottom,
  )
}

spec fn is_near(x: F64, low: F64, high: F64) -> Bool { low - 1e-4 <= x <= high + 1e-4 }

spec fn Frame.is_near(self, point: Point) -> Bool {
  is_near(point.x, @left, @right) and is_near(point.y, @top, @bottom)
}

proof fn controls_are_near(hull: Frame, start: Point, segment: Segment) {
  spec curve = Cubic.of(start, segment)

  require hull.is_moderate(), hull.holds(start), hull.holds_segment(segment)

  claim hull.is_near(curve.start) and hull.is_near(curve.first)
  claim hull.is_near(curve.second) and hull.is_near(curve.end)

  if segment is :line(end) {
    third_is_near(hull, start, end)
    third_is_near(hull, end, start)
  }

  if segment is :quadratic(control, end) {
    third_is_near(hull, control, start)
    third_is_near(hull, control, end)
  }
}

proof fn third_is_near(hull: Frame, from: Point, to: Point) {
  require hull.is_moderate(), hull.holds(from), hull.holds(to)
  claim hull.is_near(third(from, to))
}

proof fn bezier_is_near(a: F64, b: F64, c: F64, d: F64, t: F64, low: F64, high: F64) {
  require low.abs() <= 1e8, high.abs() <= 1e8, is_on_curve(t)
  require is_near(a, low, high), is_near(b, low, high), is_near(c, low, high), is_near(d, low, high)
  claim low - stray <= bezier(a, b, c, d, t) <= high + stray

  if t <= 1.0 {
    spec (least, most) = (low - 1e-4, high + 1e-4)
    bezier_rises(least, least, least, least, a, b, c, d, t)
    bezier_rises(a, b, c, d, most, most, most, most, t)
    bezier_is_flat(least, t)
    bezier_is_flat(most, t)
  } else {
    bezier_ends(a, b, c, d, t)
  }
}

spec fn is_below(a: F64, b: F64) -> Bool { -1.1e8 <= a <= b <= 1.1e8 }

proof fn bezier_rises(a: F64, b: F64, c: F64, d: F64, e: F64, f: F64, g: F64, h: F64, t: F64) {
  require is_below(a, e), is_below(b, f), is_below(c, g), is_below(d, h), 0.0 <= t <= 1.0
  claim bezier(a, b, c, d, t) <= bezier(e, f, g, h, t)

  spec s = 1.0 - t
  blend_rises(s, 3.0 * t, a, b, e, f)
  blend_rises(3.0 * s, t, c, d, g, h)
  blend_rises(
    s * s,
    t * t,
    s * a + 3.0 * t * b,
    3.0 * s * c + t * d,
    s * e + 3.0 * t * f,
    3.0 * s * g + t * h,
  )
}

proof fn blend_rises(u: F64, v: F64, a: F64, b: F64, c: F64, d: F64) {
  require 0.0 <= u <= 4.0, 0.0 <= v <= 4.0, -1e9 <= a <= c <= 1e9, -1e9 <= b <= d <= 1e9
  claim u * a + v * b <= u * c + v * b <= u * c + v * d
}

proof fn bezier_is_flat(a: F64, t: F64) {
  require a.abs() <= 1.1e8, 0.0 <= t <= 1.0
  claim a - 1e-4 <= bezier(a, a, a, a, t) <= a + 1e-4
}

proof fn bezier_ends(a: F64, b: F64, c: F64, d: F64, t: F64) {
  require a.abs() <= 1.1e8, b.abs() <= 1.1e8, c.abs() <= 1.1e8, d.abs() <= 1.1e8
  require 1.0 <= t, is_on_curve(t)
  claim d - 1e-3 <= bezier(a, b, c, d, t) <= d + 1e-3
}
