// Turns the straight curves of bent outlines into lines.

import ./shapes { Cubic, Outline, Point, greater, lesser }

// A curve is straight if both of its handles are within this share of the tolerance of its line.
const reach = 0.1

pub fn straighten(edit outlines: [Outline], tolerance: F64) {
  for edit outline in outlines {
    for i in 0..outline.segments.size {
      curve = outline.curve(i)
      if is_straight(curve, tolerance) { outline.segments[i] = :line(curve.end) }
    }
  }
}

inline fn is_straight(curve: Cubic, tolerance: F64) -> Bool {
  line = Line.between(curve.start, curve.end)
  line.is_near(curve.first, reach, tolerance) & line.is_near(curve.second, reach, tolerance)
}

// `way` is about 1 long, so that nothing overflows or vanishes, whatever the artwork's size.
type Line { start: Point, end: Point, way: Point }

inline fn Line.between(start: Point, end: Point) -> Line {
  Line { start, end, way: if start == end { Point(1.0, 0.0) } else { heading(end.minus(start)) } }
}

// Whether the point is within this share of the tolerance of the line, which stops at its ends.
inline fn Line.is_near(self, point: Point, share: F64, tolerance: F64) -> Bool {
  (from_start, from_end) = (point.minus(@start), point.minus(@end))
  beyond = greater(@way.dot(from_end), 0.0) - lesser(@way.dot(from_start), 0.0)
  gap = Point(beyond / tolerance, @way.cross(from_start) / tolerance)
  gap.length_squared() <= share * share * @way.length_squared()
}

// The step that goes the same way, and whose longer side is 1. It's NaN for a step of no length.
inline fn heading(step: Point) -> Point {
  side = greater(step.x.abs(), step.y.abs())
  Point(step.x / side, step.y / side)
}
