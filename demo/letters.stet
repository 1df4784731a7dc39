// The word BEND, 360 wide and 100 tall, as a font would give it. A hole is an outline of its own.

import bend { Outline, Point, Segment }

pub fn headline() -> List<Outline> {
  [
    // B
    shape(0.0, 0.0, [
      line(48.0, 0.0),
      curve(78.0, 0.0, 78.0, 25.0),
      curve(78.0, 42.0, 63.0, 48.0),
      curve(82.0, 53.0, 82.0, 73.0),
      curve(82.0, 100.0, 50.0, 100.0),
      line(0.0, 100.0),
    ]),
    hole(24.0, 19.0, 54.0, 40.0),
    hole(24.0, 58.0, 57.0, 81.0),
    // E
    polygon([
      (94.0, 0.0),
      (164.0, 0.0),
      (164.0, 20.0),
      (118.0, 20.0),
      (118.0, 39.0),
      (158.0, 39.0),
      (158.0, 59.0),
      (118.0, 59.0),
      (118.0, 80.0),
      (164.0, 80.0),
      (164.0, 100.0),
      (94.0, 100.0),
    ]),
    // N
    polygon([
      (177.0, 0.0),
      (202.0, 0.0),
      (236.0, 61.0),
      (236.0, 0.0),
      (259.0, 0.0),
      (259.0, 100.0),
      (234.0, 100.0),
      (200.0, 39.0),
      (200.0, 100.0),
      (177.0, 100.0),
    ]),
    // D
    shape(274.0, 0.0, [
      line(310.0, 0.0),
      curve(360.0, 0.0, 360.0, 50.0),
      curve(360.0, 100.0, 310.0, 100.0),
      line(274.0, 100.0),
    ]),
    hole(298.0, 20.0, 335.0, 80.0),
  ]
}

// It's flat on the left and round on the right, and runs counterclockwise.
fn hole(left: F64, top: F64, right: F64, bottom: F64) -> Outline {
  shoulder = (left + right) / 2.0 - 3.0
  shape(left, top, [
    line(left, bottom),
    line(shoulder, bottom),
    curve(right, bottom, right, (top + bottom) / 2.0),
    curve(right, top, shoulder, top),
  ])
}

fn polygon(corners: [(F64, F64)]) -> Outline {
  (x, y) = corners[0]
  shape(x, y, corners[1..].map(corner => line(corner.0, corner.1)))
}

fn shape(x: F64, y: F64, take segments: List<Segment>) -> Outline {
  Outline { start: Point(x, y), segments, is_closed: true }
}

fn line(x: F64, y: F64) -> Segment { :line(Point(x, y)) }

fn curve(control_x: F64, control_y: F64, x: F64, y: F64) -> Segment {
  :quadratic(Point(control_x, control_y), Point(x, y))
}
