// A join that was smooth stays smooth, even where a handle is retracted.

import bend { Options, Outline, Point, Segment, Warp }
import ./plain { distance }

const joint = Point(100.0, 0.0)
const twist: List<Warp> = [:twist(Point(80.0, 20.0), radius: 100.0, degrees: 90.0)]
const hook = Segment.cubic(joint, Point(150.0, 0.0), Point(150.0, 50.0))

fn line_into(curve: Segment) -> Outline {
  Outline { start: Point(0.0, 0.0), segments: [:line(joint), curve], is_closed: false }
}

// The way to the nearest control point, in order, that isn't on the first.
fn way_out(controls: [Point]) -> Point? {
  (try controls.first_where(point => point != controls[0])).minus(controls[0])
}

// In degrees. Returns none if either curve is only a point.
fn turn(arriving: [Point], leaving: [Point]) -> F64? {
  (back, on) = (try way_out(arriving.reversed()), try way_out(leaving))
  (back.x * on.y - back.y * on.x).abs().atan2(-(back.x * on.x + back.y * on.y)).to_degrees()
}

fn turn_at(point: Point, outline: Outline) -> F64? {
  curves = plain.curves(outline)
  i = try curves.find_where(curve => distance(curve[0], point) < 1e-9)
  turn(curves[(i - 1).floor_mod(curves.size)], curves[i])
}

test "a line that runs into a retracted handle stays smooth under a twist" {
  backward: List<Segment> = [:cubic(Point(150.0, 0.0), joint, joint), :line(Point(0.0, 0.0))]
  ring: List<Segment> = [hook, :line(Point(0.0, 50.0)), :line(Point(0.0, 0.0))]
  outline = each(
    line_into(hook),
    Outline { start: Point(150.0, 50.0), segments: backward, is_closed: false },
    line_into(:cubic(joint, Point(150.0, 0.0), Point(150.0, 0.0))),
    line_into(:quadratic(joint, Point(150.0, 0.0))),
    Outline { start: joint, segments: ring, is_closed: true },
  )

  tolerance = each(0.01, 0.1)
  bent = bend.apply([outline], twist, Options { tolerance }).outlines[0]
  expect turn_at(plain.move(joint, twist), bent) is some(degrees) and degrees < 0.001
  expect plain.worst_error(outline, bent, twist) is some(error) and error <= tolerance
}

test "at strength 0, or with no warps, a handle stays retracted" {
  (warps, strength) = each((twist, 0.0), (List<Warp>(), 1.0))
  bent = bend.apply([line_into(hook)], warps, Options { strength }).outlines[0]
  expect bent.segments[1] is :cubic(first, _, _) and first == joint
}
