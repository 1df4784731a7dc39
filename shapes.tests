fn stroke(start: Point, segment: Segment) -> Outline {
  Outline { start, segments: [segment], is_closed: false }
}

test "a frame goes around the curves, and not their control points" {
  arch = stroke(Point(0.0, 0.0), :cubic(Point(0.0, -8.0), Point(10.0, -8.0), Point(10.0, 0.0)))
  expect Frame.around([arch]) == Frame { left: 0.0, top: -6.0, right: 10.0, bottom: 0.0 }

  bowl = stroke(Point(0.0, 0.0), :quadratic(Point(3.0, 12.0), Point(6.0, 0.0)))
  expect Frame.around([arch, bowl]) == Frame { left: 0.0, top: -6.0, right: 10.0, bottom: 6.0 }
}

test "a frame holds an outline that's only a point, and there's none around nothing" {
  dot = Outline { start: Point(2.0, 3.0), segments: [], is_closed: true }
  expect Frame.around([dot]) == Frame { left: 2.0, top: 3.0, right: 2.0, bottom: 3.0 }
  expect Frame.around([]) is none
}

test "a frame touches a curve on both sides" (a: i8, b: i8, c: i8, d: i8) {
  on_axis = [a, b, c, d].map(x => Point(F64(x), 0.0))
  curve = stroke(on_axis[0], :cubic(on_axis[1], on_axis[2], on_axis[3]))
  frame = Frame.around([curve]) else panic("there's an outline")

  xs = List.filled_by(1001, i => bezier(F64(a), F64(b), F64(c), F64(d), F64(i) / 1000.0))
  expect xs.all(x => frame.left - 1e-9 <= x <= frame.right + 1e-9)
  expect xs.any(x => x < frame.left + 1e-3) and xs.any(x => x > frame.right - 1e-3)
}

test "an outline isn't finite if any of its points isn't" {
  good = Point(1.0, 2.0)
  bad = each(Point(F64.nan(), 0.0), Point(0.0, F64.infinity()))
  expect stroke(good, :cubic(good, good, good)).is_finite()
  expect not stroke(bad, :line(good)).is_finite()

  segments: List<Segment> = [
    :line(bad),
    :quadratic(bad, good),
    :quadratic(good, bad),
    :cubic(bad, good, good),
    :cubic(good, bad, good),
    :cubic(good, good, bad),
  ]

  expect segments.all(segment => not stroke(good, segment).is_finite())
}
