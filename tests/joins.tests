// A join that was smooth stays smooth, even where a handle is retracted.

import bend { Options, Outline, Point, Segment, Warp }
import random { Rng }
import ./plain { direction, distance, turn }
import ./samples { any_point, banner, between, near, segment_of }
import ./stacks { any_stack, arch }

const joint = Point(100.0, 0.0)
const twist: List<Warp> = [:twist(Point(80.0, 20.0), radius: 100.0, degrees: 90.0)]
const hook = Segment.cubic(joint, Point(150.0, 0.0), Point(150.0, 50.0))

fn line_into(curve: Segment) -> Outline {
  Outline { start: Point(0.0, 0.0), segments: [:line(joint), curve], is_closed: false }
}

fn turn_at(point: Point, outline: Outline) -> F64? {
  curves = plain.curves(outline)
  i = try curves.find_where(curve => distance(curve[0], point) < 1e-9)
  turn(curves[(i - 1).floor_mod(curves.size)], curves[i])
}

test "smooth joins stay smooth, and so are the new ones" (seed: u32) {
  var rng = random.new(seed)
  (knot, handle) = (any_point(edit rng), near(edit rng, Point(0.0, 0.0), 40.0))
  segments: List<Segment> = [
    :quadratic(knot.minus(handle), knot),
    :line(knot.plus(handle)),
    :cubic(knot.plus(handle.times(3.0)), any_point(edit rng), any_point(edit rng)),
  ]

  stroke = Outline { start: any_point(edit rng), segments, is_closed: false }
  curves = plain.curves(
    bend.apply([stroke], any_stack(edit rng), Options { max_halvings: 20 }).outlines[0]
  )
  for i in 1..curves.size {
    arriving = direction(curves[i - 1][2], curves[i - 1][3])
    expect distance(arriving, direction(curves[i][0], curves[i][1])) < 1e-7
  }
}

test "a smooth join stays smooth where a closed outline meets its own start" (seed: u32) {
  var rng = random.new(seed)
  (start, handle) = (any_point(edit rng), near(edit rng, Point(0.0, 0.0), 40.0))
  (far, control) = (any_point(edit rng), any_point(edit rng))
  behind = start.minus(handle.times(0.5))

  // It comes home by a curve, by a line, or by the line that the package adds to complete it.
  way_home: List<Segment> = match each(0..3) {
    0 => [:cubic(control, behind, start)]
    1 => [:quadratic(behind.minus(handle), behind), :line(start)]
    else => [:quadratic(behind.minus(handle), behind)]
  }

  way_out: List<Segment> = [:cubic(start.plus(handle), far.times(2.0).minus(control), far)]
  ring = Outline { start, segments: way_out + way_home, is_closed: true }
  bent = bend.apply([ring], any_stack(edit rng), Options { max_halvings: 20 }).outlines[0]
  curves = plain.curves(bent)
  (first, last) = (curves[0], curves[curves.size - 1])
  expect curves.size == bent.segments.size and last[3] == first[0]
  expect distance(direction(last[2], last[3]), direction(first[0], first[1])) < 1e-7
}

test "a control point that's on a loose end stays there" {
  (start, end) = (Point(10.0, 20.0), Point(300.0, 90.0))
  stroke = Outline { start, segments: [:cubic(start, end, end)], is_closed: false }
  curves = plain.curves(bend.apply([stroke], arch).outlines[0])
  (first, last) = (curves[0], curves[curves.size - 1])
  expect first[1] == first[0] and last[2] == last[3]
}

test "a line that runs into a retracted handle stays smooth under a twist" {
  backward: List<Segment> = [:cubic(Point(150.0, 0.0), joint, joint), :line(Point(0.0, 0.0))]
  ring: List<Segment> = [hook, :line(Point(0.0, 50.0)), :line(Point(0.0, 0.0))]
  outline = each(
    line_into(hook),
    Outline { start: Point(150.0, 50.0), segments: backward, is_closed: false },
    line_into(:cubic(joint, Point(150.0, 0.0), Point(150.0, 0.0))),
    line_into(:quadratic(joint, Point(150.0, 0.0))),
    Outline { start: joint, segments: ring, is_closed: true },
  )

  tolerance = each(0.01, 0.1)
  bent = bend.apply([outline], twist, Options { tolerance }).outlines[0]
  expect turn_at(plain.move(joint, twist), bent) is some(degrees) and degrees < 0.001
  expect plain.worst_error(outline, bent, twist) is some(error) and error <= tolerance
}

test "at strength 0, or with no warps, a handle stays retracted" {
  (warps, strength) = each((twist, 0.0), (List<Warp>(), 1.0))
  bent = bend.apply([line_into(hook)], warps, Options { strength }).outlines[0]
  expect bent.segments[1] is :cubic(first, _, _) and first == joint
}

test "a handle stays retracted at a corner, and where the warps leave the curve alone" {
  elsewhere: List<Warp> = [:twist(Point(0.0, 0.0), radius: 50.0, degrees: 90.0)]
  (start, warps) = each((Point(100.0, -80.0), twist), (Point(0.0, 0.0), elsewhere))
  bent = bend.apply([Outline { ..line_into(hook), start }], warps).outlines[0]
  expect plain.curves(bent).any(curve => {
    distance(curve[0], plain.move(joint, warps)) < 1e-9 and curve[1] == curve[0]
  })
}

test "a retracted handle comes out at a join of 9.6 degrees, and not at one of 10.2" {
  (height, comes_out) = each((17.0, true), (18.0, false))
  bent = bend.apply([Outline { ..line_into(hook), start: Point(0.0, height) }], twist).outlines[0]
  curve = plain.curves(bent).first_where(found => distance(found[0], Point(105.617, 31.990)) < 5e-4)
    else panic("the join is missing")
  expect (curve[1] != curve[0]) == comes_out and distance(curve[1], curve[0]) <= 0.01 / 32.0
}

test "a join that's very nearly smooth doesn't become a corner" {
  bent = bend.apply([Outline { ..line_into(hook), start: Point(0.0, 0.01) }], twist).outlines[0]
  expect turn_at(plain.move(joint, twist), bent) is some(degrees) and degrees < 0.05
}

test "a cubic with both handles on one end stays smooth there, with no warps or at strength 0" {
  end = Point(10.1, 10.1)
  run: List<Segment> = [:cubic(end, end, end), :line(Point(-89.9, -39.9))]
  backward: List<Segment> = [:line(end), :cubic(end, end, Point(110.1, 60.1))]
  (start, segments) = each((Point(110.1, 60.1), run), (Point(-89.9, -39.9), backward))
  (warps, strength) = each((List<Warp>(), 1.0), ([Warp.arc(banner, 90.0)].list(), 0.0))
  bent = bend.apply([Outline { start, segments, is_closed: false }], warps, Options { strength })
  expect turn_at(end, bent.outlines[0]) is some(degrees) and degrees < 0.001
}

test "two curves that meet smoothly come back smooth, wherever their handles are" (seed: u32) {
  var rng = random.new(seed)
  for _ in 0..10 {
    // Whole numbers keep a handle exactly in line, however short it is.
    knot = Point(F64(rng.below(400)), F64(rng.below(100)))
    way = Point(F64(1 + rng.below(9)), F64(rng.below(19) - 9))
    (behind, ahead) = (any_curve(edit rng, knot, way.times(-1.0)), any_curve(edit rng, knot, way))
    (arriving, leaving) = (segment_of(behind.reversed()), segment_of(ahead))
    far = behind[behind.size - 1]
    stroke = Outline { start: far, segments: [arriving, leaving], is_closed: false }
    ring = Outline { start: knot, segments: [leaving, :line(far), arriving], is_closed: true }

    (warps, tolerance) = (any_stack(edit rng), 10.0.pow(between(edit rng, -4.0, 1.0)))
    options = Options { tolerance, max_halvings: 20, grid_cells: 0, strength_steps: 1 }
    bent = bend.apply([stroke, ring], warps, options).outlines
    expect plain.worst_error(stroke, bent[0], warps) is some(error) and error <= tolerance
    expect turn_at(bent[1].start, bent[1]) is some(degrees) and degrees < 0.001

    // That goes for the new joins too.
    curves = plain.curves(bent[0])
    for i in 1..curves.size {
      expect turn(curves[i - 1], curves[i]) is some(angle) and angle < 0.001
    }
  }
}

test "a stem keeps its direction at both ends and becomes a line, wherever its handles are" (
  seed: u32,
) {
  var rng = random.new(seed)
  for _ in 0..10 {
    // An arc leaves an upright stem straight, and the others leave any stem so.
    (warp, is_upright) = [
      (Warp.arc(banner, 0.0), false),
      (Warp.push(Point(9e3, 0.0), radius: 10.0, offset: Point(0.0, 1.0)), false),
      (stacks.zoom(between(edit rng, 0.1, 9.0), between(edit rng, 0.1, 9.0)), false),
      (Warp.arc(banner, between(edit rng, -180.0, 180.0)), true),
    ][rng.below(4)]
    from = if rng.chance(0.2) { Point(0.0, 0.0) } else { any_point(edit rng) }
    way = Point(
      if is_upright { 0.0 } else { between(edit rng, -50.0, 50.0) },
      between(edit rng, 1.0, 50.0),
    )
    (middle, to) = (from.plus(way.times(0.5)), from.plus(way))
    var stem = [from].list()
    for share in List.filled_by(1 + rng.below(2), _ => rng.below(3)).sorted() {
      stem.push([from, middle, to][share])
    }

    // It runs on smoothly at each end, or else turns a corner there.
    [before, after] = [from.minus(way), to.plus(way)].map(on => {
      if rng.chance(0.5) { on } else { any_point(edit rng) }
    }) else never

    segments = [Segment.line(from), segment_of(stem + [to]), Segment.line(after)].list()
    outline = Outline { start: before, segments, is_closed: false }
    (head, tail) = (plain.move(from, [warp]), plain.move(to, [warp]))
    [curve, straight] = [false, true].map(wants_lines => {
      plain.curves(bend.apply([outline], [warp], Options { wants_lines }).outlines[0])
          .first_where(found => distance(found[0], head) < 1e-9)
        else panic("the stem is missing")
    }) else never

    expect distance(curve[3], tail) < 1e-9 and straight.size == 2
    expect turn([head, tail], curve) is some(leaving) and leaving < 0.001
    expect turn(curve, [head, tail]) is some(arriving) and arriving < 0.001
  }
}

// The control points of a curve that leaves the knot this way.
fn any_curve(edit rng: Rng, knot: Point, way: Point) -> List<Point> {
  (on, barely) =
    (knot.plus(way.times(F64(1 + rng.below(20)))), knot.plus(way.times((0.5).powi(42))))
  (free, end) = (any_point(edit rng), any_point(edit rng))
  match rng.below(11) {
    0 => [knot, on]
    1 => [knot, on, end]
    2 => [knot, knot, on]
    3 => [knot, on, on]
    4 => [knot, on, free, end]
    5 => [knot, knot, on, end]
    6 => [knot, knot, on, on]
    7 => [knot, knot, knot, on]
    8 => [knot, on, on, on]
    9 => [knot, barely, on, end]
    // It's a straight line, which pauses halfway.
    else => [knot, on, knot, on]
  }
}
