import random { Rng }
import ./fitting { Cubics, Tangents }
import ./formulas
import ./loose
import ./parts { samples_per_piece }
import ./refining
import ./rows { Row }
import ./shapes { Cubic, Outline }
import ./tests/samples { any_point, banner, between }
import ./tests/stacks { any_mixed_stack, any_stack }
import ./warps { Warp }

// From a speck to the size of the banner.
fn any_frame(edit rng: Rng) -> Frame {
  (corner, scale) = (any_point(edit rng), 10.0.pow(between(edit rng, -3.0, 0.0)))
  Frame.at(corner).union(Frame.at(corner.plus(any_point(edit rng).times(scale))))
}

fn is_unfolded(frame: Frame, warps: [Warp]) -> Bool {
  Survey.of([frame], formulas.stages(warps, 1.0)).unfolded() == rows.every_lane
}

test "every point of a frame lands in its region, with at least its least area" (seed: u32) {
  var rng = random.new(seed)
  frame = any_frame(edit rng)
  stages = formulas.stages(any_mixed_stack(edit rng), between(edit rng, 0.0, 2.0))
  survey = Survey.of([frame], stages)
  (center, reach, least_area) =
    (survey.centers.get(0), survey.reaches.get(0), survey.least_areas[0])
  points =
    List.filled_by(121, i => Point(frame.x_at(F64(i % 11) / 10.0), frame.y_at(F64(i / 11) / 10.0)))
  for moved in loose.move(points, stages) {
    arm = moved.point.minus(center).abs()
    expect arm.x <= reach.x and arm.y <= reach.y
    expect least_area == 0.0 or moved.stretch.area() >= least_area * (1.0 - 1e-9)
  }
}

test "a frame's strips leave out none of it, whichever way it lies" (seed: u32) {
  var rng = random.new(seed)
  frame = any_frame(edit rng)
  survey = Survey.of_strips(frame, [])
  for i in 0..=200 {
    point = Point(frame.x_at(F64(i) / 200.0), frame.y_at(F64(i) / 200.0))
    holders = lanes_where(lane => {
      (arm, reach) = (point.minus(survey.centers.get(lane)).abs(), survey.reaches.get(lane))
      arm.x <= reach.x and arm.y <= reach.y
    })

    expect holders != 0
  }
}

test "a warp is cleared until just before it folds" {
  center = banner.center()
  expect is_unfolded(banner, [:arc(banner, 458.0)])
    and not is_unfolded(banner, [:arc(banner, 459.0)])
  expect is_unfolded(banner, [:bulge(banner, -0.999)])
  expect not is_unfolded(banner, [:bulge(banner, -1.0)])
  expect is_unfolded(banner, [:push(center, 10.0, Point(5.8, 0.0))])
  expect not is_unfolded(banner, [:push(center, 10.0, Point(5.9, 0.0))])
  expect is_unfolded(banner, [:twist(center, 80.0, 500.0), :wave(0.0, 9.0, 50.0)])
}

test "a push is cleared if its fold is outside the frame" {
  (edge, offset) = (Point(200.0, 100.0), Point(0.0, 30.0))
  expect is_unfolded(banner, [:push(edge, 20.0, offset)])
  expect not is_unfolded(banner, [:push(edge, 20.0, offset.times(-1.0))])
}

test "areas that shrink until they round to 0 aren't cleared" {
  speck = Frame.at(banner.center())
  pinches = List.filled(20, Warp.bulge(banner, -0.999999))
  expect is_unfolded(speck, pinches[..3]) and not is_unfolded(speck, pinches)
}

test "nothing is cleared if a number could overflow" {
  warps: List<Warp> = [
    :wave(pole_x: 0.0, wavelength: 1e-307, amplitude: 1e-320),
    :twist(Point(-9.0, -9.0), radius: 1.0, degrees: 1e308),
    :push(Point(-9.0, -9.0), radius: 1e-307, offset: Point(1e-320, 0.0)),
    :bulge(banner, 1e307),
  ]

  expect warps.all(warp => not is_unfolded(banner, [warp]))
}

test "each warp's derivatives are within its slope and its detail" (seed: u32) {
  var rng = random.new(seed)
  for stage in formulas.stages(any_mixed_stack(edit rng), between(edit rng, 0.1, 3.0)) {
    (point, angle, h) = (any_point(edit rng), between(edit rng, 0.0, tau), 1e-3)
    (region, way) = (Region { center: point, reach: Point(h, h) }, Point(angle.cos(), angle.sin()))
    Effect { slope, detail, .. } = match stage {
      :arc(formula) => formula.effect(region)
      :wave(formula) => formula.effect(region)
      :bulge(formula) => formula.effect(region)
      :corners(formula) => formula.effect(region)
      :twist(formula) => formula.effect(region)
      :push(formula) => formula.effect(region)
      :fill(formula) => formula.effect(region)
    }

    line = [-h, 0.0, h].map(distance => point.plus(way.times(distance)))
    firsts = loose.move(line, [stage]).map(moved => moved.stretch.apply(way))
    second = firsts[2].minus(firsts[0]).times(0.5 / h)
    third = firsts[2].minus(firsts[1]).minus(firsts[1].minus(firsts[0])).times(1.0 / (h * h))
    for order, derivative in [firsts[1], second, third] {
      expect derivative.length_squared().sqrt() <= slope * (detail.powi(order) + 1e-8)
    }
  }
}

// Its control points are at corners of the frame, which makes it as fast as a curve there can be.
fn any_fast_curve(edit rng: Rng, frame: Frame) -> Cubic {
  at = List.filled_by(
    4,
    _ => Point(frame.x_at(rng.float().round()), frame.y_at(rng.float().round())),
  )

  Cubic { start: at[0], first: at[1], second: at[2], end: at[3] }
}

test "a warped curve's derivatives are within its frame's speed and rate" (seed: u32) {
  var rng = random.new(seed)

  // The zoom speeds a small curve up, before it meets the other warps' details.
  factor = 10.0.pow(between(edit rng, 0.0, 3.0))
  Frame { left, top, right, bottom } = any_frame(edit rng)
  frame = Frame.at(Point(left, top).times(1.0 / factor))
    .union(Frame.at(Point(right, bottom).times(1.0 / factor)))
  stages = formulas.stages([stacks.zoom(factor, factor)] + any_stack(edit rng), 1.0)
  (curve, survey) = (any_fast_curve(edit rng, frame), Survey.of([frame], stages))
  (speed, rate) = (survey.speeds[0], survey.rates[0])

  h = 0.01 / rate
  middle = each(h, between(edit rng, h, 1.0 - h), 1.0 - h)
  firsts = [middle - h, middle, middle + h].map(t => {
    loose.move([curve.at(t)], stages)[0].stretch.apply(curve.velocity(t))
  })

  second = firsts[2].minus(firsts[0]).times(0.5 / h)
  third = firsts[2].minus(firsts[1]).minus(firsts[1].minus(firsts[0])).times(1.0 / (h * h))
  for order, derivative in [firsts[1], second, third] {
    expect derivative.length_squared().sqrt() <= speed * rate.powi(order)
  }
}

// Samples a piece whose third derivative is 1 or -1 in each eighth of it, as the bits say. Of all
// the pieces whose third derivative is at most 1, such ones are the hardest to fit.
fn jerky_samples(signs: u8) -> [Row<Tangents>; samples_per_piece] {
  var samples = [Row { cargo: Tangents {} }; samples_per_piece]
  var place = 0.0, speed = 0.0, change = 0.0
  for eighth in 0..8 {
    (jerk, h) = (if rows.has_lane(signs, eighth) { 1.0 } else { -1.0 }, 1.0 / 8.0)
    place += h * (speed + h * (change / 2.0 + h * jerk / 6.0))
    speed += h * (change + h * jerk / 2.0)
    change += h * jerk
    samples[(eighth + 2) / 2].points.set(0, Point(place, 0.0))
    samples[(eighth + 2) / 2].cargo.steps.set(0, Point(speed / 4.0, 0.0))
  }

  samples
}

test "a piece that's sure to have a close fit has one, however its third derivative jumps" {
  var survey = Survey.of([banner], []), fitted = Cubics {}
  (survey.speeds, survey.rates) = ([64.0; lanes], [0.125; lanes])  // That allows 1.
  var tolerance = 1.0
  while survey.fitted(1.0, 0.99 * tolerance) != 0 { tolerance *= 0.99 }
  expect survey.fitted(1.0, tolerance) != 0
  expect fitting.fit(jerky_samples(u8(each(0..256))), tolerance, edit fitted).loose == 0
}

test "an outline that's cleared has no fold and nothing rough, at the very edge of that" (
  seed: u32,
) {
  var rng = random.new(seed)
  (frame, stages) = (any_frame(edit rng), formulas.stages(any_mixed_stack(edit rng), rng.float()))
  Cubic { start, first, second, end } = any_fast_curve(edit rng, frame)
  outline = Outline { start, segments: [:cubic(first, second, end)], is_closed: true }
  max_halvings = 2 + rng.below(8)
  for exponent in -45..45 {
    precision = Precision { tolerance: (2.0).powi(exponent), max_halvings }
    if doubtful_outlines([frame], stages, precision).is_empty() {
      refined = refining.refine([outline], stages, precision)
      expect refined.folds == [] and refined.rough == []
      break
    }
  }
}

test "an outline isn't cleared if a wave's details could fall between its samples" {
  rule = samples.line(Point(0.0, 0.0), Point(400.0, 0.0))
  stages = formulas.stages([:wave(0.0, wavelength: (2.0).powi(each(0..12)), amplitude: 1.0)], 1.0)
  precision = Precision { tolerance: 1e9, max_halvings: 4 }
  is_doubtful = doubtful_outlines([Frame { ..banner, bottom: 0.0 }], stages, precision) == [0]
  expect is_doubtful or refining.refine([rule], stages, precision).rough == []
}

test "an outline isn't cleared if it could still be grazing a brush at the limit" {
  // The curve turns back at a third of the way along, just inside the rim.
  hook = Outline {
    start: Point(10.0, 0.0),
    segments: [:quadratic(Point(-10.0, 0.0), Point(30.0, 0.0))],
    is_closed: false,
  }

  (radius, depth) = (1.5.powi(each(0..16)), 1e-4 * 1.5.powi(each(-4..8)))
  push = Warp.push(Point(10.0 / 3.0 - radius * (1.0 - depth), 0.0), radius, Point(0.0, 1e-3))
  (stages, hull) =
    (formulas.stages([push], 1.0), Frame { left: -10.0, top: 0.0, right: 30.0, bottom: 0.0 })
  for max_halvings in 0..12 {
    precision = Precision { tolerance: 1e9, max_halvings }
    is_doubtful = doubtful_outlines([hull], stages, precision) == [0]
    expect is_doubtful or refining.refine([hook], stages, precision).rough == []
  }
}

test "only the outlines near a fold are doubtful, unless the limit is low" {
  hulls = List.filled_by(20, i => Frame { ..banner, left: F64(20 * i), right: F64(20 * i + 15) })
  stages =
    formulas.stages([:push(Point(200.0, 50.0), 30.0, Point(20.0, 0.0)), :arc(banner, 90.0)], 1.0)
  expect doubtful_outlines(hulls, stages, Precision { tolerance: 0.01, max_halvings: 12 })
    == [10, 11]
  expect doubtful_outlines(hulls, stages, Precision { tolerance: 0.01, max_halvings: 1 }).size == 20
}
