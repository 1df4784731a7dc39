import random { Rng }
import ./formulas
import ./loose
import ./refining
import ./shapes { Outline }
import ./tests/samples { any_point, any_stack, banner, between }
import ./warps { Warp }

// From a speck to the size of the banner.
fn any_frame(edit rng: Rng) -> Frame {
  (corner, scale) = (any_point(edit rng), 10.0.pow(between(edit rng, -3.0, 0.0)))
  Frame.at(corner).union(Frame.at(corner.plus(any_point(edit rng).times(scale))))
}

fn is_unfolded(frame: Frame, warps: [Warp]) -> Bool {
  Survey.of([frame], formulas.stages(warps, 1.0)).unfolded() == rows.every_lane
}

test "every point of a frame lands in its region, with at least its least area" (seed: u32) {
  var rng = random.new(seed)
  frame = any_frame(edit rng)
  stages = formulas.stages(any_stack(edit rng), between(edit rng, 0.0, 2.0))
  survey = Survey.of([frame], stages)
  (center, reach, least_area) =
    (survey.centers.get(0), survey.reaches.get(0), survey.least_areas[0])
  points =
    List.filled_by(121, i => Point(frame.x_at(F64(i % 11) / 10.0), frame.y_at(F64(i / 11) / 10.0)))
  for moved in loose.move(points, stages) {
    arm = moved.point.minus(center).abs()
    expect arm.x <= reach.x and arm.y <= reach.y
    expect least_area == 0.0 or moved.stretch.area() >= least_area * (1.0 - 1e-9)
  }
}

test "a warp is cleared until just before it folds" {
  center = banner.center()
  expect is_unfolded(banner, [:arc(banner, 458.0)])
    and not is_unfolded(banner, [:arc(banner, 459.0)])
  expect is_unfolded(banner, [:bulge(banner, -0.999)])
  expect not is_unfolded(banner, [:bulge(banner, -1.0)])
  expect is_unfolded(banner, [:push(center, 10.0, Point(5.8, 0.0))])
  expect not is_unfolded(banner, [:push(center, 10.0, Point(5.9, 0.0))])
  expect is_unfolded(banner, [:twist(center, 80.0, 500.0), :wave(0.0, 9.0, 50.0)])
}

test "a push is cleared if its fold is outside the frame" {
  (edge, offset) = (Point(200.0, 100.0), Point(0.0, 30.0))
  expect is_unfolded(banner, [:push(edge, 20.0, offset)])
  expect not is_unfolded(banner, [:push(edge, 20.0, offset.times(-1.0))])
}

test "areas that shrink until they round to 0 aren't cleared" {
  speck = Frame.at(banner.center())
  pinches = List.filled(20, Warp.bulge(banner, -0.999999))
  expect is_unfolded(speck, pinches[..3]) and not is_unfolded(speck, pinches)
}

test "nothing is cleared if a number could overflow" {
  warps: List<Warp> = [
    :wave(pole_x: 0.0, wavelength: 1e-307, amplitude: 1e-320),
    :twist(Point(-9.0, -9.0), radius: 1.0, degrees: 1e308),
    :push(Point(-9.0, -9.0), radius: 1e-307, offset: Point(1e-320, 0.0)),
    :bulge(banner, 1e307),
  ]

  expect warps.all(warp => not is_unfolded(banner, [warp]))
}

test "each warp's derivatives are within its slope and its detail" (seed: u32) {
  var rng = random.new(seed)
  for stage in formulas.stages(any_stack(edit rng), between(edit rng, 0.1, 3.0)) {
    (point, angle, h) = (any_point(edit rng), between(edit rng, 0.0, tau), 1e-3)
    (region, way) = (Region { center: point, reach: Point(h, h) }, Point(angle.cos(), angle.sin()))
    Effect { slope, detail, .. } = match stage {
      :arc(formula) => formula.effect(region)
      :wave(formula) => formula.effect(region)
      :bulge(formula) => formula.effect(region)
      :corners(formula) => formula.effect(region)
      :twist(formula) => formula.effect(region)
      :push(formula) => formula.effect(region)
    }

    line = [-h, 0.0, h].map(distance => point.plus(way.times(distance)))
    firsts = loose.move(line, [stage]).map(moved => moved.stretch.apply(way))
    second = firsts[2].minus(firsts[0]).times(0.5 / h)
    third = firsts[2].minus(firsts[1]).minus(firsts[1].minus(firsts[0])).times(1.0 / (h * h))
    for order, derivative in [firsts[1], second, third] {
      expect derivative.length_squared().sqrt() <= slope * (detail.powi(order) + 1e-8)
    }
  }
}

test "an outline that's cleared has no fold and nothing rough, at the very edge of that" (
  seed: u32,
) {
  var rng = random.new(seed)
  (frame, stages) = (any_frame(edit rng), formulas.stages(any_stack(edit rng), rng.float()))
  at = List.filled_by(
    4,
    _ => Point(frame.x_at(rng.float().round()), frame.y_at(rng.float().round())),
  )
  outline = Outline { start: at[0], segments: [:cubic(at[1], at[2], at[3])], is_closed: true }
  max_halvings = 2 + rng.below(8)
  for exponent in -45..45 {
    precision = Precision { tolerance: (2.0).powi(exponent), max_halvings }
    if doubtful_outlines([frame], stages, precision).is_empty() {
      refined = refining.refine([outline], stages, precision)
      expect refined.folds == [] and refined.rough == []
      break
    }
  }
}

test "only the outlines near a fold are doubtful, unless the limit is low" {
  hulls = List.filled_by(20, i => Frame { ..banner, left: F64(20 * i), right: F64(20 * i + 15) })
  stages =
    formulas.stages([:push(Point(200.0, 50.0), 30.0, Point(20.0, 0.0)), :arc(banner, 90.0)], 1.0)
  expect doubtful_outlines(hulls, stages, Precision { tolerance: 0.01, max_halvings: 12 }) == [10]
  expect doubtful_outlines(hulls, stages, Precision { tolerance: 0.01, max_halvings: 1 }).size == 20
}
