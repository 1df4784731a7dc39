import random { Rng }
import ./formulas
import ./loose
import ./tests/samples { any_point, any_stack, banner, between }
import ./warps { Warp }

// From a speck to the size of the banner.
fn any_frame(edit rng: Rng) -> Frame {
  (corner, scale) = (any_point(edit rng), 10.0.pow(between(edit rng, -3.0, 0.0)))
  Frame.at(corner).union(Frame.at(corner.plus(any_point(edit rng).times(scale))))
}

fn is_unfolded(frame: Frame, warps: [Warp]) -> Bool {
  Survey.of([frame], formulas.stages(warps, 1.0)).unfolded() == rows.every_lane
}

test "every point of a frame lands in its region, with at least its least area" (seed: u32) {
  var rng = random.new(seed)
  frame = any_frame(edit rng)
  stages = formulas.stages(any_stack(edit rng), between(edit rng, 0.0, 2.0))
  survey = Survey.of([frame], stages)
  (center, reach, least_area) =
    (survey.centers.get(0), survey.reaches.get(0), survey.least_areas[0])
  points =
    List.filled_by(121, i => Point(frame.x_at(F64(i % 11) / 10.0), frame.y_at(F64(i / 11) / 10.0)))
  for moved in loose.move(points, stages) {
    arm = moved.point.minus(center).abs()
    expect arm.x <= reach.x and arm.y <= reach.y
    expect least_area == 0.0 or moved.stretch.area() >= least_area * (1.0 - 1e-9)
  }
}

test "a warp is cleared until just before it folds" {
  center = banner.center()
  expect is_unfolded(banner, [:arc(banner, 458.0)])
    and not is_unfolded(banner, [:arc(banner, 459.0)])
  expect is_unfolded(banner, [:bulge(banner, -0.999)])
  expect not is_unfolded(banner, [:bulge(banner, -1.0)])
  expect is_unfolded(banner, [:push(center, 10.0, Point(5.8, 0.0))])
  expect not is_unfolded(banner, [:push(center, 10.0, Point(5.9, 0.0))])
  expect is_unfolded(banner, [:twist(center, 80.0, 500.0), :wave(0.0, 9.0, 50.0)])
}

test "a push is cleared if its fold is outside the frame" {
  (edge, offset) = (Point(200.0, 100.0), Point(0.0, 30.0))
  expect is_unfolded(banner, [:push(edge, 20.0, offset)])
  expect not is_unfolded(banner, [:push(edge, 20.0, offset.times(-1.0))])
}

test "areas that shrink until they round to 0 aren't cleared" {
  speck = Frame.at(banner.center())
  pinches = List.filled(20, Warp.bulge(banner, -0.999999))
  expect is_unfolded(speck, pinches[..3]) and not is_unfolded(speck, pinches)
}

test "nothing is cleared if a number could overflow" {
  warps: List<Warp> = [
    :wave(pole_x: 0.0, wavelength: 1e-307, amplitude: 1e-320),
    :twist(Point(-9.0, -9.0), radius: 1.0, degrees: 1e308),
    :push(Point(-9.0, -9.0), radius: 1e-307, offset: Point(1e-320, 0.0)),
    :bulge(banner, 1e307),
  ]

  expect warps.all(warp => not is_unfolded(banner, [warp]))
}
