import random
import ./formulas
import ./loose
import ./spans { Span }
import ./tests/samples { any_point, banner }
import ./tests/stacks { any_stack }
import ./warps { Warp }

fn square(center: Point, reach: F64) -> Patch {
  Patch.at(center).plus(Patch.along(Point(reach, reach), Span { low: -1.0, high: 1.0 }))
}

fn is_cleared(patch: Patch, warps: [Warp]) -> Bool {
  unfolded([patch; lanes], formulas.stages(warps, 1.0)) == rows.every_lane
}

// The proofs would also pass if nothing were ever cleared, which would only be slow.
test "a speck is cleared, unless some warp flips it or nearly does" (seed: u32) {
  var rng = random.new(seed)
  (point, warps) = (any_point(edit rng), any_stack(edit rng))
  stages = formulas.stages(warps, 1.0)
  areas = List.filled_by(stages.size + 1, n => loose.move([point], stages[..n])[0].stretch.area())
  if areas.all(area => area > 0.1) { expect is_cleared(square(point, 1e-6), warps) }
  if areas.any(area => area <= 0.0) { expect not is_cleared(square(point, 1e-6), warps) }
}

test "a letter is cleared under a gentle warp of each kind" {
  center = Point(190.0, 40.0)
  corners =
    Warp.corners(banner, Point(0.0, 0.0), Point(380.0, 20.0), Point(420.0, 80.0), Point(0.0, 100.0))
  warps: List<Warp> = [
    :push(center, radius: 100.0, offset: Point(20.0, 10.0)),
    :twist(center, radius: 200.0, degrees: 20.0),
    :bulge(banner, 0.5),
    corners,
    :wave(pole_x: 0.0, wavelength: 300.0, amplitude: 10.0),
    :arc(banner, degrees: 90.0),
  ]

  expect is_cleared(square(Point(220.0, 50.0), 10.0), warps)
}

test "nothing is cleared if a number isn't finite" {
  patch = square(Point(each(F64.nan(), F64.infinity(), 1e300), 0.0), 1.0)
  expect not is_cleared(patch, [:bulge(banner, 0.5)])
  expect not is_cleared(patch, [:arc(banner, degrees: 10.0)])
}
