import random
import ./formulas
import ./shapes { Frame }
import ./tests/samples { any_point }
import ./tests/stacks { any_stack }
import ./warps { Warp }

const rule = Cubic.of(Point(0.0, 0.0), :line(Point(400.0, 0.0)))
const whole = Interval { start: 0.0, length: 1.0 }

// Fits a part of the rule in the last lane.
fn fit_into(warps: [Warp], interval: Interval, tolerance: F64, edit fitted: Cubics) -> Fits {
  var sources = Cubics {}, samples = [Row { cargo: Tangents {} }; samples_per_piece]
  sources.set(lanes - 1, rule)
  take_samples(sources, [interval.start; lanes], [interval.length; lanes], edit samples)
  rows.warp(edit samples, formulas.stages(warps, 1.0))
  fit(samples, tolerance, edit fitted)
}

fn fit_rule(warps: [Warp], interval: Interval, tolerance: F64) -> Fits {
  var fitted = Cubics {}
  fit_into(warps, interval, tolerance, edit fitted)
}

fn Fits.is_close(self, lane: Lane) -> Bool { not rows.has_lane(@loose, lane) }

fn Fits.is_finite(self, lane: Lane) -> Bool { not rows.has_lane(@overflowed, lane) }

test "with no warps, a piece is fitted by itself" {
  var fitted = Cubics {}
  fits = fit_into([], Interval { start: 0.25, length: 0.75 }, 1e-9, edit fitted)
  expect fits.is_close(lanes - 1) and fits.is_finite(lanes - 1)

  Cubic { start, first, second, end } = fitted.get(lanes - 1)
  for i, point in [start, first, second, end] {
    expect point.x.is_near(100.0 * F64(i + 1), 1e-9) and point.y == 0.0
  }
}

test "a fit is only close if its error is within the tolerance" {
  // The rule becomes one radian of a circle of radius 400, which the fit misses by about 1.03.
  frame = Frame { left: 0.0, top: -1.0, right: 400.0, bottom: 1.0 }
  arc = Warp.arc(frame, degrees: (1.0).to_degrees())
  expect not fit_rule([arc], whole, 1.0).is_close(lanes - 1)
  expect fit_rule([arc], whole, 1.3).is_close(lanes - 1)
}

test "a fit isn't close if a warp's detail falls between its samples" {
  // Every sample is on a crest, or out of the brush's reach, so they're all in a straight line.
  warps: List<Warp> = [
    :wave(pole_x: -25.0, wavelength: 100.0, amplitude: 5.0),
    :push(center: Point(50.0, 0.0), radius: 10.0, offset: Point(0.0, 5.0)),
    :twist(center: Point(350.0, 2.0), radius: 10.0, degrees: 90.0),
  ]

  expect warps.all(warp => not fit_rule([warp], whole, 0.01).is_close(lanes - 1))
}

test "however loose the tolerance, a sharper turn needs closer samples" {
  frame = Frame { left: 0.0, top: -1.0, right: 400.0, bottom: 1.0 }
  expect fit_rule([:arc(frame, degrees: 110.0)], whole, 1e9).is_close(lanes - 1)
  expect not fit_rule([:arc(frame, degrees: 120.0)], whole, 1e9).is_close(lanes - 1)

  center = Point(200.0, 0.0)
  expect fit_rule([:twist(center, radius: 1000.0, degrees: 190.0)], whole, 1e9).is_close(lanes - 1)
  expect not fit_rule([:twist(center, radius: 1000.0, degrees: 210.0)], whole, 1e9)
    .is_close(lanes - 1)
}

test "a small brush that's far from a piece doesn't count against it" {
  push = Warp.push(center: Point(50.0, 200.0), radius: 10.0, offset: Point(0.0, 5.0))
  expect fit_rule([push], whole, 0.01).is_close(lanes - 1)
}

test "an overflow is noticed" {
  wave = Warp.wave(pole_x: 0.0, wavelength: 400.0, amplitude: 1e308)
  expect not fit_rule([wave, wave], whole, 0.01).is_finite(lanes - 1)
}

test "the estimate agrees with the measurement, even on either side of the limit" (seed: u32) {
  var rng = random.new(seed), sources = Cubics {}, fitted = Cubics {}
  at = List.filled_by(4, _ => any_point(edit rng))
  for lane in 0..lanes {
    sources.set(lane, Cubic.of(at[0], :cubic(at[1], at[2], at[3])))
  }

  var samples = [Row { cargo: Tangents {} }; samples_per_piece]
  take_samples(sources, [0.0; lanes], [(0.5).powi(rng.below(14)); lanes], edit samples)
  rows.warp(edit samples, formulas.stages(any_stack(edit rng), 1.0))
  _ = fit(samples, 1.0, edit fitted)

  // Closes in on the allowance at which the measurement changes its answer.
  var low = 1e-20, high = 1e20
  for _ in 0..64 {
    allowed = (low * high).sqrt()
    ((measured, _), (estimated, certain)) =
      (measure(samples, fitted, allowed), estimate(samples, allowed))
    expect estimated & certain == measured & certain
    if measured == 0 { high = allowed } else { low = allowed }
  }
}
