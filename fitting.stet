// Fits one cubic curve to each of several pieces of warped artwork, side by side in vector lanes,
// and measures how well each one fits.
//
// A fitted curve has the warped piece's own ends, and its own tangents there. So two curves whose
// pieces met smoothly also meet smoothly, unless a tangent has no length. handles.stet mends those.

import cpu/simd512
import ./arithmetic { greater, lesser }
import ./folds { is_folded }
import ./formulas { Formula, Stretch }
import ./model { Probe, probe_on }
import ./parts { Interval, SampleIndex, samples_per_piece }
import ./rows { Cargo, Lane, Mask, Numbers, Points, Row, every_lane, lanes, lanes_where }
import ./shapes { Cubic, Point }

// After 50 halvings, an F64 can only just tell a piece's samples apart.
pub const most_halvings = 50

pub type Halvings = Int where 0 <= it <= most_halvings

pub data Precision { tolerance: F64, max_halvings: Halvings }

// The error between samples is estimated, so a fit has to be this far inside the tolerance.
pub const margin = 0.9

pub data Cubics {
  starts: Points = Points {},
  firsts: Points = Points {},
  seconds: Points = Points {},
  ends: Points = Points {},
}

pub inline fn Cubics.get(self, lane: Lane) -> Cubic {
  Cubic {
    start: @starts.get(lane),
    first: @firsts.get(lane),
    second: @seconds.get(lane),
    end: @ends.get(lane),
  }
}

pub inline fn Cubics.set(edit self, lane: Lane, curve: Cubic) {
  @starts.set(lane, curve.start)
  @firsts.set(lane, curve.first)
  @seconds.set(lane, curve.second)
  @ends.set(lane, curve.end)
}

// Each sample carries its curve's tangent, as long as the step to the next sample.
pub data Tangents {
  steps: Points = Points {},
  areas: Numbers = [1.0; lanes],
  // The samples that are too far apart for some warp.
  coarse: Mask = 0,
  // Whether they're the last samples of their pieces.
  is_end: Bool = false,
}

pub Tangents is Cargo {
  spec fn holds(self, lane: Lane, probe: Probe) -> Bool {
    identical(@steps.get(lane), probe.step)
      and identical(@areas[lane], probe.area)
      and rows.has_lane(@coarse, lane) == probe.is_coarse
      and @is_end == probe.is_end
  }

  inline fn follow<F: Formula>(
    edit self,
    lane: Lane,
    formula: F,
    point: Point,
    stretch: Stretch,
    stays: Bool,
  ) {
    step = @steps.get(lane)
    @steps.set(lane, rows.either(stays, step, formula.tangent(point, stretch, step, @is_end)))
    @areas[lane] = rows.grown(@areas[lane], stretch, stays)
  }

  inline fn may_be_coarse<F: Formula>(self, formula: F) -> Bool {
    lanes_where(lane => formula.is_long(@steps.get(lane))) != 0
  }

  inline fn note_coarseness<F: Formula>(edit self, points: Points, formula: F) {
    @coarse |= lanes_where(lane => {
      step = @steps.get(lane)
      formula.is_long(step) & (formula.coarseness(points.get(lane), step) > 1.0)
    })
  }
}

// One piece's samples.
pub type Probes = [Probe; samples_per_piece]

inline fn probe_in(row: Row<Tangents>, lane: Lane) -> Probe {
  Probe {
    point: row.points.get(lane),
    step: row.cargo.steps.get(lane),
    area: row.cargo.areas[lane],
    is_coarse: rows.has_lane(row.cargo.coarse, lane),
    is_end: row.cargo.is_end,
  }
}

pub inline fn probes_in(samples: [Row<Tangents>], lane: Lane) -> Probes {
  require samples.size == samples_per_piece

  [
    probe_in(samples[0], lane),
    probe_in(samples[1], lane),
    probe_in(samples[2], lane),
    probe_in(samples[3], lane),
    probe_in(samples[4], lane),
  ]
}

// The rows of one pack of pieces, among those of several.
pub inline fn five_of(samples: [Row<Tangents>], pack: Size) -> [Row<Tangents>] {
  require (pack + 1) * samples_per_piece <= samples.size

  samples[pack * samples_per_piece..(pack + 1) * samples_per_piece]
}

// Fills one row for each of the pieces' samples.
pub inline fn take_samples(
  sources: Cubics,
  starts: Numbers,
  lengths: Numbers,
  edit samples: [Row<Tangents>],
) {
  require samples.size == samples_per_piece

  claim every sample in 0..samples_per_piece {
    every lane in 0..lanes {
      samples[sample].holds(lane, probe_on(sources.get(lane), starts[lane], lengths[lane], sample))
    }
  }

  for sample in 0..samples_per_piece {
    take_sample(sources, starts, lengths, sample, edit samples[sample])
  }
}

inline fn take_sample(
  sources: Cubics,
  starts: Numbers,
  lengths: Numbers,
  sample: SampleIndex,
  edit row: Row<Tangents>,
) {
  claim every lane in 0..lanes {
    row.holds(lane, probe_on(sources.get(lane), starts[lane], lengths[lane], sample))
  }

  var points = Points {}, steps = Points {}
  for lane in 0..lanes {
    (source, t) =
      (sources.get(lane), Interval { start: starts[lane], length: lengths[lane] }.at(sample))
    points.set(lane, source.at(t))
    steps.set(lane, source.velocity(t).times(lengths[lane] / 4.0))
  }

  row.points = points
  row.cargo = Tangents { steps, is_end: sample == samples_per_piece - 1 }
}

pub data Fits {
  // The curves that stray too far, or whose samples are too far apart to tell.
  loose: Mask,
  folded: Mask,
  overflowed: Mask,
}

// Fits curves to samples that have been warped.
pub inline simd fn fit(samples: [Row<Tangents>], tolerance: F64, edit fitted: Cubics) -> Fits {
  require samples.size == samples_per_piece

  claim every lane in 0..lanes {
    probes = probes_in(samples, lane)
    identical(fitted.get(lane), model.curve_through(probes))
      and rows.has_lane(result.loose, lane) == model.is_loose(probes, tolerance)
      and rows.has_lane(result.folded, lane) == model.has_flip(probes)
      and rows.has_lane(result.overflowed, lane) == model.is_tainted(probes, tolerance)
  }

  simd512.enable()
  fitted = curves_through(samples)
  var folded: Mask = 0, coarse: Mask = 0
  for sample in 0..samples_per_piece {
    coarse |= samples[sample].cargo.coarse
    folded |= lanes_where(lane => is_folded(samples[sample].cargo.areas[lane]))
  }

  var (strays, certain) = estimate(samples, margin * tolerance)

  // `measure` would find these too, but the prover can't follow a NaN through `mul_add`.
  heads = samples[0].points
  var overflowed = ~lanes_where(lane => heads.xs[lane].is_finite() & heads.ys[lane].is_finite())
  if certain != every_lane {
    (measured, tainted) = measure(samples, fitted, margin * tolerance)
    strays = (strays & certain) | (measured & ~certain)
    overflowed |= tainted & ~certain
  }

  Fits { loose: coarse | strays, folded, overflowed }
}

inline fn curves_through(samples: [Row<Tangents>]) -> Cubics {
  require samples.size == samples_per_piece

  claim every lane in 0..lanes {
    identical(result.get(lane), model.curve_through(probes_in(samples, lane)))
  }

  (head, tail) = (samples[0], samples[samples_per_piece - 1])
  var firsts = Points {}, seconds = Points {}
  for lane in 0..lanes {
    firsts.set(lane, head.points.get(lane).plus(head.cargo.steps.get(lane).times(4.0 / 3.0)))
    seconds.set(lane, tail.points.get(lane).minus(tail.cargo.steps.get(lane).times(4.0 / 3.0)))
  }

  Cubics { starts: head.points, firsts, seconds, ends: tail.points }
}

// Returns the curves that stray further than is allowed, and those that have a number which isn't
// finite.
simd fn measure(samples: [Row<Tangents>], curves: Cubics, allowed: F64) -> (Mask, Mask) {
  require samples.size == samples_per_piece

  claim every lane in 0..lanes {
    (error, taint) = measure_one(probes_in(samples, lane), curves.get(lane), allowed)
    rows.has_lane(result.0, lane) == (error > 1.0)
      and rows.has_lane(result.1, lane) == (taint != 0.0)
  }

  simd512.enable()
  var errors = [0.0; lanes], taints = [0.0; lanes]
  for lane in 0..lanes {
    (errors[lane], taints[lane]) = measure_one(probes_in(samples, lane), curves.get(lane), allowed)
  }

  (lanes_where(lane => errors[lane] > 1.0), lanes_where(lane => taints[lane] != 0.0))
}

// Returns the square of the curve's error, as a share of what's allowed, and its numbers' taint.
pub inline fn measure_one(probes: Probes, curve: Cubic, allowed: F64) -> (F64, F64) {
  scale = 1.0 / allowed
  var worst = 0.0, taint = 0.0, humps = Humps {}
  for sample in 0..samples_per_piece {
    (t, probe) = (F64(sample) / 4.0, probes[sample])

    // Between two samples, the error is very nearly a cubic curve itself, and so stays within its
    // own control points. These are the ones on either side of this sample.
    miss = curve.at(t).minus(probe.point)
    drift = curve.velocity(t).times(0.25).minus(probe.step).times(1.0 / 3.0)
    (behind, ahead) = (miss.minus(drift), miss.plus(drift))
    error = greater(behind.times(scale).length_squared(), ahead.times(scale).length_squared())
    worst = greater(error, worst)
    taint = ahead.taint(probe.area.mul_add(0.0, taint))
    if 0 < sample < samples_per_piece - 1 {
      humps = humps.with_sample(sample, miss.times(scale), drift.times(scale))
    }
  }

  (greater(humps.error(), worst), taint)
}

// A curve always agrees with its first and last samples, so those say nothing of a hump in the
// error beside them. These are the errors an eighth of the way in from each end, by the polynomial
// that has every sample's miss and drift. Under one bulge or one stretch, the error is that
// polynomial.
data Humps { early: Point = Point(0.0, 0.0), late: Point = Point(0.0, 0.0) }

// What each inner sample's miss and drift add to the early hump. The late one is its mirror image.
const miss_weights = [1225.0 / 6144.0, 1225.0 / 4096.0, 1519.0 / 6144.0]
const drift_weights = [-3675.0 / 2048.0, -11025.0 / 8192.0, -735.0 / 2048.0]

inline fn Humps.with_sample(self, sample: SampleIndex, miss: Point, drift: Point) -> Humps {
  require 1 <= sample <= 3

  (i, mirrored) = (sample - 1, 3 - sample)
  Humps {
    early: @early.plus_times(miss, miss_weights[i]).plus_times(drift, drift_weights[i]),
    late: @late
      .plus_times(miss, miss_weights[mirrored])
      .plus_times(drift, -drift_weights[mirrored]),
  }
}

// The square of twice the larger one. Doubling it allows for other warps, and seldom adds a point,
// since an ordinary curve's error is five times as large in its middle.
inline fn Humps.error(self) -> F64 {
  4.0 * greater(@early.length_squared(), @late.length_squared())
}

// Finds the same errors as `measure` in a third of the work, by Hermite's form of the curve, but
// rounds them differently. Returns the curves that stray, and those of which `measure` is sure to
// agree and to find every number finite.
inline fn estimate(samples: [Row<Tangents>], allowed: F64) -> (Mask, Mask) {
  require samples.size == samples_per_piece

  claim every lane in 0..lanes {
    guess = Estimate.of(probes_in(samples, lane))
    rows.has_lane(result.0, lane) == guess.strays(allowed)
      and rows.has_lane(result.1, lane) == guess.is_certain(allowed)
  }

  var errors = [0.0; lanes], sizes = [0.0; lanes], totals = [0.0; lanes]
  for lane in 0..lanes {
    Estimate { error, size, total } = Estimate.of(probes_in(samples, lane))
    (errors[lane], sizes[lane], totals[lane]) = (error, size, total)
  }

  certain = lanes_where(lane => {
    Estimate { error: errors[lane], size: sizes[lane], total: totals[lane] }.is_certain(allowed)
  })

  (lanes_where(lane => errors[lane] > allowed * allowed), certain)
}

pub data Estimate {
  // The square of the curve's error.
  error: F64,
  // The sum of the squares of the numbers that make the curve.
  size: F64,
  // It's only finite if every error and every area is.
  total: F64,
}

pub inline fn Estimate.of(probes: Probes) -> Estimate {
  (head, tail) = (probes[0], probes[samples_per_piece - 1])
  (start, end, early, late) = (head.point, tail.point, head.step, tail.step)
  size =
    late.dot_plus(late, early.dot_plus(early, end.dot_plus(end, start.dot_plus(start, 1e-200))))
  var worst = 0.0, total = head.area + tail.area, humps = Humps {}
  for sample in 1..samples_per_piece - 1 {
    (t, s) = (F64(sample) / 4.0, 1.0 - F64(sample) / 4.0)
    (probe, chord) = (probes[sample], end.minus(start))
    miss = start.minus(probe.point)
      .plus_times(chord, t * t * (1.0 + 2.0 * s))
      .plus_times(early, 4.0 * t * s * s)
      .plus_times(late, -4.0 * t * t * s)
    drift = probe.step.times(-1.0 / 3.0)
      .plus_times(chord, 0.5 * t * s)
      .plus_times(early, s * (1.0 / 3.0 - t))
      .plus_times(late, t * (1.0 / 3.0 - s))
    squares = miss.dot_plus(miss, drift.dot_plus(drift, 0.0))
    error = miss.dot_plus(drift, 0.0).abs().mul_add(2.0, squares)
    worst = greater(error, worst)
    total += error + probe.area
    humps = humps.with_sample(sample, miss, drift)
  }

  Estimate { error: greater(humps.error(), worst), size, total }
}

pub spec fn Estimate.strays(self, allowed: F64) -> Bool { @error > allowed * allowed }

// If no number is over 1e9 times the error that's allowed, rounding changes the square of an error
// near that limit by far less than a thousandth.
pub inline fn Estimate.is_certain(self, allowed: F64) -> Bool {
  limit = allowed * allowed
  is_moderate = (@size < lesser(1e18 * limit, 1e200)) & @total.is_finite()
  is_moderate & ((@error - limit).abs() > 1e-3 * limit)
}
