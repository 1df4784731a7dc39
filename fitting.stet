// Fits one cubic curve to each of several pieces of warped artwork, side by side in vector lanes,
// and measures how well each one fits.
//
// A fitted curve has the warped piece's own ends, and its own tangents there. So two curves whose
// pieces met smoothly also meet smoothly.

import cpu/simd512
import ./folds { is_folded }
import ./formulas { Formula, Stretch }
import ./model { Probe }
import ./rows { Cargo, Lane, Mask, Numbers, Points, Row, every_lane, lanes, lanes_where }
import ./shapes { Cubic, Point, greater, lesser }

// After 50 halvings, an F64 can only just tell a piece's samples apart.
pub type Halvings = Int where 0 <= it <= 50

pub data Precision { tolerance: F64, max_halvings: Halvings }

// A piece is sampled at its ends and its quarters. So its two halves repeat all of its samples.
pub const samples_per_piece = 5

pub type Sample = Int where 0 <= it < samples_per_piece

// The error between samples is estimated, so a fit has to be this far inside the tolerance.
const margin = 0.9

// A part of a curve's parameter, which runs from 0 to 1.
pub data Interval { start: F64, length: F64 }

pub inline fn Interval.at(self, sample: Sample) -> F64 { @start + @length * (F64(sample) / 4.0) }

pub data Cubics {
  starts: Points = Points {},
  firsts: Points = Points {},
  seconds: Points = Points {},
  ends: Points = Points {},
}

pub inline fn Cubics.get(self, lane: Lane) -> Cubic {
  Cubic {
    start: @starts.get(lane),
    first: @firsts.get(lane),
    second: @seconds.get(lane),
    end: @ends.get(lane),
  }
}

pub inline fn Cubics.set(edit self, lane: Lane, curve: Cubic) {
  @starts.set(lane, curve.start)
  @firsts.set(lane, curve.first)
  @seconds.set(lane, curve.second)
  @ends.set(lane, curve.end)
}

// Each sample carries its curve's tangent, as long as the step to the next sample.
pub data Tangents {
  steps: Points = Points {},
  areas: Numbers = [1.0; lanes],
  // The samples that are too far apart for some warp.
  coarse: Mask = 0,
}

pub Tangents is Cargo {
  spec fn holds(self, lane: Lane, probe: Probe) -> Bool {
    identical(@steps.get(lane), probe.step)
      and identical(@areas[lane], probe.area)
      and rows.has_lane(@coarse, lane) == probe.is_coarse
  }

  inline fn follow<F: Formula>(edit self, lane: Lane, formula: F, stretch: Stretch, stays: Bool) {
    @steps.carry(lane, formula, stretch, stays)
    @areas[lane] = rows.grown(@areas[lane], stretch, stays)
  }

  inline fn may_be_coarse<F: Formula>(self, formula: F) -> Bool {
    lanes_where(lane => formula.is_long(@steps.get(lane))) != 0
  }

  inline fn note_coarseness<F: Formula>(edit self, points: Points, formula: F) {
    @coarse |= lanes_where(lane => {
      step = @steps.get(lane)
      formula.is_long(step) & (formula.coarseness(points.get(lane), step) > 1.0)
    })
  }
}

// Fills one row for each of the pieces' samples. The pieces all have the same length.
pub inline fn take_samples(
  sources: Cubics,
  starts: Numbers,
  length: F64,
  edit samples: [Row<Tangents>],
) {
  require samples.size == samples_per_piece

  for sample in 0..samples_per_piece {
    var points = Points {}, steps = Points {}
    for lane in 0..lanes {
      (source, t) = (sources.get(lane), Interval { start: starts[lane], length }.at(sample))
      points.set(lane, source.at(t))
      steps.set(lane, source.velocity(t).times(length / 4.0))
    }

    samples[sample].points = points
    samples[sample].cargo = Tangents { steps }
  }
}

pub data Fits {
  // The curves that stray too far, or whose samples are too far apart to tell.
  loose: Mask,
  folded: Mask,
  overflowed: Mask,
}

// Fits curves to samples that have been warped.
pub simd fn fit(samples: [Row<Tangents>], tolerance: F64, edit fitted: Cubics) -> Fits {
  require samples.size == samples_per_piece

  simd512.enable()
  (head, tail) = (samples[0], samples[samples_per_piece - 1])
  var firsts = Points {}, seconds = Points {}
  for lane in 0..lanes {
    firsts.set(lane, head.points.get(lane).plus(head.cargo.steps.get(lane).times(4.0 / 3.0)))
    seconds.set(lane, tail.points.get(lane).minus(tail.cargo.steps.get(lane).times(4.0 / 3.0)))
  }

  fitted = Cubics { starts: head.points, firsts, seconds, ends: tail.points }
  var least_areas = head.cargo.areas, coarse = head.cargo.coarse
  for sample in 1..samples_per_piece {
    coarse |= samples[sample].cargo.coarse
    for lane in 0..lanes {
      least_areas[lane] = lesser(samples[sample].cargo.areas[lane], least_areas[lane])
    }
  }

  var (strays, certain) = estimate(samples, margin * tolerance)
  var overflowed: Mask = 0
  if certain != every_lane {
    (measured, tainted) = measure(samples, fitted, margin * tolerance)
    (strays, overflowed) = ((strays & certain) | (measured & ~certain), tainted & ~certain)
  }

  Fits {
    loose: coarse | strays,
    folded: lanes_where(lane => is_folded(least_areas[lane])),
    overflowed,
  }
}

// Returns the curves that stray further than is allowed, and those that have a number which isn't
// finite.
simd fn measure(samples: [Row<Tangents>], curves: Cubics, allowed: F64) -> (Mask, Mask) {
  require samples.size == samples_per_piece

  simd512.enable()
  scale = 1.0 / allowed
  var errors = [0.0; lanes], taints = [0.0; lanes]
  for sample in 0..samples_per_piece {
    t = F64(sample) / 4.0
    for lane in 0..lanes {
      (curve, step) = (curves.get(lane), samples[sample].cargo.steps.get(lane))

      // Between two samples, the error is very nearly a cubic curve itself, and so stays within its
      // own control points. These are the ones on either side of this sample.
      miss = curve.at(t).minus(samples[sample].points.get(lane))
      drift = curve.velocity(t).times(0.25).minus(step).times(1.0 / 3.0)
      (behind, ahead) = (miss.minus(drift), miss.plus(drift))
      error = greater(behind.times(scale).length_squared(), ahead.times(scale).length_squared())
      errors[lane] = greater(error, errors[lane])
      taints[lane] = ahead.taint(samples[sample].cargo.areas[lane].mul_add(0.0, taints[lane]))
    }
  }

  (lanes_where(lane => errors[lane] > 1.0), lanes_where(lane => taints[lane] != 0.0))
}

// Finds the same errors as `measure` in a third of the work, by Hermite's form of the curve, but
// rounds them differently. Returns the curves that stray, and those of which `measure` is sure to
// agree and to find every number finite.
inline fn estimate(samples: [Row<Tangents>], allowed: F64) -> (Mask, Mask) {
  require samples.size == samples_per_piece

  var errors = [0.0; lanes], sizes = [0.0; lanes], totals = [0.0; lanes]
  (head, tail) = (samples[0], samples[samples_per_piece - 1])
  for lane in 0..lanes {
    (start, end) = (head.points.get(lane), tail.points.get(lane))
    (early, late) = (head.cargo.steps.get(lane), tail.cargo.steps.get(lane))
    sizes[lane] =
      late.dot_plus(late, early.dot_plus(early, end.dot_plus(end, start.dot_plus(start, 1e-200))))
    totals[lane] = head.cargo.areas[lane] + tail.cargo.areas[lane]
  }

  for sample in 1..samples_per_piece - 1 {
    (t, s) = (F64(sample) / 4.0, 1.0 - F64(sample) / 4.0)
    for lane in 0..lanes {
      (start, chord) = (head.points.get(lane), tail.points.get(lane).minus(head.points.get(lane)))
      (early, late) = (head.cargo.steps.get(lane), tail.cargo.steps.get(lane))
      miss = start.minus(samples[sample].points.get(lane))
        .plus_times(chord, t * t * (1.0 + 2.0 * s))
        .plus_times(early, 4.0 * t * s * s)
        .plus_times(late, -4.0 * t * t * s)
      drift = samples[sample].cargo.steps.get(lane)
        .times(-1.0 / 3.0)
        .plus_times(chord, 0.5 * t * s)
        .plus_times(early, s * (1.0 / 3.0 - t))
        .plus_times(late, t * (1.0 / 3.0 - s))
      squares = miss.dot_plus(miss, drift.dot_plus(drift, 0.0))
      error = miss.dot_plus(drift, 0.0).abs().mul_add(2.0, squares)
      errors[lane] = greater(error, errors[lane])
      totals[lane] += error + samples[sample].cargo.areas[lane]
    }
  }

  // If no number is over 1e9 times the error that's allowed, rounding changes the square of an
  // error near that limit by far less than a thousandth.
  limit = allowed * allowed
  certain = lanes_where(lane => {
    is_moderate = (sizes[lane] < lesser(1e18 * limit, 1e200)) & totals[lane].is_finite()
    is_moderate & ((errors[lane] - limit).abs() > 1e-3 * limit)
  })

  (lanes_where(lane => errors[lane] > limit), certain)
}
