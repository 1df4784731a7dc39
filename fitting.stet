// Fits one cubic curve to each of several pieces of warped artwork, side by side in vector lanes,
// and measures how well each one fits.
//
// A fitted curve has the warped piece's own ends, and its own tangents there. So two curves whose
// pieces met smoothly also meet smoothly.

import hint
import cpu/simd512
import ./folds { is_folded }
import ./formulas { Formula, Stretch }
import ./rows { Cargo, Lane, Mask, Numbers, Points, Row, lanes, lanes_where }
import ./shapes { Cubic, Point, greater, lesser }

// After 50 halvings, an F64 can only just tell a piece's samples apart.
pub type Halvings = Int where 0 <= it <= 50

pub data Precision { tolerance: F64, max_halvings: Halvings }

// A piece is sampled at its ends and its quarters. So its two halves repeat all of its samples.
pub const samples_per_piece = 5

pub type Sample = Int where 0 <= it < samples_per_piece

// The error between samples is estimated, so a fit has to be this far inside the tolerance.
const margin = 0.9

// A part of a curve's parameter, which runs from 0 to 1.
pub data Interval { start: F64, length: F64 }

pub inline fn Interval.at(self, sample: Sample) -> F64 { @start + @length * (F64(sample) / 4.0) }

pub data Cubics {
  starts: Points = Points {},
  firsts: Points = Points {},
  seconds: Points = Points {},
  ends: Points = Points {},
}

pub inline fn Cubics.get(self, lane: Lane) -> Cubic {
  Cubic {
    start: @starts.get(lane),
    first: @firsts.get(lane),
    second: @seconds.get(lane),
    end: @ends.get(lane),
  }
}

pub inline fn Cubics.set(edit self, lane: Lane, curve: Cubic) {
  @starts.set(lane, curve.start)
  @firsts.set(lane, curve.first)
  @seconds.set(lane, curve.second)
  @ends.set(lane, curve.end)
}

// Each sample carries its curve's tangent, as long as the step to the next sample.
pub data Tangents {
  steps: Points = Points {},
  areas: Numbers = [1.0; lanes],
  // The samples that are too far apart for some warp.
  coarse: Mask = 0,
}

pub Tangents is Cargo {
  inline fn follow<F: Formula>(edit self, lane: Lane, formula: F, stretch: Stretch) {
    @steps.set(lane, formula.carry(stretch, @steps.get(lane)))
    @areas[lane] *= stretch.area()
  }

  inline fn may_be_coarse<F: Formula>(self, formula: F) -> Bool {
    lanes_where(lane => formula.is_long(@steps.get(lane))) != 0
  }

  inline fn note_coarseness<F: Formula>(edit self, points: Points, formula: F) {
    @coarse |= lanes_where(lane => formula.coarseness(points.get(lane), @steps.get(lane)) > 1.0)
  }
}

// Fills one row for each of the pieces' samples. The pieces all have the same length.
pub inline fn take_samples(
  sources: Cubics,
  starts: Numbers,
  length: F64,
  edit samples: [Row<Tangents>],
) {
  require samples.size == samples_per_piece

  for sample in 0..samples_per_piece {
    var points = Points {}, steps = Points {}
    for lane in 0..lanes {
      (source, t) = (sources.get(lane), Interval { start: starts[lane], length }.at(sample))
      points.set(lane, source.at(t))
      steps.set(lane, source.velocity(t).times(length / 4.0))
    }

    samples[sample].points = points
    samples[sample].cargo = Tangents { steps }
  }
}

pub data Fits {
  // The curves that stray too far, or whose samples are too far apart to tell.
  loose: Mask,
  folded: Mask,
  overflowed: Mask,
}

// Returns the factor that turns a distance into a share of the error that's allowed.
pub fn error_scale(tolerance: F64) -> F64 { 1.0 / (margin * tolerance) }

// Fits curves to samples that have been warped.
pub simd fn fit(samples: [Row<Tangents>], error_scale: F64, edit fitted: Cubics) -> Fits {
  require samples.size == samples_per_piece

  hint.no_inline()
  simd512.enable()
  (head, tail) = (samples[0], samples[samples_per_piece - 1])
  var firsts = Points {}, seconds = Points {}
  for lane in 0..lanes {
    firsts.set(lane, head.points.get(lane).plus(head.cargo.steps.get(lane).times(4.0 / 3.0)))
    seconds.set(lane, tail.points.get(lane).minus(tail.cargo.steps.get(lane).times(4.0 / 3.0)))
  }

  curves = Cubics { starts: head.points, firsts, seconds, ends: tail.points }
  var errors = [0.0; lanes], least_areas = [1.0; lanes], taints = [0.0; lanes], coarse: Mask = 0
  for sample in 0..samples_per_piece {
    t = F64(sample) / 4.0
    for lane in 0..lanes {
      (curve, area) = (curves.get(lane), samples[sample].cargo.areas[lane])

      // Between two samples, the error is very nearly a cubic curve itself, and so stays within its
      // own control points. These are the ones on either side of this sample.
      miss = curve.at(t).minus(samples[sample].points.get(lane))
      step = samples[sample].cargo.steps.get(lane)
      drift = curve.velocity(t).times(0.25).minus(step).times(1.0 / 3.0)
      (behind, ahead) = (miss.minus(drift), miss.plus(drift))
      error = greater(
        behind.times(error_scale).length_squared(),
        ahead.times(error_scale).length_squared(),
      )

      errors[lane] = greater(error, errors[lane])
      least_areas[lane] = lesser(area, least_areas[lane])
      taints[lane] = ahead.taint(area.mul_add(0.0, taints[lane]))
    }

    coarse |= samples[sample].cargo.coarse
  }

  fitted = curves
  Fits {
    loose: coarse | lanes_where(lane => errors[lane] > 1.0),
    folded: lanes_where(lane => is_folded(least_areas[lane])),
    overflowed: lanes_where(lane => taints[lane] != 0.0),
  }
}
