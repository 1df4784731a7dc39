// Fits one cubic curve to each of several pieces of warped artwork, side by side in vector lanes,
// and measures how well each one fits.
//
// A fitted curve has the warped piece's own ends, and its own tangents there. So two curves whose
// pieces met smoothly also meet smoothly.

import ./batch { Batch, Column, SampleBatch, Slot, batch_size, greater, lesser }
import ./formulas { Stage }
import ./shapes { Cubic, Point }

// A piece is sampled at its ends and its quarters. So its two halves repeat all of its samples.
pub const samples_per_piece = 5
pub const lanes = batch_size / samples_per_piece

pub type Lane = Int where 0 <= it < lanes
pub type Sample = Int where 0 <= it < samples_per_piece

// The error between samples is estimated, so a fit has to be this far inside the tolerance.
const margin = 0.9

// A part of a curve's parameter, which runs from 0 to 1.
pub data Interval { start: F64, length: F64 }

pub inline fn Interval.at(self, sample: Sample) -> F64 { @start + @length * (F64(sample) / 4.0) }

pub type Fits {
  sources: Cubics = Cubics {},
  starts: [F64; lanes] = [0.0; lanes],
  lengths: [F64; lanes] = [0.0; lanes],
  samples: SampleBatch = SampleBatch {},
  fitted: Cubics = Cubics {},
  // More than 1 if the curve strays too far, or if the samples are too far apart to tell.
  misfits: [F64; lanes] = [0.0; lanes],
  least_areas: [F64; lanes] = [0.0; lanes],
  // 0 if every number in the lane is finite, and otherwise NaN.
  poison: [F64; lanes] = [0.0; lanes],
}

pub fn Fits.new() -> Fits { Fits {} }

pub inline fn Fits.load(edit self, lane: Lane, source: Cubic, interval: Interval) {
  @sources.set(lane, source)
  @starts[lane] = interval.start
  @lengths[lane] = interval.length
}

// Fits every lane, including any that the caller didn't load.
pub fn Fits.fit(edit self, stages: [Stage], tolerance: F64) {
  @take_samples()
  @samples.warp(stages)
  @measure(1.0 / (margin * tolerance))
}

pub inline fn Fits.curve(self, lane: Lane) -> Cubic { @fitted.get(lane) }

pub inline fn Fits.is_close(self, lane: Lane) -> Bool { @misfits[lane] <= 1.0 }

pub inline fn Fits.is_finite(self, lane: Lane) -> Bool { @poison[lane] == 0.0 }

pub inline fn Fits.landing(self, lane: Lane, sample: Sample) -> Point {
  @samples.points.get(slot_of(sample, lane))
}

pub inline fn Fits.area(self, lane: Lane, sample: Sample) -> F64 {
  @samples.areas[slot_of(sample, lane)]
}

pub inline fn Fits.least_area(self, lane: Lane) -> F64 { @least_areas[lane] }

inline fn slot_of(sample: Sample, lane: Lane) -> Slot { sample * lanes + lane }

simd fn Fits.take_samples(edit self) {
  for sample in 0..samples_per_piece {
    for lane in 0..lanes {
      source = @sources.get(lane)
      t = Interval { start: @starts[lane], length: @lengths[lane] }.at(sample)
      step = source.velocity(t).times(@lengths[lane] / 4.0)
      @samples.load(slot_of(sample, lane), source.at(t), step)
    }
  }
}

// The scale turns a distance into a share of the error that's allowed.
simd fn Fits.measure(edit self, scale: F64) {
  for lane in 0..lanes {
    (head, tail) = (slot_of(0, lane), slot_of(4, lane))
    (start, end) = (@samples.points.get(head), @samples.points.get(tail))
    first = start.plus(@samples.steps.get(head).times(4.0 / 3.0))
    second = end.minus(@samples.steps.get(tail).times(4.0 / 3.0))
    @fitted.set(lane, Cubic { start, first, second, end })
    @misfits[lane] = 0.0
    @least_areas[lane] = F64.infinity()
    @poison[lane] = 0.0
  }

  for sample in 0..samples_per_piece {
    t = F64(sample) / 4.0
    for lane in 0..lanes {
      (slot, curve) = (slot_of(sample, lane), @fitted.get(lane))

      // Between two samples, the error is very nearly a cubic curve itself, and so stays within its
      // own control points. These are the ones on either side of this sample.
      miss = curve.at(t).minus(@samples.points.get(slot))
      drift = curve.velocity(t).times(0.25).minus(@samples.steps.get(slot)).times(1.0 / 3.0)
      (behind, ahead) = (miss.minus(drift), miss.plus(drift))
      error = greater(behind.times(scale).length_squared(), ahead.times(scale).length_squared())

      @misfits[lane] = greater(greater(error, @samples.coarseness[slot]), @misfits[lane])
      @least_areas[lane] = lesser(@samples.areas[slot], @least_areas[lane])
      @poison[lane] += 0.0 * ahead.x + 0.0 * ahead.y + 0.0 * @samples.areas[slot]
    }
  }
}

type Cubics {
  starts: Column<lanes> = Column(),
  firsts: Column<lanes> = Column(),
  seconds: Column<lanes> = Column(),
  ends: Column<lanes> = Column(),
}

inline fn Cubics.get(self, lane: Lane) -> Cubic {
  Cubic {
    start: @starts.get(lane),
    first: @firsts.get(lane),
    second: @seconds.get(lane),
    end: @ends.get(lane),
  }
}

inline fn Cubics.set(edit self, lane: Lane, curve: Cubic) {
  @starts.set(lane, curve.start)
  @firsts.set(lane, curve.first)
  @seconds.set(lane, curve.second)
  @ends.set(lane, curve.end)
}
