// A part of one of the artwork's segments, and where it's sampled. A part that's fitted with one
// curve, or halved if none fits, is called a piece.

import ./formulas { Stage }
import ./shapes { Cubic, Point }

// A piece is sampled at its ends and its quarters. So its two halves repeat all of its samples.
pub const samples_per_piece = 5

// Which of a piece's samples one is.
pub type SampleIndex = Int where 0 <= it < samples_per_piece

// A part of a curve's parameter, which runs from 0 to 1.
pub data Interval { start: F64, length: F64 }

pub inline fn Interval.at(self, sample: SampleIndex) -> F64 {
  @start + @length * (F64(sample) / 4.0)
}

// Returns how long its first part is, if it's cut about this far along, or else in the middle.
// That's a multiple of 2^-52, so that the second part ends exactly where the whole did.
pub inline fn Interval.first_length(self, about: F64?) -> F64 {
  claim if 0.0 <= @length <= 1.0 { 0.0 <= result <= @length }

  rounded = ((about else @length / 2.0) + 1.0) - 1.0
  if (0.0 < rounded) & (rounded < @length) { rounded } else { @length / 2.0 }
}

pub inline fn Interval.before(self, cut: F64) -> Interval { Interval { ..self, length: cut } }

pub inline fn Interval.after(self, cut: F64) -> Interval {
  Interval { start: @start + cut, length: @length - cut }
}

// The source is the whole segment.
pub data Part { source: Cubic, interval: Interval }

pub fn Part.whole(source: Cubic) -> Part {
  Part { source, interval: Interval { start: 0.0, length: 1.0 } }
}

// A point of a part, and its tangent there, as long as the step to the next sample.
pub data Sample { point: Point, step: Point }

pub inline fn Sample.after(self, stage: Stage, is_end: Bool = false) -> Sample {
  (point, step) = stage.follow(@point, @step, is_end)
  Sample { point, step }
}

// Takes one sample by itself, outside the vector loops. Its t is along the whole segment.
pub inline fn Part.sample_at(self, t: F64, stages: [Stage]) -> Sample {
  step = @source.velocity(t).times(@interval.length / 4.0)
  var sample = Sample { point: @source.at(t), step }
  for stage in stages { sample = sample.after(stage) }
  sample
}

// Where the warps put the point that's a share of the way along it.
pub fn Part.landing(self, share: F64, stages: [Stage]) -> Point {
  @sample_at(@interval.start + share * @interval.length, stages).point
}
