// The vector loops, which move a batch of points through a stack of warps.
//
// Each point gets the same answer in any slot, beside any other points.

import ./formulas { Formula, Stage }
import ./shapes { Point }

// A batch is small enough to stay in the fastest cache from one warp to the next.
pub const batch_size = 80

pub type Slot = Int where 0 <= it < batch_size

// A point or a step for each slot, with the coordinates apart so that they load as vectors.
pub type Column<n> { xs: [F64; n], ys: [F64; n] }

pub fn Column.new() -> Column<n> { Column { xs: [0.0; n], ys: [0.0; n] } }

pub inline fn Column.get(self, index: Int) -> Point {
  require 0 <= index < n

  Point(@xs[index], @ys[index])
}

pub inline fn Column.set(edit self, index: Int, point: Point) {
  require 0 <= index < n

  @xs[index] = point.x
  @ys[index] = point.y
}

// The two kinds of batch differ in what each point carries with it.
pub trait Batch { move_slot<F: Formula>(edit self, slot: Slot, formula: F) }

// Moves every slot, including any that the caller didn't load.
pub simd fn Batch.warp(edit self, stages: [Stage]) {
  for stage in stages {
    match stage {
      :arc(formula) => for slot in 0..batch_size { @move_slot(slot, formula) }
      :wave(formula) => for slot in 0..batch_size { @move_slot(slot, formula) }
      :bulge(formula) => for slot in 0..batch_size { @move_slot(slot, formula) }
      :corners(formula) => for slot in 0..batch_size { @move_slot(slot, formula) }
      :twist(formula) => for slot in 0..batch_size { @move_slot(slot, formula) }
      :push(formula) => for slot in 0..batch_size { @move_slot(slot, formula) }
    }
  }
}

// Samples of curves. Each carries its curve's tangent, as long as the step to the next sample.
pub data SampleBatch {
  points: Column<batch_size> = Column(),
  steps: Column<batch_size> = Column(),
  areas: [F64; batch_size] = [1.0; batch_size],
  // The greatest that any warp has found.
  coarseness: [F64; batch_size] = [0.0; batch_size],
}

pub inline fn SampleBatch.load(edit self, slot: Slot, point: Point, step: Point) {
  @points.set(slot, point)
  @steps.set(slot, step)
  @areas[slot] = 1.0
  @coarseness[slot] = 0.0
}

pub SampleBatch is Batch {
  inline fn move_slot<F: Formula>(edit self, slot: Slot, formula: F) {
    (point, step) = (@points.get(slot), @steps.get(slot))
    moved = formula.move(point, formula.angle(point))
    @points.set(slot, moved.point)
    @steps.set(slot, moved.stretch.apply(step))
    @areas[slot] *= moved.stretch.area()
    @coarseness[slot] = greater(formula.coarseness(point, step), @coarseness[slot])
  }
}

// These are one instruction each, where `max` and `min` need several to pass on a NaN.
pub inline fn greater(a: F64, b: F64) -> F64 {
  if a > b { a } else { b }
}

pub inline fn lesser(a: F64, b: F64) -> F64 {
  if a < b { a } else { b }
}
