// The vector loops, which move a batch of points through a stack of warps.
//
// Each point gets the same answer in any slot, beside any other points.

import ./formulas { Formula, Stage }
import ./shapes { Point }

// A batch is small enough to stay in the fastest cache from one warp to the next.
pub const batch_size = 80

pub type Slot = Int where 0 <= it < batch_size

// A point or a step for each slot, with the coordinates apart so that they load as vectors.
pub type Column {
  xs: [F64; batch_size] = [0.0; batch_size],
  ys: [F64; batch_size] = [0.0; batch_size],
}

pub inline fn Column.get(self, slot: Slot) -> Point { Point(@xs[slot], @ys[slot]) }

pub inline fn Column.set(edit self, slot: Slot, point: Point) {
  @xs[slot] = point.x
  @ys[slot] = point.y
}

// Each point carries two tiny steps with it, which are stretched along the way.
pub data Batch { points: Column = Column {}, across: Column = Column {}, down: Column = Column {} }

pub inline fn Batch.load(edit self, slot: Slot, point: Point) {
  @points.set(slot, point)
  @across.set(slot, Point(1.0, 0.0))
  @down.set(slot, Point(0.0, 1.0))
}

// Moves every slot, including any that the caller didn't load.
pub simd fn Batch.warp(edit self, stages: [Stage]) {
  for stage in stages {
    match stage {
      :arc(formula) => @pass_through(formula)
      :wave(formula) => @pass_through(formula)
      :bulge(formula) => @pass_through(formula)
      :corners(formula) => @pass_through(formula)
      :twist(formula) => @pass_through(formula)
      :push(formula) => @pass_through(formula)
    }
  }
}

inline fn Batch.pass_through<F: Formula>(edit self, formula: F) {
  for slot in 0..batch_size {
    moved = formula.move(@points.get(slot))
    @points.set(slot, moved.point)
    @across.set(slot, moved.stretch.apply(@across.get(slot)))
    @down.set(slot, moved.stretch.apply(@down.get(slot)))
  }
}
