// The vector loops, which move rows of points through a stack of warps.
//
// Each point gets the same answer in any lane, beside any other points.

import cpu/simd512
import ./formulas { Brush, Formula, Stage, Stretch }
import ./shapes { Point }

pub const lanes = 8

pub type Lane = Int where 0 <= it < lanes

// Bit n stands for lane n.
pub type Mask = u8

pub inline fn lanes_where(test: fn(Lane) -> Bool) -> Mask {
  var mask: Mask = 0
  for lane in 0..lanes {
    mask |= if test(lane) { u8(1) << lane } else { 0 }
  }

  mask
}

// A point or a step for each lane, with the coordinates apart so that they load as vectors.
pub data Points { xs: [F64; lanes] = [0.0; lanes], ys: [F64; lanes] = [0.0; lanes] }

pub inline fn Points.get(self, lane: Lane) -> Point { Point(@xs[lane], @ys[lane]) }

pub inline fn Points.set(edit self, lane: Lane, point: Point) {
  @xs[lane] = point.x
  @ys[lane] = point.y
}

// What each point of a row carries through the warps.
pub trait Cargo {
  follow<F: Formula>(edit self, lane: Lane, formula: F, stretch: Stretch)
}

pub data Row<C> {
  points: Points = Points {},
  // Scratch space, for the angles of the warp that's being applied.
  angles: [F64; lanes] = [0.0; lanes],
  cargo: C,
}

// Callers pass few enough rows to stay in the fastest cache from one warp to the next.
pub simd fn warp<C: Cargo>(edit rows: [Row<C>], stages: [Stage]) {
  simd512.enable()
  for stage in stages {
    match stage {
      :arc(formula) => turn_all(edit rows, formula)
      :wave(formula) => turn_all(edit rows, formula)
      :bulge(formula) => move_all(edit rows, formula)
      :corners(formula) => move_all(edit rows, formula)
      :twist(formula) => {
        (first, end) = under(formula.brush, rows)
        turn_all(edit rows[first..end], formula)
      }
      :push(formula) => {
        (first, end) = under(formula.brush, rows)
        move_all(edit rows[first..end], formula)
      }
    }
  }
}

// Returns the range of the rows that the brush may change.
inline fn under<C: Cargo>(brush: Brush, rows: [Row<C>]) -> (Size, Size) {
  var first: Size = 0, end: Size = rows.size
  while first < end and is_clear_of(brush, rows[first].points) { first += 1 }
  while end > first + 1 and is_clear_of(brush, rows[end - 1].points) { end -= 1 }
  (first, end)
}

inline fn is_clear_of(brush: Brush, points: Points) -> Bool {
  lanes_where(lane => brush.leaves_alone(points.get(lane))) == 0xff
}

// The angles have a loop of their own, because the processor overlaps more passes of a short one.
inline fn turn_all<C: Cargo, F: Formula>(edit rows: [Row<C>], formula: F) {
  for edit row in rows {
    for lane in 0..lanes { row.angles[lane] = formula.angle(row.points.get(lane)) }
  }

  move_all(edit rows, formula)
}

inline fn move_all<C: Cargo, F: Formula>(edit rows: [Row<C>], formula: F) {
  for edit row in rows {
    for lane in 0..lanes {
      moved = formula.move(row.points.get(lane), row.angles[lane])
      row.points.set(lane, moved.point)
      row.cargo.follow(lane, formula, moved.stretch)
    }
  }
}
