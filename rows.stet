// The vector loops, which move rows of points through a stack of warps.
//
// Each point gets the very same answer in any lane, beside any other points. So a point that a
// brush leaves alone stays as it is, even if its row can't be skipped.

part proofs/rows

import cpu/simd512
import ./formulas { Formula, Stage, Stretch }
import ./model { Probe }
import ./shapes { Point }

pub const lanes = 8

pub type Lane = Int where 0 <= it < lanes

// Bit n stands for lane n.
pub type Mask = u8

pub const every_lane: Mask = 0xff

pub inline fn first_lanes(count: Int) -> Mask {
  require count >= 0

  if count >= lanes { every_lane } else { (u8(1) << count) - 1 }
}

pub inline fn has_lane(mask: Mask, lane: Lane) -> Bool { (mask >> lane) & 1 != 0 }

pub inline fn lanes_where(test: fn(Lane) -> Bool) -> Mask {
  claim every lane in 0..lanes { has_lane(result, lane) == test(lane) }

  var mask: Mask = 0
  for lane in 0..lanes {
    mask |= if test(lane) { u8(1) << lane } else { 0 }
  }

  mask
}

pub type Numbers = [F64; lanes]

// A point or a step for each lane, with the coordinates apart so that they load as vectors.
pub data Points { xs: Numbers = [0.0; lanes], ys: Numbers = [0.0; lanes] }

pub inline fn Points.get(self, lane: Lane) -> Point { Point(@xs[lane], @ys[lane]) }

pub inline fn Points.set(edit self, lane: Lane, point: Point) {
  @xs[lane] = point.x
  @ys[lane] = point.y
}

// Takes the first few points. If there are too few, the last is repeated.
pub inline fn Points.load(edit self, points: [Point]) {
  require not points.is_empty()

  if points.size >= lanes {
    for lane in 0..lanes { @set(lane, points[lane]) }
  } else {
    for lane in 0..lanes { @set(lane, points[min(lane, points.size - 1)]) }
  }
}

// Chooses without a branch.
pub inline fn either(is_first: Bool, first: Point, second: Point) -> Point {
  Point(if is_first { first.x } else { second.x }, if is_first { first.y } else { second.y })
}

pub inline fn Points.carry<F: Formula>(
  edit self,
  lane: Lane,
  formula: F,
  stretch: Stretch,
  stays: Bool,
) {
  @set(lane, either(stays, @get(lane), formula.carry(stretch, @get(lane))))
}

pub inline fn grown(area: F64, stretch: Stretch, stays: Bool) -> F64 {
  product = area * stretch.area()
  if stays { area } else { product }
}

// What each point of a row carries through the warps.
pub trait Cargo {
  // Whether the lane agrees with the probe, in all that this kind of cargo keeps.
  spec holds(self, lane: Lane, probe: Probe) -> Bool

  follow<F: Formula>(edit self, lane: Lane, formula: F, point: Point, stretch: Stretch, stays: Bool)

  // Cargo that's a curve's samples can note which are too far apart for a warp's details. That's
  // rare, so there's a quick test first.
  may_be_coarse<F: Formula>(self, _formula: F) -> Bool { false }
  note_coarseness<F: Formula>(edit self, _points: Points, _formula: F) {}
}

pub data Row<C> {
  points: Points = Points {},
  // Scratch space, for the angles of the warp that's being applied.
  angles: Numbers = [0.0; lanes],
  cargo: C,
}

pub spec fn Row.holds<C: Cargo>(self, lane: Lane, probe: Probe) -> Bool {
  identical(@points.get(lane), probe.point) and @cargo.holds(lane, probe)
}

// Whether each lane of one row is what the stack makes of that lane of the other.
pub spec fn Row.is_through<C: Cargo>(self, before: Row<C>, stages: [Stage]) -> Bool {
  opaque
  every lane in 0..lanes {
    every probe: Probe {
      if before.holds(lane, probe) { @holds(lane, probe.through(stages)) }
    }
  }
}

// Callers pass few enough rows to stay in the fastest cache from one warp to the next.
pub simd fn warp<C: Cargo>(edit rows: [Row<C>], stages: [Stage]) {
  claim every i, row in rows { row.is_through((old rows)[i], stages) }

  simd512.enable()
  for done, stage in stages {
    invariant every i, row in rows { row.is_through((old rows)[i], stages[..done]) }

    spec before = rows
    warp_once(edit rows, stage)
    prove every i, row in rows { row.is_through((old rows)[i], stages[..done + 1]) } by {
      one_more_stage((old rows)[i], before[i], row, stages[..done + 1])
    }
  }
}

inline fn warp_once<C: Cargo>(edit rows: [Row<C>], stage: Stage) {
  claim every i, row in rows { row.is_after((old rows)[i], stage) }

  match stage {
    :arc(formula) => turn_all(edit rows, formula)
    :wave(formula) => turn_all(edit rows, formula)
    :bulge(formula) => move_all(edit rows, formula)
    :corners(formula) => move_all(edit rows, formula)
    :twist(formula) => {
      (first, end) = under(formula, rows)
      turn_all(edit rows[first..end], formula)
    }
    :push(formula) => {
      (first, end) = under(formula, rows)
      move_all(edit rows[first..end], formula)
    }
    :fill(formula) => move_all(edit rows, formula)
  }
}

// Returns the range of the rows that the brush may change.
inline fn under<C: Cargo, F: Formula>(formula: F, rows: [Row<C>]) -> (Size, Size) {
  claim result.0 <= result.1 <= rows.size
  claim every i, row in rows { result.0 <= i < result.1 or row.is_under(row, formula) }

  var first: Size = 0, end: Size = rows.size
  while first < end and is_clear_of(formula, rows[first]) { first += 1 }
  while end > first + 1 and is_clear_of(formula, rows[end - 1]) { end -= 1 }

  (first, end)
}

inline fn is_clear_of<C: Cargo, F: Formula>(formula: F, row: Row<C>) -> Bool {
  claim if result { row.is_under(row, formula) }

  lanes_where(lane => formula.leaves_alone(row.points.get(lane))) == every_lane
    and not row.cargo.may_be_coarse(formula)
}

// The angles have a loop of their own, because the processor overlaps more passes of a short one.
inline fn turn_all<C: Cargo, F: Formula>(edit rows: [Row<C>], formula: F) {
  claim every i, row in rows { row.is_under((old rows)[i], formula) }

  for edit row in rows { row.find_angles(formula) }

  move_all(edit rows, formula)
}

inline fn Row.find_angles<C: Cargo, F: Formula>(edit self, formula: F) {
  claim identical(@points, old @points) and identical(@cargo, old @cargo) and @has_angles(formula)

  for lane in 0..lanes { @angles[lane] = formula.angle(@points.get(lane)) }
}

inline fn move_all<C: Cargo, F: Formula>(edit rows: [Row<C>], formula: F) {
  proved require every row in rows { row.has_angles(formula) }
  claim every i, row in rows { row.is_under((old rows)[i], formula) }

  for edit row in rows { row.move(formula) }
}

inline fn Row.move<C: Cargo, F: Formula>(edit self, formula: F) {
  proved require @has_angles(formula)
  claim @is_under(old self, formula)

  @note_coarseness(formula)
  spec noted = self
  for lane in 0..lanes {
    invariant every later in lane..lanes { identical(@points.get(later), noted.points.get(later)) }
    invariant every other in 0..lanes {
      every probe: Probe {
        if noted.holds(other, probe) {
          @holds(other, if other < lane { probe.moved(formula) } else { probe })
        }
      }
    }

    @move_lane(lane, formula)
  }
}

inline fn Row.note_coarseness<C: Cargo, F: Formula>(edit self, formula: F) {
  claim identical(@points, old @points) and identical(@angles, old @angles)
  claim every lane in 0..lanes {
    every probe: Probe {
      if (old self).holds(lane, probe) { @holds(lane, probe.noted(formula)) }
    }
  }

  if @cargo.may_be_coarse(formula) { @cargo.note_coarseness(@points, formula) }
}

inline fn Row.move_lane<C: Cargo, F: Formula>(edit self, lane: Lane, formula: F) {
  proved require is_angle_at(formula, @points.get(lane), @angles[lane])
  claim identical(@angles, old @angles)
  claim every other in 0..lanes {
    other == lane or identical(@points.get(other), (old @points).get(other))
  }

  claim every other in 0..lanes {
    every probe: Probe {
      if (old self).holds(other, probe) {
        @holds(other, if other == lane { probe.moved(formula) } else { probe })
      }
    }
  }

  point = @points.get(lane)
  (moved, stays) = (formula.move(point, @angles[lane]), formula.leaves_alone(point))
  @points.set(lane, either(stays, point, moved.point))
  @cargo.follow(lane, formula, point, moved.stretch, stays)
}
