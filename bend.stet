// Arches, twists and bulges vector artwork. It keeps curves smooth, and warns when a warp folds
// the artwork over.

pub module

import ./batch { Batch, PointBatch, batch_size }
import ./formulas
import ./shapes
import ./warps as warp_kinds

pub type Point = shapes.Point
pub type Segment = shapes.Segment
pub type Outline = shapes.Outline
pub type Frame = shapes.Frame
pub type Warp = warp_kinds.Warp
pub type Moved = formulas.Moved
pub type Stretch = formulas.Stretch

// An index is a position in the list that the caller passed.
pub type Problem = bad_point(index: Int) | bad_warp(index: Int) | bad_strength | overflow

Problem is Shown {
  fn text(self) -> Text {
    match self {
      :bad_point(index) => "point {index} isn't finite"
      :bad_warp(index) =>
        "warp {index} has a number that isn't finite, or a size that isn't positive"
      :bad_strength => "the strength has to be finite, and 0 or more"
      :overflow => "the warps produce a number that's too large to hold"
    }
  }
}

// Moves each point through the warps, first to last, and works out the stretching there.
pub fn move_points(points: [Point], warps: [Warp], strength: F64 = 1.0) -> List<Moved>
    fails Problem {
  check_stack(warps, strength)
  if points.find_where(point => not point.is_finite()) is some(index) { fail :bad_point(index) }

  stages = formulas.stages(warps, strength)
  var batch = PointBatch {}, all_moved = List<Moved>()
  all_moved.reserve(points.size)
  for start in 0..points.size by batch_size {
    count = min(batch_size, points.size - start)
    for slot in 0..count { batch.load(slot, points[start + slot]) }
    batch.warp(stages)
    for slot in 0..count {
      (point, across, down) = (batch.points.get(slot), batch.across.get(slot), batch.down.get(slot))
      if not (point.is_finite() and across.is_finite() and down.is_finite()) { fail :overflow }
      all_moved.push(Moved { point, stretch: Stretch { across, down } })
    }
  }

  all_moved
}

fn check_stack(warps: [Warp], strength: F64) fails Problem {
  if not (strength.is_finite() and strength >= 0.0) { fail :bad_strength }
  if warps.find_where(warp => not warp.is_valid()) is some(index) { fail :bad_warp(index) }
}
