// Arches, twists and bulges vector artwork. It keeps curves smooth, and warns when a warp folds
// the artwork over.

pub module

import ./batch { Batch, PointBatch, batch_size }
import ./folds { Grid }
import ./formulas
import ./refining { Precision, keeps_closure }
import ./shapes
import ./warps as warp_kinds

pub type Halvings = refining.Halvings

pub type Point = shapes.Point
pub type Segment = shapes.Segment
pub type Outline = shapes.Outline
pub type Frame = shapes.Frame
pub type Warp = warp_kinds.Warp
pub type Fold = folds.Fold
pub type Moved = formulas.Moved
pub type Stretch = formulas.Stretch

pub data Options {
  // Scales every warp. 0 changes nothing, 1 is the stack as it's written, and more exaggerates it.
  strength: F64 = 1.0,
  // How far the new curves may stray from the exact warp, in the artwork's own units.
  tolerance: F64 = 0.01,
  // The subdivision limit. Each halving can double the number of curves that a segment becomes.
  max_halvings: Halvings = 12,
  // Folds are also looked for on a grid over the artwork's frame, with this many cells across and
  // down, since a fold in a gap can slide one letter over another. With 0 there's no grid.
  grid_cells: Size = 32,
}

pub data Bent {
  // One for each of the original outlines, in the same order. Every segment is a cubic curve.
  outlines: List<Outline>,
  // Every sampled point that's flipped over: those on the outlines in order, and then the grid's.
  folds: List<Fold>,
  // Where the subdivision limit was reached. Only `apply_lossy` ever returns any.
  rough: List<Rough>,
}

// A segment of the original artwork whose curves may stray further than the tolerance. The line
// that completes a closed outline counts as one more segment, after its last.
pub data Rough { outline: Int, segment: Int }

// An index is a position in the list that the caller passed.
pub type Problem =
  | bad_point(index: Int)
  | bad_outline(index: Int)
  | bad_warp(index: Int)
  | bad_strength
  | bad_tolerance
  | overflow
  | subdivision_limit(Rough)

Problem is Shown {
  fn text(self) -> Text {
    match self {
      :bad_point(index) => "point {index} isn't finite"
      :bad_outline(index) => "outline {index} has a point that isn't finite"
      :bad_warp(index) =>
        "warp {index} has a number that isn't finite, or a size that isn't positive"
      :bad_strength => "the strength has to be finite, and 0 or more"
      :bad_tolerance => "the tolerance has to be finite, and more than 0"
      :overflow => "the warps produce a number that's too large to hold"
      :subdivision_limit(rough) => {
        "segment {rough.segment} of outline {rough.outline} needs more halvings than max_halvings allows"
      }
    }
  }
}

// Bends the outlines by the warps, first to last. It fails if the subdivision limit is reached.
pub fn apply(outlines: [Outline], warps: [Warp], options: Options = Options {}) -> Bent
    fails Problem {
  claim if succeeds {
    keeps_outlines(outlines, result.outlines) and result.rough.is_empty()
  }

  bent = apply_lossy(outlines, warps, options)
  if bent.rough.first() is some(rough) { fail :subdivision_limit(rough) }
  bent
}

// Like `apply`, but where the subdivision limit is reached it keeps the best curves that it has,
// and lists those places in `rough`. It suits a quick preview.
pub fn apply_lossy(outlines: [Outline], warps: [Warp], options: Options = Options {}) -> Bent
    fails Problem {
  claim if succeeds { keeps_outlines(outlines, result.outlines) }

  check_stack(warps, options.strength)
  if not warp_kinds.is_length(options.tolerance) { fail :bad_tolerance }
  if outlines.find_where(outline => not outline.is_finite()) is some(index) {
    fail :bad_outline(index)
  }

  precision = Precision { tolerance: options.tolerance, max_halvings: options.max_halvings }
  stages = formulas.stages(warps, options.strength)
  refined = refining.refine(outlines, stages, precision) catch _ { fail :overflow }
  rough = refined.rough.map(place => Rough { outline: place.outline, segment: place.segment })
  var all_folds = refined.folds
  if options.grid_cells > 0 and Frame.around(outlines) is some(frame) {
    all_folds.append(Grid { frame, cells: options.grid_cells }.folds(stages) catch _ {
      fail :overflow
    })
  }

  Bent { outlines: refined.outlines, folds: all_folds, rough }
}

spec fn keeps_outlines(before: [Outline], after: [Outline]) -> Bool {
  after.size == before.size and every i, outline in before { keeps_closure(outline, after[i]) }
}

// Moves each point through the warps, first to last, and works out the stretching there.
pub fn move_points(points: [Point], warps: [Warp], strength: F64 = 1.0) -> List<Moved>
    fails Problem {
  check_stack(warps, strength)
  if points.find_where(point => not point.is_finite()) is some(index) { fail :bad_point(index) }

  stages = formulas.stages(warps, strength)
  var batch = PointBatch {}, all_moved = List<Moved>()
  all_moved.reserve(points.size)
  for start in 0..points.size by batch_size {
    count = min(batch_size, points.size - start)
    for slot in 0..count { batch.load(slot, points[start + slot]) }
    batch.warp(stages)
    for slot in 0..count {
      (point, across, down) = (batch.points.get(slot), batch.across.get(slot), batch.down.get(slot))
      if not (point.is_finite() and across.is_finite() and down.is_finite()) { fail :overflow }
      all_moved.push(Moved { point, stretch: Stretch { across, down } })
    }
  }

  all_moved
}

fn check_stack(warps: [Warp], strength: F64) fails Problem {
  if not (strength.is_finite() and strength >= 0.0) { fail :bad_strength }
  if warps.find_where(warp => not warp.is_valid()) is some(index) { fail :bad_warp(index) }
}
