// Tries a stack of warps at different strengths, to find the strongest that causes no fold.

part proofs/trials

import ./bounds { Survey, doubtful_outlines }
import ./fitting { Precision }
import ./folds as folding { Fold, Grid, add_folds }
import ./formulas { Overflow, Stage }
import ./images
import ./limit { Place }
import ./model { Setting, are_within }
import ./refining { are_hulls, has_only_rough, has_rough_of, inspect, refine }
import ./rows { every_lane, lanes }
import ./shapes { Frame, Outline, Point }
import ./warps { Warp }

pub type Steps = Int where it >= 1

// With no more doubtful outlines than this, it doesn't pay to sample the likeliest one first.
const few_outlines = 16

// Everything that a trial needs, apart from its strength.
pub data Job {
  outlines: [Outline],
  // The frame around each outline's control points, and around all of them.
  hulls: [Frame],
  hull: Frame,
  warps: [Warp],
  precision: Precision,
  grid: Grid?,
}

// A strength that causes no fold, and where its trial reached the subdivision limit.
pub data Safe { strength: F64, rough: List<Place> }

pub spec fn Job.setting(self, strength: F64) -> Setting {
  Setting { stages: formulas.stages(@warps, strength), precision: @precision }
}

// Whether no sample is flipped at this strength, on the outlines or on the grid.
pub spec fn Job.is_unfolded(self, strength: F64) -> Bool {
  setting = @setting(strength)
  model.all_folds(@outlines, 0, setting).size == 0
    and folding.on_grid(@grid, setting.stages).size == 0
}

// Whether it has each segment that reaches the limit, of the outlines that the bounds leave in
// doubt.
pub spec fn Job.lists_rough(self, safe: Safe) -> Bool {
  setting = @setting(safe.strength)
  every i, outline in @outlines {
    if doubtful_outlines(@hulls, setting.stages, @precision).has(i) {
      has_rough_of(safe.rough, outline, i, setting)
    }
  }
}

// Given the folds at one strength, works down from it in equal steps. It can't bisect, because a
// stack that folds at one strength may not fold at a stronger one.
//
// One fold is enough to turn a setting down, so it looks first where the last ones were. It only
// takes samples that a whole bend would, and only skips those that the bounds have cleared.
pub fn Job.back_off(self, strength: F64, folds: [Fold], steps: Steps) -> Safe fails Overflow {
  proved require are_hulls(@hulls, @outlines) and are_within(folds, @outlines.size)
  claim if succeeds and @outlines.all(outline => outline.is_finite()) {
    result.strength == 0.0 or @is_unfolded(result.strength)
  }

  claim if succeeds { result.strength == 0.0 or @lists_rough(result) }
  claim if succeeds {
    has_only_rough(result.rough, @outlines, @setting(result.strength))
  }

  var witnesses = @witnesses_among(folds)
  var suspect = most_folded_outline(folds)
  var found = List<Fold>()
  for step in reverse 1..steps {
    setting = strength * (F64(step) / F64(steps))
    stages = formulas.stages(@warps, setting)
    if Survey.of_strips(@hull, stages).tame() != every_lane {
      return @back_off_warily(strength, folds, steps)
    }

    found.clear()
    add_folds(witnesses, stages, edit found)
    if not found.is_empty() { continue }

    witnesses = @witnesses_among(@grid_folds(stages))
    if not witnesses.is_empty() { continue }

    doubtful = doubtful_outlines(@hulls, stages, @precision)
    if suspect is some(index) and doubtful.size > few_outlines and doubtful.has(Size(index)) {
      if not inspect(@outlines, [index], stages, @precision).folds.is_empty() { continue }
    }

    trial = inspect(@outlines, doubtful, stages, @precision)
    if trial.folds.is_empty() {
      proof none_folds(@outlines, doubtful, @outlines.size, @setting(setting))
      return Safe { strength: setting, rough: trial.rough }
    }

    suspect = most_folded_outline(trial.folds)
  }

  Safe { strength: 0.0, rough: [] }
}

// The same search, for numbers so large that a sample might overflow. It takes more of the samples,
// so as not to pass over one that does.
fn Job.back_off_warily(self, strength: F64, folds: [Fold], steps: Steps) -> Safe fails Overflow {
  proved require are_within(folds, @outlines.size)
  claim if succeeds and @outlines.all(outline => outline.is_finite()) {
    result.strength == 0.0 or @is_unfolded(result.strength)
  }

  claim if succeeds { result.strength == 0.0 or @lists_rough(result) }
  claim if succeeds {
    has_only_rough(result.rough, @outlines, @setting(result.strength))
  }

  var suspect = most_folded_outline(folds)
  for step in reverse 1..steps {
    setting = strength * (F64(step) / F64(steps))
    stages = formulas.stages(@warps, setting)
    if not @grid_folds(stages).is_empty() { continue }
    if suspect is some(index)
        and not inspect(@outlines, [index], stages, @precision).folds.is_empty() {
      continue
    }

    trial = refine(@outlines, stages, @precision)
    if trial.folds.is_empty() { return Safe { strength: setting, rough: trial.rough } }
    suspect = most_folded_outline(trial.folds)
  }

  Safe { strength: 0.0, rough: [] }
}

fn Job.grid_folds(self, stages: [Stage]) -> List<Fold> fails Overflow {
  claim if succeeds { identical(result, folding.on_grid(@grid, stages)) }

  if @grid is some(grid) { grid.folds(stages) } else { [] }
}

// Picks points of the grid that may still fold at a weaker setting: the deepest of its folds, and
// others from all over. The grid's folds come after the outlines'. A sample under a push is only
// taken at its own setting, so the nearest corner stands in for it.
fn Job.witnesses_among(self, folds: [Fold]) -> List<Point> {
  claim if result.is_empty() and every fold in folds { fold.outline is none } {
    folds.is_empty() or @grid is none
  }

  grid = @grid else return []
  on_grid = folds[folds.partition_point(fold => fold.outline is not none)..]
  deepest = on_grid.min_by(fold => fold.area) else return []
  count = min(on_grid.size, 2 * lanes)
  List.filled_by(count, i => {
    grid.nearest_corner(
      if i == 0 { deepest.point } else { on_grid[i * on_grid.size / count].point }
    )
  })
}

// The outline with the deepest fold is usually the last to unfold.
fn most_folded_outline(folds: [Fold]) -> Int? {
  claim if result is some(index) {
    any fold in folds { fold.outline == index }
  }

  on_outlines = folds[..folds.partition_point(fold => fold.outline is not none)]
  (try on_outlines.min_by(fold => fold.area)).outline
}
