// Tries a stack of warps at different strengths, to find the strongest that causes no fold.

import ./folds { Fold, Grid }
import ./formulas { Overflow, stages }
import ./forest { Place, Precision }
import ./refining { Refined, refine }
import ./shapes { Outline }
import ./warps { Warp }

pub type Steps = Int where it >= 1

// Everything that a trial needs, apart from its strength.
pub data Job { outlines: [Outline], warps: [Warp], precision: Precision, grid: Grid? }

// A strength that causes no fold, and where its trial reached the subdivision limit.
pub data Safe { strength: F64, rough: List<Place> }

fn Job.run(self, strength: F64) -> Refined fails Overflow {
  var refined = refine(@outlines, stages(@warps, strength), @precision)
  refined.folds.append(@grid_folds(strength))
  refined
}

// Given the folds at one strength, works down from it in equal steps. It can't bisect, because a
// stack that folds at one strength may not fold at a stronger one.
pub fn Job.back_off(self, strength: F64, folds: [Fold], steps: Steps) -> Safe fails Overflow {
  claim if succeeds {
    result.strength == 0.0 or @run(result.strength).folds.is_empty()
  }

  var suspect = most_folded_outline(folds)
  for step in reverse 1..steps {
    setting = strength * (F64(step) / F64(steps))
    if @is_plainly_folded(setting, suspect) { continue }

    trial = @run(setting)
    if trial.folds.is_empty() { return Safe { strength: setting, rough: trial.rough } }
    suspect = most_folded_outline(trial.folds)
  }

  Safe { strength: 0.0, rough: [] }
}

// Runs just the parts of a trial that are likeliest to fold. They sample the very points that the
// whole trial would, so this never turns down a setting that the trial would pass.
fn Job.is_plainly_folded(self, strength: F64, suspect: Int?) -> Bool fails Overflow {
  if not @grid_folds(strength).is_empty() { return true }
  index = suspect else return false
  not refine(@outlines[index..index + 1], stages(@warps, strength), @precision).folds.is_empty()
}

fn Job.grid_folds(self, strength: F64) -> List<Fold> fails Overflow {
  if @grid is some(grid) { grid.folds(stages(@warps, strength)) } else { [] }
}

// The outline with the deepest fold is usually the last to unfold.
fn most_folded_outline(folds: [Fold]) -> Int? {
  (try folds.min_by(fold => (fold.outline is none, fold.area))).outline
}
