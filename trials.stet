// Tries a stack of warps at different strengths, to find the strongest that causes no fold.

part proofs/trials

import ./bounds { Survey, doubtful_outlines }
import ./fitting { Precision }
import ./folds as folding { Fold, Grid, add_folds }
import ./formulas { Overflow, Stage }
import ./gathering { Findings }
import ./images
import ./limit { Place }
import ./model { Setting, are_within }
import ./refining { Refined, are_hulls, has_only_rough, has_rough_of, inspect, refine }
import ./rows { every_lane, lanes }
import ./shapes { Frame, Outline, Point }
import ./warps { Warp }

pub type Steps = Int where it >= 1

// With no more doubtful outlines than this, it doesn't pay to sample the likeliest one first.
const few_outlines = 16

// Everything that a trial needs, apart from its strength.
pub data Job {
  outlines: [Outline],
  // The frame around each outline's control points, and around all of them.
  hulls: [Frame],
  hull: Frame,
  warps: [Warp],
  precision: Precision,
  grid: Grid?,
}

// A strength that causes no fold, and where its trial reached the subdivision limit.
pub data Safe { strength: F64, rough: List<Place> }

pub spec fn Job.setting(self, strength: F64) -> Setting {
  Setting { stages: formulas.stages(@warps, strength), precision: @precision }
}

// What's proved of an answer: no sample is flipped at its strength, on the outlines or on the grid,
// and its rough segments are listed. Strength 0 needs no trial.
pub spec fn Job.stands_by(self, safe: Safe) -> Bool {
  setting = @setting(safe.strength)
  has_only_rough(safe.rough, @outlines, setting)
    and (safe.strength == 0.0
      or (@has_unfolded_outlines(safe) and folding.on_grid(@grid, setting.stages).size == 0))
}

// The same, for just the outlines. Only those that the bounds leave in doubt are sure to have their
// rough segments listed.
spec fn Job.has_unfolded_outlines(self, safe: Safe) -> Bool {
  setting = @setting(safe.strength)
  is_finite = every outline in @outlines { outline.is_finite() }
  (not is_finite or model.all_folds(@outlines, 0, setting).size == 0)
    and has_only_rough(safe.rough, @outlines, setting)
    and every i, outline in @outlines {
      if doubtful_outlines(@hulls, setting.stages, @precision).has(i) {
        has_rough_of(safe.rough, outline, i, setting)
      }
    }
}

// A quick search only takes samples that a whole bend would, and only skips those that the bounds
// have cleared. A wary one is for numbers so large that a sample might overflow. It takes more of
// the samples, so as not to pass over one that does.
type Manner = quick | wary

// Given the folds at one strength, finds the strongest of the weaker steps that has none.
pub fn Job.back_off(self, strength: F64, folds: [Fold], steps: Steps) -> Safe fails Overflow {
  proved require are_hulls(@hulls, @outlines) and are_within(folds, @outlines.size)
  claim if succeeds { @stands_by(result) }

  // Which overflows a wary search meets depends on all of its earlier trials. So it can't carry on
  // from where the quick one gave up.
  @search(strength, folds, steps, :quick) else @search(strength, folds, steps, :wary) else never
}

// Works down in equal steps. It can't bisect, because a stack that folds at one strength may not
// fold at a stronger one. A quick search returns none if it comes to one that might overflow.
//
// One fold is enough to turn a strength down, so it looks first where the last ones were.
fn Job.search(self, strength: F64, folds: [Fold], steps: Steps, manner: Manner) -> Safe?
    fails Overflow {
  proved require are_hulls(@hulls, @outlines) and are_within(folds, @outlines.size)
  claim if succeeds {
    if result is some(safe) { @stands_by(safe) } else { manner is :quick }
  }

  var witnesses = if manner is :quick { @witnesses_among(folds) } else { List<Point>() }
  var likeliest = most_folded_outline(folds), found = List<Fold>()
  for step in reverse 1..steps {
    weaker = strength * (F64(step) / F64(steps))
    stages = formulas.stages(@warps, weaker)
    if manner is :quick {
      if Survey.of_strips(@hull, stages).tame() != every_lane { return none }

      found.clear()
      add_folds(witnesses, stages, edit found)
      if not found.is_empty() { continue }
    }

    on_grid = @grid_folds(stages)
    if manner is :quick { witnesses = @witnesses_among(on_grid) }
    if not on_grid.is_empty() { continue }

    Findings { folds: on_outlines, rough } =
      @try_outlines(stages, likeliest, manner, proof_only(weaker))
    if on_outlines.is_empty() { return Safe { strength: weaker, rough } }
    likeliest = most_folded_outline(on_outlines)
  }

  Safe { strength: 0.0, rough: [] }
}

// Finds some of the outlines' folds, or else that they have none, and then their rough segments.
fn Job.try_outlines(
  self,
  stages: [Stage],
  likeliest: Int?,
  manner: Manner,
  strength: ProofOnly<F64>,
) -> Findings fails Overflow {
  proved require identical(stages, @setting(strength).stages) and are_hulls(@hulls, @outlines)
  proved require if likeliest is some(index) { 0 <= index < @outlines.size }
  claim if succeeds { are_within(result.folds, @outlines.size) }
  claim if succeeds and result.folds.is_empty() {
    @has_unfolded_outlines(Safe { strength, rough: result.rough })
  }

  doubtful = if manner is :quick { doubtful_outlines(@hulls, stages, @precision) } else { [] }
  if likeliest is some(index)
      and (manner is :wary or (doubtful.size > few_outlines and doubtful.has(Size(index)))) {
    alone = inspect(@outlines, [index], stages, @precision)
    if not alone.folds.is_empty() { return alone }
  }

  if manner is :wary {
    Refined { folds, rough, .. } = refine(@outlines, stages, @precision)
    return Findings { folds, rough }
  }

  trial = inspect(@outlines, doubtful, stages, @precision)
  proof if trial.folds.is_empty() {
    none_folds(@outlines, doubtful, @outlines.size, @setting(strength))
  }

  trial
}

fn Job.grid_folds(self, stages: [Stage]) -> List<Fold> fails Overflow {
  claim if succeeds { identical(result, folding.on_grid(@grid, stages)) }

  if @grid is some(grid) { grid.folds(stages) } else { [] }
}

// Picks points of the grid that may still fold at a weaker setting: the deepest of its folds, and
// others from all over. The grid's folds come after the outlines'. A sample under a push is only
// taken at its own setting, so the nearest corner stands in for it.
fn Job.witnesses_among(self, folds: [Fold]) -> List<Point> {
  claim if result.is_empty() and every fold in folds { fold.outline is none } {
    folds.is_empty() or @grid is none
  }

  grid = @grid else return []
  on_grid = folds[folds.partition_point(fold => fold.outline is not none)..]
  deepest = on_grid.min_by(fold => fold.area) else return []
  count = min(on_grid.size, 2 * lanes)
  List.filled_by(count, i => {
    grid.nearest_corner(
      if i == 0 { deepest.point } else { on_grid[i * on_grid.size / count].point }
    )
  })
}

// The outline with the deepest fold is usually the last to unfold.
fn most_folded_outline(folds: [Fold]) -> Int? {
  claim if result is some(index) {
    any fold in folds { fold.outline == index }
  }

  on_outlines = folds[..folds.partition_point(fold => fold.outline is not none)]
  (try on_outlines.min_by(fold => fold.area)).outline
}
