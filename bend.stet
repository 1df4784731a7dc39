// Arches, twists and bulges vector artwork, or fills a badge with it. It keeps curves smooth, and
// warns when a warp folds the artwork over.

pub module

part proofs/bend

must not panic

import ./badges { Badge }
import ./bounds
import ./folds as folding { Grid }
import ./formulas { Overflow, Stage }
import ./limit { Place }
import ./loose
import ./fitting { Precision }
import ./model { Setting }
import ./refining { Refined, are_bent, has_rough_of, keeps_outlines }
import ./shapes
import ./trials { Job }
import ./warps as warp_kinds

pub type Point = shapes.Point
pub type Segment = shapes.Segment
pub type Outline = shapes.Outline
pub type Frame = shapes.Frame
pub type Warp = warp_kinds.Warp
pub type Misfit = badges.Misfit
pub type Fold = folding.Fold
pub type Moved = formulas.Moved
pub type Stretch = formulas.Stretch
pub type Halvings = fitting.Halvings
pub type Steps = trials.Steps

pub data Options {
  // Scales every warp. 0 changes nothing, 1 is the stack as it's written, and more exaggerates it.
  strength: F64 = 1.0,
  // How far the new curves may stray from the exact warp, in the artwork's own units.
  tolerance: F64 = 0.01,
  // The subdivision limit. A segment may become 2 to this power curves, by up to 50 halvings.
  max_halvings: Halvings = 12,
  // Folds are also looked for on a grid over the artwork's frame, with this many cells across and
  // down, since a fold in a gap can slide one letter over another. With 0 there's no grid, and no
  // search under the pushes.
  grid_cells: Size = 32,
  // If there's a fold, weaker settings are tried, in this many equal steps from `strength` to 0.
  strength_steps: Steps = 20,
  // Whether a curve that's straight comes back as a line between the same two ends.
  wants_lines: Bool = false,
}

pub data Bent {
  // One for each of the original outlines, in the same order. Every segment is a cubic curve,
  // unless lines were asked for.
  outlines: List<Outline>,
  // Every sampled point that's flipped over: those on the outlines in order, then the grid's, and
  // then those under the pushes.
  folds: List<Fold>,
  // The strongest tested setting that causes no fold. With no folds, it's the one that was asked
  // for.
  safe_strength: F64,
  // Where the subdivision limit was reached. Only `apply_lossy` ever returns any.
  rough: List<Rough>,
}

// A segment of the original artwork whose curves may stray further than the tolerance. The line
// that completes a closed outline counts as one more segment, after its last.
pub data Rough {
  outline: Int,
  segment: Int,
  // If this isn't the strength that was asked for, the limit was reached in testing
  // `safe_strength`.
  strength: F64,
}

// An index is a position in the list that the caller passed.
pub type Problem =
  | bad_point(index: Int)
  | bad_outline(index: Int)
  | bad_warp(index: Int)
  | bad_badge(index: Int, misfit: Misfit)
  | bad_strength
  | bad_tolerance
  | overflow
  | subdivision_limit(Rough)

Problem is Shown {
  fn text(self) -> Text {
    match self {
      :bad_point(index) => "point {index} isn't finite"
      :bad_outline(index) => "outline {index} has a point that isn't finite"
      :bad_warp(index) =>
        "warp {index} has a number that isn't finite, or a size that isn't positive"
      :bad_badge(index, misfit) => "the badge of warp {index} doesn't fit: {misfit.reason()}"
      :bad_strength => "the strength has to be finite, and 0 or more"
      :bad_tolerance => "the tolerance has to be finite, and more than 0"
      :overflow => "the warps produce a number that's too large to hold"
      :subdivision_limit(rough) => {
        "segment {rough.segment} of outline {rough.outline} needs more halvings than max_halvings allows"
      }
    }
  }
}

// Bends the outlines by the warps, first to last. If the subdivision limit is reached, it fails
// promptly, and names the first segment that reaches it.
pub fn apply(outlines: [Outline], warps: [Warp], options: Options = Options {}) -> Bent
    fails Problem {
  spec setting = setting_of(warps, options, options.strength)

  claim terminates
  claim if succeeds { keeps_outlines(outlines, result.outlines) }
  claim if succeeds {
    are_bent(result.outlines, outlines, setting, options.wants_lines)
  }

  claim if succeeds {
    identical(result.folds, flipped_samples(outlines, options.grid_cells, setting))
  }

  claim if succeeds { is_safe(result.safe_strength, outlines, warps, options) }

  // It never succeeds by leaving a rough place out of the list.
  claim if succeeds {
    result.rough.is_empty()
      and lists_rough(result.rough, outlines, setting, options.strength)
      and lists_rough_when_safe(result, outlines, warps, options)
  }

  // The lossy call returns whenever this one does, with the same answer.
  claim if succeeds {
    apply_lossy(outlines, warps, options) succeeds
      and identical(result, apply_lossy(outlines, warps, options))
  }

  (stages, precision) = prepared(warps, options)
  refined = refining.refine_strictly(outlines, stages, precision, options.wants_lines) catch e {
    fail bad_outline(outlines) else match e {
      Overflow(_) => :overflow
      Place(place) => :subdivision_limit(Rough {
        outline: place.outline,
        segment: place.segment,
        strength: options.strength,
      })
    }
  }

  prove model.none_overflows(outlines, setting)
  proof if refining.refine(outlines, stages, precision, options.wants_lines) succeeds {
    refining.is_the_only_one(
      refined,
      refining.refine(outlines, stages, precision, options.wants_lines),
      outlines,
      setting,
      options.wants_lines,
    )
  }

  bent = finish(refined, outlines, warps, stages, options) catch _ { fail :overflow }
  if bent.rough.first() is some(rough) { fail :subdivision_limit(rough) }
  bent
}

// Like `apply`, but where the subdivision limit is reached it keeps the best curves that it has,
// and lists those places in `rough`. It suits a quick preview.
pub fn apply_lossy(outlines: [Outline], warps: [Warp], options: Options = Options {}) -> Bent
    fails Problem {
  spec setting = setting_of(warps, options, options.strength)

  claim terminates
  claim if succeeds {
    every outline in outlines { outline.is_finite() }
  }

  // Each outline is the bend of the one at that position, and is exactly closed if that was.
  claim if succeeds { keeps_outlines(outlines, result.outlines) }
  claim if succeeds {
    are_bent(result.outlines, outlines, setting, options.wants_lines)
  }

  // The folds are just the samples that are flipped.
  claim if succeeds {
    identical(result.folds, flipped_samples(outlines, options.grid_cells, setting))
  }

  // Every segment that reaches the subdivision limit is listed.
  claim if succeeds {
    lists_rough(result.rough, outlines, setting, options.strength)
  }

  claim if succeeds { lists_rough_when_safe(result, outlines, warps, options) }

  // And nothing else is, at any strength.
  claim if succeeds { are_all_rough(result.rough, outlines, warps, options) }

  // No sample is flipped at the safe strength.
  claim if succeeds { is_safe(result.safe_strength, outlines, warps, options) }

  (stages, precision) = prepared(warps, options)
  refined = refining.refine(outlines, stages, precision, options.wants_lines) catch _ {
    fail bad_outline(outlines) else :overflow
  }

  finish(refined, outlines, warps, stages, options) catch _ { fail :overflow }
}

fn prepared(warps: [Warp], options: Options) -> (List<Stage>, Precision) fails Problem {
  Options { strength, tolerance, max_halvings, .. } = options
  check_stack(warps, strength)
  if not warp_kinds.is_length(tolerance) { fail :bad_tolerance }
  (formulas.stages(warps, strength), Precision { tolerance, max_halvings })
}

// Refining always fails on a point that isn't finite, so only a failure needs this pass.
fn bad_outline(outlines: [Outline]) -> Problem? {
  :bad_outline(try outlines.find_where(outline => not outline.is_finite()))
}

// Adds the folds that are on no outline, and finds the safe strength.
fn finish(
  take refined: Refined,
  outlines: [Outline],
  warps: [Warp],
  stages: [Stage],
  options: Options,
) -> Bent fails Overflow {
  spec setting = setting_of(warps, options, options.strength)

  proved require identical(stages, setting.stages)
    and refined.is_from(outlines, 0, setting, options.wants_lines)
  claim if succeeds {
    are_bent(result.outlines, outlines, setting, options.wants_lines)
  }

  claim if succeeds {
    identical(result.folds, flipped_samples(outlines, options.grid_cells, setting))
  }

  claim if succeeds {
    lists_rough(result.rough, outlines, setting, options.strength)
  }

  claim if succeeds { lists_rough_when_safe(result, outlines, warps, options) }
  claim if succeeds { are_all_rough(result.rough, outlines, warps, options) }

  claim if succeeds { is_safe(result.safe_strength, outlines, warps, options) }

  Options { strength, tolerance, max_halvings, grid_cells, strength_steps, .. } = options
  Refined { outlines: curves, hulls, folds, rough } = take refined
  var bent = Bent {
    outlines: curves,
    folds,
    safe_strength: strength,
    rough: rough_at(strength, rough),
  }

  proof all_are_listed(bent.rough, rough, outlines, setting, strength)
  prove identical(hulls, model.hulls(outlines))
  hull = Frame.around_all(hulls) else return bent
  if bent.folds.is_empty() and bounds.is_clear(hull, stages) { return bent }

  job = Job {
    outlines,
    hulls,
    hull,
    warps,
    precision: Precision { tolerance, max_halvings },
    grid: Grid.over(outlines, hulls, grid_cells),
  }

  if job.grid is some(grid) { bent.folds.append(grid.folds(stages)) }
  if not bent.folds.is_empty() {
    safe = job.back_off(strength, bent.folds, strength_steps)
    bent.safe_strength = safe.strength
    proof if safe.strength == 0.0 {
      nothing_is_flipped(outlines, grid_cells, job.setting(safe.strength))
    }

    more = rough_at(safe.strength, safe.rough)
    proof all_are_listed(more, safe.rough, outlines, job.setting(safe.strength), safe.strength)
    proof still_listed(bent.rough, more, outlines, job.setting(safe.strength), safe.strength)
    bent.rough.append(more)
  }

  bent
}

internal spec fn setting_of(warps: [Warp], options: Options, strength: F64) -> Setting {
  precision = Precision { tolerance: options.tolerance, max_halvings: options.max_halvings }
  Setting { stages: formulas.stages(warps, strength), precision }
}

// Those on the outlines, and then those on the grid. The grid isn't sampled if the outlines have
// none and the bounds clear the whole artwork.
spec fn flipped_samples(outlines: [Outline], grid_cells: Size, setting: Setting) -> [Fold] {
  (on_outlines, hulls) = (model.all_folds(outlines, 0, setting), model.hulls(outlines))
  hull = Frame.around_all(hulls) else return on_outlines
  if on_outlines.size == 0 and bounds.is_clear(hull, setting.stages) { return [] }
  on_outlines + folding.on_grid(Grid.over(outlines, hulls, grid_cells), setting.stages)
}

spec fn is_safe(strength: F64, outlines: [Outline], warps: [Warp], options: Options) -> Bool {
  flipped_samples(outlines, options.grid_cells, setting_of(warps, options, strength)).size == 0
}

// Whether the list has every segment that reaches the subdivision limit at this strength.
spec fn lists_rough(list: [Rough], outlines: [Outline], setting: Setting, strength: F64) -> Bool {
  every i, outline in outlines { lists_rough_of(list, outline, i, setting, strength) }
}

// The same at the safe strength, where the search only samples outlines that the bounds leave in
// doubt.
spec fn lists_rough_when_safe(
  bent: Bent,
  outlines: [Outline],
  warps: [Warp],
  options: Options,
) -> Bool {
  setting = setting_of(warps, options, bent.safe_strength)
  bent.safe_strength == 0.0 or every i, outline in outlines {
    if bounds.doubtful_outlines(model.hulls(outlines), setting.stages, setting.precision).has(i) {
      lists_rough_of(bent.rough, outline, i, setting, bent.safe_strength)
    }
  }
}

// Whether each one reaches the subdivision limit at its own strength.
spec fn are_all_rough(list: [Rough], outlines: [Outline], warps: [Warp], options: Options) -> Bool {
  opaque
  every rough in list {
    outlines.get(rough.outline) is some(outline)
      and model.is_rough(outline, rough.segment, setting_of(warps, options, rough.strength))
  }
}

spec fn lists_rough_of(
  list: [Rough],
  outline: Outline,
  index: Int,
  setting: Setting,
  strength: F64,
) -> Bool {
  opaque
  every segment in 0..model.segment_count(outline) {
    if model.is_rough(outline, segment, setting) { lists(list, index, segment, strength) }
  }
}

internal spec fn lists(list: [Rough], outline: Int, segment: Int, strength: F64) -> Bool {
  any rough in list {
    rough.outline == outline and rough.segment == segment and identical(rough.strength, strength)
  }
}

fn rough_at(strength: F64, places: [Place]) -> List<Rough> {
  claim result.size == places.size
  claim every i, place in places {
    i < result.size
      and identical(result[i], Rough { outline: place.outline, segment: place.segment, strength })
  }

  claim every rough: Rough {
    result.has(rough)
      == (rough.strength == strength
        and places.has(Place { outline: rough.outline, segment: rough.segment }))
  }

  places.map(place => Rough { outline: place.outline, segment: place.segment, strength })
}

// Moves each point through the warps, first to last, and works out the stretching there.
pub fn move_points(points: [Point], warps: [Warp], strength: F64 = 1.0) -> List<Moved>
    fails Problem {
  claim terminates

  check_stack(warps, strength)
  loose.move(points, formulas.stages(warps, strength)) catch _ {
    // A point that isn't finite never lands on one that is, so that needs no pass of its own.
    if points.find_where(point => not point.is_finite()) is some(index) { fail :bad_point(index) }
    fail :overflow
  }
}

fn check_stack(warps: [Warp], strength: F64) fails Problem {
  if not (strength.is_finite() and strength >= 0.0) { fail :bad_strength }
  for index, warp in warps {
    if not warp.is_valid() { fail :bad_warp(index) }
    if warp is :fill(_, badge, left, right) {
      _ = Badge.of(badge, left, right) catch e {
        fail match e {
          Misfit(misfit) => :bad_badge(index, misfit)
          Overflow(_) => :overflow
        }
      }
    }
  }
}
