// Laws about the public calls. This file is only here for its claims, and users can't import it.

import ./bend { Bent, Options, Outline, Problem, Rough, Warp }
import ./creases
import ./lines
import ./model

// Bending again at the safe strength reports no fold.
pub fn bend_again_safely(outlines: [Outline], warps: [Warp], options: Options) -> Bool
    fails Problem {
  claim if succeeds { result }

  strength = bend.apply_lossy(outlines, warps, options).safe_strength
  bend.apply_lossy(outlines, warps, Options { ..options, strength }).folds.is_empty()
}

// No segment becomes more curves than the limit allows, and it's listed as rough just if it needs
// more.
pub fn bend_at_the_limit(outlines: [Outline], warps: [Warp], options: Options) -> Bent
    fails Problem {
  spec setting = bend.setting_of(warps, options, options.strength)
  spec most = 1 << options.max_halvings

  claim if succeeds {
    every i, outline in outlines {
      every segment in 0..model.segment_count(outline) {
        root = model.whole(model.source(outline, segment))
        root.kept(setting).size <= most
          and bend.lists(result.rough, i, segment, options.strength) == (root.need(setting) > most)
      }
    }
  }

  bent = bend.apply_lossy(outlines, warps, options)
  prove every outline in outlines {
    every segment in 0..model.segment_count(outline) {
      root = model.whole(model.source(outline, segment))
      root.kept(setting).size <= most
        and model.is_rough(outline, segment, setting) == (root.need(setting) > most)
    }
  } by {
    model.limit_counts_curves(outline, segment, setting)
  }

  bent
}

// Bends without lines and then with them. Asking for them only turns straight curves into lines.
pub fn bend_both_ways(outlines: [Outline], warps: [Warp], options: Options) -> (Bent, Bent)
    fails Problem {
  claim if succeeds { identical(result.1.folds, result.0.folds) }
  claim if succeeds { identical(result.1.safe_strength, result.0.safe_strength) }
  claim if succeeds {
    every rough: Rough { result.1.rough.has(rough) == result.0.rough.has(rough) }
  }

  claim if succeeds {
    result.1.outlines.size == result.0.outlines.size and every i, curves in result.0.outlines {
      lines.is_straightened(result.1.outlines[i], curves, options.tolerance)
    }
  }

  // Unless there's a fill, only a smooth join can keep a straight curve from becoming a line.
  claim if succeeds and not warps.any(warp => warp is :fill(_, _, _, _)) {
    every i, curves in result.0.outlines {
      lines.has_free_lines(result.1.outlines[i], curves, options.tolerance)
    }
  }

  off = bend.apply_lossy(outlines, warps, Options { ..options, wants_lines: false })
  on = bend.apply_lossy(outlines, warps, Options { ..options, wants_lines: true })
  spec setting = bend.setting_of(warps, options, options.strength)
  prove identical(on.folds, off.folds) and identical(on.safe_strength, off.safe_strength)
  prove every rough: Rough {
    if on.rough.has(rough) { off.rough.has(rough) }
  }

  prove every rough: Rough {
    if off.rough.has(rough) { on.rough.has(rough) }
  }

  prove every i, outline in outlines {
    lines.is_straightened(on.outlines[i], off.outlines[i], options.tolerance)
      and (creases.has_fill(setting.stages)
        or lines.has_free_lines(on.outlines[i], off.outlines[i], options.tolerance))
  } by {
    model.only_lines_differ(on.outlines[i], off.outlines[i], outline, setting)
  }

  (off, on)
}

// The lossy call returns with lines just if it does without them.
pub proof fn returns_either_way(
  outlines: [Outline],
  warps: [Warp],
  options: Options,
  wants_lines: Bool,
) {
  require bend.apply_lossy(outlines, warps, options) succeeds
  claim bend.apply_lossy(outlines, warps, Options { ..options, wants_lines }) succeeds
}
