// Laws about more than one call. This file is only here for its claims, and users can't import it.

import ./bend { Options, Outline, Problem, Warp }

// Bending again at the safe strength reports no fold.
pub fn bend_again_safely(outlines: [Outline], warps: [Warp], options: Options) -> Bool
    fails Problem {
  claim if succeeds { result }

  strength = bend.apply_lossy(outlines, warps, options).safe_strength
  bend.apply_lossy(outlines, warps, Options { ..options, strength }).folds.is_empty()
}
