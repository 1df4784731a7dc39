// The lemmas that trials.stet's proofs need.

part of trials

// Each outline was either sampled or cleared.
proof fn none_folds(outlines: [Outline], sampled: [Size], count: Size, setting: Setting) {
  require count <= outlines.size
  require every i, outline in outlines {
    if sampled.has(i) {
      model.folds_on(outline, i, setting).size == 0
    } else {
      images.is_hull_unfolded(model.hull(outline), setting.stages)
    }
  }

  claim if outlines.all(outline => outline.is_finite()) {
    model.all_folds(outlines[..count], 0, setting).size == 0
  }

  if count > 0 {
    none_folds(outlines, sampled, count - 1, setting)
    if outlines[count - 1].is_finite() and not sampled.has(count - 1) {
      images.has_no_folds(outlines[count - 1], count - 1, setting)
    }
  }
}
