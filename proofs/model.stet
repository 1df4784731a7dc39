// Lemmas about the model alone.

part of model

pub proof fn no_folds_in(piece: Piece, samples: Int, index: Int, setting: Setting) {
  require 0 <= samples <= 5
  claim piece.is_folded(setting) or piece.folds(samples, index, setting).size == 0

  if samples > 0 { no_folds_in(piece, samples - 1, index, setting) }
}

pub proof fn no_folds_on(outline: Outline, index: Int, count: Int, setting: Setting) {
  spec parts = pieces(outline, setting)

  require every piece in parts { not piece.is_folded(setting) }

  claim first_folds(outline, index, count, setting).size == 0

  if 0 < count <= parts.size {
    no_folds_on(outline, index, count - 1, setting)
    no_folds_in(parts[count - 1], own_samples(outline, count - 1, parts.size), index, setting)
  }
}

pub proof fn folds_among_both(first: [Point], second: [Point], stages: [Stage]) {
  claim identical(
    folds_among(first + second, stages),
    folds_among(first, stages) + folds_among(second, stages),
  )

  if second.size > 0 { folds_among_both(first, second[..second.size - 1], stages) }
}

pub proof fn hull_holds(outline: Outline, segments: Int) {
  spec frame = first_hull(outline, segments)

  require outline.is_finite(), 0 <= segments <= outline.segments.size

  claim frame.holds(outline.start)
    and every i in 0..segments { frame.holds_segment(outline.segments[i]) }

  if segments > 0 { hull_holds(outline, segments - 1) }
}
