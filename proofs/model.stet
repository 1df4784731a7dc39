// Lemmas about the model alone.

part of model

pub proof fn no_folds_in(piece: Piece, samples: Int, index: Int, setting: Setting) {
  require 0 <= samples <= 5
  claim piece.is_folded(setting) or piece.folds(samples, index, setting).size == 0

  if samples > 0 { no_folds_in(piece, samples - 1, index, setting) }
}

pub proof fn no_folds_on(outline: Outline, index: Int, count: Int, setting: Setting) {
  spec parts = pieces(outline, setting)

  require every piece in parts { not piece.is_folded(setting) }

  claim first_folds(outline, index, count, setting).size == 0

  if 0 < count <= parts.size {
    no_folds_on(outline, index, count - 1, setting)
    no_folds_in(parts[count - 1], own_samples(outline, count - 1, parts.size), index, setting)
  }
}

pub proof fn folds_among_both(first: [Point], second: [Point], stages: [Stage]) {
  claim identical(
    folds_among(first + second, stages),
    folds_among(first, stages) + folds_among(second, stages),
  )

  if second.size > 0 { folds_among_both(first, second[..second.size - 1], stages) }
}

pub proof fn hull_holds(outline: Outline, segments: Int) {
  spec frame = first_hull(outline, segments)

  require outline.is_finite(), 0 <= segments <= outline.segments.size

  claim frame.holds(outline.start)
    and every i in 0..segments { frame.holds_segment(outline.segments[i]) }

  if segments > 0 { hull_holds(outline, segments - 1) }
}

pub proof fn source_is_finite(outline: Outline, index: Int) {
  require source(outline, index).is_finite()
  claim index != 0 or outline.start.is_finite()
  claim if outline.segments.get(index) is some(segment) { segment.is_finite() }

  spec from = if outline.segments.get(index - 1) is some(before) {
    before.end()
  } else {
    outline.start
  }

  spec segment = outline.segments.get(index) else :line(outline.start)
  curve_is_finite(from, segment)
}

proof fn curve_is_finite(start: Point, segment: Segment) {
  require Cubic.of(start, segment).is_finite()
  claim start.is_finite() and segment.is_finite()

  if segment is :quadratic(control, _) {
    prove control.plus(start.minus(control).times(1.0 / 3.0)).is_finite()
    prove control.is_finite()
  }
}

pub proof fn no_folds_without_stages(outlines: [Outline], setting: Setting) {
  require setting.stages.size == 0
  claim all_folds(outlines, 0, setting).size == 0

  if outlines.last() is some(last) {
    no_folds_without_stages(outlines[..outlines.size - 1], setting)
    no_folds_on(last, outlines.size - 1, pieces(last, setting).size, setting)
  }
}

pub proof fn none_among_without_stages(points: [Point], stages: [Stage]) {
  require stages.size == 0
  claim folds_among(points, stages).size == 0
}

// The two results for one outline differ only in their lines.
pub proof fn only_lines_differ(on: Outline, off: Outline, before: Outline, setting: Setting) {
  require is_result(on, before, setting, true), is_result(off, before, setting, false)
  require setting.stages.size <= Size.max_items()
  claim lines.is_straightened(on, off, setting.precision.tolerance)
  claim creases.has_fill(setting.stages)
    or lines.has_free_lines(on, off, setting.precision.tolerance)

  prove identical(on, with_lines(off, before, setting))
}
