// Lemmas about the model alone.

part of model

pub proof fn no_folds_in(piece: Piece, samples: Int, index: Int, setting: Setting) {
  require 0 <= samples <= 5
  claim piece.is_folded(setting) or piece.folds(samples, index, setting).size == 0

  if samples > 0 { no_folds_in(piece, samples - 1, index, setting) }
}

pub proof fn no_folds_on(outline: Outline, index: Int, count: Int, setting: Setting) {
  spec parts = pieces(outline, setting)

  require every piece in parts { not piece.is_folded(setting) }

  claim first_folds(outline, index, count, setting).size == 0

  if 0 < count <= parts.size {
    no_folds_on(outline, index, count - 1, setting)
    no_folds_in(parts[count - 1], own_samples(outline, count - 1, parts.size), index, setting)
  }
}

pub proof fn folds_among_both(first: [Point], second: [Point], stages: [Stage]) {
  claim identical(
    folds_among(first + second, stages),
    folds_among(first, stages) + folds_among(second, stages),
  )

  if second.size > 0 { folds_among_both(first, second[..second.size - 1], stages) }
}

pub proof fn hull_holds(outline: Outline, segments: Int) {
  spec frame = first_hull(outline, segments)

  require outline.is_finite(), 0 <= segments <= outline.segments.size

  claim frame.holds(outline.start)
    and every i in 0..segments { frame.holds_segment(outline.segments[i]) }

  if segments > 0 { hull_holds(outline, segments - 1) }
}

pub proof fn source_is_finite(outline: Outline, index: Int) {
  require source(outline, index).is_finite()
  claim index != 0 or outline.start.is_finite()
  claim if outline.segments.get(index) is some(segment) { segment.is_finite() }

  spec from = if outline.segments.get(index - 1) is some(before) {
    before.end()
  } else {
    outline.start
  }

  spec segment = outline.segments.get(index) else :line(outline.start)
  curve_is_finite(from, segment)
}

proof fn curve_is_finite(start: Point, segment: Segment) {
  require Cubic.of(start, segment).is_finite()
  claim start.is_finite() and segment.is_finite()

  if segment is :quadratic(control, _) {
    prove control.plus(start.minus(control).times(1.0 / 3.0)).is_finite()
    prove control.is_finite()
  }
}

pub proof fn no_folds_without_stages(outlines: [Outline], setting: Setting) {
  require setting.stages.size == 0
  claim all_folds(outlines, 0, setting).size == 0

  if outlines.last() is some(last) {
    no_folds_without_stages(outlines[..outlines.size - 1], setting)
    no_folds_on(last, outlines.size - 1, pieces(last, setting).size, setting)
  }
}

pub proof fn none_among_without_stages(points: [Point], stages: [Stage]) {
  require stages.size == 0
  claim folds_among(points, stages).size == 0
}

// The two results for one outline differ only in their lines.
pub proof fn only_lines_differ(on: Outline, off: Outline, before: Outline, setting: Setting) {
  require is_result(on, before, setting, true), is_result(off, before, setting, false)
  require setting.stages.size <= Size.max_items()
  claim lines.is_straightened(on, off, setting.precision.tolerance)
  claim creases.has_fill(setting.stages)
    or lines.has_free_lines(on, off, setting.precision.tolerance)

  prove identical(on, with_lines(off, before, setting))
}

// The subdivision limit is on the number of curves.
pub proof fn limit_counts_curves(outline: Outline, segment: Int, setting: Setting) {
  spec root = whole(source(outline, segment))
  spec most = 1 << setting.precision.max_halvings

  require 0 <= segment < segment_count(outline)

  claim root.kept(setting).size <= most
  claim if root.need(setting) <= most {
    not is_rough(outline, segment, setting)
  } else {
    is_rough(outline, segment, setting) or overflows(outline, setting)
  }

  if is_within_limit(root.source, setting) {
    gets_its_need(root, setting)
  } else {
    stays_shallow(root, setting)
  }
}

proof fn gets_its_need(piece: Piece, setting: Setting) {
  decreases max(most_halvings - piece.depth, 0)
  require is_within_limit(piece.source, setting), piece.need(setting) < too_many
  claim piece.kept(setting).size == piece.need(setting) and not piece.is_rough(setting)

  if piece.is_halved(setting) {
    gets_its_need(piece.first_half(setting), setting)
    gets_its_need(piece.second_half(setting), setting)
  }
}

proof fn stays_shallow(piece: Piece, setting: Setting) {
  spec left = setting.precision.max_halvings - piece.depth

  decreases left
  require not is_within_limit(piece.source, setting)
  require 0 <= piece.depth <= setting.precision.max_halvings

  claim piece.kept(setting).size <= 1 << left
  claim piece.is_rough(setting)
    or piece.overflows(setting)
    or piece.kept(setting).size == piece.need(setting)

  if piece.is_halved(setting) {
    stays_shallow(piece.first_half(setting), setting)
    stays_shallow(piece.second_half(setting), setting)
  }
}
