// Shows that an outline has no flipped sample, if the warps flip no point near its hull.

part of images

pub proof fn has_no_folds(outline: Outline, index: Int, setting: Setting) {
  spec hull = model.hull(outline)

  require outline.is_finite(), is_hull_unfolded(hull, setting.stages)

  claim model.folds_on(outline, index, setting).size == 0

  model.hull_holds(outline, outline.segments.size)
  first_are_unfolded(hull, outline, model.segment_count(outline), setting)
  model.no_folds_on(outline, index, model.pieces(outline, setting).size, setting)
}

proof fn first_are_unfolded(hull: Frame, outline: Outline, segments: Int, setting: Setting) {
  require hull.is_hull(outline), is_hull_unfolded(hull, setting.stages)
  claim every piece in model.first_pieces(outline, segments, setting) {
    not piece.is_folded(setting)
  }

  if segments > 0 {
    first_are_unfolded(hull, outline, segments - 1, setting)
    source_is_unfolded(hull, outline, segments - 1, setting.stages)
    kept_are_unfolded(model.whole(model.source(outline, segments - 1)), setting)
  }
}

spec fn is_curve_unfolded(curve: shapes.Cubic, stages: [Stage]) -> Bool {
  opaque
  every probe: Probe {
    every t: F64 {
      if shapes.is_on_curve(t)
          and identical(probe.point, point_at(curve, t))
          and probe.area == 1.0 {
        not probe.through(stages).is_flipped()
      }
    }
  }
}

spec fn point_at(curve: shapes.Cubic, t: F64) -> Point {
  opaque
  curve.at(t)
}

proof fn source_is_unfolded(hull: Frame, outline: Outline, index: Int, stages: [Stage]) {
  require hull.is_hull(outline), is_hull_unfolded(hull, stages)
  claim is_curve_unfolded(model.source(outline, index), stages)

  spec from = if outline.segments.get(index - 1) is some(before) {
    before.end()
  } else {
    outline.start
  }

  spec segment = outline.segments.get(index) else :line(outline.start)
  prove every t: F64 {
    if shapes.is_on_curve(t) {
      patch_around(hull).holds(point_at(model.source(outline, index), t))
    }
  } by {
    shapes.stays_in_hull(hull, from, segment, t)
  }
}

// Halving is exact, but the prover doesn't know that. So each one is allowed a little error.
spec fn is_on_its_curve(piece: Piece) -> Bool {
  0 <= piece.depth <= 50
    and 0.0 <= piece.start <= 2.0
    and 0.0 <= piece.length <= 1.0
    and piece.start + piece.length <= 1.0 + F64(piece.depth) * 1e-15
}

proof fn kept_are_unfolded(piece: Piece, setting: Setting) {
  decreases max(fitting.most_halvings - piece.depth, 0)
  require is_on_its_curve(piece), is_curve_unfolded(piece.source, setting.stages)
  claim every kept in piece.kept(setting) { not kept.is_folded(setting) }

  if piece.is_halved(setting) {
    halves_are_on_it(piece, setting)
    kept_are_unfolded(piece.first_half(setting), setting)
    kept_are_unfolded(piece.second_half(setting), setting)
  } else {
    prove every sample in 0..5 { not piece.sample(sample, setting).is_flipped() } by {
      sample_is_unfolded(piece, sample, setting)
    }
  }
}

proof fn halves_are_on_it(piece: Piece, setting: Setting) {
  require is_on_its_curve(piece), piece.depth < 50
  claim is_on_its_curve(piece.first_half(setting)) and is_on_its_curve(piece.second_half(setting))
}

proof fn sample_is_unfolded(piece: Piece, sample: parts.SampleIndex, setting: Setting) {
  require is_on_its_curve(piece), is_curve_unfolded(piece.source, setting.stages)
  claim not piece.sample(sample, setting).is_flipped()

  spec t = piece.start + piece.length * (F64(sample) / 4.0)
  spec probe = model.probe_on(piece.source, piece.start, piece.length, sample)
  prove shapes.is_on_curve(t)
  prove identical(probe.point, point_at(piece.source, t)) and probe.area == 1.0
}
