// What a bend has to return, one sample and one piece at a time. None of this is ever run. The
// claims in the other modules prove that the vector loops, the packs and the cores give just these
// answers.
//
// It shares the package's arithmetic for the warps, for a point on a curve, for a curve's error,
// for a graze, for a cut under a fill and for a retracted handle, all of which is only tested. It
// shares lines.stet too, which has its own claims.

part proofs/model

import ./creases
import ./fitting { Estimate, Precision, Probes, margin, most_halvings }
import ./folds { Fold }
import ./formulas { Formula, Stage }
import ./grazes
import ./handles
import ./lines
import ./parts { Interval, Part, SampleIndex }
import ./retraction { has_retracted }
import ./shapes { Cubic, Frame, Outline, Point, Segment }

// A sampled point, and what has happened to it so far.
pub data Probe {
  point: Point,
  // The tangent of the curve that it's on, as long as the step to the next sample.
  step: Point,
  // The factor that areas have grown by.
  area: F64 = 1.0,
  // Whether that step has been too long for some warp's details.
  is_coarse: Bool = false,
  // Whether it's the last sample of its piece.
  is_end: Bool = false,
}

// One warp notes whether the step is too long for it, and then moves the point.
pub spec fn Probe.under<F: Formula>(self, formula: F) -> Probe { @noted(formula).moved(formula) }

pub spec fn Probe.noted<F: Formula>(self, formula: F) -> Probe {
  is_coarse = formula.is_long(@step) and formula.coarseness(@point, @step) > 1.0
  Probe { ..self, is_coarse: @is_coarse or is_coarse }
}

pub spec fn Probe.moved<F: Formula>(self, formula: F) -> Probe {
  opaque
  if formula.leaves_alone(@point) { return self }

  moved = formula.move(@point, formula.angle(@point))
  Probe {
    point: moved.point,
    step: formula.tangent(@point, moved.stretch, @step, @is_end),
    area: @area * moved.stretch.area(),
    is_coarse: @is_coarse,
    is_end: @is_end,
  }
}

pub spec fn Probe.after(self, stage: Stage) -> Probe {
  opaque

  claim if result.point.is_finite() { @point.is_finite() }

  match stage {
    :arc(formula) => @under(formula)
    :wave(formula) => @under(formula)
    :bulge(formula) => @under(formula)
    :corners(formula) => @under(formula)
    :twist(formula) => @under(formula)
    :push(formula) => @under(formula)
    :fill(formula) => @under(formula)
  }
}

pub spec fn Probe.through(self, stages: [Stage]) -> Probe {
  claim if result.point.is_finite() { @point.is_finite() }

  if stages.is_empty() { return self }
  @through(stages[..stages.size - 1]).after(stages[stages.size - 1])
}

// A part of a curve's parameter, which runs from 0 to 1, is sampled at its ends and its quarters.
pub spec fn probe_on(source: Cubic, start: F64, length: F64, sample: SampleIndex) -> Probe {
  opaque

  claim if result.point.is_finite() { source.is_finite() }

  t = start + length * (F64(sample) / 4.0)
  Probe { point: source.at(t), step: source.velocity(t).times(length / 4.0), is_end: sample == 4 }
}

// The curve that has the samples' own ends, and their own tangents there.
pub spec fn curve_through(probes: Probes) -> Cubic {
  opaque
  (head, tail) = (probes[0], probes[4])
  Cubic {
    start: head.point,
    first: head.point.plus(head.step.times(4.0 / 3.0)),
    second: tail.point.minus(tail.step.times(4.0 / 3.0)),
    end: tail.point,
  }
}

// Whether that curve strays too far from the samples, or they're too far apart to tell.
pub spec fn is_loose(probes: Probes, tolerance: F64) -> Bool {
  opaque
  (guess, allowed) = (Estimate.of(probes), margin * tolerance)
  (any sample in 0..5 { probes[sample].is_coarse })
    or if guess.is_certain(allowed) {
      guess.strays(allowed)
    } else {
      fitting.measure_one(probes, curve_through(probes), allowed).0 > 1.0
    }
}

// Whether fitting that curve meets a number that isn't finite.
pub spec fn is_tainted(probes: Probes, tolerance: F64) -> Bool {
  opaque

  claim result or probes[0].point.is_finite()

  allowed = margin * tolerance
  not probes[0].point.is_finite()
    or (not Estimate.of(probes).is_certain(allowed)
      and fitting.measure_one(probes, curve_through(probes), allowed).1 != 0.0)
}

pub spec fn Probe.is_flipped(self) -> Bool { @area <= 0.0 }

pub spec fn has_flip(probes: Probes) -> Bool {
  opaque
  any sample in 0..5 { probes[sample].is_flipped() }
}

// Whether a piece with these samples grazes any brush, as the warps before that have left it.
pub spec fn has_graze(probes: Probes, stages: [Stage]) -> Bool {
  last = stages.last() else return false
  earlier = stages[..stages.size - 1]
  has_graze(probes, earlier)
    or (last.brush() is some(brush) and grazes.is_graze(all_through(probes, earlier), brush))
}

pub spec fn all_through(probes: Probes, stages: [Stage]) -> Probes {
  [
    probes[0].through(stages),
    probes[1].through(stages),
    probes[2].through(stages),
    probes[3].through(stages),
    probes[4].through(stages),
  ]
}

// Everything that decides what becomes of an outline.
pub spec data Setting { stages: List<Stage>, precision: Precision }

// A part of one of the artwork's segments, which has been halved `depth` times.
pub spec data Piece { source: Cubic, start: F64, length: F64, depth: Int }

pub spec fn Piece.sample(self, sample: SampleIndex, setting: Setting) -> Probe {
  probe_on(@source, @start, @length, sample).through(setting.stages)
}

// Its samples before any warp.
pub spec fn Piece.probes(self) -> Probes {
  [
    probe_on(@source, @start, @length, 0),
    probe_on(@source, @start, @length, 1),
    probe_on(@source, @start, @length, 2),
    probe_on(@source, @start, @length, 3),
    probe_on(@source, @start, @length, 4),
  ]
}

pub spec fn Piece.samples(self, setting: Setting) -> Probes {
  all_through(@probes(), setting.stages)
}

pub spec fn Piece.curve(self, setting: Setting) -> Cubic {
  opaque
  curve_through(@samples(setting))
}

pub spec fn Piece.is_loose(self, setting: Setting) -> Bool {
  opaque
  is_loose(@samples(setting), setting.precision.tolerance)
    or has_graze(@probes(), setting.stages)
    or cut(@part(), setting) is not none
}

// How far along the part a fill needs it cut, if one does.
pub spec fn cut(part: Part, setting: Setting) -> F64? {
  opaque
  if setting.stages.size > Size.max_items() { return none }  // No real list is so long.
  creases.cut(part, setting.stages, setting.precision.tolerance)
}

// How long its first half is. The halves are only equal if no fill needs it cut.
pub spec fn Piece.first_length(self, setting: Setting) -> F64 {
  opaque

  claim if 0.0 <= @length <= 1.0 { 0.0 <= result <= @length }

  @part().interval.first_length(cut(@part(), setting))
}

pub spec fn Piece.is_folded(self, setting: Setting) -> Bool {
  opaque
  has_flip(@samples(setting))
}

// It's more curves than any limit allows.
pub const too_many = (1 << most_halvings) + 1

// How many curves it needs. No number will do if it overflows, or if it can't be halved enough.
pub spec fn Piece.need(self, setting: Setting) -> Int {
  decreases max(most_halvings - @depth, 0)

  claim result >= if @is_loose(setting) { 2 } else { 1 }

  if @is_tainted(setting) or (@is_loose(setting) and @depth >= most_halvings) { return too_many }
  if not @is_loose(setting) { return 1 }
  @first_half(setting).need(setting) + @second_half(setting).need(setting)
}

pub spec fn is_within_limit(source: Cubic, setting: Setting) -> Bool {
  opaque
  whole(source).need(setting) <= 1 << setting.precision.max_halvings
}

// A segment that needs too many curves is only halved `max_halvings` times, which can't make that
// many.
pub spec fn Piece.may_be_halved(self, setting: Setting) -> Bool {
  @depth < setting.precision.max_halvings
    or (@depth < most_halvings and is_within_limit(@source, setting))
}

pub spec fn Piece.is_halved(self, setting: Setting) -> Bool {
  @is_loose(setting) and @may_be_halved(setting)
}

pub spec fn Piece.first_half(self, setting: Setting) -> Piece {
  Piece { ..self, length: @first_length(setting), depth: @depth + 1 }
}

pub spec fn Piece.second_half(self, setting: Setting) -> Piece {
  first = @first_length(setting)
  Piece { ..self, start: @start + first, length: @length - first, depth: @depth + 1 }
}

// The pieces that it ends up as, in order along its curve.
pub spec fn Piece.kept(self, setting: Setting) -> [Piece] {
  decreases max(most_halvings - @depth, 0)

  claim result.size >= 1 and every piece in result { not piece.is_halved(setting) }

  if not @is_halved(setting) { return [self] }
  @first_half(setting).kept(setting) + @second_half(setting).kept(setting)
}

pub spec fn Piece.is_tainted(self, setting: Setting) -> Bool {
  opaque
  is_tainted(@samples(setting), setting.precision.tolerance)
}

// Whether it's tainted, or any piece that it's halved into on the way to those.
pub spec fn Piece.overflows(self, setting: Setting) -> Bool {
  decreases max(most_halvings - @depth, 0)

  @is_tainted(setting)
    or (@is_halved(setting)
      and (@first_half(setting).overflows(setting) or @second_half(setting).overflows(setting)))
}

// The line that completes a closed outline counts as one more segment. So does the line of no
// length that stands for an outline with no segments.
pub spec fn segment_count(outline: Outline) -> Int {
  needs_line = outline.segments.size == 0 or (outline.is_closed and outline.end() != outline.start)
  outline.segments.size + if needs_line { 1 } else { 0 }
}

pub spec fn source(outline: Outline, segment: Int) -> Cubic {
  opaque
  from = if outline.segments.get(segment - 1) is some(before) {
    before.end()
  } else {
    outline.start
  }

  Cubic.of(from, outline.segments.get(segment) else :line(outline.start))
}

pub spec fn whole(source: Cubic) -> Piece { Piece { source, start: 0.0, length: 1.0, depth: 0 } }

pub spec fn overflows(outline: Outline, setting: Setting) -> Bool {
  opaque
  any segment in 0..segment_count(outline) { whole(source(outline, segment)).overflows(setting) }
}

pub spec fn none_overflows(outlines: [Outline], setting: Setting) -> Bool {
  every outline in outlines { not overflows(outline, setting) }
}

// The pieces that the outline's first few segments end up as.
pub spec fn first_pieces(outline: Outline, segments: Int, setting: Setting) -> [Piece] {
  claim result.size >= segments and every piece in result { not piece.is_halved(setting) }

  if segments <= 0 { return [] }
  first_pieces(outline, segments - 1, setting) + whole(source(outline, segments - 1)).kept(setting)
}

pub spec fn pieces(outline: Outline, setting: Setting) -> [Piece] {
  first_pieces(outline, segment_count(outline), setting)
}

pub spec fn Piece.part(self) -> Part {
  Part { source: @source, interval: Interval { start: @start, length: @length } }
}

pub spec fn parts_of(outline: Outline, setting: Setting) -> [Part] {
  pieces(outline, setting).map(piece => piece.part())
}

// A closed outline's last piece comes before its first, and its first after its last.
pub spec fn part_at(pieces: [Piece], i: Int, is_closed: Bool) -> Part? {
  around = if i < 0 { pieces.size - 1 } else if i == pieces.size { 0 } else { i }
  (try pieces.get(if is_closed { around } else { i })).part()
}

// The curve that was fitted to one of an outline's pieces, with any retracted handle mended.
pub spec fn curve_at(pieces: [Piece], i: Int, is_closed: Bool, setting: Setting) -> Cubic {
  opaque

  require 0 <= i < pieces.size

  claim identical(result.end, pieces[i].curve(setting).end)

  fitted = pieces[i].curve(setting)
  if not has_retracted(fitted) { return fitted }
  if setting.stages.size > Size.max_items() { return fitted }  // No real list is so long.

  (before, after) = (part_at(pieces, i - 1, is_closed), part_at(pieces, i + 1, is_closed))
  handles.mended(
    fitted,
    pieces[i].part(),
    before,
    after,
    setting.stages,
    setting.precision.tolerance,
  )
}

// Whether the start and the segments are those of the curves for the outline's pieces.
pub spec fn are_curves(
  start: Point,
  segments: [Segment],
  outline: Outline,
  setting: Setting,
) -> Bool {
  parts = pieces(outline, setting)
  segments.size == parts.size > 0
    and identical(start, parts[0].curve(setting).start)
    and every i, segment in segments {
      curve = curve_at(parts, i, outline.is_closed, setting)
      identical(segment, :cubic(curve.first, curve.second, curve.end))
    }
}

// Whether one outline is what the other becomes. That's a curve for each of its pieces, in order,
// except that a closed outline ends on its own start. It allows just one answer.
pub spec fn is_bent(after: Outline, before: Outline, setting: Setting) -> Bool {
  opaque
  parts = pieces(before, setting)
  after.is_closed == before.is_closed
    and identical(after.start, parts[0].curve(setting).start)
    and after.segments.size == (if before.segments.is_empty() { 0 } else { parts.size })
    and every i, segment in after.segments {
      curve = curve_at(parts, i, before.is_closed, setting)
      end = if before.is_closed and i == parts.size - 1 { after.start } else { curve.end }
      identical(segment, :cubic(curve.first, curve.second, end))
    }
}

// The same, but with lines for its straight curves if they're wanted. It allows just one answer
// too.
pub spec fn is_result(
  after: Outline,
  before: Outline,
  setting: Setting,
  wants_lines: Bool,
) -> Bool {
  opaque
  if not wants_lines { return is_bent(after, before, setting) }
  any curves: Outline {
    is_bent(curves, before, setting) and identical(after, with_lines(curves, before, setting))
  }
}

pub spec fn with_lines(curves: Outline, before: Outline, setting: Setting) -> Outline {
  opaque

  require is_bent(curves, before, setting)

  // No real list is so long.
  if max(pieces(before, setting).size, setting.stages.size) > Size.max_items() { return curves }
  parts = if creases.has_fill(setting.stages) { parts_of(before, setting) } else { [] }
  lines.straightened(curves, parts, setting.stages, setting.precision.tolerance)
}

// Whether the subdivision limit stopped a piece of this one from being halved, though it was loose.
pub spec fn Piece.is_rough(self, setting: Setting) -> Bool {
  opaque
  any piece in @kept(setting) { piece.is_loose(setting) }
}

pub spec fn is_rough(outline: Outline, segment: Int, setting: Setting) -> Bool {
  0 <= segment < segment_count(outline) and whole(source(outline, segment)).is_rough(setting)
}

// Whether each fold that's on an outline is on one of the first `count`.
pub spec fn are_within(folds: [Fold], count: Int) -> Bool {
  every fold in folds {
    if fold.outline is some(index) { 0 <= index < count }
  }
}

// A fold for each of the piece's first few samples that's flipped over.
pub spec fn Piece.folds(self, samples: Int, outline: Int, setting: Setting) -> [Fold] {
  require 0 <= samples <= 5
  claim every fold in result { fold.outline == outline }

  if samples == 0 { return [] }
  earlier = @folds(samples - 1, outline, setting)
  warped = @sample(samples - 1, setting)
  if not warped.is_flipped() { return earlier }

  point = probe_on(@source, @start, @length, samples - 1).point
  earlier + [Fold { outline, point, lands_at: warped.point, area: warped.area }]
}

// A piece leaves its fifth sample to the piece that starts there, unless that's the loose end of an
// open outline.
pub spec fn own_samples(outline: Outline, piece: Int, pieces: Int) -> Int {
  if not outline.is_closed and outline.segments.size > 0 and piece == pieces - 1 { 5 } else { 4 }
}

// The folds on the first few pieces of the outline at `index`.
pub spec fn first_folds(outline: Outline, index: Int, count: Int, setting: Setting) -> [Fold] {
  claim every fold in result { fold.outline == index }

  parts = pieces(outline, setting)
  if not 0 < count <= parts.size { return [] }
  first_folds(outline, index, count - 1, setting)
    + parts[count - 1].folds(own_samples(outline, count - 1, parts.size), index, setting)
}

pub spec fn folds_on(outline: Outline, index: Int, setting: Setting) -> [Fold] {
  first_folds(outline, index, pieces(outline, setting).size, setting)
}

// The folds on all of these outlines, in order. The first of them is at position `first`.
pub spec fn all_folds(outlines: [Outline], first: Size, setting: Setting) -> [Fold] {
  claim are_within(result, first + outlines.size)

  last = outlines.last() else return []
  all_folds(outlines[..outlines.size - 1], first, setting)
    + folds_on(last, first + outlines.size - 1, setting)
}

// A point that's on no curve.
pub spec fn probe_at(point: Point) -> Probe { Probe { point, step: Point(0.0, 0.0) } }

// A fold for each of these points that's flipped over.
pub spec fn folds_among(points: [Point], stages: [Stage]) -> [Fold] {
  claim every fold in result { fold.outline is none }

  point = points.last() else return []
  (earlier, warped) =
    (folds_among(points[..points.size - 1], stages), probe_at(point).through(stages))
  if not warped.is_flipped() { return earlier }
  earlier + [Fold { outline: none, point, lands_at: warped.point, area: warped.area }]
}

// The frame around the outline's start, and the control points of its first few segments.
pub spec fn first_hull(outline: Outline, segments: Int) -> Frame {
  last = outline.segments.get(segments - 1) else return Frame.at(outline.start)
  first_hull(outline, segments - 1).around_segment(last)
}

pub spec fn hull(outline: Outline) -> Frame { first_hull(outline, outline.segments.size) }

pub spec fn hulls(outlines: [Outline]) -> [Frame] {
  claim result.size == outlines.size
    and every i, outline in outlines { identical(result[i], hull(outline)) }

  outlines.map(outline => hull(outline))
}
