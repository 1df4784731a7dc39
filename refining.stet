// Bends whole outlines, by halving each segment until every piece of it has a close fit.

part proofs/refining

import parallel
import ./creases
import ./folds { Fold }
import ./fitting { Precision }
import ./forest { Forest, root_count }
import ./formulas { Overflow, Stage }
import ./gathering { Findings, Gatherer }
import ./growing { Grower }
import ./limit { Place, Suspect }
import ./lines
import ./model { Setting, are_within, none_overflows }
import ./parts { samples_per_piece }
import ./shapes { Frame, Outline, Point, Segment }

// `rough` has each segment that needed more curves than it was allowed, and `hulls` has the
// frame around each original outline's control points.
pub data Refined {
  outlines: List<Outline>,
  hulls: List<Frame>,
  folds: List<Fold>,
  rough: List<Place>,
}

// Outlines are fitted in groups of about this many segments. That's enough to keep the vector lanes
// full, and few enough to stay in the cache.
const group_size = 256

// A core takes a chunk of about this many segments at a time. Smaller artwork, such as a headline,
// is no faster for being shared.
const chunk_size = 3 * group_size

// Only this many chunks wait to be joined, since each has its own list of folds.
const chunks_at_once = 32

// A list of more folds than this is worth allocating just once.
const many_folds = 4096

// What one bend is to make of every outline. A strict one fails if a segment may be rough.
type Plan { stages: [Stage], precision: Precision, wants_lines: Bool, is_strict: Bool }

spec fn Plan.setting(self) -> Setting { Setting { stages: @stages, precision: @precision } }

pub fn refine(
  outlines: [Outline],
  stages: [Stage],
  precision: Precision,
  wants_lines: Bool = false,
) -> Refined fails Overflow {
  claim if succeeds {
    result.is_from(outlines, 0, Setting { stages, precision }, wants_lines)
  }

  claim succeeds == none_overflows(outlines, Setting { stages, precision })

  plan = Plan { stages, precision, wants_lines, is_strict: false }
  plan.refine(outlines) catch Suspect(_) { never }
}

// The same, but it fails with the first segment that reaches the subdivision limit. At the first
// sign of one, it drops its curves and just looks for that.
pub fn refine_strictly(
  outlines: [Outline],
  stages: [Stage],
  precision: Precision,
  wants_lines: Bool,
) -> Refined fails Overflow | Place {
  claim if succeeds {
    result.is_from(outlines, 0, Setting { stages, precision }, wants_lines)
  }

  plan = Plan { stages, precision, wants_lines, is_strict: true }
  plan.refine(outlines) catch Suspect(_) {
    if limit.first_rough(outlines, stages, precision) is some(place) { fail place }
    refine(outlines, stages, precision, wants_lines)
  }
}

fn Plan.refine(self, outlines: [Outline]) -> Refined fails Overflow | Suspect {
  spec setting = @setting()

  claim if succeeds { result.is_from(outlines, 0, setting, @wants_lines) }
  claim if none_overflows(outlines, setting) { never fails Overflow }
  claim if not @is_strict { never fails Suspect }

  if chunk_end(outlines, 0) == outlines.size { return @refine_chunk(outlines, 0) }

  var whole = Refined { outlines: [], hulls: [], folds: [], rough: [] }
  whole.outlines.reserve_exact(outlines.size)
  whole.hulls.reserve_exact(outlines.size)
  var done: Size = 0
  while done < outlines.size {
    // What's joined so far is all that the model makes of the outlines so far.
    invariant done <= outlines.size and whole.is_from(outlines[..done], 0, setting, @wants_lines)

    starts = next_chunks(outlines, done)
    chunks = @refine_chunks(outlines, starts)

    for index, chunk in take chunks {
      invariant whole.outlines.size == starts[index]

      // The folds can outweigh the artwork, and a list that grows is briefly held twice. So once
      // there are many, this makes room for every root's samples, which costs nothing until it's
      // written to.
      if whole.folds.size <= many_folds < whole.folds.size + chunk.folds.size {
        whole.folds.reserve_exact(root_samples(outlines))
      }

      whole.append(
        chunk,
        proof_only(outlines[..starts[index + 1]]),
        proof_only(setting),
        proof_only(@wants_lines),
      )
    }

    done = starts[starts.size - 1]
  }

  whole
}

// How many samples the segments have before any is halved, or as many as a list can hold.
fn root_samples(outlines: [Outline]) -> Size {
  var count: Size = 0
  for outline in outlines {
    count = min(count + samples_per_piece * outline.segments.size, Size.max_items())
  }

  count
}

fn Refined.append(
  edit self,
  take chunk: Refined,
  both: ProofOnly<List<Outline>>,
  setting: ProofOnly<Setting>,
  wants_lines: ProofOnly<Bool>,
) {
  spec first = old @outlines.size

  proved require first <= both.size <= Size.max_items()
    and @is_from(both[..first], 0, setting, wants_lines)
  proved require chunk.is_from(both[first..], first, setting, wants_lines)
  claim @is_from(both, 0, setting, wants_lines)

  proof folds_of_both(both, first, setting)
  @outlines.append(take chunk.outlines)
  @hulls.extend(chunk.hulls)
  @folds.extend(chunk.folds)
  @rough.extend(chunk.rough)
}

// Returns where each of the next few chunks starts, and then where the last of them ends.
fn next_chunks(outlines: [Outline], first: Size) -> List<Size> {
  require first < outlines.size

  claim result.size >= 2 and result[0] == first and result[result.size - 1] > first
  claim every i in 1..result.size { result[i - 1] < result[i] <= outlines.size }

  var starts: List<Size> = [first], end = first
  while end < outlines.size and starts.size <= chunks_at_once {
    end = chunk_end(outlines, end)
    starts.push(end)
  }

  starts
}

fn chunk_end(outlines: [Outline], first: Size) -> Size {
  claim if first < outlines.size { first < result <= outlines.size }

  var end = first, segments = 0
  while end < outlines.size and segments < chunk_size {
    segments += outlines[end].segments.size + 1
    end += 1
  }

  end
}

fn Plan.refine_chunks(self, outlines: [Outline], starts: [Size]) -> List<Refined>
    fails Overflow | Suspect {
  require starts.size >= 1, every i in 1..starts.size { starts[i - 1] < starts[i] <= outlines.size }

  claim if none_overflows(outlines, @setting()) { never fails Overflow }
  claim if not @is_strict { never fails Suspect }
  claim if succeeds { result.size == starts.size - 1 }
  claim if succeeds {
    every k, chunk in result {
      chunk.is_from(outlines[starts[k]..starts[k + 1]], starts[k], @setting(), @wants_lines)
    }
  }

  parallel.filled_by(starts.size - 1, i => {
    @refine_chunk(outlines[starts[i]..starts[i + 1]], starts[i])
  })
}

// The chunk's first outline is at position `first` in the caller's artwork.
fn Plan.refine_chunk(self, outlines: [Outline], first: Size) -> Refined fails Overflow | Suspect {
  spec setting = @setting()

  claim if succeeds { result.is_from(outlines, first, setting, @wants_lines) }
  claim if none_overflows(outlines, setting) { never fails Overflow }
  claim if not @is_strict { never fails Suspect }

  var trees = Forest.new(2 * group_size), grower = Grower(), gatherer = Gatherer()
  var findings = Findings {}, bent = List<Outline>(), hulls = List<Frame>()
  bent.reserve_exact(outlines.size)
  hulls.reserve_exact(outlines.size)
  var planted: Size = 0, root: Size = 0
  for index, outline in outlines {
    invariant index <= planted <= outlines.size and are_hulls(hulls, outlines[..planted])

    // The rest of the group is grown, and this outline comes first in it.
    invariant index == planted
      or (trees.is_grown(setting) and has_all_roots(trees, outlines[index..planted], root))

    // Each outline so far has its curves, its folds and its rough segments.
    invariant are_bent(bent, outlines[..index], setting, @wants_lines)
      and identical(findings.folds, model.all_folds(outlines[..index], first, setting))
      and are_rough(findings.rough, outlines[..index], first, setting)

    if index == planted {
      planted += plant_group(edit trees, outlines[index..], edit hulls, proof_only(setting))
      spec seedlings = trees
      grower.grow(edit trees, @stages, @precision, @is_strict)
      proof keep_roots(seedlings, trees, outlines[index..planted], 0)
      root = 0
    }

    proof after_the_first(trees, outlines[index..planted], root)
    proof forest.is_finite(trees, outline, root, setting)
    proof forest.has_no_overflow(trees, outline, root, setting)
    (start, segments) =
      gatherer.gather(trees, outline, first + index, root, edit findings, @stages, @precision)
    curves = join(outline, start, segments, proof_only(setting))
    bent.push(
      if @wants_lines {
        with_lines(curves, outline, trees, gatherer, @stages, @precision)
      } else {
        curves
      }
    )
    root += root_count(outline)
  }

  Refined { outlines: bent, hulls, folds: findings.folds, rough: findings.rough }
}

// Starts the forest again with the first few outlines, and returns how many those are.
inline fn plant_group(
  edit trees: Forest,
  outlines: [Outline],
  edit hulls: List<Frame>,
  setting: ProofOnly<Setting>,
) -> Size {
  proved require outlines.size > 0
  claim 0 < result <= outlines.size and hulls.size == old hulls.size + result
  claim every i, hull in hulls {
    if i < old hulls.size {
      identical(hull, (old hulls)[i])
    } else {
      identical(hull, model.hull(outlines[i - old hulls.size]))
    }
  }

  claim trees.is_planted() and has_all_roots(trees, outlines[..result], 0)
  claim if none_overflows(outlines, setting) { trees.is_sound(setting) }

  trees.clear()
  var count: Size = 0
  while count < outlines.size and trees.size < group_size {
    invariant trees.size == all_roots(outlines[..count]) and (count > 0 or trees.size == 0)

    if outlines.get(count + 4) is some(later) { prefetch(later) }
    spec before = trees
    hulls.push(trees.plant(outlines[count]))
    proof keep_roots(before, trees, outlines[..count], 0)
    count += 1
  }

  count
}

// Each outline's segments are a block of their own, so the processor can't guess where they start.
inline fn prefetch(outline: Outline) {
  for i in 0..min(outline.segments.size, 32) { outline.segments.prefetch(i) }
}

// Samples just the chosen outlines, as `refine` would, but stops at the first group that folds.
pub fn inspect(
  outlines: [Outline],
  chosen: [Size],
  stages: [Stage],
  precision: Precision,
) -> Findings fails Overflow {
  spec setting = Setting { stages, precision }

  proved require every index in chosen { index < outlines.size }

  claim if succeeds { covers(result, outlines, chosen, setting) }
  claim if succeeds { has_only_rough(result.rough, outlines, setting) }
  claim if succeeds { are_within(result.folds, outlines.size) }

  var trees = Forest.new(2 * group_size), grower = Grower()
  var findings = Findings {}, first: Size = 0
  for last, index in chosen {
    invariant first <= last and (last < chosen.size or first == last) and trees.is_planted()
    invariant covers(findings, outlines, chosen[..first], setting)
    invariant has_all_roots(trees, picked(outlines, chosen[first..last]), 0)
    invariant trees.size == all_roots(picked(outlines, chosen[first..last]))

    _ = trees.plant(outlines[index])
    if trees.size < group_size and last < chosen.size - 1 { continue }

    spec seedlings = trees
    grower.grow(edit trees, stages, precision, is_strict: false) catch Suspect(_) { never }
    proof keep_roots(seedlings, trees, picked(outlines, chosen[first..last + 1]), 0)
    if trees.has_findings() {
      gather_all(trees, outlines, chosen[first..last + 1], edit findings, stages, precision)
      if not findings.folds.is_empty() { break }
    } else {
      proof none_has_findings(trees, outlines, chosen[first..last + 1], setting)
    }

    trees.clear()
    first = last + 1
  }

  findings
}

inline fn gather_all(
  trees: Forest,
  outlines: [Outline],
  chosen: [Size],
  edit findings: Findings,
  stages: [Stage],
  precision: Precision,
) {
  spec setting = Setting { stages, precision }

  proved require trees.is_grown(setting) and has_all_roots(trees, picked(outlines, chosen), 0)
  proved require every index in chosen { index < outlines.size }
  claim covers(findings, outlines, chosen, setting) and keeps(findings, old findings)
  claim if are_within(old findings.folds, outlines.size) {
    are_within(findings.folds, outlines.size)
  }

  claim if has_only_rough(old findings.rough, outlines, setting) {
    has_only_rough(findings.rough, outlines, setting)
  }

  var gatherer = Gatherer(), root: Size = 0
  for done, index in chosen {
    proof after_the_first(trees, picked(outlines, chosen)[done..], root)
    _ = gatherer.gather(trees, outlines[index], index, root, edit findings, stages, precision)
    root += root_count(outlines[index])
  }
}

// Unless there's a fold among the findings, none of the chosen outlines has one, and each of their
// segments that reaches the subdivision limit is listed.
pub spec fn covers(
  findings: Findings,
  outlines: [Outline],
  chosen: [Size],
  setting: Setting,
) -> Bool {
  findings.folds.size > 0 or every index in chosen {
    index < outlines.size
      and model.folds_on(outlines[index], index, setting).size == 0
      and has_rough_of(findings.rough, outlines[index], index, setting)
  }
}

pub spec fn has_rough_of(places: [Place], outline: Outline, index: Int, setting: Setting) -> Bool {
  every place: Place {
    if place.outline == index and model.is_rough(outline, place.segment, setting) {
      places.has(place)
    }
  }
}

pub spec fn has_only_rough(places: [Place], outlines: [Outline], setting: Setting) -> Bool {
  every place: Place {
    if places.has(place) {
      outlines.get(place.outline) is some(outline)
        and model.is_rough(outline, place.segment, setting)
    }
  }
}

// Whether it's all that the model makes of these outlines, the first of which is at position
// `first` in the caller's artwork.
pub spec fn Refined.is_from(
  self,
  outlines: [Outline],
  first: Size,
  setting: Setting,
  wants_lines: Bool,
) -> Bool {
  are_bent(@outlines, outlines, setting, wants_lines)
    and are_hulls(@hulls, outlines)
    and identical(@folds, model.all_folds(outlines, first, setting))
    and are_rough(@rough, outlines, first, setting)
}

// Whether each outline is what the one at the same position becomes.
pub spec fn are_bent(
  after: [Outline],
  before: [Outline],
  setting: Setting,
  wants_lines: Bool,
) -> Bool {
  after.size == before.size and every i, outline in before {
    outline.is_finite()
      and not model.overflows(outline, setting)
      and model.is_result(after[i], outline, setting, wants_lines)
      and keeps_closure(outline, after[i])
  }
}

pub spec fn are_hulls(hulls: [Frame], outlines: [Outline]) -> Bool {
  hulls.size == outlines.size
    and every i, outline in outlines { identical(hulls[i], model.hull(outline)) }
}

// Whether the places are just those segments that reach the subdivision limit.
pub spec fn are_rough(places: [Place], outlines: [Outline], first: Int, setting: Setting) -> Bool {
  every place: Place {
    places.has(place)
      == (outlines.get(place.outline - first) is some(outline)
        and model.is_rough(outline, place.segment, setting))
  }
}

pub spec fn keeps_outlines(before: [Outline], after: [Outline]) -> Bool {
  after.size == before.size and every i, outline in before { keeps_closure(outline, after[i]) }
}

// An open outline stays open. A closed one stays closed, and ends on the very point that it starts.
spec fn keeps_closure(before: Outline, after: Outline) -> Bool {
  after.is_closed == before.is_closed
    and (not before.is_closed or identical(after.end(), after.start))
}

// Makes the bent outline from the curves that were fitted to the original.
inline fn join(
  original: Outline,
  start: Point,
  take segments: List<Segment>,
  setting: ProofOnly<Setting>,
) -> Outline {
  proved require model.are_curves(start, segments, original, setting)
  claim model.is_bent(result, original, setting) and keeps_closure(original, result)

  if original.segments.is_empty() {
    return Outline { start, segments: [], is_closed: original.is_closed }
  }

  if original.is_closed {
    :cubic(first, second, _) = segments[segments.size - 1] else never
    segments[segments.size - 1] = :cubic(first, second, start)
  }

  Outline { start, segments, is_closed: original.is_closed }
}

// Straightens the outline that was last gathered. In a pass of its own, this would take three times
// as long on several cores, since the curves would be in another core's cache.
fn with_lines(
  take curves: Outline,
  original: Outline,
  trees: Forest,
  gatherer: Gatherer,
  stages: [Stage],
  precision: Precision,
) -> Outline {
  spec setting = Setting { stages, precision }

  proved require trees.is_grown(setting) and gatherer.has_gathered(trees, original, setting)
  proved require model.is_bent(curves, original, setting) and keeps_closure(original, curves)
  claim model.is_result(result, original, setting, true) and keeps_closure(original, result)

  parts = if creases.has_fill(stages) {
    gatherer.parts(trees, original, proof_only(setting))
  } else {
    []
  }

  lines.straightened(curves, parts, stages, precision.tolerance)
}
