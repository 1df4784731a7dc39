// The subdivision limit, which says when a segment is rough.
//
// A segment's need is the number of curves that it becomes if every loose piece is halved. It's
// within the limit if that's at most 2 to the power `max_halvings`, and takes no overflow and no
// more than 50 halvings. Then it gets them all. Any other segment is rough, and is only halved
// `max_halvings` times.
//
// That many halvings can't make too many curves. So a need is only counted for a deep segment,
// which has a piece that's still loose after them. The lossy call counts it as the forest grows.
// The strict call gives up that forest, since rough segments can take gigabytes, and asks
// `first_rough`.

part proofs/limit

import parallel
import random { Rng }
import cpu/simd512
import ./bounds { Survey }
import ./fitting { Halvings, Precision, most_halvings }
import ./forest { Forest, Level, root_count }
import ./formulas { Overflow, Stage }
import ./model { Piece, Setting }
import ./packs { Judgement, Pack }
import ./parts { Part }
import ./rows { Mask, first_lanes, has_lane, lanes, lanes_where }
import ./shapes { Cubic, Outline }

// A segment's position in the caller's artwork. The line that completes a closed outline comes
// after its last segment.
pub data Place { outline: Int, segment: Int }

// A strict call has given up a forest, because some segment may be rough.
pub data Suspect {}

// A forest is crowded once it has this many pieces, which take 3 MB, and a few more for each root.
const many_pieces = 1 << 15
const pieces_per_root = 8

// The limit on one forest, while that grows.
pub type Limit {
  pub readonly is_strict: Bool,
  // The most pieces that the forest can have without being crowded.
  room: Int,
  // Whether each root's segment is within the limit, for those that have been counted.
  verdicts: Map<Size, Bool>,
}

pub inline fn Limit.new(roots: Size, is_strict: Bool) -> Limit {
  Limit { is_strict, room: many_pieces + pieces_per_root * roots, verdicts: Map() }
}

inline fn most_curves(precision: Precision) -> Int { 1 << precision.max_halvings }

// A strict call doesn't wait for a deep segment in a crowded forest, which could fill the memory.
pub inline fn Limit.check_room(self, trees: Forest) fails Suspect {
  if @is_strict and trees.size > @room { fail Suspect {} }
}

// Returns those of the loose pieces that may be halved, in the forest's pack at `index`.
pub inline fn Limit.may_halve(
  edit self,
  trees: Forest,
  index: Size,
  loose: Mask,
  level: Level,
  stages: [Stage],
  precision: Precision,
) -> Mask fails Suspect {
  spec setting = Setting { stages, precision }

  proved require trees.is_growing(index, level, setting) and index < level.packs
  proved require trees.are_loose(index, loose, setting) and @is_right(trees.pieces, setting)
  claim @is_right(trees.pieces, setting) and (@is_strict or succeeds)
  claim if succeeds {
    every lane in 0..lanes {
      has_lane(result, lane)
        == (has_lane(loose, lane)
          and trees.packs[index].piece(lane, level.depth).may_be_halved(setting))
    }
  }

  if level.depth < precision.max_halvings or loose == 0 { return loose }
  if @is_strict { fail Suspect {} }
  if level.depth >= most_halvings { return 0 }
  @lanes_within(trees, index, loose, level, stages, precision)
}

// Returns those of the loose pieces whose segments are within the limit.
fn Limit.lanes_within(
  edit self,
  trees: Forest,
  index: Size,
  loose: Mask,
  level: Level,
  stages: [Stage],
  precision: Precision,
) -> Mask {
  spec setting = Setting { stages, precision }

  proved require trees.is_growing(index, level, setting) and index < level.packs
  proved require trees.are_loose(index, loose, setting) and @is_right(trees.pieces, setting)
  claim @is_right(trees.pieces, setting)
  claim every lane in 0..lanes {
    has_lane(result, lane)
      == (has_lane(loose, lane) and model.is_within_limit(trees.packs[index].source(lane), setting))
  }

  pack = trees.packs[index]
  var within = [false; lanes]
  for lane in 0..lanes {
    invariant @is_right(trees.pieces, setting)
    invariant every other in 0..lanes {
      within[other]
        == (other < lane
          and has_lane(loose, other)
          and model.is_within_limit(pack.source(other), setting))
    }

    if not has_lane(loose, lane) { continue }
    (root, source) = (pack.root(index, lane, level.depth), pack.curves.get(lane))
    proof forest.has_its_root(trees, index, lane, level, setting)
    within[lane] = @verdicts.get(root) else {
      // Most rough segments have too many pieces already, which saves fitting those again.
      spec whole = model.whole(source)
      least = least_need(trees, root, 0, index, loose, proof_only(whole), proof_only(setting))
      least <= most_curves(precision) and is_within_limit(source, stages, precision)
    }

    @verdicts[root] = within[lane]
  }

  lanes_where(lane => within[lane])
}

// The fewest curves that piece n can need, going by the packs before `index` and its loose lanes.
fn least_need(
  trees: Forest,
  n: Size,
  depth: Halvings,
  index: Size,
  loose: Mask,
  piece: ProofOnly<Piece>,
  setting: ProofOnly<Setting>,
) -> Int {
  decreases most_halvings - depth
  proved require trees.is_settled_before(index, setting) and trees.are_loose(index, loose, setting)
  proved require trees.is_at(n, piece) and piece.depth == depth
  claim 1 <= result <= piece.need(setting) and result <= 2 << (most_halvings - depth)

  (pack, lane) = (n / lanes, n % lanes)
  if pack >= index { return 1 + Int(pack == index and has_lane(loose, lane)) }
  if not has_lane(trees.packs[pack].halved, lane) { return 1 }

  half = trees.packs[pack].half(lane)
  spec (first, second) = (piece.first_half(setting), piece.second_half(setting))
  least_need(trees, half, depth + 1, index, loose, proof_only(first), setting)
    + least_need(trees, half + 1, depth + 1, index, loose, proof_only(second), setting)
}

// Whether the segment needs no more curves than the subdivision limit allows.
fn is_within_limit(source: Cubic, stages: [Stage], precision: Precision) -> Bool {
  claim result == model.is_within_limit(source, Setting { stages, precision })

  proof need_of_one(Part.whole(source), model.whole(source), Setting { stages, precision })
  count([Part.whole(source)], 0, most_curves(precision), stages, precision) is not none
}

// How many curves these parts need, which have each been halved `depth` times. Returns none if
// that's more than `most`, or if no number would do. It goes depth first and keeps no curves, so it
// holds only a few pieces for each halving, and stops as soon as there are too many.
fn count(parts: [Part], depth: Halvings, most: Int, stages: [Stage], precision: Precision) -> Int? {
  spec setting = Setting { stages, precision }

  decreases most_halvings - depth
  proved require 0 <= most < model.too_many
  claim if result is some(curves) {
    curves == need(parts, depth, setting) and 0 <= curves <= most
  } else {
    need(parts, depth, setting) > most
  }

  if parts.size > most { return none }
  var total = parts.size
  for first in 0..parts.size by lanes {
    // Each part that's still to come is counted as one curve.
    spec done = min(first, parts.size)

    invariant total == need(parts[..done], depth, setting) + parts.size - done and total <= most

    end = min(first + lanes, parts.size)
    proof need_by_halves(parts[first..end], depth, setting)
    proof need_of_both(parts[..first], parts[first..end], depth, setting)
    proof need_of_both(parts[..end], parts[end..], depth, setting)
    halves = halves_of_loose(parts[first..end], stages, precision) catch _ { return none }
    if halves.is_empty() { continue }
    if depth == most_halvings { return none }
    others = total - halves.size / 2
    total = others + try count(halves, depth + 1, most - others, stages, precision)
  }

  total
}

// Returns the two halves of each part that has no close fit, in order.
fn halves_of_loose(parts: [Part], stages: [Stage], precision: Precision) -> List<Part>
    fails Overflow {
  spec setting = Setting { stages, precision }

  require parts.size <= lanes

  claim succeeds == not any_is_tainted(parts, setting)
  claim if succeeds { identical(result, halves_of(parts, setting)) }

  Judgement { loose, first_lengths, .. } = judged(parts, stages, precision)
  var halves = List<Part>()
  halves.reserve_exact(2 * loose.count_ones())
  for lane, part in parts {
    if not has_lane(loose, lane) { continue }
    halves.push(Part { ..part, interval: part.interval.before(first_lengths[lane]) })
    halves.push(Part { ..part, interval: part.interval.after(first_lengths[lane]) })
  }

  halves
}

// Judges the parts as one pack, just as the forest would.
simd fn judged(parts: [Part], stages: [Stage], precision: Precision) -> Judgement fails Overflow {
  spec setting = Setting { stages, precision }

  require parts.size <= lanes

  claim succeeds == not any_is_tainted(parts, setting)
  claim if succeeds {
    every lane, part in parts {
      has_lane(result.loose, lane) == piece(part, 0).is_loose(setting)
        and identical(result.first_lengths[lane], piece(part, 0).first_length(setting))
    }
  }

  simd512.enable()
  var pack = Pack {}
  for lane, part in parts {
    pack.curves.set(lane, part.source)
    (pack.starts[lane], pack.lengths[lane]) = (part.interval.start, part.interval.length)
  }

  prove every lane, part in parts { identical(pack.piece(lane, 0), piece(part, 0)) }
  pack.judge_alone(first_lanes(parts.size), stages, precision)
}

// Finds the first segment that's rough, without keeping any curves.
pub fn first_rough(outlines: [Outline], stages: [Stage], precision: Precision) -> Place?
    fails Overflow {
  index = try parallel.find_where(outlines, outline => {
    first_rough_segment(outline, stages, precision) is not none
  })

  Place { outline: index, segment: try first_rough_segment(outlines[index], stages, precision) }
}

// It skips the segments that the bounds say will fit, and only counts the curves of a deep one.
fn first_rough_segment(outline: Outline, stages: [Stage], precision: Precision) -> Int?
    fails Overflow {
  segments = root_count(outline)
  for first in 0..segments by lanes {
    roots = List.filled_by(min(lanes, segments - first), i => Part.whole(outline.curve(first + i)))
    fitted = Survey.of(roots.map(root => root.source.hull()), stages)
      .fitted(1.0 / F64(most_curves(precision)), precision.tolerance)
    var doubtful = List<Part>()
    for lane, root in roots {
      if not has_lane(fitted, lane) { doubtful.push(root) }
    }

    if not any_is_deep(doubtful, 0, stages, precision) { continue }
    if roots.find_where(root => is_rough(root, stages, precision)) is some(i) { return first + i }
  }

  none
}

fn is_rough(root: Part, stages: [Stage], precision: Precision) -> Bool fails Overflow {
  any_is_deep([root], 0, stages, precision)
    and (is_clearly_over(root, stages, precision)
      or not is_within_limit(root.source, stages, precision))
}

// Whether any of the parts has a piece that's still loose after `max_halvings`. They have each been
// halved `depth` times.
fn any_is_deep(parts: [Part], depth: Halvings, stages: [Stage], precision: Precision) -> Bool
    fails Overflow {
  decreases most_halvings - depth

  for first in 0..parts.size by lanes {
    halves = halves_of_loose(parts[first..min(first + lanes, parts.size)], stages, precision)
    if halves.is_empty() { continue }
    if depth >= precision.max_halvings or any_is_deep(halves, depth + 1, stages, precision) {
      return true
    }
  }

  false
}

// Up to this limit, counting a segment's curves takes a few milliseconds at most.
const countable_halvings = 16

// Counting up to a higher limit could take years, so this multiplies estimates of the share of it
// that the segment needs. They're independent and right on average. So if it needs no more than the
// limit, the chance that their product ever reaches 2^64 is at most one in 2^64.
fn is_clearly_over(root: Part, stages: [Stage], precision: Precision) -> Bool {
  if precision.max_halvings <= countable_halvings { return false }

  // An estimate takes about as long as counting 4,096 curves, so many only pay at the highest
  // limits.
  rounds = min(most_curves(precision) / 4096, 4096)
  var rng = random.new(0), product = 1.0
  for _ in 0..rounds {
    curves = estimate(root, stages, precision, edit rng) else return true
    product *= curves / F64(most_curves(precision))
    if product >= (2.0).powi(64) { return true }
    if product < 1e-3 { break }
  }

  false
}

// About how many curves it needs. Where there are many pieces, it follows one half of each, at
// random, and counts that for both. Returns none if it finds that no number would do.
fn estimate(root: Part, stages: [Stage], precision: Precision, edit rng: Rng) -> F64? {
  var parts: List<Part> = [root], weight = 1.0, curves = 1.0
  for _ in 0..=most_halvings {
    var halves = List<Part>()
    for first in 0..parts.size by lanes {
      pack = parts[first..min(first + lanes, parts.size)]
      halves.append(halves_of_loose(pack, stages, precision) catch _ { return none })
    }

    if halves.is_empty() { return curves }
    curves += weight * F64(halves.size / 2)
    if halves.size <= 8 * lanes {
      parts = halves
    } else {
      parts = List.filled_by(halves.size / 2, i => halves[2 * i + Int(rng.next() >> 63)])
      weight *= 2.0
    }
  }

  none
}
