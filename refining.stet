// Bends whole outlines, by halving each segment until every piece of it has a close fit.

import parallel
import ./folds { Fold }
import ./fitting { Precision, samples_per_piece }
import ./forest { Findings, Forest, Place, root_count }
import ./formulas { Overflow, Stage }
import ./shapes { Frame, Outline, Point, Segment }

// `rough` has each segment that needed more halvings than it was allowed, and `hulls` has the
// frame around each original outline's control points.
pub data Refined {
  outlines: List<Outline>,
  hulls: List<Frame>,
  folds: List<Fold>,
  rough: List<Place>,
}

// Outlines are fitted in groups of about this many segments. That's enough to keep the vector lanes
// full, and few enough to stay in the cache.
const group_size = 256

// A core takes about this many segments at a time. Smaller artwork, such as a headline, is no
// faster for being shared.
const part_size = 3 * group_size

// Only this many parts wait to be joined, since each has its own list of folds.
const parts_at_once = 32

// A list of more folds than this is worth allocating just once.
const many_folds = 4096

pub fn refine(outlines: [Outline], stages: [Stage], precision: Precision) -> Refined
    fails Overflow {
  claim if succeeds { keeps_outlines(outlines, result.outlines) }

  if part_end(outlines, 0) == outlines.size { return refine_part(outlines, 0, stages, precision) }

  var whole = Refined { outlines: [], hulls: [], folds: [], rough: [] }
  whole.outlines.reserve_exact(outlines.size)
  whole.hulls.reserve_exact(outlines.size)
  while whole.outlines.size < outlines.size {
    starts = next_parts(outlines, whole.outlines.size)
    parts = refine_parts(outlines, starts, stages, precision)

    // The folds can outweigh the artwork, and a list that grows is briefly held twice. So once
    // there are many, this makes room for every root's samples, which costs nothing until it's
    // written to.
    if whole.folds.size <= many_folds < whole.folds.size + parts.sum(part => part.folds.size) {
      whole.folds.reserve_exact(samples_per_piece * outlines.sum(outline => outline.segments.size))
    }

    for index, part in take parts {
      invariant whole.outlines.size == starts[index]

      whole.append(part)
    }
  }

  whole
}

fn Refined.append(edit self, take part: Refined) {
  claim identical(@outlines, old @outlines + part.outlines)

  @outlines.append(take part.outlines)
  @hulls.extend(part.hulls)
  @folds.extend(part.folds)
  @rough.extend(part.rough)
}

// Returns where each of the next few parts starts, and then where the last of them ends.
fn next_parts(outlines: [Outline], first: Size) -> List<Size> {
  require first < outlines.size

  claim result.size >= 2 and result[0] == first
  claim every i in 1..result.size { result[i - 1] < result[i] <= outlines.size }

  var starts: List<Size> = [first], end = first
  while end < outlines.size and starts.size <= parts_at_once {
    invariant starts.size >= 1 and starts[0] == first and starts[starts.size - 1] == end

    end = part_end(outlines, end)
    starts.push(end)
  }

  starts
}

fn part_end(outlines: [Outline], first: Size) -> Size {
  claim if first < outlines.size { first < result <= outlines.size }

  var end = first, segments = 0
  while end < outlines.size and segments < part_size {
    segments += outlines[end].segments.size + 1
    end += 1
  }

  end
}

fn refine_parts(
  outlines: [Outline],
  starts: [Size],
  stages: [Stage],
  precision: Precision,
) -> List<Refined> fails Overflow {
  require starts.size >= 1, every i in 1..starts.size { starts[i - 1] < starts[i] <= outlines.size }

  claim if succeeds { result.size == starts.size - 1 }
  claim if succeeds {
    every k, part in result {
      keeps_outlines(outlines[starts[k]..starts[k + 1]], part.outlines)
    }
  }

  parallel.filled_by(starts.size - 1, i => {
    refine_part(outlines[starts[i]..starts[i + 1]], starts[i], stages, precision)
  })
}

// The part's first outline is at position `first` in the caller's artwork.
fn refine_part(outlines: [Outline], first: Size, stages: [Stage], precision: Precision) -> Refined
    fails Overflow {
  claim if succeeds { keeps_outlines(outlines, result.outlines) }

  var trees = Forest.new(2 * group_size), findings = Findings {}, bent = List<Outline>()
  var hulls = List<Frame>()
  bent.reserve_exact(outlines.size)
  hulls.reserve_exact(outlines.size)
  var planted: Size = 0, root: Size = 0
  for index, outline in outlines {
    if index == planted {
      trees.clear()
      while planted < outlines.size and trees.size < group_size {
        if outlines.get(planted + 4) is some(later) { prefetch(later) }
        hulls.push(trees.plant(outlines[planted]))
        planted += 1
      }

      trees.grow(stages, precision)
      root = 0
    }

    (start, segments) = trees.gather(outline, first + index, root, edit findings)
    bent.push(join(outline, start, segments))
    root += root_count(outline)
  }

  Refined { outlines: bent, hulls, folds: findings.folds, rough: findings.rough }
}

// Each outline's segments are a block of their own, so the processor can't guess where they start.
inline fn prefetch(outline: Outline) {
  for i in 0..min(outline.segments.size, 32) { outline.segments.prefetch(i) }
}

// Samples just the chosen outlines, as `refine` would, but stops at the first group that folds.
pub fn inspect(
  outlines: [Outline],
  chosen: [Size],
  stages: [Stage],
  precision: Precision,
) -> Findings fails Overflow {
  var trees = Forest.new(2 * group_size), findings = Findings {}, first: Size = 0
  for last, index in chosen {
    _ = trees.plant(outlines[index])
    if trees.size < group_size and last < chosen.size - 1 { continue }

    trees.grow(stages, precision)
    if trees.has_findings() {
      var root: Size = 0
      for planted in chosen[first..last + 1] {
        _ = trees.gather(outlines[planted], planted, root, edit findings)
        root += root_count(outlines[planted])
      }

      if not findings.folds.is_empty() { break }
    }

    trees.clear()
    first = last + 1
  }

  findings
}

pub spec fn keeps_outlines(before: [Outline], after: [Outline]) -> Bool {
  after.size == before.size and every i, outline in before { keeps_closure(outline, after[i]) }
}

// An open outline stays open. A closed one stays closed, and ends on the very point that it starts.
spec fn keeps_closure(before: Outline, after: Outline) -> Bool {
  after.is_closed == before.is_closed
    and (not before.is_closed or identical(after.end(), after.start))
}

// Makes the bent outline from the curves that were fitted to the original.
inline fn join(original: Outline, start: Point, take segments: List<Segment>) -> Outline {
  claim keeps_closure(original, result)

  if original.segments.is_empty() {
    return Outline { start, segments: [], is_closed: original.is_closed }
  }

  if original.is_closed {
    :cubic(first, second, _) = segments[segments.size - 1] else panic("every bent curve is a cubic")
    segments[segments.size - 1] = :cubic(first, second, start)
  }

  Outline { start, segments, is_closed: original.is_closed }
}
