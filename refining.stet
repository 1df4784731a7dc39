// Bends whole outlines, by halving each segment until every piece of it has a close fit.

import ./folds { Fold }
import ./fitting { Precision }
import ./forest { Findings, Forest, Place, root_count }
import ./formulas { Overflow, Stage }
import ./shapes { Frame, Outline, Point, Segment }

// `rough` has each segment that needed more halvings than it was allowed, and `hulls` has the
// frame around each original outline's control points.
pub data Refined {
  outlines: List<Outline>,
  hulls: List<Frame>,
  folds: List<Fold>,
  rough: List<Place>,
}

// Outlines are fitted in groups of about this many segments. That's enough to keep the vector lanes
// full, and few enough to stay in the cache.
const group_size = 256

pub fn refine(outlines: [Outline], stages: [Stage], precision: Precision) -> Refined
    fails Overflow {
  tested claim if succeeds { result.outlines.size == outlines.size }
  tested claim if succeeds {
    every i, outline in outlines { keeps_closure(outline, result.outlines[i]) }
  }

  var trees = Forest.new(2 * group_size), findings = Findings {}, bent = List<Outline>()
  var hulls = List<Frame>()
  bent.reserve_exact(outlines.size)
  hulls.reserve_exact(outlines.size)
  var planted: Size = 0, root: Size = 0
  for index, outline in outlines {
    if index == planted {
      trees.clear()
      while planted < outlines.size and trees.size < group_size {
        hulls.push(trees.plant(outlines[planted]))
        planted += 1
      }

      trees.grow(stages, precision)
      root = 0
    }

    (start, segments) = trees.gather(outline, index, root, edit findings)
    bent.push(join(outline, start, segments))
    root += root_count(outline)
  }

  Refined { outlines: bent, hulls, folds: findings.folds, rough: findings.rough }
}

// Samples just the chosen outlines, as `refine` would, but stops at the first group that folds.
pub fn inspect(
  outlines: [Outline],
  chosen: [Size],
  stages: [Stage],
  precision: Precision,
) -> Findings fails Overflow {
  var trees = Forest.new(2 * group_size), findings = Findings {}, first: Size = 0
  for last, index in chosen {
    _ = trees.plant(outlines[index])
    if trees.size < group_size and last < chosen.size - 1 { continue }

    trees.grow(stages, precision)
    if trees.has_findings() {
      var root: Size = 0
      for planted in chosen[first..last + 1] {
        _ = trees.gather(outlines[planted], planted, root, edit findings)
        root += root_count(outlines[planted])
      }

      if not findings.folds.is_empty() { break }
    }

    trees.clear()
    first = last + 1
  }

  findings
}

// An open outline stays open. A closed one stays closed, and ends on the very point that it starts.
pub spec fn keeps_closure(before: Outline, after: Outline) -> Bool {
  after.is_closed == before.is_closed
    and (not before.is_closed or identical(after.end(), after.start))
}

// Makes the bent outline from the curves that were fitted to the original.
inline fn join(original: Outline, start: Point, take segments: List<Segment>) -> Outline {
  tested claim keeps_closure(original, result)

  if original.segments.is_empty() {
    return Outline { start, segments: [], is_closed: original.is_closed }
  }

  if original.is_closed {
    :cubic(first, second, _) = segments[segments.size - 1] else panic("every bent curve is a cubic")
    segments[segments.size - 1] = :cubic(first, second, start)
  }

  Outline { start, segments, is_closed: original.is_closed }
}
