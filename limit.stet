// Finds the first segment that reaches the subdivision limit, without keeping any curves.

import parallel
import random { Rng }
import ./bounds { Survey }
import ./fitting { Halvings, Precision, most_halvings }
import ./forest { Place, root_count }
import ./formulas { Overflow, Stage }
import ./needs { halves_of_loose }
import ./parts { Part }
import ./rows { has_lane, lanes }
import ./shapes { Outline }

pub fn first_rough(outlines: [Outline], stages: [Stage], precision: Precision) -> Place?
    fails Overflow {
  index = try parallel.find_where(outlines, outline => {
    first_rough_segment(outline, stages, precision) is not none
  })

  Place { outline: index, segment: try first_rough_segment(outlines[index], stages, precision) }
}

// It skips the segments that the bounds say will fit, and only counts the curves of a deep one.
fn first_rough_segment(outline: Outline, stages: [Stage], precision: Precision) -> Int?
    fails Overflow {
  count = root_count(outline)
  for first in 0..count by lanes {
    roots = List.filled_by(min(lanes, count - first), i => Part.whole(outline.curve(first + i)))
    fitted = Survey.of(roots.map(root => root.source.hull()), stages)
      .fitted(1.0 / F64(1 << precision.max_halvings), precision.tolerance)
    var doubtful = List<Part>()
    for lane, root in roots {
      if not has_lane(fitted, lane) { doubtful.push(root) }
    }

    if not any_is_deep(doubtful, 0, stages, precision) { continue }
    if roots.find_where(root => is_rough(root, stages, precision)) is some(i) { return first + i }
  }

  none
}

fn is_rough(root: Part, stages: [Stage], precision: Precision) -> Bool fails Overflow {
  any_is_deep([root], 0, stages, precision)
    and (is_clearly_over(root, stages, precision)
      or not needs.is_within_limit(root.source, stages, precision))
}

// Whether any of the parts has a piece that's still loose after `max_halvings`. Without one, a
// segment can't need too many curves. They have each been halved `depth` times.
fn any_is_deep(parts: [Part], depth: Halvings, stages: [Stage], precision: Precision) -> Bool
    fails Overflow {
  decreases most_halvings - depth

  for first in 0..parts.size by lanes {
    halves = halves_of_loose(parts[first..min(first + lanes, parts.size)], stages, precision)
    if halves.is_empty() { continue }
    if depth >= precision.max_halvings or any_is_deep(halves, depth + 1, stages, precision) {
      return true
    }
  }

  false
}

// Up to this limit, counting a segment's curves takes a few milliseconds at most.
const countable_halvings = 16

// Counting up to a higher limit could take years, so this multiplies estimates of the share of it
// that the segment needs. They're independent and right on average. So if it needs no more than the
// limit, the chance that their product ever reaches 2^64 is at most one in 2^64.
fn is_clearly_over(root: Part, stages: [Stage], precision: Precision) -> Bool {
  if precision.max_halvings <= countable_halvings { return false }

  // An estimate takes about as long as counting 4,096 curves, so many only pay at the highest
  // limits.
  rounds = min((1 << precision.max_halvings) / 4096, 4096)
  var rng = random.new(0), product = 1.0
  for _ in 0..rounds {
    curves = estimate(root, stages, precision, edit rng) else return true
    product *= curves / F64(1 << precision.max_halvings)
    if product >= (2.0).powi(64) { return true }
    if product < 1e-3 { break }
  }

  false
}

// About how many curves it needs. Where there are many pieces, it follows one half of each, at
// random, and counts that for both. Returns none if it finds that no number would do.
fn estimate(root: Part, stages: [Stage], precision: Precision, edit rng: Rng) -> F64? {
  var parts: List<Part> = [root], weight = 1.0, curves = 1.0
  for _ in 0..=most_halvings {
    var halves = List<Part>()
    for first in 0..parts.size by lanes {
      pack = parts[first..min(first + lanes, parts.size)]
      halves.append(halves_of_loose(pack, stages, precision) catch _ { return none })
    }

    if halves.is_empty() { return curves }
    curves += weight * F64(halves.size / 2)
    if halves.size <= 8 * lanes {
      parts = halves
    } else {
      parts = List.filled_by(halves.size / 2, i => halves[2 * i + Int(rng.next() >> 63)])
      weight *= 2.0
    }
  }

  none
}
