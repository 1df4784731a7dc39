// Counts the curves that a segment needs, without keeping any.
//
// It judges each piece as the forest does, but goes depth first. So it holds only a few pieces for
// each halving, and stops as soon as there are too many.

import cpu/simd512
import ./creases { Cuts }
import ./fitting {
  Cubics, Halvings, Interval, Precision, Tangents, most_halvings, samples_per_piece,
}
import ./formulas { Overflow, Stage }
import ./grazes
import ./handles { Part }
import ./model { Setting }
import ./rows { Mask, Numbers, Row, first_lanes, has_lane, lanes }
import ./shapes { Cubic }

pub fn whole(source: Cubic) -> Part {
  Part { source, interval: Interval { start: 0.0, length: 1.0 } }
}

// Whether the segment needs no more curves than the subdivision limit allows.
pub fn is_within_limit(source: Cubic, stages: [Stage], precision: Precision) -> Bool {
  count([whole(source)], 0, 1 << precision.max_halvings, stages, precision) is not none
}

// How many curves these parts need, which have each been halved `depth` times. Returns none if
// that's more than `most`, or if no number would do.
fn count(parts: [Part], depth: Halvings, most: Int, stages: [Stage], precision: Precision) -> Int? {
  decreases most_halvings - depth

  if parts.size > most { return none }
  var total = parts.size
  for first in 0..parts.size by lanes {
    halves = halves_of_loose(
      parts[first..min(first + lanes, parts.size)],
      stages,
      precision,
    ) catch _ {
      return none
    }

    if halves.is_empty() { continue }
    if depth == most_halvings { return none }
    others = total - halves.size / 2
    total = others + try count(halves, depth + 1, most - others, stages, precision)
  }

  total
}

// Returns the two halves of each part that has no close fit, in order.
pub fn halves_of_loose(pack: [Part], stages: [Stage], precision: Precision) -> List<Part>
    fails Overflow {
  require pack.size <= lanes

  (loose, first_lengths) = loose_lanes(pack, stages, precision)
  var halves = List<Part>()
  halves.reserve_exact(2 * loose.count_ones())
  for lane, part in pack {
    if not has_lane(loose, lane) { continue }
    halves.push(Part { ..part, interval: part.interval.before(first_lengths[lane]) })
    halves.push(Part { ..part, interval: part.interval.after(first_lengths[lane]) })
  }

  halves
}

// Also returns how long each part's first half is.
simd fn loose_lanes(pack: [Part], stages: [Stage], precision: Precision) -> (Mask, Numbers)
    fails Overflow {
  require pack.size <= lanes

  simd512.enable()
  var sources = Cubics {}, starts = [0.0; lanes], lengths = [1.0; lanes]
  for lane, part in pack {
    sources.set(lane, part.source)
    (starts[lane], lengths[lane]) = (part.interval.start, part.interval.length)
  }

  var samples = [Row { cargo: Tangents {} }; samples_per_piece], grazing: [Mask; 1] = [0]
  var fitted = Cubics {}
  fitting.take_samples(sources, starts, lengths, edit samples)
  grazes.warp(edit samples, stages, edit grazing)
  (fits, used) = (fitting.fit(samples, precision.tolerance, edit fitted), first_lanes(pack.size))
  if fits.overflowed & used != 0 { fail Overflow {} }

  cuts = Cuts.of(sources, starts, lengths, used, stages, precision)
  ((fits.loose | grazing[0] | cuts.needed) & used, cuts.first_lengths)
}
