// Counts the curves that a segment needs, without keeping any.
//
// Unlike the forest, it goes depth first. So it holds only a few pieces for
// each halving, and stops as soon as there are too many.

part proofs/needs

import cpu/simd512
import ./fitting { Cubics, Halvings, Precision, Tangents, five_of, most_halvings }
import ./formulas { Overflow, Stage }
import ./model { Piece, Setting }
import ./packs { Judgement, Pack }
import ./parts { Part, samples_per_piece }
import ./rows { Row, first_lanes, has_lane, lanes }
import ./shapes { Cubic }

// Whether the segment needs no more curves than the subdivision limit allows.
pub fn is_within_limit(source: Cubic, stages: [Stage], precision: Precision) -> Bool {
  claim result == model.is_within_limit(source, Setting { stages, precision })

  proof need_of_one(Part.whole(source), model.whole(source), Setting { stages, precision })
  count([Part.whole(source)], 0, 1 << precision.max_halvings, stages, precision) is not none
}

// How many curves these parts need, which have each been halved `depth` times. Returns none if
// that's more than `most`, or if no number would do.
fn count(parts: [Part], depth: Halvings, most: Int, stages: [Stage], precision: Precision) -> Int? {
  spec setting = Setting { stages, precision }

  decreases most_halvings - depth
  proved require 0 <= most < model.too_many
  claim if result is some(curves) {
    curves == need(parts, depth, setting) and 0 <= curves <= most
  } else {
    need(parts, depth, setting) > most
  }

  if parts.size > most { return none }
  var total = parts.size
  for first in 0..parts.size by lanes {
    // Each part that's still to come is counted as one curve.
    spec done = min(first, parts.size)

    invariant total == need(parts[..done], depth, setting) + parts.size - done and total <= most

    end = min(first + lanes, parts.size)
    proof need_by_halves(parts[first..end], depth, setting)
    proof need_of_both(parts[..first], parts[first..end], depth, setting)
    proof need_of_both(parts[..end], parts[end..], depth, setting)
    halves = halves_of_loose(parts[first..end], stages, precision) catch _ { return none }
    if halves.is_empty() { continue }
    if depth == most_halvings { return none }
    others = total - halves.size / 2
    total = others + try count(halves, depth + 1, most - others, stages, precision)
  }

  total
}

// Returns the two halves of each part that has no close fit, in order.
pub fn halves_of_loose(parts: [Part], stages: [Stage], precision: Precision) -> List<Part>
    fails Overflow {
  spec setting = Setting { stages, precision }

  require parts.size <= lanes

  claim succeeds == not any_is_tainted(parts, setting)
  claim if succeeds { identical(result, halves_of(parts, setting)) }

  Judgement { loose, first_lengths, .. } = judged(parts, stages, precision)
  var halves = List<Part>()
  halves.reserve_exact(2 * loose.count_ones())
  for lane, part in parts {
    if not has_lane(loose, lane) { continue }
    halves.push(Part { ..part, interval: part.interval.before(first_lengths[lane]) })
    halves.push(Part { ..part, interval: part.interval.after(first_lengths[lane]) })
  }

  halves
}

// Judges the parts as one pack, just as the forest would.
simd fn judged(parts: [Part], stages: [Stage], precision: Precision) -> Judgement fails Overflow {
  spec setting = Setting { stages, precision }

  require parts.size <= lanes

  claim succeeds == not any_is_tainted(parts, setting)
  claim if succeeds {
    every lane, part in parts {
      has_lane(result.loose, lane) == piece(part, 0).is_loose(setting)
        and identical(result.first_lengths[lane], piece(part, 0).first_length(setting))
    }
  }

  simd512.enable()
  var batch = [Pack {}]
  for lane, part in parts {
    batch[0].curves.set(lane, part.source)
    (batch[0].starts[lane], batch[0].lengths[lane]) = (part.interval.start, part.interval.length)
  }

  prove every lane, part in parts { identical(batch[0].piece(lane, 0), piece(part, 0)) }

  var samples = [Row { cargo: Tangents {} }; samples_per_piece], fitted = Cubics {}
  grazing = packs.sample_batch(batch, are_roots: false, stages, edit samples)
  used = first_lanes(parts.size)
  batch[0].judge(used, five_of(samples, 0), grazing[0], stages, precision, edit fitted)
}
