// Counts the curves that a segment needs, without keeping any.
//
// It judges each piece as the forest does, but goes depth first. So it holds only a few pieces for
// each halving, and stops as soon as there are too many.

part proofs/needs

import cpu/simd512
import ./creases { Cuts }
import ./fitting { Cubics, Halvings, Precision, Tangents, most_halvings }
import ./formulas { Overflow, Stage }
import ./grazes
import ./model { Piece, Setting }
import ./parts { Part, samples_per_piece }
import ./rows { Mask, Numbers, Row, first_lanes, has_lane, lanes }
import ./shapes { Cubic }

// Whether the segment needs no more curves than the subdivision limit allows.
pub fn is_within_limit(source: Cubic, stages: [Stage], precision: Precision) -> Bool {
  claim result == model.is_within_limit(source, Setting { stages, precision })

  proof need_of_one(Part.whole(source), model.whole(source), Setting { stages, precision })
  count([Part.whole(source)], 0, 1 << precision.max_halvings, stages, precision) is not none
}

// How many curves these parts need, which have each been halved `depth` times. Returns none if
// that's more than `most`, or if no number would do.
fn count(parts: [Part], depth: Halvings, most: Int, stages: [Stage], precision: Precision) -> Int? {
  spec setting = Setting { stages, precision }

  decreases most_halvings - depth
  proved require 0 <= most < model.too_many
  claim if result is some(curves) {
    curves == need(parts, depth, setting) and 0 <= curves <= most
  } else {
    need(parts, depth, setting) > most
  }

  if parts.size > most { return none }
  var total = parts.size
  for first in 0..parts.size by lanes {
    // Each part that's still to come is counted as one curve.
    spec done = min(first, parts.size)

    invariant total == need(parts[..done], depth, setting) + parts.size - done and total <= most

    end = min(first + lanes, parts.size)
    proof need_by_halves(parts[first..end], depth, setting)
    proof need_of_both(parts[..first], parts[first..end], depth, setting)
    proof need_of_both(parts[..end], parts[end..], depth, setting)
    halves = halves_of_loose(parts[first..end], stages, precision) catch _ { return none }
    if halves.is_empty() { continue }
    if depth == most_halvings { return none }
    others = total - halves.size / 2
    total = others + try count(halves, depth + 1, most - others, stages, precision)
  }

  total
}

// Returns the two halves of each part that has no close fit, in order.
pub fn halves_of_loose(pack: [Part], stages: [Stage], precision: Precision) -> List<Part>
    fails Overflow {
  spec setting = Setting { stages, precision }

  require pack.size <= lanes

  claim succeeds == not any_is_tainted(pack, setting)
  claim if succeeds { identical(result, halves_of(pack, setting)) }

  (loose, first_lengths) = loose_lanes(pack, stages, precision)
  var halves = List<Part>()
  halves.reserve_exact(2 * loose.count_ones())
  for lane, part in pack {
    if not has_lane(loose, lane) { continue }
    halves.push(Part { ..part, interval: part.interval.before(first_lengths[lane]) })
    halves.push(Part { ..part, interval: part.interval.after(first_lengths[lane]) })
  }

  halves
}

// Also returns how long each part's first half is.
simd fn loose_lanes(pack: [Part], stages: [Stage], precision: Precision) -> (Mask, Numbers)
    fails Overflow {
  spec setting = Setting { stages, precision }

  require pack.size <= lanes

  claim succeeds == not any_is_tainted(pack, setting)
  claim if succeeds {
    every lane, part in pack {
      has_lane(result.0, lane) == piece(part, 0).is_loose(setting)
        and identical(result.1[lane], piece(part, 0).first_length(setting))
    }
  }

  simd512.enable()
  var sources = Cubics {}, starts = [0.0; lanes], lengths = [1.0; lanes]
  for lane, part in pack {
    sources.set(lane, part.source)
    (starts[lane], lengths[lane]) = (part.interval.start, part.interval.length)
  }

  var samples = [Row { cargo: Tangents {} }; samples_per_piece], grazing: [Mask; 1] = [0]
  var fitted = Cubics {}
  fitting.take_samples(sources, starts, lengths, edit samples)
  spec taken = samples
  prove every lane, part in pack {
    identical(fitting.probes_in(taken, lane), piece(part, 0).probes())
  }

  grazes.warp(edit samples, stages, edit grazing)
  prove every lane, part in pack {
    identical(fitting.probes_in(samples, lane), piece(part, 0).samples(setting))
      and has_lane(grazing[0], lane) == model.has_graze(piece(part, 0).probes(), stages)
  }

  (fits, used) = (fitting.fit(samples, precision.tolerance, edit fitted), first_lanes(pack.size))
  prove every lane, part in pack {
    has_lane(fits.overflowed, lane) == piece(part, 0).is_tainted(setting)
  }

  if fits.overflowed & used != 0 { fail Overflow {} }

  cuts = Cuts.of(sources, starts, lengths, used, stages, precision)
  ((fits.loose | grazing[0] | cuts.needed) & used, cuts.first_lengths)
}
