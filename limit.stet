// Finds the first segment that reaches the subdivision limit, without keeping any curves.
//
// It judges each piece as the forest does, but goes depth first. So it holds only a few pieces for
// each halving, and stops as soon as one is rough.

import parallel
import cpu/simd512
import ./bounds { Survey }
import ./creases { Cuts }
import ./fitting {
  Cubics, Halvings, Interval, Precision, Tangents, most_halvings, samples_per_piece,
}
import ./forest { Place, root_count }
import ./formulas { Overflow, Stage }
import ./grazes
import ./rows { Mask, Numbers, Row, first_lanes, has_lane, lanes }
import ./shapes { Cubic, Outline }

// A part of an outline's segment.
type Piece {
  segment: Int,
  source: Cubic,
  interval: Interval = Interval { start: 0.0, length: 1.0 },
}

pub fn first_rough(outlines: [Outline], stages: [Stage], precision: Precision) -> Place?
    fails Overflow {
  index = try parallel.find_where(outlines, outline => {
    first_rough_segment(outline, stages, precision) is not none
  })

  Place { outline: index, segment: try first_rough_segment(outlines[index], stages, precision) }
}

// It skips the segments that the bounds say will fit.
fn first_rough_segment(outline: Outline, stages: [Stage], precision: Precision) -> Int?
    fails Overflow {
  count = root_count(outline)
  for first in 0..count by lanes {
    roots = List.filled_by(min(lanes, count - first), i => {
      Piece { segment: first + i, source: outline.curve(first + i) }
    })

    fitted = Survey.of(roots.map(root => root.source.hull()), stages)
      .fitted(1.0 / F64(1 << precision.max_halvings), precision.tolerance)
    doubtful = roots.filter(root => not has_lane(fitted, root.segment.floor_mod(lanes)))
    if first_rough_among(doubtful, 0, stages, precision) is some(segment) { return segment }
  }

  none
}

// The pieces are in order along their outline, and have each been halved `depth` times.
fn first_rough_among(
  pieces: [Piece],
  depth: Halvings,
  stages: [Stage],
  precision: Precision,
) -> Int? fails Overflow {
  decreases most_halvings - depth

  for first in 0..pieces.size by lanes {
    pack = pieces[first..min(first + lanes, pieces.size)]
    (loose, first_lengths) = loose_lanes(pack, stages, precision)
    if loose == 0 { continue }
    if depth >= precision.max_halvings { return pack[loose.trailing_zeros()].segment }

    var halves = List<Piece>()
    halves.reserve_exact(2 * lanes)
    for lane, piece in pack {
      if not has_lane(loose, lane) { continue }
      halves.push(Piece { ..piece, interval: piece.interval.before(first_lengths[lane]) })
      halves.push(Piece { ..piece, interval: piece.interval.after(first_lengths[lane]) })
    }

    if first_rough_among(halves, depth + 1, stages, precision) is some(segment) { return segment }
  }

  none
}

// Also returns how long each piece's first half is.
simd fn loose_lanes(pack: [Piece], stages: [Stage], precision: Precision) -> (Mask, Numbers)
    fails Overflow {
  require pack.size <= lanes

  claim if succeeds and result.0 != 0 { result.0.trailing_zeros() < pack.size }

  simd512.enable()
  var sources = Cubics {}, starts = [0.0; lanes], lengths = [1.0; lanes]
  for lane, piece in pack {
    sources.set(lane, piece.source)
    (starts[lane], lengths[lane]) = (piece.interval.start, piece.interval.length)
  }

  var samples = [Row { cargo: Tangents {} }; samples_per_piece], grazing: [Mask; 1] = [0]
  var fitted = Cubics {}
  fitting.take_samples(sources, starts, lengths, edit samples)
  grazes.warp(edit samples, stages, edit grazing)
  (fits, used) = (fitting.fit(samples, precision.tolerance, edit fitted), first_lanes(pack.size))
  if fits.overflowed & used != 0 { fail Overflow {} }

  cuts = Cuts.of(sources, starts, lengths, used, stages, precision)
  ((fits.loose | grazing[0] | cuts.needed) & used, cuts.first_lengths)
}
