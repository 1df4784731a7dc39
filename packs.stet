// Eight pieces side by side: how they're sampled, and which of them are loose.
//
// A loose piece is one that no single curve will do for, and it's the only kind that's ever halved.

part proofs/packs

import cpu/simd512
import ./creases { Cuts }
import ./fitting { Cubics, Halvings, Precision, Tangents, five_of, take_samples }
import ./formulas { Overflow, Stage }
import ./grazes
import ./model { Piece, Setting }
import ./parts { samples_per_piece }
import ./retraction { has_retracted }
import ./rows { Lane, Mask, Numbers, Row, first_lanes, has_lane, lanes, lanes_where }
import ./shapes { Cubic }

pub const packs_per_batch = 4

pub data Pack {
  // At first the whole segment that each piece is a part of, and then the curve that's fitted to
  // it.
  curves: Cubics = Cubics {},
  // Where each piece starts on its segment, and how long it is.
  starts: Numbers = [0.0; lanes],
  lengths: Numbers = [1.0; lanes],
  // The root of each piece's tree. It isn't set in the roots themselves.
  roots: [Size; lanes] = [0; lanes],
  halved: Mask = 0,
  rough: Mask = 0,
  // The pieces that were kept, and have a folded sample.
  folded: Mask = 0,
  // The pieces whose curves have a retracted handle.
  retracted: Mask = 0,
  // The halves of the pack's pieces are in order, from this piece on.
  first_half: Size = 0,
  // Where its samples start in the forest's `flips`, if any piece is folded.
  flips: Size = 0,
}

// Takes and warps five rows of samples for each pack. Returns each one's pieces that graze a brush.
pub inline fn sample_batch(
  packs: [Pack],
  are_roots: Bool,
  stages: [Stage],
  edit samples: [Row<Tangents>],
) -> [Mask; packs_per_batch] {
  require packs.size <= packs_per_batch, samples.size >= packs.size * samples_per_piece

  proved require if are_roots {
    every pack in packs { pack.is_whole() }
  }

  claim every i, pack in packs { is_sampled(five_of(samples, i), pack, stages) }
  claim every i, pack in packs { are_grazing(result[i], pack, stages) }

  sample_packs(packs, are_roots, edit samples)
  var grazing: [Mask; packs_per_batch] = [0; packs_per_batch]
  grazes.warp(edit samples[..packs.size * samples_per_piece], stages, edit grazing[..packs.size])
  grazing
}

inline simd fn sample_packs(packs: [Pack], are_roots: Bool, edit samples: [Row<Tangents>]) {
  require samples.size >= packs.size * samples_per_piece

  proved require if are_roots {
    every pack in packs { pack.is_whole() }
  }

  claim every i, pack in packs { is_taken(five_of(samples, i), pack) }

  simd512.enable()
  for i, pack in packs {
    edit five = samples[i * samples_per_piece..(i + 1) * samples_per_piece]

    // With constants for the roots, most of the arithmetic is done as this is compiled.
    if are_roots {
      take_samples(pack.curves, [0.0; lanes], [1.0; lanes], edit five)
    } else {
      take_samples(pack.curves, pack.starts, pack.lengths, edit five)
    }

    prove is_taken(five_of(samples, i), pack)
  }
}

// What fitting a pack has found. `first_lengths` has how long each piece's first half would be.
pub data Judgement { loose: Mask, folded: Mask, first_lengths: Numbers }

// Fits a curve to each piece that's used, given what `sample_batch` found. A piece is loose if its
// curve strays from its samples or they're too far apart to tell, if it grazes a brush, or if a
// fill needs it cut.
pub inline fn Pack.judge(
  self,
  used: Mask,
  five: [Row<Tangents>],
  grazing: Mask,
  stages: [Stage],
  precision: Precision,
  edit fitted: Cubics,
) -> Judgement fails Overflow {
  spec setting = Setting { stages, precision }

  proved require five.size == samples_per_piece
  proved require is_sampled(five, self, stages) and are_grazing(grazing, self, stages)
  claim succeeds == @is_untainted(used, setting)
  claim if succeeds {
    result.is_of(self, used, setting) and @is_fitted(used, fitted, setting)
  }

  proof are_the_samples(five, self, setting)
  fits = fitting.fit(five, precision.tolerance, edit fitted)
  if fits.overflowed & used != 0 { fail Overflow {} }

  cuts = Cuts.of(@curves, @starts, @lengths, used, stages, precision)
  proof are_the_cuts(cuts, self, used, setting)
  Judgement {
    loose: (fits.loose | grazing | cuts.needed) & used,
    folded: fits.folded & used,
    first_lengths: cuts.first_lengths,
  }
}

// Samples and judges one pack that's in no batch, and whose curves aren't wanted.
pub inline fn Pack.judge_alone(self, used: Mask, stages: [Stage], precision: Precision) -> Judgement
    fails Overflow {
  spec setting = Setting { stages, precision }

  claim succeeds == @is_untainted(used, setting)
  claim if succeeds { result.is_of(self, used, setting) }

  var five = [Row { cargo: Tangents {} }; samples_per_piece], grazing: [Mask; 1] = [0]
  var fitted = Cubics {}
  take_samples(@curves, @starts, @lengths, edit five)
  prove is_taken(five_of(five, 0), self)
  grazes.warp(edit five, stages, edit grazing)
  @judge(used, five, grazing[0], stages, precision, edit fitted)
}

// What became of each of a pack's pieces.
pub data Outcome { halved: Mask, rough: Mask, folded: Mask }

pub inline fn Pack.record(
  edit self,
  outcome: Outcome,
  fitted: Cubics,
  first_half: Size,
  flips: Size,
) {
  @curves = fitted
  @retracted = lanes_where(lane => has_retracted(fitted.get(lane)))
  (@halved, @rough, @folded) = (outcome.halved, outcome.rough, outcome.folded)
  (@first_half, @flips) = (first_half, flips)
}

// The root of the piece in this lane, if this is the forest's pack at `index`.
pub inline fn Pack.root(self, index: Size, lane: Lane, depth: Halvings) -> Int {
  if depth == 0 { index * lanes + lane } else { @roots[lane] }
}

// The first half of a piece that was halved. Its second half comes next.
pub inline fn Pack.half(self, lane: Lane) -> Int {
  claim result == half_of(@first_half, @halved, lane)

  @first_half + 2 * (@halved & first_lanes(lane)).count_ones()
}
