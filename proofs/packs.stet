// The terms and lemmas that packs.stet's proofs need.

part of packs

pub spec fn Pack.source(self, lane: Lane) -> Cubic {
  opaque
  @curves.get(lane)
}

// Whether each lane has all of its segment, as in a new pack.
pub spec fn Pack.is_whole(self) -> Bool {
  identical(@starts, [0.0; lanes]) and identical(@lengths, [1.0; lanes])
}

// The piece in a lane that hasn't been fitted yet.
pub spec fn Pack.piece(self, lane: Lane, depth: Int) -> Piece {
  Piece { source: @source(lane), start: @starts[lane], length: @lengths[lane], depth }
}

// Whether each of these lanes is halved, and has the length of its piece's first half.
pub spec fn Pack.is_cut(
  self,
  mask: Mask,
  first_lengths: Numbers,
  depth: Int,
  setting: Setting,
) -> Bool {
  every lane in 0..lanes {
    if has_lane(mask, lane) {
      @piece(lane, depth).is_halved(setting)
        and identical(first_lengths[lane], @piece(lane, depth).first_length(setting))
    }
  }
}

// Whether it has where the lane's piece is on its segment, and whether a handle is retracted.
pub spec fn Pack.describes(self, lane: Lane, piece: Piece) -> Bool {
  identical(@starts[lane], piece.start)
    and identical(@lengths[lane], piece.length)
    and has_lane(@retracted, lane) == has_retracted(@curves.get(lane))
}

pub spec fn Outcome.fits(self, curves: Cubics, lane: Lane, piece: Piece, setting: Setting) -> Bool {
  is_halved = piece.is_halved(setting)
  has_lane(@halved, lane) == is_halved
    and has_lane(@rough, lane) == (not is_halved and piece.is_loose(setting))
    and has_lane(@folded, lane) == (not is_halved and piece.is_folded(setting))
    and identical(curves.get(lane), piece.curve(setting))
    and piece.source.is_finite()
    and not piece.is_tainted(setting)
}

// How many of the mask's lanes come before this one.
pub spec fn rank(mask: Mask, lane: Int) -> Int {
  opaque

  require 0 <= lane <= lanes
  claim 0 <= result <= mask.count_ones()

  (mask & first_lanes(lane)).count_ones()
}

pub spec fn half_of(first_half: Int, halved: Mask, lane: Int) -> Int {
  require 0 <= lane <= lanes

  first_half + 2 * rank(halved, lane)
}

// Whether the rows have the pack's samples, before any warp.
spec fn is_taken(five: [Row<Tangents>], pack: Pack) -> Bool {
  opaque
  five.size == samples_per_piece and every sample, row in five {
    every lane in 0..lanes {
      row.holds(
        lane,
        model.probe_on(pack.source(lane), pack.starts[lane], pack.lengths[lane], sample),
      )
    }
  }
}

// The same, after the warps.
pub spec fn is_sampled(five: [Row<Tangents>], pack: Pack, stages: [Stage]) -> Bool {
  opaque
  five.size == samples_per_piece and every sample, row in five {
    every lane in 0..lanes {
      row.holds(
        lane,
        model.probe_on(pack.source(lane), pack.starts[lane], pack.lengths[lane], sample)
          .through(stages),
      )
    }
  }
}

// Whether the mask has just those of the pack's pieces that graze a brush.
pub spec fn are_grazing(mask: Mask, pack: Pack, stages: [Stage]) -> Bool {
  opaque
  every lane in 0..lanes {
    has_lane(mask, lane) == model.has_graze(pack.piece(lane, 0).probes(), stages)
  }
}

pub spec fn Pack.is_untainted(self, used: Mask, setting: Setting) -> Bool {
  every lane in 0..lanes {
    not (has_lane(used, lane) and @piece(lane, 0).is_tainted(setting))
  }
}

// Whether it has what the model says of each piece that's used, none of which goes by its depth.
pub spec fn Judgement.is_of(self, pack: Pack, used: Mask, setting: Setting) -> Bool {
  every lane in 0..lanes {
    (piece, is_used) = (pack.piece(lane, 0), has_lane(used, lane))
    has_lane(@loose, lane) == (is_used and piece.is_loose(setting))
      and has_lane(@folded, lane) == (is_used and piece.is_folded(setting))
      and (not is_used or identical(@first_lengths[lane], piece.first_length(setting)))
  }
}

// Whether the curves are the model's, for each piece that's used.
pub spec fn Pack.is_fitted(self, used: Mask, curves: Cubics, setting: Setting) -> Bool {
  every lane in 0..lanes {
    piece = @piece(lane, 0)
    if has_lane(used, lane) {
      identical(curves.get(lane), piece.curve(setting)) and piece.source.is_finite()
    }
  }
}

proof fn are_the_samples(five: [Row<Tangents>], pack: Pack, setting: Setting) {
  require five.size == samples_per_piece, is_sampled(five, pack, setting.stages)
  claim every lane in 0..lanes {
    identical(fitting.probes_in(five, lane), pack.piece(lane, 0).samples(setting))
  }
}

proof fn are_the_cuts(cuts: Cuts, pack: Pack, used: Mask, setting: Setting) {
  require cuts.are_of(pack.curves, pack.starts, pack.lengths, used, setting)
  claim every lane in 0..lanes {
    piece = pack.piece(lane, 0)
    if has_lane(used, lane) {
      has_lane(cuts.needed, lane) == (model.cut(piece.part(), setting) is not none)
        and identical(cuts.first_lengths[lane], piece.first_length(setting))
    }
  }
}

// What the lowest lane that's left of a mask is, and what's left after that one.
pub proof fn next_lane(mask: Mask, from: Int, rest: Mask) {
  spec lane = rest.trailing_zeros()

  require 0 <= from <= lanes, rest == mask & ~first_lanes(from), rest != 0

  claim from <= lane < lanes and has_lane(mask, lane)
  claim every skipped in from..lane { not has_lane(mask, skipped) }
  claim rank(mask, lane) == rank(mask, from) and rank(mask, lane + 1) == rank(mask, from) + 1
  claim rest & (rest - 1) == mask & ~first_lanes(lane + 1)
}

pub proof fn no_lane_left(mask: Mask, from: Int) {
  require 0 <= from <= lanes, mask & ~first_lanes(from) == 0
  claim rank(mask, from) == mask.count_ones()
  claim every lane in from..lanes { not has_lane(mask, lane) }
}
