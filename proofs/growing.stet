// The lemmas that growing.stet's proofs need.

part of growing

// A sound forest's pieces have no overflow to find.
proof fn lanes_are_untainted(
  trees: Forest,
  index: Int,
  used: Mask,
  level: Level,
  setting: Setting,
) {
  require trees.is_growing(index, level, setting), index < level.packs
  require every lane in 0..lanes {
    has_lane(used, lane) == (index * lanes + lane < level.pieces)
  }

  claim if trees.is_sound(setting) { trees.packs[index].is_untainted(used, setting) }

  prove every lane in 0..lanes {
    if trees.is_sound(setting) and index * lanes + lane < level.pieces {
      not trees.packs[index].piece(lane, level.depth).overflows(setting)
    }
  } by {
    prove trees.is_waiting_at(index * lanes + lane, level.depth)
      or index * lanes + lane >= level.pieces
  }
}

proof fn are_the_loose_ones(
  trees: Forest,
  index: Int,
  used: Mask,
  judgement: Judgement,
  level: Level,
  setting: Setting,
) {
  spec pack = trees.packs[index]

  require trees.is_growing(index, level, setting), index < level.packs
  require every lane in 0..lanes {
    has_lane(used, lane) == (index * lanes + lane < level.pieces)
  }

  require judgement.is_of(pack, used, setting)

  claim trees.are_loose(index, judgement.loose, setting)
}

proof fn is_the_outcome(
  outcome: Outcome,
  pack: Pack,
  used: Mask,
  judgement: Judgement,
  fitted: Cubics,
  depth: Int,
  setting: Setting,
) {
  require pack.is_untainted(used, setting), judgement.is_of(pack, used, setting)
  require pack.is_fitted(used, fitted, setting)
  require every lane in 0..lanes {
    has_lane(outcome.halved, lane)
      == (has_lane(judgement.loose, lane) and pack.piece(lane, depth).may_be_halved(setting))
  }

  require outcome.rough == judgement.loose & ~outcome.halved
  require outcome.folded == judgement.folded & ~outcome.halved
  claim every lane in 0..lanes {
    if has_lane(used, lane) {
      outcome.fits(fitted, lane, pack.piece(lane, depth), setting)
    } else {
      not has_lane(outcome.halved, lane)
    }
  }

  claim pack.is_cut(outcome.halved, judgement.first_lengths, depth, setting)
}
