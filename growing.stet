// Fits and halves a forest's pieces until none is loose, or the subdivision limit stops that.
//
// It goes a level at a time, and through each level a batch of packs at a time. packs.stet says
// which pieces are loose, limit.stet which of those may be halved, and the forest records that.

part proofs/growing

import cpu/simd512
import ./fitting { Cubics, Precision, Tangents, five_of, most_halvings }
import ./forest { Forest, Level }
import ./formulas { Overflow, Stage }
import ./limit { Limit, Suspect }
import ./model { Setting }
import ./packs { Judgement, Outcome, Pack, packs_per_batch, sample_batch }
import ./parts { samples_per_piece }
import ./rows { Mask, Row, first_lanes, has_lane, lanes }

// Scratch space for the batch that's being fitted, which is worth keeping for the next forest.
pub type Grower {
  samples: [Row<Tangents>; packs_per_batch * samples_per_piece] =
    [Row { cargo: Tangents {} }; packs_per_batch * samples_per_piece],
  fitted: Cubics = Cubics {},
}

pub fn Grower.new() -> Grower { Grower {} }

pub simd fn Grower.grow(
  edit self,
  edit trees: Forest,
  stages: [Stage],
  precision: Precision,
  is_strict: Bool,
) fails Overflow | Suspect {
  spec setting = Setting { stages, precision }

  proved require trees.is_planted()
  claim if succeeds { trees.is_grown(setting) and trees.extends(old trees) }
  claim if (old trees).is_sound(setting) { never fails Overflow }
  claim if not is_strict { never fails Suspect }

  simd512.enable()
  var first: Size = 0, limit = Limit(roots: trees.size, is_strict)
  for depth in 0..most_halvings + 1 {
    // The levels so far are settled, and the next one is waiting.
    invariant trees.has_level(first, depth, setting)
    invariant if depth == 0 {
      every pack in trees.packs { pack.is_whole() }
    }

    invariant if (old trees).is_sound(setting) { trees.is_sound(setting) }
    invariant limit.is_right(trees.pieces, setting)

    // Nothing is halved any further than this, so no level waits after that one.
    invariant depth <= most_halvings or first == trees.packs.size

    level = Level { pieces: trees.size, packs: trees.packs.size, depth }
    if first == level.packs { break }

    trees.fill_last_pack(first, level, proof_only(setting))
    for start in first..level.packs by packs_per_batch {
      // The packs before this batch are settled, and their halves are waiting in the next level.
      invariant trees.is_growing(start, level, setting) and trees.extends(old trees)

      limit.check_room(trees)
      count = min(packs_per_batch, level.packs - start)
      @grow_batch(edit trees, start, count, level, stages, precision, edit limit)
    }

    first = level.packs
  }
}

inline fn Grower.grow_batch(
  edit self,
  edit trees: Forest,
  start: Size,
  count: Size,
  level: Level,
  stages: [Stage],
  precision: Precision,
  edit limit: Limit,
) fails Overflow | Suspect {
  spec setting = Setting { stages, precision }

  proved require count <= packs_per_batch and start + count <= level.packs
  proved require trees.is_growing(start, level, setting) and limit.is_right(trees.pieces, setting)
  proved require if level.depth == 0 {
    every i in start..level.packs { trees.packs[i].is_whole() }
  }

  claim if succeeds {
    trees.is_growing(start + count, level, setting) and trees.extends(old trees)
  }

  claim if succeeds { limit.is_right(trees.pieces, setting) }
  claim if succeeds {
    every i in start + count..level.packs { identical(trees.packs[i], (old trees.packs)[i]) }
  }

  claim if (old trees).is_sound(setting) { never fails Overflow }
  claim if (old trees).is_sound(setting) { trees.is_sound(setting) }
  claim if not limit.is_strict { never fails Suspect }

  grazing = sample_batch(trees.packs[start..start + count], level.depth == 0, stages, edit @samples)
  for i in 0..count {
    // The batch's packs are settled one at a time, and the later ones stay as they were sampled.
    invariant trees.is_growing(start + i, level, setting) and trees.extends(old trees)
    invariant limit.is_right(trees.pieces, setting)
    invariant if (old trees).is_sound(setting) { trees.is_sound(setting) }
    invariant every later in start + i..level.packs {
      identical(trees.packs[later], (old trees.packs)[later])
    }

    (index, five) = (start + i, five_of(@samples, i))
    used = first_lanes(level.pieces - index * lanes)
    proof lanes_are_untainted(trees, index, used, level, setting)
    judgement = trees.packs[index].judge(used, five, grazing[i], stages, precision, edit @fitted)

    Judgement { loose, folded, first_lengths } = judgement
    proof are_the_loose_ones(trees, index, used, judgement, level, setting)
    halved = limit.may_halve(trees, index, loose, level, stages, precision)

    outcome = Outcome { halved, rough: loose & ~halved, folded: folded & ~halved }
    proof is_the_outcome(
      outcome,
      trees.packs[index],
      used,
      judgement,
      @fitted,
      level.depth,
      setting,
    )
    trees.settle(index, five, level, outcome, @fitted, first_lengths, proof_only(setting))
  }
}
