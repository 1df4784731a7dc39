// The terms and lemmas that forest.stet's proofs need.

part of forest

spec fn is_extension<T: Exact>(longer: [T], shorter: [T]) -> Bool {
  longer.size >= shorter.size and every i, item in shorter { identical(longer[i], item) }
}

spec fn Forest.is_sized(self) -> Bool {
  @pieces.size == @size and @size <= @packs.size * lanes < @size + lanes
}

spec fn source_at(packs: [Pack], n: Int) -> Cubic {
  require 0 <= n < packs.size * lanes

  packs[n / lanes].source(n % lanes)
}

spec fn interval_at(packs: [Pack], n: Int) -> Interval {
  require 0 <= n < packs.size * lanes

  Interval {
    start: packs[n / lanes].starts[n % lanes],
    length: packs[n / lanes].lengths[n % lanes],
  }
}

spec fn is_waiting(packs: [Pack], pieces: [Piece?], n: Int, depth: Int) -> Bool {
  0 <= n < pieces.size
    and n < packs.size * lanes
    and identical(pieces[n], some(packs[n / lanes].piece(n % lanes, depth)))
    and is_root(pieces, if depth == 0 { n } else { root_at(packs, n) }, source_at(packs, n))
}

pub spec fn Forest.is_waiting_at(self, n: Int, depth: Int) -> Bool {
  is_waiting(@packs, @pieces, n, depth)
}

// Whether the packs before `first` are settled, and the rest are a level that's waiting.
pub spec fn Forest.has_level(self, first: Int, depth: Int, setting: Setting) -> Bool {
  @is_settled_before(first, setting)
    and every n in first * lanes..@size { is_waiting(@packs, @pieces, n, depth) }
}

spec fn root_at(packs: [Pack], n: Int) -> Int {
  require 0 <= n < packs.size * lanes

  packs[n / lanes].roots[n % lanes]
}

spec fn is_root(pieces: [Piece?], n: Int, source: Cubic) -> Bool {
  0 <= n < pieces.size and identical(pieces[n], some(model.whole(source)))
}

pub proof fn has_its_root(trees: Forest, index: Int, lane: Lane, level: Level, setting: Setting) {
  spec pack = trees.packs[index]
  spec root = if level.depth == 0 { index * lanes + lane } else { pack.roots[lane] }

  require trees.is_growing(index, level, setting), index < level.packs
  require trees.pieces[index * lanes + lane] is not none

  claim trees.is_at(root, model.whole(pack.source(lane)))
}

spec fn roots_of(outline: Outline) -> [Piece?] {
  claim result.size == model.segment_count(outline)
  claim every i, root in result { identical(root, some(model.whole(model.source(outline, i)))) }

  range_list(0, model.segment_count(outline)).map(i => some(model.whole(model.source(outline, i))))
}

spec fn are_roots(pieces: [Piece?], outline: Outline, first: Int) -> Bool {
  opaque
  0 <= first
    and first + model.segment_count(outline) <= pieces.size
    and every segment in 0..model.segment_count(outline) {
      identical(pieces[first + segment], some(model.whole(model.source(outline, segment))))
    }
}

spec fn are_sound(pieces: [Piece?], setting: Setting) -> Bool {
  opaque
  every entry in pieces {
    if entry is some(piece) { not piece.overflows(setting) }
  }
}

proof fn stay_sound(pieces: [Piece?], more: [Piece?], setting: Setting) {
  claim if are_sound(pieces, setting) and every entry in more {
    if entry is some(piece) { not piece.overflows(setting) }
  } {
    are_sound(pieces + more, setting)
  }
}

spec fn empty_lanes(count: Int) -> [Piece?] {
  claim result.size == max(count, 0) and every piece in result { piece is none }

  if count <= 0 { [] } else { empty_lanes(count - 1) + [none] }
}

// Whether the first `done` packs are settled, and the rest of this level and the next are waiting.
pub spec fn Forest.is_growing(self, done: Int, level: Level, setting: Setting) -> Bool {
  @is_sized()
    and 0 <= done <= level.packs
    and level.pieces <= level.packs * lanes < level.pieces + lanes
    and level.packs * lanes <= @size
    and @size % 2 == 0
    and (level.depth < most_halvings or @size == level.packs * lanes)
    and are_settled(@packs, @flips, @pieces, done, setting)
    and (every n in done * lanes..level.pieces { is_waiting(@packs, @pieces, n, level.depth) })
    and (every n in level.pieces..level.packs * lanes { @pieces[n] is none })
    and every n in level.packs * lanes..@size { is_waiting(@packs, @pieces, n, level.depth + 1) }
}

pub spec fn Forest.is_settled_before(self, index: Int, setting: Setting) -> Bool {
  @is_sized() and are_settled(@packs, @flips, @pieces, index, setting)
}

spec fn are_settled(
  packs: [Pack],
  flips: [Flip],
  pieces: [Piece?],
  count: Int,
  setting: Setting,
) -> Bool {
  opaque
  0 <= count <= packs.size and count * lanes <= pieces.size and every n in 0..count * lanes {
    if pieces[n] is some(piece) {
      is_settled(packs[n / lanes], n % lanes, piece, flips, pieces, setting)
    }
  }
}

// Whether a lane has all that the model says of its piece.
spec fn is_settled(
  pack: Pack,
  lane: Lane,
  piece: Piece,
  flips: [Flip],
  pieces: [Piece?],
  setting: Setting,
) -> Bool {
  opaque
  outcome = Outcome { halved: pack.halved, rough: pack.rough, folded: pack.folded }
  outcome.fits(pack.curves, lane, piece, setting)
    and pack.describes(lane, piece)
    and (not has_lane(pack.halved, lane)
      or has_halves(pieces, half_of(pack.first_half, pack.halved, lane), piece, setting))
    and (not has_lane(pack.folded, lane) or has_flips(flips, pack.flips, lane, piece, setting))
}

spec fn has_halves(pieces: [Piece?], half: Int, piece: Piece, setting: Setting) -> Bool {
  0 <= half < pieces.size - 1
    and half % 2 == 0
    and identical(pieces[half], some(piece.first_half(setting)))
    and identical(pieces[half + 1], some(piece.second_half(setting)))
}

spec fn has_flips(flips: [Flip], first: Int, lane: Lane, piece: Piece, setting: Setting) -> Bool {
  0 <= first <= flips.size - samples_per_piece and every sample in 0..samples_per_piece {
    flips[first + sample].shows(lane, piece, sample, setting)
  }
}

spec fn Flip.shows(self, lane: Lane, piece: Piece, sample: SampleIndex, setting: Setting) -> Bool {
  identical(
    @points.get(lane),
    model.probe_on(piece.source, piece.start, piece.length, sample).point,
  )
    and identical(@landings.get(lane), piece.sample(sample, setting).point)
    and identical(@areas[lane], piece.sample(sample, setting).area)
}

spec fn Flip.is_copy(self, pack: Pack, sample: SampleIndex, row: Row<Tangents>) -> Bool {
  identical(@landings, row.points)
    and identical(@areas, row.cargo.areas)
    and every lane in 0..lanes {
      identical(
        @points.get(lane),
        model.probe_on(pack.source(lane), pack.starts[lane], pack.lengths[lane], sample).point,
      )
    }
}

proof fn stay_settled(
  packs: [Pack],
  flips: [Flip],
  pieces: [Piece?],
  new_packs: [Pack],
  new_flips: [Flip],
  new_pieces: [Piece?],
  count: Int,
  setting: Setting,
) {
  require are_settled(packs, flips, pieces, count, setting)
  require is_extension(new_flips, flips), is_extension(new_pieces, pieces)
  require 0 <= count <= packs.size,
    count <= new_packs.size,
    every i in 0..count { identical(new_packs[i], packs[i]) }
  claim are_settled(new_packs, new_flips, new_pieces, count, setting)
}

proof fn one_more_settled(
  packs: [Pack],
  flips: [Flip],
  pieces: [Piece?],
  index: Int,
  setting: Setting,
) {
  require are_settled(packs, flips, pieces, index, setting)
  require 0 <= index < packs.size, (index + 1) * lanes <= pieces.size
  require every lane in 0..lanes {
    if pieces[index * lanes + lane] is some(piece) {
      is_settled(packs[index], lane, piece, flips, pieces, setting)
    }
  }

  claim are_settled(packs, flips, pieces, index + 1, setting)
}

// Whether each of these lanes of the pack at `index` has a loose piece.
pub spec fn Forest.are_loose(self, index: Int, mask: Mask, setting: Setting) -> Bool {
  every lane in 0..lanes {
    if has_lane(mask, lane) {
      @pieces.get(index * lanes + lane) is some(some(piece)) and piece.is_loose(setting)
    }
  }
}

pub spec fn Forest.is_at(self, n: Int, piece: Piece) -> Bool {
  0 <= n < @pieces.size and identical(@pieces[n], some(piece))
}

pub proof fn settled_at(trees: Forest, n: Int, setting: Setting) {
  spec (flips, pieces) = (trees.flips, trees.pieces)
  spec pack = trees.packs[n / lanes]
  spec lane = n % lanes

  require trees.is_grown(setting), 0 <= n < pieces.size

  claim if pieces[n] is some(piece) {
    Outcome { halved: pack.halved, rough: pack.rough, folded: pack.folded }.fits(
      pack.curves, lane, piece, setting,
    )
      and pack.describes(lane, piece)
      and (not has_lane(pack.halved, lane)
        or has_halves(pieces, half_of(pack.first_half, pack.halved, lane), piece, setting))
      and (not has_lane(pack.folded, lane) or has_flips(flips, pack.flips, lane, piece, setting))
  }
}

pub proof fn rough_by_halves(piece: Piece, setting: Setting) {
  claim piece.is_rough(setting)
    == if piece.is_halved(setting) {
      piece.first_half(setting).is_rough(setting) or piece.second_half(setting).is_rough(setting)
    } else {
      piece.is_loose(setting)
    }
}

pub proof fn has_no_findings(
  trees: Forest,
  outline: Outline,
  index: Int,
  first_root: Int,
  setting: Setting,
) {
  spec count = model.segment_count(outline)

  require trees.is_grown(setting), trees.is_clean(), trees.has_roots(outline, first_root)

  claim model.folds_on(outline, index, setting).size == 0
  claim every segment in 0..count { not model.is_rough(outline, segment, setting) }

  prove every segment in 0..count {
    is_clean(model.whole(model.source(outline, segment)), setting)
  } by {
    tree_is_clean(trees, first_root + segment, model.whole(model.source(outline, segment)), setting)
  }

  prove every segments in 0..count + 1 {
    every piece in model.first_pieces(outline, segments, setting) { not piece.is_folded(setting) }
  }

  model.no_folds_on(outline, index, model.pieces(outline, setting).size, setting)
}

spec fn is_clean(root: Piece, setting: Setting) -> Bool {
  not root.is_rough(setting) and every piece in root.kept(setting) { not piece.is_folded(setting) }
}

proof fn tree_is_clean(trees: Forest, n: Int, piece: Piece, setting: Setting) {
  decreases max(most_halvings - piece.depth, 0)
  require trees.is_grown(setting), trees.is_clean(), trees.is_at(n, piece)
  claim is_clean(piece, setting)

  settled_at(trees, n, setting)
  rough_by_halves(piece, setting)
  if piece.is_halved(setting) {
    spec pack = trees.packs[n / lanes]
    spec half = half_of(pack.first_half, pack.halved, n % lanes)
    tree_is_clean(trees, half, piece.first_half(setting), setting)
    tree_is_clean(trees, half + 1, piece.second_half(setting), setting)
  }
}

// A point that isn't finite would have led to an overflow.
pub proof fn is_finite(trees: Forest, outline: Outline, first_root: Int, setting: Setting) {
  require trees.is_grown(setting), trees.has_roots(outline, first_root)
  claim outline.is_finite()

  prove every segment in 0..model.segment_count(outline) {
    model.source(outline, segment).is_finite()
  }

  prove every i, segment in outline.segments { segment.is_finite() } by {
    model.source_is_finite(outline, i)
  }

  model.source_is_finite(outline, 0)
}

pub proof fn has_no_overflow(trees: Forest, outline: Outline, first_root: Int, setting: Setting) {
  require trees.is_grown(setting), trees.has_roots(outline, first_root)
  claim not model.overflows(outline, setting)

  prove every segment in 0..model.segment_count(outline) {
    not model.whole(model.source(outline, segment)).overflows(setting)
  } by {
    tree_is_sound(trees, first_root + segment, model.whole(model.source(outline, segment)), setting)
  }
}

proof fn tree_is_sound(trees: Forest, n: Int, piece: Piece, setting: Setting) {
  decreases max(most_halvings - piece.depth, 0)
  require trees.is_grown(setting), trees.is_at(n, piece)
  claim not piece.overflows(setting)

  settled_at(trees, n, setting)
  if piece.is_halved(setting) {
    spec pack = trees.packs[n / lanes]
    spec half = half_of(pack.first_half, pack.halved, n % lanes)
    tree_is_sound(trees, half, piece.first_half(setting), setting)
    tree_is_sound(trees, half + 1, piece.second_half(setting), setting)
  }
}
