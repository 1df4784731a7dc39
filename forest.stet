// Holds the pieces of a group of outlines. growing.stet says what becomes of each piece, and
// gathering.stet reads the results.
//
// Each segment is the root of a tree of pieces. The pieces are stored eight to a pack, and a level
// at a time: all the roots, then all their halves, and so on. Under a fill, a piece may be cut into
// halves that aren't equal.

part proofs/forest

import cpu/simd512
import ./fitting { Cubics, Halvings, Tangents, most_halvings }
import ./model { Piece, Setting }
import ./packs { Outcome, Pack, half_of, is_sampled, next_lane, no_lane_left }
import ./parts { Interval, SampleIndex, samples_per_piece }
import ./rows { Lane, Mask, Numbers, Points, Row, first_lanes, has_lane, lanes }
import ./shapes { Cubic, Frame, Outline }

// Piece n is in pack n / 8. Each level starts a new pack.
pub type Forest {
  pub readonly packs: List<Pack> = [],
  // The pieces so far, including the empty lanes after each level.
  pub readonly size: Size = 0,
  pub readonly flips: List<Flip> = [],
  // The model's piece that each one stands for, or none for an empty lane.
  pub readonly pieces: ProofOnly<List<Piece?>> = proof_only([]),
}

// It has room for about this many pieces at first.
pub fn Forest.new(pieces: Size) -> Forest {
  claim result.size == 0 and result.is_planted()

  var forest = Forest {}
  forest.packs.reserve(pieces / lanes + 1)
  forest
}

// One sample from each of a pack's pieces, whether or not it's folded.
pub data Flip { points: Points, landings: Points, areas: Numbers }

pub fn Forest.clear(edit self) {
  claim @size == 0 and @is_planted() and every setting: Setting { @is_sound(setting) }

  @packs.clear()
  @flips.clear()
  @size = 0
  @pieces = proof_only([])
}

// The line that completes a closed outline has to be bent like any other. An outline with no
// segments gets a line of no length, just to find where its start lands.
inline fn needs_line_to_start(outline: Outline) -> Bool {
  outline.segments.is_empty() or (outline.is_closed and outline.end() != outline.start)
}

pub inline fn root_count(outline: Outline) -> Size {
  claim result == model.segment_count(outline)

  outline.segments.size + Int(needs_line_to_start(outline))
}

// Whether it has only roots, which are waiting to be grown.
pub spec fn Forest.is_planted(self) -> Bool {
  opaque
  @is_sized()
    and (every pack in @packs { pack.is_whole() })
    and every n in 0..@size { is_waiting(@packs, @pieces, n, 0) }
}

// Whether the outline's roots begin at `first_root`.
pub spec fn Forest.has_roots(self, outline: Outline, first_root: Int) -> Bool {
  are_roots(@pieces, outline, first_root)
}

// Whether it has all the pieces that the other has, in the same places.
pub spec fn Forest.extends(self, other: Forest) -> Bool { is_extension(@pieces, other.pieces) }

// Whether none of its pieces overflows, nor any that they're halved into.
pub spec fn Forest.is_sound(self, setting: Setting) -> Bool { are_sound(@pieces, setting) }

// Whether every piece has been fitted, and halved if the model halves it.
pub spec fn Forest.is_grown(self, setting: Setting) -> Bool {
  @is_sized() and are_settled(@packs, @flips, @pieces, @packs.size, setting)
}

// Adds a root for each of the outline's segments. Returns its hull, which is the frame around all
// of its control points.
pub simd fn Forest.plant(edit self, outline: Outline) -> Frame {
  proved require @is_planted()
  claim @is_planted() and @extends(old self) and @has_roots(outline, old @size)
  claim @size == old @size + model.segment_count(outline)
  claim identical(result, model.hull(outline))
  claim every setting: Setting {
    if (old self).is_sound(setting) and not model.overflows(outline, setting) { @is_sound(setting) }
  } by {
    stay_sound(old @pieces, roots_of(outline), setting)
  }

  simd512.enable()
  var piece = @add_pieces(root_count(outline)), from = outline.start
  var hull = Frame.at(from)
  edit packs = @packs[..]
  for done, segment in outline.segments {
    invariant piece == old @size + done
    invariant identical(
      from,
      if done == 0 { outline.start } else { outline.segments[done - 1].end() },
    )
    invariant every pack in packs { pack.is_whole() }
    invariant every n in 0..old @size { identical(source_at(packs, n), source_at(old @packs, n)) }
    invariant every n in old @size..piece {
      identical(source_at(packs, n), model.source(outline, n - old @size))
    }

    curve = Cubic.of(from, segment)
    set_source(edit packs, piece, curve)
    hull = hull.around_segment(segment)
    from = curve.end
    piece += 1
  }

  if piece < @size {
    curve = Cubic.of(from, :line(outline.start))
    prove identical(curve, model.source(outline, outline.segments.size))
    set_source(edit packs, piece, curve)
  }

  @pieces = proof_only(@pieces + roots_of(outline))
  hull
}

inline fn set_source(edit packs: [Pack], piece: Size, source: Cubic) {
  proved require piece < packs.size * lanes
  claim every n in 0..packs.size * lanes {
    identical(source_at(packs, n), if n == piece { source } else { source_at(old packs, n) })
  }

  claim every i, pack in packs { pack.is_whole() == (old packs)[i].is_whole() }

  packs[piece / lanes].curves.set(piece % lanes, source)
}

// Returns the first of them.
inline fn Forest.add_pieces(edit self, count: Size) -> Size {
  proved require @size <= @packs.size * lanes < @size + lanes and count <= Size.max_items() + 1
  claim result == old @size and @size == old @size + count
  claim @size <= @packs.size * lanes < @size + lanes and @packs.size >= old @packs.size
  claim every i, pack in @packs {
    if i < old @packs.size { identical(pack, (old @packs)[i]) } else { pack.is_whole() }
  }

  @size += count
  while @packs.size * lanes < @size { @packs.push(Pack {}) }
  @size - count
}

// The pieces that have all been halved as often. It ends after this many of the forest's pieces,
// and of its packs.
pub data Level { pieces: Size, packs: Size, depth: Halvings }

// The next level starts a new pack.
pub inline fn Forest.fill_last_pack(
  edit self,
  first: Size,
  level: Level,
  setting: ProofOnly<Setting>,
) {
  proved require level.pieces == @size and first < level.packs == @packs.size
  proved require @has_level(first, level.depth, setting)

  claim @is_growing(first, level, setting) and @extends(old self)
  claim if (old self).is_sound(setting) { @is_sound(setting) }

  @pieces = proof_only(@pieces + empty_lanes(level.packs * lanes - @size))
  @size = level.packs * lanes
}

// Records the fits of the pack at `index`, given its samples, and adds any halves.
pub inline fn Forest.settle(
  edit self,
  index: Size,
  five: [Row<Tangents>],
  level: Level,
  outcome: Outcome,
  fitted: Cubics,
  first_lengths: Numbers,
  setting: ProofOnly<Setting>,
) {
  proved require @is_growing(index, level, setting)
    and index < level.packs
    and five.size == samples_per_piece
  proved require is_sampled(five, @packs[index], setting.stages)
  proved require every lane in 0..lanes {
    if index * lanes + lane < level.pieces {
      outcome.fits(fitted, lane, @packs[index].piece(lane, level.depth), setting)
    } else {
      not has_lane(outcome.halved, lane)
    }
  }

  proved require @packs[index].is_cut(outcome.halved, first_lengths, level.depth, setting)
  proved require level.depth < most_halvings or outcome.halved == 0
  claim @is_growing(index + 1, level, setting) and @extends(old self)
  claim if (old self).is_sound(setting) { @is_sound(setting) }
  claim every later in index + 1..level.packs { identical(@packs[later], (old @packs)[later]) }

  (first_half, flips) = (@size, @flips.size)
  if outcome.folded != 0 { add_flips(@packs[index], five, edit @flips) }

  if outcome.halved != 0 { @halve(index, outcome.halved, first_lengths, level, setting) }

  @packs[index].record(outcome, fitted, first_half, flips)

  proof stay_settled(old @packs, old @flips, old @pieces, @packs, @flips, @pieces, index, setting)
  proof one_more_settled(@packs, @flips, @pieces, index, setting)
}

// Adds the two halves of each of these pieces of the pack at `index`.
inline fn Forest.halve(
  edit self,
  index: Size,
  halved: Mask,
  first_lengths: Numbers,
  level: Level,
  setting: ProofOnly<Setting>,
) {
  spec depth = level.depth
  spec pack = (old @packs)[index]

  proved require @is_sized()
    and @size % 2 == 0
    and index < level.packs
    and level.packs * lanes <= @size
  proved require @packs[index].is_cut(halved, first_lengths, depth, setting)
  proved require every lane in 0..lanes {
    if has_lane(halved, lane) { is_waiting(@packs, @pieces, index * lanes + lane, depth) }
  }

  proved require every n in level.packs * lanes..@size { is_waiting(@packs, @pieces, n, depth + 1) }

  claim @is_sized() and @size % 2 == 0 and @size >= old @size and @extends(old self)
  claim every i in 0..level.packs { identical(@packs[i], (old @packs)[i]) }
  claim if (old self).is_sound(setting) { @is_sound(setting) }
  claim every n in level.packs * lanes..@size { is_waiting(@packs, @pieces, n, depth + 1) }

  claim every lane in 0..lanes {
    if has_lane(halved, lane) {
      has_halves(@pieces, half_of(old @size, halved, lane), pack.piece(lane, depth), setting)
    }
  }

  var piece = @add_pieces(2 * halved.count_ones()), rest = halved
  spec var from = 0
  edit packs = @packs[..]
  while rest != 0 {
    // The lanes before `from` have their halves, and `rest` has the others.
    invariant 0 <= from <= lanes and rest == halved & ~first_lanes(from)
    invariant piece == half_of(old @size, halved, from) and piece == @pieces.size and piece % 2 == 0
    invariant every i in 0..level.packs { identical(packs[i], (old @packs)[i]) }
    invariant is_extension(@pieces, old @pieces)
    invariant if are_sound(old @pieces, setting) { are_sound(@pieces, setting) }
    invariant every n in level.packs * lanes..piece { is_waiting(packs, @pieces, n, depth + 1) }

    invariant every lane in 0..from {
      if has_lane(halved, lane) {
        has_halves(@pieces, half_of(old @size, halved, lane), pack.piece(lane, depth), setting)
      }
    }

    lane = rest.trailing_zeros()
    proof next_lane(halved, from, rest)
    set_halves(
      edit packs,
      piece,
      packs[index].root(index, lane, level.depth),
      packs[index].curves.get(lane),
      Interval { start: packs[index].starts[lane], length: packs[index].lengths[lane] },
      first_lengths[lane],
    )
    spec parent = pack.piece(lane, depth)
    @pieces =
      proof_only(@pieces + [some(parent.first_half(setting)), some(parent.second_half(setting))])
    piece += 2
    rest &= rest - 1
    spec from = lane + 1
  }

  proof no_lane_left(halved, from)
}

inline fn set_halves(
  edit packs: [Pack],
  piece: Size,
  root: Size,
  source: Cubic,
  whole: Interval,
  first_length: F64,
) {
  proved require piece % 2 == 0 and piece < packs.size * lanes
  claim every i, pack in packs { i == piece / lanes or identical(pack, (old packs)[i]) }
  claim every n in 0..piece {
    identical(source_at(packs, n), source_at(old packs, n))
      and identical(interval_at(packs, n), interval_at(old packs, n))
      and root_at(packs, n) == root_at(old packs, n)
  }

  claim root_at(packs, piece) == root and root_at(packs, piece + 1) == root

  claim identical(source_at(packs, piece), source)
    and identical(source_at(packs, piece + 1), source)
  claim identical(interval_at(packs, piece), whole.before(first_length))
    and identical(interval_at(packs, piece + 1), whole.after(first_length))

  edit halves = packs[piece / lanes]
  first = piece / 2 % (lanes / 2) * 2
  halves.curves.set(first, source)
  halves.curves.set(first + 1, source)
  (halves.roots[first], halves.roots[first + 1]) = (root, root)
  (early, late) = (whole.before(first_length), whole.after(first_length))
  (halves.starts[first], halves.lengths[first]) = (early.start, early.length)
  (halves.starts[first + 1], halves.lengths[first + 1]) = (late.start, late.length)
}

simd fn add_flips(pack: Pack, samples: [Row<Tangents>], edit flips: List<Flip>) {
  require samples.size == samples_per_piece

  claim flips.size == old flips.size + samples_per_piece and is_extension(flips, old flips)
  claim every sample in 0..samples_per_piece {
    flips[old flips.size + sample].is_copy(pack, sample, samples[sample])
  }

  simd512.enable()
  for sample in 0..samples_per_piece { flips.push(Flip.of(pack, sample, samples[sample])) }
}

inline fn Flip.of(pack: Pack, sample: SampleIndex, row: Row<Tangents>) -> Flip {
  claim result.is_copy(pack, sample, row)

  var points = Points {}
  for lane in 0..lanes {
    t = Interval { start: pack.starts[lane], length: pack.lengths[lane] }.at(sample)
    points.set(lane, pack.curves.get(lane).at(t))
  }

  Flip { points, landings: row.points, areas: row.cargo.areas }
}

// Whether any piece is folded or rough.
pub fn Forest.has_findings(self) -> Bool {
  claim result or @is_clean()

  @packs.any(pack => pack.folded | pack.rough != 0)
}

pub spec fn Forest.is_clean(self) -> Bool {
  every pack in @packs { pack.folded == 0 and pack.rough == 0 }
}
