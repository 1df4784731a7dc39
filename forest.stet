// Halves the segments of a group of outlines until every piece has a close fit.
//
// Each segment is the root of a tree of pieces. The pieces are stored and fitted eight to a pack,
// and a level at a time: all the roots, then all their halves, and so on.

import cpu/simd512
import ./fitting { Cubics, Fits, Interval, Precision, Tangents, samples_per_piece, take_samples }
import ./folds { Fold, is_folded }
import ./formulas { Overflow, Stage }
import ./rows { Lane, Mask, Numbers, Points, Row, first_lanes, for_each_lane, has_lane, lanes }
import ./shapes { Cubic, Frame, Outline, Point, Segment }

// A segment's position in the caller's artwork. The line that completes a closed outline comes
// after its last segment.
pub data Place { outline: Int, segment: Int }

// `rough` has each segment that needed more halvings than it was allowed.
pub data Findings { folds: List<Fold> = [], rough: List<Place> = [] }

const packs_per_batch = 4

// Piece n is in pack n / 8. Each level starts a new pack.
pub type Forest {
  packs: List<Pack> = [],
  // The pieces so far, including the empty lanes after each level.
  pub readonly size: Size = 0,
  flips: List<Flip> = [],
  // Scratch space, for the kept pieces of the outline that's being gathered.
  kept: List<Size> = [],
  samples: [Row<Tangents>; packs_per_batch * samples_per_piece] =
    [Row { cargo: Tangents {} }; packs_per_batch * samples_per_piece],
}

// It has room for about this many pieces at first.
pub fn Forest.new(pieces: Size) -> Forest {
  var forest = Forest {}
  forest.packs.reserve(pieces / lanes + 1)
  forest.kept.reserve(64)
  forest
}

type Pack {
  // At first the whole segment that each piece is a part of, and then the curve that's fitted to
  // it.
  curves: Cubics = Cubics {},
  // Where each piece starts on its segment.
  starts: Numbers = [0.0; lanes],
  halved: Mask = 0,
  rough: Mask = 0,
  // The pieces that were kept, and have a folded sample.
  folded: Mask = 0,
  // The halves of the pack's pieces are in order, from this piece on.
  first_half: Size = 0,
  // Where its samples start in the forest's `flips`, if any piece is folded.
  flips: Size = 0,
}

// One sample from each of a pack's pieces, whether or not it's folded.
type Flip { points: Points, landings: Points, areas: Numbers }

pub fn Forest.clear(edit self) {
  @packs.clear()
  @flips.clear()
  @size = 0
}

// The line that completes a closed outline has to be bent like any other. An outline with no
// segments gets a line of no length, just to find where its start lands.
inline fn needs_line_to_start(outline: Outline) -> Bool {
  outline.segments.is_empty() or (outline.is_closed and outline.end() != outline.start)
}

pub inline fn root_count(outline: Outline) -> Size {
  outline.segments.size + Int(needs_line_to_start(outline))
}

// Adds a root for each of the outline's segments. Returns its hull, which is the frame around all
// of its control points.
pub simd fn Forest.plant(edit self, outline: Outline) -> Frame {
  simd512.enable()
  var piece = @add_pieces(root_count(outline)), from = outline.start
  var hull = Frame.at(from)
  edit packs = @packs[..]
  for segment in outline.segments {
    curve = Cubic.of(from, segment)
    packs[piece / lanes].curves.set(piece % lanes, curve)
    hull = hull.union(segment.hull())
    from = curve.end
    piece += 1
  }

  if piece < @size {
    packs[piece / lanes].curves.set(piece % lanes, Cubic.of(from, :line(outline.start)))
  }

  hull
}

// Returns the first of them.
inline fn Forest.add_pieces(edit self, count: Size) -> Size {
  @size += count
  while @packs.size * lanes < @size { @packs.push(Pack {}) }
  @size - count
}

// Fits and halves pieces until every one is close, or has been halved as often as it may be.
pub simd fn Forest.grow(edit self, stages: [Stage], precision: Precision) fails Overflow {
  simd512.enable()
  var first: Size = 0, length = 1.0, fitted = Cubics {}
  for depth in 0..=precision.max_halvings {
    (pieces, end) = (@size, @packs.size)
    if first == end { break }

    @size = end * lanes
    for start in first..end by packs_per_batch {
      count = min(packs_per_batch, end - start)
      sample_packs(@packs[start..start + count], length, edit @samples)
      rows.warp(edit @samples[..count * samples_per_piece], stages)
      for i in 0..count {
        fits = fitting.fit(
          @samples[i * samples_per_piece..(i + 1) * samples_per_piece],
          precision.tolerance,
          edit fitted,
        )
        used = first_lanes(pieces - (start + i) * lanes)
        if fits.overflowed & used != 0 { fail Overflow {} }

        halved = if depth < precision.max_halvings { fits.loose & used } else { 0 }
        (kept, first_half, flips) = (used & ~halved, @size, @flips.size)
        if fits.folded & kept != 0 {
          add_flips(
            @packs[start + i],
            length,
            @samples[i * samples_per_piece..(i + 1) * samples_per_piece],
            edit @flips,
          )
        }

        if halved != 0 { @halve(start + i, halved, length) }

        edit pack = @packs[start + i]
        pack.curves = fitted
        (pack.halved, pack.rough, pack.folded) = (halved, fits.loose & kept, fits.folded & kept)
        (pack.first_half, pack.flips) = (first_half, flips)
      }
    }

    (first, length) = (end, length / 2.0)
  }
}

simd fn sample_packs(packs: [Pack], length: F64, edit samples: [Row<Tangents>]) {
  require samples.size >= packs.size * samples_per_piece

  simd512.enable()
  for i, pack in packs {
    edit five = samples[i * samples_per_piece..(i + 1) * samples_per_piece]

    // With constants for the roots, most of the arithmetic is done as this is compiled.
    if length == 1.0 {
      take_samples(pack.curves, [0.0; lanes], 1.0, edit five)
    } else {
      take_samples(pack.curves, pack.starts, length, edit five)
    }
  }
}

inline fn Forest.halve(edit self, pack: Size, halved: Mask, length: F64) {
  var piece = @add_pieces(2 * halved.count_ones())
  edit packs = @packs[..]
  for_each_lane(halved, lane => {
    (source, start) = (packs[pack].curves.get(lane), packs[pack].starts[lane])
    edit halves = packs[piece / lanes]
    first = piece / 2 % (lanes / 2) * 2
    halves.curves.set(first, source)
    halves.curves.set(first + 1, source)
    halves.starts[first] = start
    halves.starts[first + 1] = start + length / 2.0
    piece += 2
  })
}

simd fn add_flips(pack: Pack, length: F64, samples: [Row<Tangents>], edit flips: List<Flip>) {
  require samples.size == samples_per_piece

  simd512.enable()
  for sample in 0..samples_per_piece {
    var points = Points {}
    for lane in 0..lanes {
      t = Interval { start: pack.starts[lane], length }.at(sample)
      points.set(lane, pack.curves.get(lane).at(t))
    }

    flips.push(Flip {
      points,
      landings: samples[sample].points,
      areas: samples[sample].cargo.areas,
    })
  }
}

// Whether any piece is folded or rough.
pub fn Forest.has_findings(self) -> Bool { @packs.any(pack => pack.folded | pack.rough != 0) }

// Returns the bent start and segments of the outline at `index`, whose roots begin at `first_root`.
pub fn Forest.gather(
  edit self,
  outline: Outline,
  index: Int,
  first_root: Size,
  edit findings: Findings,
) -> (Point, List<Segment>) {
  packs = @packs[..]
  edit kept = @kept
  kept.clear()
  for segment in 0..root_count(outline) {
    root = first_root + segment
    (pack, lane) = (packs[root / lanes], root % lanes)
    if not has_lane(pack.halved | pack.rough, lane) {
      kept.push(root)
    } else if list_kept(packs, root, edit kept) {
      findings.rough.push(Place { outline: index, segment })
    }
  }

  if not @flips.is_empty() {
    @gather_folds(
      index,
      not outline.is_closed and not outline.segments.is_empty(),
      edit findings.folds,
    )
  }

  segments = @kept.map(piece => {
    (curves, lane) = (packs[piece / lanes].curves, piece % lanes)
    Segment.cubic(curves.firsts.get(lane), curves.seconds.get(lane), curves.ends.get(lane))
  })

  (packs[first_root / lanes].curves.starts.get(first_root % lanes), segments)
}

// Lists the kept pieces of one tree, in order along its curve. Returns whether any is rough.
fn list_kept(packs: [Pack], piece: Size, edit kept: List<Size>) -> Bool {
  (pack, lane) = (packs[piece / lanes], piece % lanes)
  if not has_lane(pack.halved, lane) {
    kept.push(piece)
    return has_lane(pack.rough, lane)
  }

  half = pack.first_half + 2 * (pack.halved & first_lanes(lane)).count_ones()
  (halves, at) = (packs[half / lanes], half % lanes)
  if ((halves.halved | halves.rough) >> at) & 3 == 0 {
    kept.push(half)
    kept.push(half + 1)
    return false
  }

  // allow(may-not-terminate): a tree is no deeper than `max_halvings`.
  list_kept(packs, half, edit kept) | list_kept(packs, half + 1, edit kept)
}

// This reports each sample once. A piece leaves its end to the piece that starts there, unless it's
// the loose end of an open outline.
fn Forest.gather_folds(self, outline: Int, has_loose_end: Bool, edit folds: List<Fold>) {
  for i, piece in @kept {
    (pack, lane) = (@packs[piece / lanes], piece % lanes)
    if not has_lane(pack.folded, lane) { continue }

    own = samples_per_piece - Int(not (has_loose_end and i == @kept.size - 1))
    for flip in @flips[pack.flips..pack.flips + own] {
      (point, lands_at, area) = (flip.points.get(lane), flip.landings.get(lane), flip.areas[lane])
      if is_folded(area) { folds.push(Fold { outline, point, lands_at, area }) }
    }
  }
}
