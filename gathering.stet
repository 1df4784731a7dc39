// Reads one outline at a time out of a forest that's grown: its curves in order, its folds, and its
// segments that are rough.

part proofs/gathering

import ./fitting { Halvings, Precision, most_halvings }
import ./folds { Fold, is_folded }
import ./forest { Forest, root_count, rough_by_halves, settled_at }
import ./formulas { Stage }
import ./handles
import ./limit { Place }
import ./model { Piece, Setting }
import ./parts { Interval, Part, samples_per_piece }
import ./retraction { has_retracted }
import ./rows { has_lane, lanes }
import ./shapes { Cubic, Outline, Point, Segment }

// `rough` has each segment that needed more curves than it was allowed.
pub data Findings { folds: List<Fold> = [], rough: List<Place> = [] }

pub type Gatherer {
  // The pieces that weren't halved, of the outline that was last gathered.
  kept: List<Node> = [],
  // The model's pieces that those stand for.
  kept_pieces: ProofOnly<List<Piece>> = proof_only([]),
}

// Piece n of the forest, and which of its outline's segments it's a part of.
type Node { n: Size, segment: Size }

pub fn Gatherer.new() -> Gatherer {
  var gatherer = Gatherer {}
  gatherer.kept.reserve(64)
  gatherer
}

// Returns the bent start and segments of the outline at `index`, whose roots begin at `first_root`.
pub fn Gatherer.gather(
  edit self,
  trees: Forest,
  outline: Outline,
  index: Int,
  first_root: Size,
  edit findings: Findings,
  stages: [Stage],
  precision: Precision,
) -> (Point, List<Segment>) {
  spec setting = Setting { stages, precision }

  proved require trees.is_grown(setting) and trees.has_roots(outline, first_root)
  claim model.are_curves(result.0, result.1, outline, setting)
    and @has_gathered(trees, outline, setting)
  claim identical(findings.folds, old findings.folds + model.folds_on(outline, index, setting))
  claim every place: Place {
    findings.rough.has(place)
      == ((old findings.rough).has(place)
        or (place.outline == index and model.is_rough(outline, place.segment, setting)))
  }

  @list_outline(trees, outline, index, first_root, edit findings.rough, proof_only(setting))
  @gather_folds(trees, outline, index, edit findings.folds, proof_only(setting))

  packs = trees.packs[..]
  prove every i, piece in @kept_pieces {
    identical(packs[@kept[i].n / lanes].source(@kept[i].n % lanes), piece.curve(setting))
      and packs[@kept[i].n / lanes].describes(@kept[i].n % lanes, piece)
  } by {
    settled_at(trees, @kept[i].n, setting)
  }

  segments = List.filled_by(@kept.size, i => {
    (pack, lane) = (packs[@kept[i].n / lanes], @kept[i].n % lanes)
    if has_lane(pack.retracted, lane) {
      return @mended(trees, pack.curves.get(lane), i, outline, stages, precision)
    }

    curves = pack.curves
    Segment.cubic(curves.firsts.get(lane), curves.seconds.get(lane), curves.ends.get(lane))
  })

  (packs[@kept[0].n / lanes].curves.starts.get(@kept[0].n % lanes), segments)
}

// Returns the part of a segment that each curve stands for, in the outline that was last gathered.
pub fn Gatherer.parts(
  self,
  trees: Forest,
  outline: Outline,
  setting: ProofOnly<Setting>,
) -> List<Part> {
  proved require trees.is_grown(setting) and @has_gathered(trees, outline, setting)
  claim identical(result, model.parts_of(outline, setting))

  List.filled_by(@kept.size, i => @part(trees, i, outline, setting))
}

pub spec fn Gatherer.has_gathered(self, trees: Forest, outline: Outline, setting: Setting) -> Bool {
  @is_listed(trees, outline) and identical(@kept_pieces, model.pieces(outline, setting))
}

// Mends the retracted handles of the curve that was fitted to the outline's kept piece i.
fn Gatherer.mended(
  self,
  trees: Forest,
  fitted: Cubic,
  i: Size,
  outline: Outline,
  stages: [Stage],
  precision: Precision,
) -> Segment {
  spec setting = Setting { stages, precision }

  proved require trees.is_grown(setting) and @is_listed(trees, outline) and i < @kept.size
  proved require identical(fitted, @kept_pieces[i].curve(setting)) and has_retracted(fitted)
  claim identical(result, model.curve_at(@kept_pieces, i, outline.is_closed, setting).segment())

  last = @kept.size - 1
  before = if i > 0 or outline.is_closed {
    some(@part(trees, if i > 0 { i - 1 } else { last }, outline, proof_only(setting)))
  } else {
    none
  }

  after = if i < last or outline.is_closed {
    some(@part(trees, if i < last { i + 1 } else { 0 }, outline, proof_only(setting)))
  } else {
    none
  }

  part = @part(trees, i, outline, proof_only(setting))
  handles.mended(fitted, part, before, after, stages, precision.tolerance).segment()
}

// The part of its segment that the outline's kept piece i stands for.
inline fn Gatherer.part(
  self,
  trees: Forest,
  i: Size,
  outline: Outline,
  setting: ProofOnly<Setting>,
) -> Part {
  proved require trees.is_grown(setting) and @is_listed(trees, outline) and i < @kept.size
  claim identical(result, @kept_pieces[i].part())

  Node { n, segment } = @kept[i]
  pack = trees.packs[n / lanes]
  Part {
    source: outline.curve(segment),
    interval: Interval { start: pack.starts[n % lanes], length: pack.lengths[n % lanes] },
  }
}

// Lists the outline's kept pieces in `kept`, and adds its rough segments to `rough`.
inline fn Gatherer.list_outline(
  edit self,
  trees: Forest,
  outline: Outline,
  index: Int,
  first_root: Size,
  edit rough: List<Place>,
  setting: ProofOnly<Setting>,
) {
  proved require trees.is_grown(setting) and trees.has_roots(outline, first_root)
  claim @is_listed(trees, outline) and identical(@kept_pieces, model.pieces(outline, setting))
  claim every place: Place {
    rough.has(place)
      == ((old rough).has(place)
        or (place.outline == index and model.is_rough(outline, place.segment, setting)))
  }

  @kept.clear()
  @kept_pieces = proof_only([])
  for segment in 0..root_count(outline) {
    invariant @is_listed(trees, outline)
      and identical(@kept_pieces, model.first_pieces(outline, segment, setting))
    invariant every place: Place {
      rough.has(place)
        == ((old rough).has(place)
          or (place.outline == index
            and place.segment < segment
            and model.is_rough(outline, place.segment, setting)))
    }

    root = Node { n: first_root + segment, segment }
    spec piece = model.whole(model.source(outline, segment))
    prove trees.is_at(root.n, piece)
    proof settled_at(trees, root.n, setting)
    proof rough_by_halves(piece, setting)
    (pack, lane) = (trees.packs[root.n / lanes], root.n % lanes)
    if not has_lane(pack.halved | pack.rough, lane) {
      @keep(trees, root, outline, proof_only(piece))
    } else if @list_kept(trees, root, 0, outline, proof_only(piece), setting) {
      rough.push(Place { outline: index, segment })
    }
  }
}

inline fn Gatherer.keep(
  edit self,
  trees: Forest,
  node: Node,
  outline: Outline,
  piece: ProofOnly<Piece>,
) {
  proved require @is_listed(trees, outline) and @is_node(trees, node, outline, piece)
  claim @is_listed(trees, outline) and identical(@kept_pieces, old @kept_pieces + [piece])

  @kept.push(node)
  @kept_pieces = proof_only(@kept_pieces + [piece])
}

// Lists the kept pieces of one tree, in order along its curve. Returns whether any is rough.
fn Gatherer.list_kept(
  edit self,
  trees: Forest,
  node: Node,
  depth: Halvings,
  outline: Outline,
  piece: ProofOnly<Piece>,
  setting: ProofOnly<Setting>,
) -> Bool {
  decreases most_halvings - depth
  proved require trees.is_grown(setting) and @is_listed(trees, outline)
  proved require @is_node(trees, node, outline, piece) and piece.depth == depth
  claim @is_listed(trees, outline)
    and identical(@kept_pieces, old @kept_pieces + piece.kept(setting))
  claim result == piece.is_rough(setting)

  proof settled_at(trees, node.n, setting)
  proof rough_by_halves(piece, setting)
  (pack, lane) = (node.n / lanes, node.n % lanes)
  if not has_lane(trees.packs[pack].halved, lane) {
    @keep(trees, node, outline, piece)
    return has_lane(trees.packs[pack].rough, lane)
  }

  half = trees.packs[pack].half(lane)
  spec (first, second) = (piece.first_half(setting), piece.second_half(setting))
  (early, late) = (Node { ..node, n: half }, Node { ..node, n: half + 1 })
  unusual = trees.packs[half / lanes].halved | trees.packs[half / lanes].rough
  if (unusual >> (half % lanes)) & 3 == 0 {
    prove not has_lane(unusual, half % lanes) and not has_lane(unusual, half % lanes + 1)
    proof settled_at(trees, half, setting)
    proof settled_at(trees, half + 1, setting)
    proof rough_by_halves(first, setting)
    proof rough_by_halves(second, setting)
    @keep(trees, early, outline, proof_only(first))
    @keep(trees, late, outline, proof_only(second))
    return false
  }

  is_rough = @list_kept(trees, early, depth + 1, outline, proof_only(first), setting)
  @list_kept(trees, late, depth + 1, outline, proof_only(second), setting) or is_rough
}

// This reports each sample once. A piece leaves its end to the piece that starts there, unless it's
// the loose end of an open outline.
inline fn Gatherer.gather_folds(
  self,
  trees: Forest,
  outline: Outline,
  index: Int,
  edit folds: List<Fold>,
  setting: ProofOnly<Setting>,
) {
  proved require trees.is_grown(setting)
    and @is_listed(trees, outline)
    and identical(@kept_pieces, model.pieces(outline, setting))
  claim identical(folds, old folds + model.folds_on(outline, index, setting))

  if trees.flips.is_empty() {
    proof model.no_folds_on(outline, index, @kept.size, setting)
    return
  }

  has_loose_end = not outline.is_closed and not outline.segments.is_empty()
  for i, node in @kept {
    // Each piece so far has added its own flipped samples.
    invariant identical(folds, old folds + model.first_folds(outline, index, i, setting))

    spec piece = @kept_pieces[i]
    proof settled_at(trees, node.n, setting)
    proof model.no_folds_in(piece, model.own_samples(outline, i, @kept.size), index, setting)
    (pack, lane) = (trees.packs[node.n / lanes], node.n % lanes)
    if not has_lane(pack.folded, lane) { continue }

    own = samples_per_piece - Int(not (has_loose_end and i == @kept.size - 1))
    spec before = folds
    for sample, flip in trees.flips[pack.flips..pack.flips + own] {
      invariant identical(folds, before + piece.folds(sample, index, setting))

      (point, lands_at, area) = (flip.points.get(lane), flip.landings.get(lane), flip.areas[lane])
      if is_folded(area) { folds.push(Fold { outline: index, point, lands_at, area }) }
    }
  }
}
