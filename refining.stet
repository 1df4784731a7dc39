// Bends whole outlines, by halving each segment until every piece of it has a close fit.

import ./fitting { Fits, Interval, Lane, lanes, samples_per_piece }
import ./folds { Fold, is_folded }
import ./formulas { Overflow, Stage }
import ./shapes { Cubic, Outline, Segment }

// After 50 halvings, an F64 can only just tell a piece's samples apart.
pub type Halvings = Int where 0 <= it <= 50

pub data Precision { tolerance: F64, max_halvings: Halvings }

// A segment's position in the caller's artwork. The line that completes a closed outline comes
// after its last segment.
pub data Place { outline: Int, segment: Int }

// `rough` has each segment that needed more halvings than it was allowed.
pub data Refined { outlines: List<Outline>, folds: List<Fold>, rough: List<Place> }

// Outlines are fitted in groups of about this many segments. That's enough to keep the vector lanes
// full, and few enough to stay in the cache.
const group_size = 256

pub fn refine(outlines: [Outline], stages: [Stage], precision: Precision) -> Refined
    fails Overflow {
  claim if succeeds { result.outlines.size == outlines.size }
  claim if succeeds {
    every i, outline in outlines { keeps_closure(outline, result.outlines[i]) }
  }

  var fits = Fits.new(), forest = Forest {}, findings = Findings {}, bent = List<Outline>()
  var root = 0
  for index, outline in outlines {
    if root == forest.sources.size {
      forest.plant(outlines, index)
      forest.grow(edit fits, stages, precision)
      root = 0
    }

    findings.curves.clear()
    while root < forest.sources.size and forest.sources[root].place.outline == index {
      forest.gather(root, edit findings)
      root += 1
    }

    bent.push(join(outline, findings.curves))
  }

  Refined { outlines: bent, folds: findings.folds, rough: findings.rough }
}

// An open outline stays open. A closed one stays closed, and ends on the very point that it starts.
pub spec fn keeps_closure(before: Outline, after: Outline) -> Bool {
  after.is_closed == before.is_closed
    and (not before.is_closed or identical(after.end(), after.start))
}

// Makes the bent outline from the curves that were fitted to the original.
fn join(original: Outline, curves: [Cubic]) -> Outline {
  require curves.size >= 1

  claim keeps_closure(original, result)

  (start, last) = (curves[0].start, curves[curves.size - 1])
  var segments = List<Segment>()
  if not original.segments.is_empty() {
    segments.reserve(curves.size)
    for curve in curves[..curves.size - 1] {
      segments.push(:cubic(curve.first, curve.second, curve.end))
    }

    segments.push(
      :cubic(last.first, last.second, if original.is_closed { start } else { last.end })
    )
  }

  Outline { start, segments, is_closed: original.is_closed }
}

// The line that completes a closed outline has to be bent like any other. An outline with no
// segments gets a line of no length, just to find where its start lands.
fn needs_line_to_start(outline: Outline) -> Bool {
  outline.segments.is_empty() or (outline.is_closed and outline.end() != outline.start)
}

// The pieces of a group of outlines. Each source curve is the root of a tree, which is the piece
// with the same index. `pieces` is also the queue of work: those with no outcome are still to fit.
type Forest {
  sources: List<Source> = [],
  pieces: List<Piece> = [],
  outcomes: List<Outcome> = [],
  // In the order that their pieces were kept.
  folds: List<Fold> = [],
}

// A loose end is the end of an open outline. Any other end is also the start of a curve.
type Source { curve: Cubic, place: Place, has_loose_end: Bool }

type Piece { source: Int, interval: Interval }

// A piece's second half comes straight after its first.
type Outcome = halved(first_half: Int) | kept(Kept)

// The piece's folds are those of the forest from `first_fold` on.
type Kept { curve: Cubic, first_fold: Size, fold_count: u8, is_rough: Bool }

// What's been gathered from the trees. The curves are just those of the current outline.
type Findings { curves: List<Cubic> = [], folds: List<Fold> = [], rough: List<Place> = [] }

// Starts again, with the group of outlines that begins at `first`.
fn Forest.plant(edit self, outlines: [Outline], first: Size) {
  @sources.clear()
  @pieces.clear()
  @outcomes.clear()
  @folds.clear()
  for index in first..outlines.size {
    outline = outlines[index]
    var from = outline.start
    for position, segment in outline.segments {
      has_loose_end = not outline.is_closed and position == outline.segments.size - 1
      @add_root(Cubic.of(from, segment), Place { outline: index, segment: position }, has_loose_end)
      from = segment.end()
    }

    if needs_line_to_start(outline) {
      place = Place { outline: index, segment: outline.segments.size }
      @add_root(Cubic.of(from, :line(outline.start)), place, has_loose_end: false)
    }

    if @sources.size >= group_size { break }
  }
}

inline fn Forest.add_root(edit self, curve: Cubic, place: Place, has_loose_end: Bool) {
  @pieces.push(Piece { source: @sources.size, interval: Interval { start: 0.0, length: 1.0 } })
  @sources.push(Source { curve, place, has_loose_end })
}

// Fits and halves pieces until every one has an outcome.
fn Forest.grow(edit self, edit fits: Fits, stages: [Stage], precision: Precision) fails Overflow {
  shortest = 1.0 / F64(1 << precision.max_halvings)

  // allow(may-not-terminate): a piece is only halved while it's longer than `shortest`.
  while @outcomes.size < @pieces.size {
    first = @outcomes.size
    count = min(lanes, @pieces.size - first)
    for lane in 0..count {
      piece = @pieces[first + lane]
      fits.load(lane, @sources[piece.source].curve, piece.interval)
    }

    fits.fit(stages, precision.tolerance)
    for lane in 0..count {
      if not fits.is_finite(lane) { fail Overflow {} }
      piece = @pieces[first + lane]
      if fits.is_close(lane) or piece.interval.length <= shortest {
        @keep(piece, fits, lane)
      } else {
        @halve(piece)
      }
    }
  }
}

inline fn Forest.keep(edit self, piece: Piece, fits: Fits, lane: Lane) {
  first_fold = @folds.size
  if is_folded(fits.least_area(lane)) { @add_folds(piece, fits, lane) }
  fold_count = u8(@folds.size - first_fold)
  @outcomes.push(:kept(Kept {
    curve: fits.curve(lane),
    first_fold,
    fold_count,
    is_rough: not fits.is_close(lane),
  }))
}

// This reports each sample once. A piece that's halved leaves its samples to its halves, which
// repeat them, and a piece leaves its end to the piece that starts there.
fn Forest.add_folds(edit self, piece: Piece, fits: Fits, lane: Lane) {
  source = @sources[piece.source]
  for sample in 0..samples_per_piece {
    (t, area) = (piece.interval.at(sample), fits.area(lane, sample))
    is_own = sample < samples_per_piece - 1 or (t == 1.0 and source.has_loose_end)
    if is_own and is_folded(area) {
      (point, lands_at) = (source.curve.at(t), fits.landing(lane, sample))
      @folds.push(Fold { outline: source.place.outline, point, lands_at, area })
    }
  }
}

inline fn Forest.halve(edit self, piece: Piece) {
  (start, length) = (piece.interval.start, piece.interval.length / 2.0)
  @outcomes.push(:halved(first_half: @pieces.size))
  @pieces.push(Piece { ..piece, interval: Interval { start, length } })
  @pieces.push(Piece { ..piece, interval: Interval { start: start + length, length } })
}

// Visits the kept pieces of one tree, in order along its curve.
fn Forest.gather(self, piece: Int, edit findings: Findings) {
  match @outcomes[piece] {
    :halved(first_half) => {
      // allow(may-not-terminate): a tree is no deeper than `max_halvings`.
      @gather(first_half, edit findings)
      @gather(first_half + 1, edit findings)
    }
    :kept(kept) => {
      findings.curves.push(kept.curve)
      for i in 0..Int(kept.fold_count) { findings.folds.push(@folds[kept.first_fold + i]) }
      if kept.is_rough {
        place = @sources[@pieces[piece].source].place
        if findings.rough.last() != place { findings.rough.push(place) }
      }
    }
  }
}
