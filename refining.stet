// Bends whole outlines, by halving each segment until every piece of it has a close fit.

import ./fitting { Fits, Interval, lanes }
import ./formulas { Stage }
import ./shapes { Cubic, Outline, Segment }

// After 50 halvings, an F64 can only just tell a piece's samples apart.
pub type Halvings = Int where 0 <= it <= 50

pub data Precision { tolerance: F64, max_halvings: Halvings }

// A segment's position in the caller's artwork. The line that completes a closed outline comes
// after its last segment.
pub data Place { outline: Int, segment: Int }

// `rough` has each segment that needed more halvings than it was allowed.
pub data Refined { outlines: List<Outline>, rough: List<Place> }

pub data Overflow {}

// Outlines are fitted in groups of about this many segments. That's enough to keep the vector lanes
// full, and few enough to stay in the cache.
const group_size = 256

pub fn refine(outlines: [Outline], stages: [Stage], precision: Precision) -> Refined
    fails Overflow {
  claim if succeeds { result.outlines.size == outlines.size }
  claim if succeeds {
    every i, outline in outlines { keeps_closure(outline, result.outlines[i]) }
  }

  var fits = Fits.new(), forest = Forest {}, findings = Findings {}, bent = List<Outline>()
  var root = 0
  for index, outline in outlines {
    invariant bent.size == index
    invariant every i in 0..index { keeps_closure(outlines[i], bent[i]) }

    if root == forest.sources.size {
      forest.plant(outlines[index..])
      forest.grow(edit fits, stages, precision)
      root = 0
    }

    findings.curves.clear()
    for segment in 0..source_count(outline) {
      forest.gather(root, Place { outline: index, segment }, edit findings)
      root += 1
    }

    bent.push(join(outline, findings.curves))
  }

  Refined { outlines: bent, rough: findings.rough }
}

// An open outline stays open. A closed one stays closed, and ends on the very point that it starts.
pub spec fn keeps_closure(before: Outline, after: Outline) -> Bool {
  after.is_closed == before.is_closed
    and (not before.is_closed or identical(after.end(), after.start))
}

// Makes the bent outline from the curves that were fitted to the original.
fn join(original: Outline, curves: [Cubic]) -> Outline {
  require curves.size >= 1

  claim keeps_closure(original, result)

  (start, last) = (curves[0].start, curves[curves.size - 1])
  var segments = List<Segment>()
  if not original.segments.is_empty() {
    segments.reserve(curves.size)
    for curve in curves[..curves.size - 1] {
      segments.push(:cubic(curve.first, curve.second, curve.end))
    }

    segments.push(
      :cubic(last.first, last.second, if original.is_closed { start } else { last.end })
    )
  }

  Outline { start, segments, is_closed: original.is_closed }
}

// The line that completes a closed outline has to be bent like any other. An outline with no
// segments gets a line of no length, just to find where its start lands.
fn needs_line_to_start(outline: Outline) -> Bool {
  outline.segments.is_empty() or (outline.is_closed and outline.end() != outline.start)
}

fn source_count(outline: Outline) -> Int {
  outline.segments.size + Int(needs_line_to_start(outline))
}

// The pieces of a group of outlines. Each source curve is the root of a tree, which is the piece
// with the same index. `pieces` is also the queue of work: those with no outcome are still to fit.
type Forest { sources: List<Cubic> = [], pieces: List<Piece> = [], outcomes: List<Outcome> = [] }

type Piece { source: Int, interval: Interval }

// A piece's second half comes straight after its first.
type Outcome = halved(first_half: Int) | kept(curve: Cubic, is_rough: Bool)

// What's been gathered from the trees. The curves are just those of the current outline.
type Findings { curves: List<Cubic> = [], rough: List<Place> = [] }

// Starts again, with a group from the front of these outlines.
fn Forest.plant(edit self, outlines: [Outline]) {
  @sources.clear()
  @pieces.clear()
  @outcomes.clear()
  for outline in outlines {
    var from = outline.start
    for segment in outline.segments {
      @add_root(Cubic.of(from, segment))
      from = segment.end()
    }

    if needs_line_to_start(outline) { @add_root(Cubic.of(from, :line(outline.start))) }
    if @sources.size >= group_size { break }
  }
}

inline fn Forest.add_root(edit self, source: Cubic) {
  @pieces.push(Piece { source: @sources.size, interval: Interval { start: 0.0, length: 1.0 } })
  @sources.push(source)
}

// Fits and halves pieces until every one has an outcome.
fn Forest.grow(edit self, edit fits: Fits, stages: [Stage], precision: Precision) fails Overflow {
  shortest = 1.0 / F64(1 << precision.max_halvings)
  while @outcomes.size < @pieces.size {
    first = @outcomes.size
    count = min(lanes, @pieces.size - first)
    for lane in 0..count {
      piece = @pieces[first + lane]
      fits.load(lane, @sources[piece.source], piece.interval)
    }

    fits.fit(stages, precision.tolerance)
    for lane in 0..count {
      if not fits.is_finite(lane) { fail Overflow {} }
      piece = @pieces[first + lane]
      if fits.is_close(lane) or piece.interval.length <= shortest {
        @outcomes.push(:kept(fits.curve(lane), is_rough: not fits.is_close(lane)))
      } else {
        @halve(piece)
      }
    }
  }
}

inline fn Forest.halve(edit self, piece: Piece) {
  (start, length) = (piece.interval.start, piece.interval.length / 2.0)
  @outcomes.push(:halved(first_half: @pieces.size))
  @pieces.push(Piece { ..piece, interval: Interval { start, length } })
  @pieces.push(Piece { ..piece, interval: Interval { start: start + length, length } })
}

// Visits the kept pieces of one tree, in order along its curve.
fn Forest.gather(self, piece: Int, place: Place, edit findings: Findings) {
  match @outcomes[piece] {
    :halved(first_half) => {
      @gather(first_half, place, edit findings)
      @gather(first_half + 1, place, edit findings)
    }
    :kept(curve, is_rough) => {
      findings.curves.push(curve)
      if is_rough and findings.rough.last() != place { findings.rough.push(place) }
    }
  }
}
