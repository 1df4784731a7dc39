// Folds: what counts as one, and the search for them in the space between outlines.

part proofs/folds

import cpu/simd512
import ./bounds { Survey }
import ./formulas { Formula, Overflow, Stage, Stretch }
import ./model { Probe }
import ./pushes
import ./rows { Cargo, Lane, Numbers, Row, every_lane, has_lane, lanes, lanes_where }
import ./shapes { Frame, Outline, Point, widened }

// A sampled point where the artwork is flipped over, or crushed flat.
pub data Fold {
  // The outline that the point is on, or none if it's a point of the grid or under a push.
  outline: Int?,
  // Where it is in the original artwork.
  point: Point,
  lands_at: Point,
  // The factor that areas grow by there, which is 0 or less.
  area: F64,
}

pub inline fn is_folded(area: F64) -> Bool { area <= 0.0 }

// Cuts a frame into equal cells, this many across and down, and samples every corner of them. It
// also samples each push that folds the frame between those.
pub data Grid { frame: Frame, cells: Size } where cells >= 1

// The hulls are the frames around the outlines' control points.
pub fn Grid.over(outlines: [Outline], hulls: [Frame], cells: Size) -> Grid? {
  require hulls.size == outlines.size

  if cells == 0 { return none }
  var frame = Frame.at((try outlines.first()).start)
  for i, outline in outlines {
    if frame.union(hulls[i]) != frame { frame = widened(frame, outline) }
  }

  Grid { frame, cells }
}

fn Grid.x(self, column: Int) -> F64 { @frame.x_at(F64(column) / F64(@cells)) }

fn Grid.y(self, row: Int) -> F64 { @frame.y_at(F64(row) / F64(@cells)) }

pub fn Grid.nearest_corner(self, point: Point) -> Point {
  across = (point.x - @frame.left) / @frame.width()
  down = (point.y - @frame.top) / @frame.height()
  Point(@x(@nearest_line(across)), @y(@nearest_line(down)))
}

fn Grid.nearest_line(self, share: F64) -> Int {
  (share * F64(@cells)).round().to_int_clamped(0, @cells)
}

// A point in the patch that each push flips, unless the nearest corner of a cell is in it too.
fn Grid.under_pushes(self, stages: [Stage]) -> List<Point> {
  claim result.size <= stages.size

  var points = List<Point>()
  for index in 0..stages.size {
    point = pushes.flipped_point(@frame, stages, index) else continue
    if not pushes.shows_fold(@nearest_corner(point), stages, index) { points.push(point) }
  }

  points
}

// The factor that areas have grown by.
type Areas { areas: Numbers = [1.0; lanes] }

Areas is Cargo {
  spec fn holds(self, lane: Lane, probe: Probe) -> Bool { identical(@areas[lane], probe.area) }

  inline fn follow<F: Formula>(
    edit self,
    lane: Lane,
    _formula: F,
    _point: Point,
    stretch: Stretch,
    stays: Bool,
  ) {
    @areas[lane] = rows.grown(@areas[lane], stretch, stays)
  }
}

// Whole rows of the grid wait until there are `batch_size` points. A batch has room for more, so
// that the last row seldom needs a batch of its own.
const batch_size = 16 * lanes
const rows_per_batch = 24

// The position of one of a grid's columns or rows. There's one more of each than there are cells.
type GridIndex = Int where 0 <= it <= (1 << 56) + 1

// The columns and the rows of a grid that are sampled.
data Block {
  first_column: GridIndex,
  end_column: GridIndex,
  first_row: GridIndex,
  end_row: GridIndex,
}

// Leaves out the columns and the rows on each side that the bounds have cleared.
fn Grid.doubtful_block(self, stages: [Stage]) -> Block {
  claim result.first_column <= result.end_column and result.first_row <= result.end_row

  (first_column, end_column) =
    @doubtful_lines(stages, (from, to) => Frame { ..@frame, left: @x(from), right: @x(to) })
  if first_column == end_column {
    return Block { first_column, end_column, first_row: 0, end_row: 0 }
  }

  columns = Frame { ..@frame, left: @x(first_column), right: @x(end_column - 1) }
  (first_row, end_row) =
    @doubtful_lines(stages, (from, to) => Frame { ..columns, top: @y(from), bottom: @y(to) })
  Block { first_column, end_column, first_row, end_row }
}

// The points that are sampled.
pub spec fn Grid.samples(self, stages: [Stage]) -> [Point] {
  @corners(stages) + @under_pushes(stages)
}

// The corners that are sampled, a row at a time from the top left.
spec fn Grid.corners(self, stages: [Stage]) -> [Point] {
  block = @doubtful_block(stages)
  @first_samples(block, block.end_row)
}

pub spec fn on_grid(grid: Grid?, stages: [Stage]) -> [Fold] {
  if grid is some(some_grid) { model.folds_among(some_grid.samples(stages), stages) } else { [] }
}

spec fn Grid.first_samples(self, block: Block, end_row: GridIndex) -> [Point] {
  if end_row <= block.first_row { return [] }
  @first_samples(block, end_row - 1) + @row_samples(block, end_row - 1, block.end_column)
}

spec fn Grid.row_samples(self, block: Block, row: GridIndex, end_column: GridIndex) -> [Point] {
  if end_column <= block.first_column { return [] }
  @row_samples(block, row, end_column - 1) + [Point(@x(end_column - 1), @y(row))]
}

pub fn Grid.folds(self, stages: [Stage]) -> List<Fold> fails Overflow {
  claim if succeeds {
    identical(result, model.folds_among(@samples(stages), stages))
  }

  var found = @folded_corners(stages)
  proof model.folds_among_both(@corners(stages), @under_pushes(stages), stages)
  add_folds(@under_pushes(stages), stages, edit found)
  found
}

fn Grid.folded_corners(self, stages: [Stage]) -> List<Fold> fails Overflow {
  claim if succeeds {
    identical(result, model.folds_among(@corners(stages), stages))
  }

  block = @doubtful_block(stages)
  Block { first_column, end_column, first_row, end_row } = block
  if first_row == end_row { return [] }

  xs = List.filled_by(end_column - first_column, i => @x(first_column + i))
  var found = List<Fold>(), waiting = List<Point>()
  waiting.reserve(batch_size + xs.size)
  for row in first_row..end_row {
    invariant identical(
      found + model.folds_among(waiting, stages),
      model.folds_among(@first_samples(block, row), stages),
    )
    invariant row < end_row or waiting.is_empty()

    spec earlier = waiting
    y = @y(row)
    for i, x in xs {
      invariant identical(waiting, earlier + @row_samples(block, row, first_column + i))

      waiting.push(Point(x, y))
    }

    proof model.folds_among_both(earlier, @row_samples(block, row, end_column), stages)
    proof model.folds_among_both(
      @first_samples(block, row),
      @row_samples(block, row, end_column),
      stages,
    )
    if waiting.size >= batch_size or row == end_row - 1 {
      add_folds(waiting, stages, edit found)
      waiting.clear()
    }
  }

  found
}

// Returns the range of the columns, or of the rows, that may have a fold or an overflow. `strip`
// gives the frame from one of them to another.
inline fn Grid.doubtful_lines(
  self,
  stages: [Stage],
  strip: fn(Int, Int) -> Frame,
) -> (GridIndex, GridIndex) {
  claim result.0 <= result.1

  var strips = [@frame; lanes]
  for i in 0..lanes {
    strips[i] = strip(@strip_start(i), max(@strip_start(i + 1) - 1, @strip_start(i)))
  }

  doubtful = ~Survey.of(strips, stages).unfolded()
  if doubtful == 0 { return (0, 0) }
  (@strip_start(doubtful.trailing_zeros()), @strip_start(doubtful.bit_width()))
}

fn Grid.strip_start(self, strip: Int) -> GridIndex {
  require 0 <= strip <= lanes

  (@cells + 1) * strip / lanes
}

// Adds those of the points that are folded, as points that are on no outline.
pub simd fn add_folds(points: [Point], stages: [Stage], edit found: List<Fold>) fails Overflow {
  claim if succeeds {
    identical(found, old found + model.folds_among(points, stages))
  }

  simd512.enable()
  var batch = [Row { cargo: Areas {} }; rows_per_batch]
  for start in 0..points.size by rows_per_batch * lanes {
    invariant identical(found, old found + model.folds_among(points[..start], stages))

    count = min(rows_per_batch, (points.size - start).ceil_div(lanes))
    for i in 0..count {
      invariant every done in 0..i { is_loaded(batch[done], points[start + done * lanes..], []) }

      load(edit batch[i], points[start + i * lanes..])
    }

    spec loaded = batch
    rows.warp(edit batch[..count], stages)
    for i, row in batch[..count] {
      invariant identical(
        found,
        old found + model.folds_among(points[..min(start + i * lanes, points.size)], stages),
      )

      first = start + i * lanes
      proof is_warped(loaded[i], row, points[first..], stages)
      add_row(row, points[first..], edit found, proof_only(stages))
      proof model.folds_among_both(
        points[..first],
        points[first..][..min(lanes, points.size - first)],
        stages,
      )
    }
  }
}

inline fn load(edit row: Row<Areas>, points: [Point]) {
  require not points.is_empty()

  claim is_loaded(row, points, [])

  row.points.load(points)
  row.cargo = Areas {}
}

// The row has the first few of the points, after the warps.
inline fn add_row(
  row: Row<Areas>,
  points: [Point],
  edit found: List<Fold>,
  stages: ProofOnly<List<Stage>>,
) fails Overflow {
  proved require is_loaded(row, points, stages)
  claim if succeeds {
    identical(found, old found + model.folds_among(points[..min(lanes, points.size)], stages))
  }

  areas = row.cargo.areas
  finite = lanes_where(lane => row.points.get(lane).taint(0.0 * areas[lane]) == 0.0)
  if finite != every_lane { fail Overflow {} }

  folded = lanes_where(lane => is_folded(areas[lane]))
  if folded == 0 {
    prove every count in 0..min(lanes, points.size) + 1 {
      model.folds_among(points[..count], stages).size == 0
    }

    return
  }

  for lane in 0..min(lanes, points.size) {
    if not has_lane(folded, lane) { continue }
    found.push(Fold {
      outline: none,
      point: points[lane],
      lands_at: row.points.get(lane),
      area: row.cargo.areas[lane],
    })
  }
}
