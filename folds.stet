// Folds: what counts as one, and the search for them in the space between outlines.

import cpu/simd512
import ./bounds { Survey }
import ./formulas { Formula, Overflow, Stage, Stretch }
import ./model { Probe }
import ./rows {
  Cargo, Lane, Numbers, Row, every_lane, first_lanes, for_each_lane, lanes, lanes_where,
}
import ./shapes { Frame, Outline, Point, widened }

// A sampled point where the artwork is flipped over, or crushed flat.
pub data Fold {
  // The outline that the point is on, or none if it's a point of the grid.
  outline: Int?,
  // Where it is in the original artwork.
  point: Point,
  lands_at: Point,
  // The factor that areas grow by there, which is 0 or less.
  area: F64,
}

pub inline fn is_folded(area: F64) -> Bool { area <= 0.0 }

// Cuts a frame into equal cells, this many across and down, and samples every corner of them.
pub data Grid { frame: Frame, cells: Size } where cells >= 1

// The hulls are the frames around the outlines' control points.
pub fn Grid.over(outlines: [Outline], hulls: [Frame], cells: Size) -> Grid? {
  require hulls.size == outlines.size

  if cells == 0 { return none }
  var frame = Frame.at((try outlines.first()).start)
  for i, outline in outlines {
    if frame.union(hulls[i]) != frame { frame = widened(frame, outline) }
  }

  Grid { frame, cells }
}

fn Grid.x(self, column: Int) -> F64 { @frame.x_at(F64(column) / F64(@cells)) }

fn Grid.y(self, row: Int) -> F64 { @frame.y_at(F64(row) / F64(@cells)) }

// The factor that areas have grown by.
type Areas { areas: Numbers = [1.0; lanes] }

Areas is Cargo {
  spec fn holds(self, lane: Lane, probe: Probe) -> Bool { identical(@areas[lane], probe.area) }

  inline fn follow<F: Formula>(edit self, lane: Lane, _formula: F, stretch: Stretch, stays: Bool) {
    @areas[lane] = rows.grown(@areas[lane], stretch, stays)
  }
}

// Whole rows of the grid wait until there are `batch_size` points. A batch has room for more, so
// that the last row seldom needs a batch of its own.
const batch_size = 16 * lanes
const rows_per_batch = 24

// Returns the folds a row at a time, from the top left.
pub fn Grid.folds(self, stages: [Stage]) -> List<Fold> fails Overflow {
  (first_column, end_column) =
    @doubtful_lines(stages, (from, to) => Frame { ..@frame, left: @x(from), right: @x(to) })
  if first_column == end_column { return [] }

  xs = List.filled_by(end_column - first_column, i => @x(first_column + i))
  columns = Frame { ..@frame, left: @x(first_column), right: @x(end_column - 1) }
  (first_row, end_row) =
    @doubtful_lines(stages, (from, to) => Frame { ..columns, top: @y(from), bottom: @y(to) })
  var found = List<Fold>(), waiting = List<Point>()
  waiting.reserve(batch_size + xs.size)
  for row in first_row..end_row {
    y = @y(row)
    for x in xs { waiting.push(Point(x, y)) }
    if waiting.size >= batch_size or row == end_row - 1 {
      add_folds(waiting, stages, edit found)
      waiting.clear()
    }
  }

  found
}

// Returns the range of the columns, or of the rows, that may have a fold or an overflow. `strip`
// gives the frame from one of them to another.
inline fn Grid.doubtful_lines(self, stages: [Stage], strip: fn(Int, Int) -> Frame) -> (Int, Int) {
  var strips = [@frame; lanes]
  for i in 0..lanes {
    strips[i] = strip(@strip_start(i), max(@strip_start(i + 1) - 1, @strip_start(i)))
  }

  doubtful = ~Survey.of(strips, stages).unfolded()
  if doubtful == 0 { return (0, 0) }
  (@strip_start(doubtful.trailing_zeros()), @strip_start(doubtful.bit_width()))
}

fn Grid.strip_start(self, strip: Int) -> Int { (@cells + 1) * strip / lanes }

// Adds those of the points that are folded, as points that are on no outline.
pub simd fn add_folds(points: [Point], stages: [Stage], edit found: List<Fold>) fails Overflow {
  simd512.enable()
  var batch = [Row { cargo: Areas {} }; rows_per_batch]
  for start in 0..points.size by rows_per_batch * lanes {
    count = min(rows_per_batch, (points.size - start).ceil_div(lanes))
    for i in 0..count {
      batch[i].points.load(points[start + i * lanes..])
      batch[i].cargo = Areas {}
    }

    rows.warp(edit batch[..count], stages)
    for i, row in batch[..count] {
      (first, areas) = (start + i * lanes, row.cargo.areas)
      finite = lanes_where(lane => row.points.get(lane).taint(0.0 * areas[lane]) == 0.0)
      if finite != every_lane { fail Overflow {} }

      folded = lanes_where(lane => is_folded(areas[lane])) & first_lanes(points.size - first)
      for_each_lane(folded, lane => {
        (point, lands_at) = (points[first + lane], row.points.get(lane))
        found.push(Fold { outline: none, point, lands_at, area: row.cargo.areas[lane] })
      })
    }
  }
}
