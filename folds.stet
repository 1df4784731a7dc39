// Folds: what counts as one, and the search for them in the space between outlines.

import ./batch { Batch, SampleBatch, batch_size }
import ./formulas { Overflow, Stage }
import ./shapes { Frame, Outline, Point }

// A sampled point where the artwork is flipped over, or crushed flat.
pub data Fold {
  // The outline that the point is on, or none if it's a point of the grid.
  outline: Int?,
  // Where it is in the original artwork.
  point: Point,
  lands_at: Point,
  // The factor that areas grow by there, which is 0 or less.
  area: F64,
}

pub inline fn is_folded(area: F64) -> Bool { area <= 0.0 }

// Cuts a frame into equal cells, this many across and down, and samples every corner of them.
pub data Grid { frame: Frame, cells: Size } where cells >= 1

pub fn Grid.over(outlines: [Outline], cells: Size) -> Grid? {
  if cells == 0 { none } else { Grid { frame: try Frame.around(outlines), cells } }
}

fn Grid.point(self, column: Int, row: Int) -> Point {
  (u, v) = (F64(column) / F64(@cells), F64(row) / F64(@cells))
  Point((1.0 - u) * @frame.left + u * @frame.right, (1.0 - v) * @frame.top + v * @frame.bottom)
}

// Returns the folds a row at a time, from the top left.
pub fn Grid.folds(self, stages: [Stage]) -> List<Fold> fails Overflow {
  var batch = SampleBatch {}, found = List<Fold>(), waiting = List<Point>()
  for row in 0..=@cells {
    for column in 0..=@cells {
      waiting.push(@point(column, row))
      if waiting.size == batch_size or (row == @cells and column == @cells) {
        add_folds(edit batch, waiting, stages, edit found)
        waiting.clear()
      }
    }
  }

  found
}

fn add_folds(edit batch: SampleBatch, points: [Point], stages: [Stage], edit found: List<Fold>)
    fails Overflow {
  require points.size <= batch_size

  for slot, point in points { batch.load(slot, point, Point(0.0, 0.0)) }
  batch.warp(stages)
  for slot, point in points {
    (lands_at, area) = (batch.points.get(slot), batch.areas[slot])
    if not (lands_at.is_finite() and area.is_finite()) { fail Overflow {} }
    if is_folded(area) { found.push(Fold { outline: none, point, lands_at, area }) }
  }
}
