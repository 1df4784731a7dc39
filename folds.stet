// Folds: what counts as one, and the search for them in the space between outlines.

import cpu/simd512
import ./formulas { Formula, Overflow, Stage, Stretch }
import ./rows {
  Cargo, Lane, Numbers, Row, every_lane, first_lanes, for_each_lane, lanes, lanes_where,
}
import ./shapes { Frame, Outline, Point }

// A sampled point where the artwork is flipped over, or crushed flat.
pub data Fold {
  // The outline that the point is on, or none if it's a point of the grid.
  outline: Int?,
  // Where it is in the original artwork.
  point: Point,
  lands_at: Point,
  // The factor that areas grow by there, which is 0 or less.
  area: F64,
}

pub inline fn is_folded(area: F64) -> Bool { area <= 0.0 }

// Cuts a frame into equal cells, this many across and down, and samples every corner of them.
pub data Grid { frame: Frame, cells: Size } where cells >= 1

pub fn Grid.over(outlines: [Outline], cells: Size) -> Grid? {
  if cells == 0 { none } else { Grid { frame: try Frame.around(outlines), cells } }
}

// The factor that areas have grown by.
type Areas { areas: Numbers = [1.0; lanes] }

Areas is Cargo {
  inline fn follow<F: Formula>(edit self, lane: Lane, _formula: F, stretch: Stretch) {
    @areas[lane] *= stretch.area()
  }
}

const rows_per_batch = 16

// Returns the folds a row at a time, from the top left.
pub fn Grid.folds(self, stages: [Stage]) -> List<Fold> fails Overflow {
  xs = List.filled_by(@cells + 1, column => @mix(@frame.left, @frame.right, column))
  var found = List<Fold>(), waiting = List<Point>()
  for row in 0..=@cells {
    y = @mix(@frame.top, @frame.bottom, row)
    for x in xs { waiting.push(Point(x, y)) }
    if waiting.size >= 2 * rows_per_batch * lanes or row == @cells {
      add_folds(waiting, stages, edit found)
      waiting.clear()
    }
  }

  found
}

fn Grid.mix(self, low: F64, high: F64, line: Int) -> F64 {
  share = F64(line) / F64(@cells)
  (1.0 - share) * low + share * high
}

// Adds those of the points that are folded, as points that are on no outline.
pub simd fn add_folds(points: [Point], stages: [Stage], edit found: List<Fold>) fails Overflow {
  simd512.enable()
  var batch = [Row { cargo: Areas {} }; rows_per_batch]
  for start in 0..points.size by rows_per_batch * lanes {
    count = min(rows_per_batch, (points.size - start).ceil_div(lanes))
    for i in 0..count {
      batch[i].points.load(points[start + i * lanes..])
      batch[i].cargo = Areas {}
    }

    rows.warp(edit batch[..count], stages)
    for i, row in batch[..count] {
      (first, areas) = (start + i * lanes, row.cargo.areas)
      finite = lanes_where(lane => row.points.get(lane).taint(0.0 * areas[lane]) == 0.0)
      if finite != every_lane { fail Overflow {} }

      folded = lanes_where(lane => is_folded(areas[lane])) & first_lanes(points.size - first)
      for_each_lane(folded, lane => {
        (point, lands_at) = (points[first + lane], row.points.get(lane))
        found.push(Fold { outline: none, point, lands_at, area: row.cargo.areas[lane] })
      })
    }
  }
}
