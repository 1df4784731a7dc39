// Moves a list of loose points, and works out the stretching at each.

import cpu/simd512
import ./formulas { Formula, Moved, Overflow, Stage, Stretch }
import ./model { Probe }
import ./rows { Cargo, Lane, Points, Row, every_lane, lanes, lanes_where }
import ./shapes { Point }

const rows_per_batch = 16

// How many points a core takes at a time.
const chunk_size = 1280

// Two tiny steps from each point.
type Axes { across: Points = Points {}, down: Points = Points {} }

Axes is Cargo {
  // Nothing is claimed of the stretching.
  spec fn holds(self, _lane: Lane, _probe: Probe) -> Bool { true }

  inline fn follow<F: Formula>(
    edit self,
    lane: Lane,
    formula: F,
    _point: Point,
    stretch: Stretch,
    stays: Bool,
  ) {
    @across.carry(lane, formula, stretch, stays)
    @down.carry(lane, formula, stretch, stays)
  }
}

// A point that isn't finite to begin with counts as an overflow too.
pub fn move(points: [Point], stages: [Stage]) -> List<Moved> fails Overflow {
  origin = Point(0.0, 0.0)
  blank = Moved { point: origin, stretch: Stretch { across: origin, down: origin } }

  var all_moved = List.filled(points.size, blank)
  all_moved.parallel_chunks(chunk_size, (start, edit chunk) => {
    move_chunk(points[start..start + chunk.size], stages, edit chunk)
  })

  all_moved
}

simd fn move_chunk(points: [Point], stages: [Stage], edit all_moved: [Moved]) fails Overflow {
  require all_moved.size == points.size

  simd512.enable()
  var batch = [Row { cargo: Axes {} }; rows_per_batch]
  for start in 0..points.size by rows_per_batch * lanes {
    count = min(rows_per_batch, (points.size - start).ceil_div(lanes))
    for i in 0..count {
      load(edit batch[i], points[start + i * lanes..])

      // The results' memory is likely to be in the cache of the core that allocated it.
      for lane in 0..lanes { all_moved.prefetch(start + i * lanes + lane) }
    }

    rows.warp(edit batch[..count], stages)
    for i in 0..count { store(batch[i], edit all_moved[start + i * lanes..]) }
  }
}

inline fn load(edit row: Row<Axes>, points: [Point]) {
  row.points.load(points)
  for lane in 0..lanes {
    row.cargo.across.set(lane, Point(1.0, 0.0))
    row.cargo.down.set(lane, Point(0.0, 1.0))
  }
}

inline fn store(row: Row<Axes>, edit all_moved: [Moved]) fails Overflow {
  finite = lanes_where(lane => {
    Moved { point, stretch } = moved_in(row, lane)
    stretch.down.taint(stretch.across.taint(point.taint(0.0))) == 0.0
  })

  if finite != every_lane { fail Overflow {} }
  if all_moved.size >= lanes {
    for lane in 0..lanes { all_moved[lane] = moved_in(row, lane) }
  } else {
    for lane in 0..all_moved.size { all_moved[lane] = moved_in(row, lane) }
  }
}

inline fn moved_in(row: Row<Axes>, lane: Lane) -> Moved {
  stretch = Stretch { across: row.cargo.across.get(lane), down: row.cargo.down.get(lane) }
  Moved { point: row.points.get(lane), stretch }
}
