// A push's fold is found wherever the grid happens to fall.

import bend { Frame, Options, Point, Warp }
import ./plain { distance }
import ./samples { rectangle }

const bar_frame = Frame { left: 0.0, top: 0.0, right: 1600.0, bottom: 100.0 }
const spot = Point(825.0, 50.0)
const downward = Point(0.0, 20.0)

test "a push's fold is found between the grid's columns" {
  bent = bend.apply([rectangle(bar_frame)], [:push(spot, radius: 24.0, offset: downward)])
  expect bent.folds != []
  expect bent.folds.all(fold => fold.outline is none and distance(fold.point, spot) < 24.0)
  expect bent.safe_strength == 0.65
}

test "a push's fold is found where an earlier warp has put the artwork" {
  warps: List<Warp> = [
    :corners(
      bar_frame,
      Point(0.0, 0.0),
      Point(3200.0, 0.0),
      Point(3200.0, 200.0),
      Point(0.0, 200.0),
    ),
    :push(Point(1650.0, 100.0), radius: 24.0, offset: downward),
  ]

  bent = bend.apply([rectangle(bar_frame)], warps)
  expect bent.folds != [] and bent.folds.all(fold => distance(fold.point, spot) < 12.0)
  expect bent.safe_strength == 0.65
}

test "there's no fold if a push is too weak, if it folds outside the frame, or with no grid" {
  (center, offset, grid_cells) =
    each((spot, Point(0.0, 13.0), 32), (Point(825.0, 200.0), downward, 32), (spot, downward, 0))
  bent = bend.apply([rectangle(bar_frame)], [:push(center, 24.0, offset)], Options { grid_cells })
  expect bent.folds == [] and bent.safe_strength == 1.0
}
