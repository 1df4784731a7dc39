// Outlines under a fill get a corner at each crease, and stay within the tolerance.

import bend { Options, Outline, Point, Warp }
import ./drawn { bar_frame, polygon, redrawn, shield }
import ./plain { distance }
import ./samples { line }

const into_shield: List<Warp> = [:fill(bar_frame, shield, left: 0.0, right: 400.0)]

test "a line that ends on a crease stays one straight curve, whichever side rounding puts it" {
  x = 600.0 + each(0.0, 1e-12, -1e-12)
  kite =
    redrawn(polygon([(x, 100.0), (0.0, 100.0), (x, 50.0), (1600.0, 50.0)]), 0, each(false, true))
  bent = bend.apply([kite], into_shield, Options { max_halvings: 0 }).outlines[0]
  expect plain.worst_error(kite, bent, into_shield) is some(error) and error < 1e-6
}

test "an upright stem along a crease stays one upright curve" {
  bent = bend.apply([line(Point(600.0, -20.0), Point(600.0, 130.0))], into_shield).outlines[0]
  expect plain.curves(bent) is [curve] and curve.all(point => point.x.is_near(150.0, 1e-9))
}
