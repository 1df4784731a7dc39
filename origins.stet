// Runs a warp backward, to find the points that it takes to a target. There are several where it
// lays the picture over itself. One that doesn't exist may be given as a point that isn't finite.

import math { pi, tau }
import ./arithmetic { quadratic_roots, solve }
import ./brushes { fall_along, steepening_along, steepest_along, weight_along }
import ./formulas { Arc, Bulge, Corners, Fill, Push, Stage, Twist, Wave }
import ./shapes { Frame, Point }

// An arc can wind any number of layers onto one spot, and each push that folds can triple them. So
// a search follows only this many, or it might never end.
pub const most_layers = 10_000

// Only those in the picture are wanted, and others may be left out.
pub fn of(target: Point, stage: Stage, picture: Frame) -> List<Point> {
  match stage {
    :arc(arc) => {
      under_arc(target, arc, picture.center().x, picture.width() * arc.curvature.abs() / tau)
    }
    :wave(wave) => [Stage.wave(Wave { ..wave, amplitude: -wave.amplitude }).move(target).point]
    :bulge(bulge) => [under_bulge(target, bulge)]
    :corners(corners) => under_corners(target, corners)
    :twist(twist) => [Stage.twist(Twist { ..twist, turns: -twist.turns }).move(target).point]
    :push(push) => under_push(target, push)
    :fill(fill) => [under_fill(target, fill)]
  }
}

// They include the nearest to the guide, and the next on each side of that.
pub fn near(target: Point, stage: Stage, guide: Point) -> List<Point> {
  :arc(arc) = stage else return of(target, stage, Frame.at(guide))
  under_arc(target, arc, guide.x, half_span: 2.0)
}

// There's one in every half turn, first on this side of the circle's center and then beyond it.
// This looks as many half turns as `half_span` on each side of x.
fn under_arc(target: Point, arc: Arc, x: F64, half_span: F64) -> List<Point> {
  arm = target.minus(arc.center)
  (sine, cosine) = (arm.x * arc.curvature, 1.0 - arm.y * arc.curvature)
  (spread, angle) = (sine.hypot(cosine), sine.atan2(cosine))

  // The first is the radius times 1 - spread, in a form that keeps a gentle arc's digits.
  depths = [(arm.y * (1.0 + cosine) - arm.x * sine) / (1.0 + spread), arc.radius * (1.0 + spread)]

  // If a picture's bounds say nothing, it takes the half turns nearest the arc's frame.
  (lead, most) = (((x - arc.center.x) * arc.curvature - angle) / pi, most_layers / 2)
  middle = lead.to_int(-(1 << 53), 1 << 53) else 0
  reach = half_span.ceil().to_int(0, most) else most
  List.filled_by(2 * reach + 1, i => {
    count = middle - reach + i
    arc.center.plus(Point((angle + F64(count) * pi) * arc.radius, depths[count.floor_mod(2)]))
  })
}

fn under_bulge(target: Point, bulge: Bulge) -> Point {
  factor = Stage.bulge(bulge).move(target).stretch.down.y
  Point(target.x, bulge.center.y + (target.y - bulge.center.y) / factor)
}

// A point that's x across and y down from the frame's corner lands x across + y down + x y skew
// from where that corner does. Leaving out x gives a quadratic in y.
fn under_corners(target: Point, corners: Corners) -> List<Point> {
  corner = Stage.corners(corners).move(corners.origin)
  (arm, across, down) = (target.minus(corner.point), corner.stretch.across, corner.stretch.down)
  skew = corners.skew.times(corners.scale.x).times(corners.scale.y)
  (p, q, r) = (skew.cross(down), 0.5 * (arm.cross(skew) + across.cross(down)), arm.cross(across))
  quadratic_roots(p, q, r).map(y => {
    row = across.plus(skew.times(y))
    corners.origin.plus(Point(arm.minus(down.times(y)).dot(row) / row.length_squared(), y))
  })
}

// A fill spaces x evenly, and at each x it spaces y evenly.
fn under_fill(target: Point, fill: Fill) -> Point {
  corner = fill.move(fill.origin, 0.0)
  x = fill.origin.x + (target.x - corner.point.x) / corner.stretch.across.x
  top = fill.move(Point(x, fill.origin.y), 0.0)
  Point(x, fill.origin.y + (target.y - top.point.y) / top.stretch.down.y)
}

// A push slides points along lines, so this searches the target's line, in radii from its middle.
// Along it the landings go forward, then back if the push folds there, and then forward again.
fn under_push(target: Point, push: Push) -> List<Point> {
  arm = target.minus(push.brush.center).times(push.brush.scale)
  (way, length) = (push.offset.unit(), push.length_in_radii())
  (goal, depth) = (arm.dot(way), 1.0 - arm.cross(way) * arm.cross(way))
  rim = depth.sqrt()
  if not -rim < goal < rim + length { return [target] }

  steepest = steepest_along(depth)
  var back = steepest, forward = steepest
  if length * fall_along(steepest, depth) > 1.0 {
    (back, forward) = (turn(0.0, steepest, length, depth), turn(rim, steepest, length, depth))
  }

  var found = List<Point>()
  for (least, most) in [(-rim, back), (forward, back), (forward, rim)] {
    if pushed(least, length, depth) <= goal < pushed(most, length, depth) {
      origin = solve(least, most, goal, at => {
        (pushed(at, length, depth), 1.0 - length * fall_along(at, depth))
      })

      found.push(target.minus(push.offset.times(weight_along(origin, depth))))
    }
  }

  if goal >= rim { found.push(target) }
  found
}

// Where a push of this length takes a place on a line through its brush.
fn pushed(at: F64, length: F64, depth: F64) -> F64 { at + length * weight_along(at, depth) }

// Where those landings turn round, between a place on the line and its steepest.
fn turn(from: F64, steepest: F64, length: F64, depth: F64) -> F64 {
  solve(from, steepest, 1.0 / length, at => (fall_along(at, depth), steepening_along(at, depth)))
}
