// The round, soft brush of a twist or a push, and all that's known of how it fades out.
//
// Its weight is (1 - d²)³ at d radii from its center. That meets 0 at the rim with no jump in slope
// or curvature, so it leaves no crease. Lengths here are in radii, unless they're in a Point.

import ./arithmetic { greater, lesser }
import ./shapes { Point }

// The weight falls fastest at this distance from the center, and by at most this much in a radius.
pub const steepest_distance = steepest_along(1.0)
pub const steepest_fall = 1.72

// The weight's second derivative is at most this, and its third is at most 48.
pub const sharpest_bend = 6.0

// The distance from the center times the weight there is at most this.
pub const widest_swing = 0.24

// Returns 1 - d², or 0 outside the rim.
pub inline fn fade_at(distance_squared: F64) -> F64 { greater(1.0 - distance_squared, 0.0) }

pub inline fn weight(fade: F64) -> F64 { fade * fade * fade }

pub data Brush {
  center: Point,
  scale: F64,
  // Up to this many radii away, squared, a weight of 0 isn't multiplied by anything infinite.
  horizon: F64,
}

pub fn Brush.new(center: Point, radius: F64, amount: F64) -> Brush {
  is_moderate = 1e-100 < radius < 1e100 and amount < 1e100
  Brush { center, scale: 1.0 / radius, horizon: if is_moderate { 1e100 } else { 0.0 } }
}

pub inline fn Brush.leaves_alone(self, point: Point) -> Bool {
  distance = point.minus(@center).times(@scale).length_squared()
  (distance >= 1.0) & (distance < @horizon)
}

// Returns the weight at a point, and the weight's gradient there.
pub inline fn Brush.weigh(self, point: Point) -> (F64, Point) {
  in_radii = point.minus(@center).times(@scale)
  fade = fade_at(in_radii.length_squared())
  (weight(fade), in_radii.times(-6.0 * @scale * fade * fade))
}

// Returns 1 - d², which is negative outside the rim, and how fast that changes along the step.
pub inline fn Brush.depth(self, point: Point, step: Point) -> (F64, F64) {
  (arm, factor) = (point.minus(@center).times(@scale), -2.0 * @scale)
  (-arm.dot_plus(arm, -1.0), arm.dot(step) * factor)
}

// Returns the length of the step in radii, or 0 if the brush is more than a step away.
pub inline fn Brush.stride(self, point: Point, step: Point) -> F64 {
  length = step.times(@scale).length_squared().sqrt()
  is_near = point.minus(@center).times(@scale).length_squared() <= (1.0 + length) * (1.0 + length)
  if is_near { length } else { 0.0 }
}

// Whether a step may be longer than a radius divided by `count`, with a margin for rounding.
pub inline fn Brush.is_long(self, step: Point, count: F64) -> Bool {
  (step.x.abs() + step.y.abs()) * (@scale * count) > 0.99
}

// The weight on a straight line through the brush, at a distance from the line's middle. The depth
// is 1 - d² at that middle.
pub fn weight_along(at: F64, depth: F64) -> F64 { (depth - at * at).powi(3) }

// How fast that weight falls along the line.
pub fn fall_along(at: F64, depth: F64) -> F64 { 6.0 * at * (depth - at * at).powi(2) }

// How fast that fall grows.
pub fn steepening_along(at: F64, depth: F64) -> F64 {
  6.0 * (depth - at * at) * (depth - 5.0 * at * at)
}

// Where that fall is fastest.
pub fn steepest_along(depth: F64) -> F64 { (0.2 * depth).sqrt() }

// The most that the weight falls in a step of this length, at the rate that it has anywhere that's
// at least `gap` from the center and at most `ahead` of it, in the step's direction.
//
// At u ahead, that rate is 6 u (1 - d²)². So the worst place is as near the steepest distance as
// those allow, and as far ahead.
pub inline fn greatest_fall(length: F64, gap: F64, ahead: F64) -> F64 {
  distance = greater(gap, lesser(ahead, steepest_distance))
  fade = fade_at(distance * distance)
  6.0 * length * lesser(ahead, distance) * fade * fade
}
