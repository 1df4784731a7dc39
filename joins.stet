// What counts as a smooth join.
//
// Three jobs ask that, and each draws the line where a mistake costs it least. Each limit is the
// slope, or tangent, of the angle that a join turns by, and they go from the widest down.

import ./shapes { Point }

// handles.stet aims a retracted handle at a join of up to 10 degrees. Drawn artwork has rounded
// numbers, and taking a corner for smooth only moves a handle by a fraction of the tolerance.
const aimed_slope = (10.0).to_radians().tan()

// lines.stet won't sharpen a join of less than a degree. That allows for saved artwork's rounding.
// It's narrower, because each join that's protected can cost the caller a line.
const protected_slope = (1.0).to_radians().tan()

// README.md allows rounding to turn a smooth join this far, so lines may add as much to one.
const rounding_slope = (0.001).to_radians().tan()

// edges.stet takes a badge's join for a crease from about 0.0006 degrees. It's the narrowest,
// because the artwork inherits any turn that's missed. Beside a retracted handle, rounding can turn
// a smooth join by a tenth of this.
const crease_slope = 1e-5

// Whether a retracted handle is left alone at a join, given two steps away from it. Unlike in
// `runs_on`, a step of no length makes no corner.
pub inline fn is_corner(one: Point, other: Point) -> Bool {
  one.cross(other).abs() > -aimed_slope * one.dot(other)
}

// How far a join may turn with lines, given two steps away from it. Returns none if it isn't
// protected.
pub inline fn allowed_slope(one: Point, other: Point) -> F64? {
  if not runs_on(one, other, protected_slope) { return none }

  // One that only turns by rounding has to stay that way.
  if runs_on(one, other, rounding_slope) { return rounding_slope }
  way = one.square_unit()
  slope = (way.cross(other) / way.dot(other)).abs()
  (slope + rounding_slope) / (1.0 - slope * rounding_slope)  // The two angles are added.
}

// Whether a badge's edge has a crease where its slope goes from one of these to the other.
pub fn is_crease(before: F64, after: F64) -> Bool {
  (after - before).abs() > crease_slope * (1.0 + before * after)
}

// Whether two steps away from a join go opposite ways, to within this slope.
pub inline fn runs_on(one: Point, other: Point, slope: F64) -> Bool {
  is_along(one.square_unit(), other.times(-1.0), slope)
}

// Whether the step turns from that way by less than this slope. One of no length goes no way at
// all.
pub inline fn is_along(way: Point, step: Point, slope: F64) -> Bool {
  way.cross(step).abs() < slope * way.dot(step)
}
