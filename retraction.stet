// What counts as a retracted handle.
//
// That's one that's on its point, or so near that only rounding says which way it goes. The three
// tests measure the same gap, and differ in which rounding they have to allow for.

import ./arithmetic { greater, last_digits }
import ./shapes { Cubic, Point }

// A handle that's this share of some larger length is too short to have a direction of its own.
const speck = 1e-9

inline fn is_within(handle: Point, point: Point, slack: F64) -> Bool {
  handle.minus(point).taxicab_length() <= slack
}

// For a fitted curve's handle, which was added to its point and so is rounded as that is. This only
// decides whether to try aiming it, so it can be generous.
pub inline fn is_retracted(handle: Point, point: Point) -> Bool {
  is_within(handle, point, speck * point.taxicab_length())
}

pub inline fn has_retracted(curve: Cubic) -> Bool {
  is_retracted(curve.first, curve.start) | is_retracted(curve.second, curve.end)
}

// For a fitted curve's first handle, when it should be on the far end. It was measured from the
// start, so its rounding goes by the whole curve's length. This decides whether it's moved, so it
// only allows for the last digits of the coordinates.
pub inline fn has_slipped(curve: Cubic) -> Bool {
  length = curve.end.minus(curve.start).taxicab_length()
  is_within(curve.first, curve.end, speck * length + last_digits * curve.end.taxicab_length())
}

// For a handle of a badge's curve, which is moved too. A badge keeps the rounding from wherever it
// was drawn, so this goes by the curve's size as well as by the coordinates that it has now.
pub fn is_drawn_on(handle: Point, end: Point, size: F64, coordinates: F64) -> Bool {
  is_within(handle, end, greater(last_digits * coordinates, speck * size))
}
