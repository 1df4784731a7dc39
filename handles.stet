// Keeps a smooth join smooth where a handle is retracted.
//
// A fitted curve's handles are its piece's warped tangents. A retracted one has no length, so the
// curve takes its direction from a further control point, which the warps have moved out of line.
// Such a handle is pulled out a little, the way that the warped outline really goes.
//
// If both handles were on one end, rounding alone can move one out of line. That one is put back.

import ./arithmetic { greater, lesser }
import ./formulas { Stage }
import ./joins
import ./parts { Part }
import ./shapes { Cubic, Point }

// A handle comes out by at most this share of the tolerance. That moves its curve by less than a
// quarter of what `fitting.margin` leaves spare.
const reach = 1.0 / 32.0

pub inline fn has_retracted(curve: Cubic) -> Bool {
  is_retracted(curve.first, curve.start) | is_retracted(curve.second, curve.end)
}

// One that's very nearly on its point counts too, since rounding turns it any way.
inline fn is_retracted(handle: Point, point: Point) -> Bool {
  handle.minus(point).taxicab_length() <= 1e-9 * point.taxicab_length()
}

// The curve was fitted to `part`, which joins the parts before and after it, if there are any.
pub inline fn aimed(
  curve: Cubic,
  part: Part,
  before: Part?,
  after: Part?,
  stages: [Stage],
  tolerance: F64,
) -> Cubic {
  claim identical(result.start, curve.start) and identical(result.end, curve.end)

  var mended = with_handles_out(curve, part, before, after, stages, tolerance)
  if has_slipped(mended, part.source) {
    mended.first = mended.end
  } else if has_slipped(mended.reversed(), part.source.reversed()) {
    mended.second = mended.start
  }

  mended
}

// Whether both handles were on the source's end, and only rounding has moved the first one off the
// curve's. It's measured from the start, so it keeps that point's rounding too.
inline fn has_slipped(curve: Cubic, source: Cubic) -> Bool {
  rounding =
    1e-9 * curve.end.minus(curve.start).taxicab_length() + 1e-14 * curve.end.taxicab_length()
  source.first == source.end
    and source.second == source.end
    and curve.second == curve.end
    and curve.first.minus(curve.end).taxicab_length() <= rounding
}

// A handle stays as it is at a loose end or a corner, or if the curve already goes the right way.
inline fn with_handles_out(
  curve: Cubic,
  part: Part,
  before: Part?,
  after: Part?,
  stages: [Stage],
  tolerance: F64,
) -> Cubic {
  if stages.is_empty() { return curve }
  leaving = true_way(curve, head_of(part), before.map(other => tail_of(other)), stages)
  arriving = true_way(curve.reversed(), tail_of(part), after.map(other => head_of(other)), stages)
  if leaving is none and arriving is none { return curve }

  // On a tiny curve, a longer handle would make a loop.
  size = greater(
    curve.end.minus(curve.start).taxicab_length(),
    curve.second.minus(curve.first).taxicab_length(),
  )
  length = lesser(reach * tolerance, size / 4.0)
  pulled = Cubic {
    ..curve,
    first: pulled_out(curve.first, curve.start, leaving, length),
    second: pulled_out(curve.second, curve.end, arriving, length),
  }

  if worst_miss(pulled, leaving, arriving) + 1e-9 < worst_miss(curve, leaving, arriving) {
    pulled
  } else {
    curve
  }
}

// One end of a part, and the way into the part from there.
type End { point: Point, way: Point }

inline fn head_of(part: Part) -> End { end_at(part.source, part.interval.start) }

inline fn tail_of(part: Part) -> End {
  end_at(part.source.reversed(), 1.0 - (part.interval.start + part.interval.length))
}

inline fn end_at(curve: Cubic, t: F64) -> End {
  End { point: if t == 0.0 { curve.start } else { curve.at(t) }, way: curve.way_from(t) }
}

// The way that the curve should leave its start, if its handle there is retracted at a smooth join.
// Returns none where the warps crush the artwork.
inline fn true_way(curve: Cubic, own: End, other: End?, stages: [Stage]) -> Point? {
  if not is_retracted(curve.first, curve.start) { return none }
  if joins.is_corner(own.way, (try other).way) { return none }

  var point = own.point, step = own.way
  for stage in stages { (point, step) = stage.follow(point, step, is_end: false) }

  way = step.taxicab_unit()
  if way.is_finite() { way } else { none }
}

inline fn pulled_out(handle: Point, point: Point, way: Point?, length: F64) -> Point {
  if way is some(unit) and handle.minus(point).taxicab_length() < length {
    point.plus(unit.times(length))
  } else {
    handle
  }
}

// About how many radians the curve is from going those ways.
inline fn worst_miss(curve: Cubic, leaving: Point?, arriving: Point?) -> F64 {
  greater(miss(curve, leaving), miss(curve.reversed(), arriving))
}

inline fn miss(curve: Cubic, way: Point?) -> F64 {
  wanted = way else return 0.0
  curve.way_out().taxicab_unit().minus(wanted).taxicab_length()
}
