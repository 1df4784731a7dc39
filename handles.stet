// Keeps a smooth join smooth where a handle is retracted.
//
// A fitted curve's handles are its piece's warped tangents. A retracted one has no length, so the
// curve takes its direction from a further control point, which the warps have moved out of line.
// There are two ways to mend that. If the warps have turned the curve, the handle is aimed: it's
// pulled out a little, the way that the warped outline really goes. If both handles were on one
// end, and only rounding has moved the further one, that's put back.

import ./arithmetic { greater, lesser }
import ./formulas { Stage }
import ./joins
import ./parts { Part }
import ./retraction { has_slipped, is_retracted }
import ./shapes { Cubic, Point }

// A handle comes out by at most this share of the tolerance. That moves its curve by less than a
// quarter of what `fitting.margin` leaves spare.
const reach = 1.0 / 32.0

// The curve was fitted to `part`, which joins the parts before and after it, if there are any.
// Aiming comes first, since an end whose handle has come out needs nothing put back.
pub inline fn mended(
  curve: Cubic,
  part: Part,
  before: Part?,
  after: Part?,
  stages: [Stage],
  tolerance: F64,
) -> Cubic {
  claim identical(result.start, curve.start) and identical(result.end, curve.end)

  put_back(aimed(curve, part, before, after, stages, tolerance), part.source)
}

// A handle stays as it is at a loose end or a corner, or if the curve already goes the right way.
inline fn aimed(
  curve: Cubic,
  part: Part,
  before: Part?,
  after: Part?,
  stages: [Stage],
  tolerance: F64,
) -> Cubic {
  if stages.is_empty() { return curve }
  leaving = true_way(curve, head_of(part), before.map(other => tail_of(other)), stages)
  arriving = true_way(curve.reversed(), tail_of(part), after.map(other => head_of(other)), stages)
  if leaving is none and arriving is none { return curve }

  // On a tiny curve, a longer handle would make a loop.
  size = greater(
    curve.end.minus(curve.start).taxicab_length(),
    curve.second.minus(curve.first).taxicab_length(),
  )
  length = lesser(reach * tolerance, size / 4.0)
  pulled = Cubic {
    ..curve,
    first: pulled_out(curve.first, curve.start, leaving, length),
    second: pulled_out(curve.second, curve.end, arriving, length),
  }

  if worst_miss(pulled, leaving, arriving) + 1e-9 < worst_miss(curve, leaving, arriving) {
    pulled
  } else {
    curve
  }
}

inline fn put_back(curve: Cubic, source: Cubic) -> Cubic {
  if belongs_on_end(curve, source) { return Cubic { ..curve, first: curve.end } }
  if belongs_on_end(curve.reversed(), source.reversed()) {
    return Cubic { ..curve, second: curve.start }
  }

  curve
}

// Whether both handles were on the source's end, and only rounding keeps the first off the curve's.
inline fn belongs_on_end(curve: Cubic, source: Cubic) -> Bool {
  source.first == source.end
    and source.second == source.end
    and curve.second == curve.end
    and has_slipped(curve)
}

// One end of a part, and the way into the part from there.
type End { point: Point, way: Point }

inline fn head_of(part: Part) -> End { end_at(part.source, part.interval.start) }

inline fn tail_of(part: Part) -> End {
  end_at(part.source.reversed(), 1.0 - (part.interval.start + part.interval.length))
}

inline fn end_at(curve: Cubic, t: F64) -> End {
  End { point: if t == 0.0 { curve.start } else { curve.at(t) }, way: curve.way_from(t) }
}

// The way that the curve should leave its start, if its handle there is retracted at a smooth join.
// Returns none where the warps crush the artwork.
inline fn true_way(curve: Cubic, own: End, other: End?, stages: [Stage]) -> Point? {
  if not is_retracted(curve.first, curve.start) { return none }
  if joins.is_corner(own.way, (try other).way) { return none }

  var point = own.point, step = own.way
  for stage in stages { (point, step) = stage.follow(point, step, is_end: false) }

  way = step.taxicab_unit()
  if way.is_finite() { way } else { none }
}

inline fn pulled_out(handle: Point, point: Point, way: Point?, length: F64) -> Point {
  if way is some(unit) and handle.minus(point).taxicab_length() < length {
    point.plus(unit.times(length))
  } else {
    handle
  }
}

// About how many radians the curve is from going those ways.
inline fn worst_miss(curve: Cubic, leaving: Point?, arriving: Point?) -> F64 {
  greater(miss(curve, leaving), miss(curve.reversed(), arriving))
}

inline fn miss(curve: Cubic, way: Point?) -> F64 {
  wanted = way else return 0.0
  curve.way_out().taxicab_unit().minus(wanted).taxicab_length()
}
