// Turns the straight curves of bent outlines into lines.
//
// A straight curve's handles may still point another way than its line does. So it stays cubic if
// that line would sharpen a smooth join. It also does if the line might leave the
// tolerance, which can only happen under a fill.

import ./arithmetic { greater, lesser }
import ./formulas { Stage }
import ./joins { allowed_slope, is_along, runs_on }
import ./parts { Part }
import ./shapes { Cubic, Outline, Point }

// A curve is straight if both of its handles are within this share of the tolerance of its line.
const reach = 0.1

// If a line's samples are within this share of the tolerance, all of it is within the tolerance,
// even where a badge's faint details bring the samples nearer and take the rest further away.
const sure = 0.85

// Under a fill, `parts` has the part of a segment that each curve stands for. Otherwise it's empty.
pub fn straightened(
  take outline: Outline,
  parts: [Part],
  stages: [Stage],
  tolerance: F64,
) -> Outline {
  proved require outline.segments.is_empty() or parts.size <= outline.segments.size
  claim never panics
  claim terminates
  claim is_straightened(result, outline, tolerance)
  claim if parts.is_empty() { has_free_lines(result, outline, tolerance) }

  var chosen = straight_curves(outline, tolerance) else return outline
  keep_smooth(outline, edit chosen)
  keep_tolerance(outline, parts, stages, tolerance, edit chosen)
  for i, edit segment in outline.segments {
    if chosen[i] { segment = :line(segment.end()) }
  }

  outline
}

// Whether the only change is that some straight curves have become lines between the same ends.
pub spec fn is_straightened(after: Outline, before: Outline, tolerance: F64) -> Bool {
  identical(after.start, before.start)
    and after.is_closed == before.is_closed
    and after.segments.size == before.segments.size
    and every i, segment in before.segments {
      identical(after.segments[i], segment)
        or (identical(after.segments[i], :line(segment.end()))
          and is_straight(before.curve(i), tolerance))
    }
}

// Whether each straight curve has become a line, if it has a corner or a loose end on both sides.
pub spec fn has_free_lines(after: Outline, before: Outline, tolerance: F64) -> Bool {
  every i in 0..before.segments.size {
    if is_straight(before.curve(i), tolerance) and not has_smooth_join(before, i) {
      after.segments.get(i) is some(:line(_))
    }
  }
}

spec fn has_smooth_join(outline: Outline, i: Size) -> Bool {
  opaque

  require i < outline.segments.size

  smooth_join(outline, i, :before) is not none or smooth_join(outline, i, :after) is not none
}

// Whether no choice has been added, and none taken back except at a smooth join, or at `other`.
spec fn is_pruned(after: [Bool], before: [Bool], outline: Outline, other: Int?) -> Bool {
  after.size == before.size == outline.segments.size and every i in 0..after.size {
    after[i] == before[i] or (before[i] and (i == other or has_smooth_join(outline, i)))
  }
}

// Whether each curve is straight. Returns none if none is.
fn straight_curves(outline: Outline, tolerance: F64) -> List<Bool>? {
  claim if result is some(found) { found.size == outline.segments.size > 0 }
  claim every i in 0..outline.segments.size {
    is_straight(outline.curve(i), tolerance) == (result is some(found) and found[i])
  }

  var found = List<Bool>(), start = outline.start
  for i, segment in outline.segments {
    invariant identical(start, if i == 0 { outline.start } else { outline.segments[i - 1].end() })
    invariant found.is_empty() or found.size == outline.segments.size
    invariant every k in 0..outline.segments.size {
      (k < i and is_straight(outline.curve(k), tolerance)) == (not found.is_empty() and found[k])
    }

    curve = Cubic.of(start, segment)
    if is_straight(curve, tolerance) {
      if found.is_empty() { found = List.filled(outline.segments.size, false) }
      found[i] = true
    }

    start = curve.end
  }

  if found.is_empty() { none } else { found }
}

fn keep_smooth(outline: Outline, edit chosen: [Bool]) {
  proved require chosen.size == outline.segments.size
  claim is_pruned(chosen, old chosen, outline, other: none)

  for i in 0..chosen.size {
    if chosen[i] and spoils_a_join(outline, chosen, i) { keep_cubic(outline, edit chosen, i) }
  }
}

// A line is within 3/4 of its handles' gap from its curve, which fits in what `fitting.margin`
// leaves spare. But a badge's faint details may have used over half of that. So a line whose
// handles use over half of their reach is compared with the exact warp.
fn keep_tolerance(
  outline: Outline,
  parts: [Part],
  stages: [Stage],
  tolerance: F64,
  edit chosen: [Bool],
) {
  proved require parts.size <= chosen.size == outline.segments.size
  claim every i, is_chosen in chosen {
    is_chosen == (old chosen)[i] or not (is_chosen or parts.is_empty())
  }

  for i, part in parts {
    if not chosen[i] or is_straight(outline.curve(i), tolerance / 2.0) { continue }
    if may_stray(outline.curve(i), part, stages, tolerance) { keep_cubic(outline, edit chosen, i) }
  }
}

// Whether the curve's line is too near the tolerance to leave room for a faint detail between two
// samples. One that's well past it belongs to a rough curve, which is no closer.
fn may_stray(curve: Cubic, part: Part, stages: [Stage], tolerance: F64) -> Bool {
  line = Line.between(curve.start, curve.end)
  var is_close = true
  for sixteenths in 1..16 {
    point = part.landing(F64(sixteenths) / 16.0, stages)
    if not line.is_near(point, 1.0 + reach, tolerance) { return false }
    is_close = is_close and line.is_near(point, sure, tolerance)
  }

  not is_close
}

// Takes back the choice of line i. The lines on either side may have been relying on it for a
// smooth join, and so may the ones beyond them.
fn keep_cubic(outline: Outline, edit chosen: [Bool], i: Size) {
  proved require i < chosen.size == outline.segments.size
  claim is_pruned(chosen, old chosen, outline, other: i)

  chosen[i] = false
  for side in Side.all {
    var at = i
    while neighbor(outline, at, side) is some(next)
        and chosen[next]
        and spoils_a_join(outline, chosen, next) {
      decreases chosen.count(is_chosen => is_chosen)

      chosen[next] = false
      at = next
    }
  }
}

type Side = before | after

inline fn spoils_a_join(outline: Outline, chosen: [Bool], i: Size) -> Bool {
  proved require i < chosen.size == outline.segments.size
  claim not result or has_smooth_join(outline, i)

  not is_aligned(outline.curve(i))
    and (spoils(outline, chosen, i, :before) or spoils(outline, chosen, i, :after))
}

// Whether both of its handles go its line's way, but for rounding, as most straight curves' do.
inline fn is_aligned(curve: Cubic) -> Bool {
  way = curve.end.minus(curve.start).square_unit()
  is_along(way, curve.first.minus(curve.start), 1e-10)
    and is_along(way, curve.end.minus(curve.second), 1e-10)
}

// Whether the join on this side of curve i is smooth, the chosen lines would sharpen it, and
// this curve's line is to blame.
inline fn spoils(outline: Outline, chosen: [Bool], i: Size, side: Side) -> Bool {
  proved require i < chosen.size == outline.segments.size

  Join { near, far, other, most } = smooth_join(outline, i, side) else return false
  (near_line, far_line) = (near.end.minus(near.start), far.end.minus(far.start))
  if chosen[other] and runs_on(near_line, far_line, most) { return false }
  if not runs_on(near_line, far.way_out(), most) { return true }

  // If either line would do by itself, the earlier one stays.
  chosen[other] and other < i and runs_on(near.way_out(), far_line, most)
}

// Both curves start at the join, and the far one is the outline's curve `other`. With lines, it
// has to turn by less than the slope `most`.
type Join { near: Cubic, far: Cubic, other: Size, most: F64 }

inline fn smooth_join(outline: Outline, i: Size, side: Side) -> Join? {
  proved require i < outline.segments.size

  other = try neighbor(outline, i, side)
  (near, far) = match side {
    :before => (outline.curve(i), outline.curve(other).reversed())
    :after => (outline.curve(i).reversed(), outline.curve(other))
  }

  Join { near, far, other, most: try allowed_slope(near.way_out(), far.way_out()) }
}

// The curve that curve i joins, past any that are only a point. There's none at a loose end.
inline fn neighbor(outline: Outline, i: Size, side: Side) -> Size? {
  proved require i < outline.segments.size
  claim if result is some(other) { other < outline.segments.size }

  if is_point(outline.curve(i)) { return none }

  last = outline.segments.size - 1
  var at = i
  for _ in 0..=last {
    (edge, around, next) = if side is :before { (0, last, at - 1) } else { (last, 0, at + 1) }
    if at == edge and not outline.is_closed { break }
    at = if at == edge { around } else { next }
    if not is_point(outline.curve(at)) { return at }
  }

  none
}

inline fn is_point(curve: Cubic) -> Bool {
  curve.end == curve.start and curve.first == curve.start and curve.second == curve.start
}

inline fn is_straight(curve: Cubic, tolerance: F64) -> Bool {
  // Most curves are far from straight, which takes no division to see. Tiny areas may be rounding.
  chord = curve.end.minus(curve.start)
  area = chord.cross(curve.first.minus(curve.start)).abs()
  if area > reach * tolerance * chord.taxicab_length() + 1e-300 { return false }

  line = Line.between(curve.start, curve.end)
  line.is_near(curve.first, reach, tolerance) & line.is_near(curve.second, reach, tolerance)
}

// `way` is about 1 long, so that nothing overflows or vanishes, whatever the artwork's size.
type Line { start: Point, end: Point, way: Point }

inline fn Line.between(start: Point, end: Point) -> Line {
  Line {
    start,
    end,
    way: if start == end { Point(1.0, 0.0) } else { end.minus(start).square_unit() },
  }
}

// Whether the point is within this share of the tolerance of the line, which stops at its ends.
inline fn Line.is_near(self, point: Point, share: F64, tolerance: F64) -> Bool {
  (from_start, from_end) = (point.minus(@start), point.minus(@end))
  beyond = greater(@way.dot(from_end), 0.0) - lesser(@way.dot(from_start), 0.0)
  gap = Point(beyond / tolerance, @way.cross(from_start) / tolerance)
  gap.length_squared() <= share * share * @way.length_squared()
}
