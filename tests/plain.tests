// The plain version: one point at a time, with the standard sine and cosine. It shares no code with
// the package, and finds the stretching by measuring, so it has no derivatives to get wrong.

import bend { Outline, Point, Stretch, Warp }
import math { pi }

pub fn move(point: Point, warps: [Warp], strength: F64 = 1.0) -> Point {
  var moved = point
  for warp in warps { moved = move_once(moved, warp, strength) }
  moved
}

fn move_once(point: Point, warp: Warp, strength: F64) -> Point {
  Point { x, y } = point
  match warp {
    :arc(frame, degrees) => {
      angle = strength * degrees * pi / 180.0
      if angle == 0.0 { return point }
      radius = (frame.right - frame.left) / angle
      middle = Point { x: (frame.left + frame.right) / 2.0, y: (frame.top + frame.bottom) / 2.0 }

      // The hub is a radius below the middle.
      rotate(
        Point { x: middle.x, y },
        Point { x: 0.0, y: y - middle.y - radius },
        (x - middle.x) / radius,
      )
    }
    :wave(pole_x, wavelength, amplitude) => {
      Point { x, y: y - strength * amplitude * (2.0 * pi * (x - pole_x) / wavelength).sin() }
    }
    :bulge(frame, amount) => {
      u = (x - frame.left) / (frame.right - frame.left)
      middle = (frame.top + frame.bottom) / 2.0
      Point { x, y: middle + (y - middle) * (1.0 + strength * amount * 4.0 * u * (1.0 - u)) }
    }
    :corners(frame, top_left, top_right, bottom_right, bottom_left) => {
      u = (x - frame.left) / (frame.right - frame.left)
      v = (y - frame.top) / (frame.bottom - frame.top)
      mix(point, mix(mix(top_left, top_right, u), mix(bottom_left, bottom_right, u), v), strength)
    }
    :twist(center, radius, degrees) => {
      rotate(
        point,
        Point { x: x - center.x, y: y - center.y },
        strength * softness(point, center, radius) * degrees * pi / 180.0,
      )
    }
    :push(center, radius, offset) => {
      share = strength * softness(point, center, radius)
      Point { x: x + share * offset.x, y: y + share * offset.y }
    }
    :fill(frame, badge, left, right) => {
      across = left + (right - left) * (x - frame.left) / (frame.right - frame.left)
      (top, bottom) = edges_at(across, badge, left, right)
      down = top + (bottom - top) * (y - frame.top) / (frame.bottom - frame.top)
      mix(point, Point { x: across, y: down }, strength)
    }
  }
}

// The y of a badge's top and of its bottom. Beyond left and right, they carry on straight.
pub fn edges_at(x: F64, badge: Outline, left: F64, right: F64) -> (F64, F64) {
  inside = x.clamp(left, right)
  var found = List<(F64, F64)>()
  for controls in curves(badge) {
    // No test's curve turns back between its ends.
    rising = if controls[0].x < controls[controls.size - 1].x {
      controls
    } else {
      controls.reversed()
    }

    (from, to) = (rising[0].x, rising[rising.size - 1].x)
    if not (if inside < right { from <= inside < to } else { from < inside <= to }) { continue }

    t = if inside == from { 0.0 } else if inside == to { 1.0 } else { reaches(rising, inside) }
    y = point_on(rising, t).y
    found.push((y, if x == inside { y } else { y + (x - inside) * slope_on(rising, t) }))
  }

  [top, bottom] = found.sorted() else panic("an upright line meets a badge twice")
  (top.1, bottom.1)
}

fn reaches(controls: [Point], x: F64) -> F64 {
  var low = 0.0, high = 1.0
  for _ in 0..55 {
    middle = (low + high) / 2.0
    if point_on(controls, middle).x < x { low = middle } else { high = middle }
  }

  low
}

// At an end, a curve heads for the nearest control point that isn't on it.
fn slope_on(controls: [Point], t: F64) -> F64 {
  gaps = List.filled_by(controls.size - 1, i => controls[i + 1].minus(controls[i]))
  moving = gaps.filter(gap => gap.x != 0.0)
  way = point_on(if t == 0.0 or t == 1.0 { moving } else { gaps }, t)
  way.y / way.x
}

fn softness(point: Point, center: Point, radius: F64) -> F64 {
  d = distance(point, center) / radius
  if d >= 1.0 { 0.0 } else { (1.0 - d * d).powi(3) }
}

pub fn mix(a: Point, b: Point, t: F64) -> Point {
  Point { x: a.x + (b.x - a.x) * t, y: a.y + (b.y - a.y) * t }
}

// Turns clockwise, as it's seen with y growing downward, about a hub that's `arm` away. It adds the
// change to the point, since working from a distant hub would lose most of the point's digits.
fn rotate(point: Point, arm: Point, angle: F64) -> Point {
  (sine, drop) = (angle.sin(), 2.0 * (angle / 2.0).sin().powi(2))
  Point { x: point.x - arm.x * drop - arm.y * sine, y: point.y + arm.x * sine - arm.y * drop }
}

pub fn stretch(point: Point, warps: [Warp], strength: F64 = 1.0) -> Stretch {
  Stretch {
    across: slope(step => move(Point { ..point, x: point.x + step }, warps, strength)),
    down: slope(step => move(Point { ..point, y: point.y + step }, warps, strength)),
  }
}

// Returns none if the area is too near 0 for a measurement to tell.
pub fn is_flipped(point: Point, warps: [Warp]) -> Bool? {
  Stretch { across, down } = stretch(point, warps)
  area = across.x * down.y - across.y * down.x
  doubt = 1e-4 * (1.0 + across.x.hypot(across.y) * down.x.hypot(down.y))
  if area.abs() < doubt { none } else { area < 0.0 }
}

fn slope(path: fn(F64) -> Point) -> Point {
  step = 1e-5
  (before, after) = (path(-step), path(step))
  Point { x: (after.x - before.x) / (2.0 * step), y: (after.y - before.y) / (2.0 * step) }
}

pub fn distance(a: Point, b: Point) -> F64 { (a.x - b.x).hypot(a.y - b.y) }

// The step of length 1 that goes from one point toward another.
pub fn direction(from: Point, to: Point) -> Point {
  scale = 1.0 / distance(from, to)
  Point { x: (to.x - from.x) * scale, y: (to.y - from.y) * scale }
}

// The control points of each of an outline's curves, including the line that completes it.
pub fn curves(outline: Outline) -> List<List<Point>> {
  var found = List<List<Point>>(), from = outline.start
  for segment in outline.segments {
    controls: List<Point> = match segment {
      :line(a) => [from, a]
      :quadratic(a, b) => [from, a, b]
      :cubic(a, b, c) => [from, a, b, c]
    }

    from = controls[controls.size - 1]
    found.push(controls)
  }

  if outline.is_closed and from != outline.start { found.push([from, outline.start]) }
  found
}

// De Casteljau's construction, for a curve of any degree.
pub fn point_on(controls: [Point], t: F64) -> Point {
  var points = [controls[0]; 4]
  for i, control in controls { points[i] = control }
  for count in reverse 1..controls.size {
    for i in 0..count { points[i] = mix(points[i], points[i + 1], t) }
  }

  points[0]
}

// A bent curve, and the part of an original curve that it stands for.
pub data Piece { bent: List<Point>, original: List<Point>, start: F64, length: F64 }

pub fn Piece.original_at(self, t: F64) -> Point { point_on(@original, @start + t * @length) }

// Each bent curve stands for a whole segment, or a half, a quarter and so on, which is found by
// where it ends. Returns none if the curves don't cover the original from one end to the other.
pub fn pieces(outline: Outline, bent: Outline, warps: [Warp], strength: F64 = 1.0) -> List<Piece>? {
  bent_curves = curves(bent)
  var found = List<Piece>()
  for original in curves(outline) {
    var start = 0.0
    while start < 1.0 {
      curve = try bent_curves.get(found.size)
      var length = 1.0
      while start.floor_mod(length) != 0.0
          or distance(curve[3], move(point_on(original, start + length), warps, strength)) > 1e-6 {
        length /= 2.0
        if length < 1e-9 { return none }
      }

      found.push(Piece { bent: curve, original, start, length })
      start += length
    }
  }

  if found.size == bent_curves.size { found } else { none }
}

// Returns the furthest that a bent outline strays from the exact warp of the original, point for
// point.
pub fn worst_error(outline: Outline, bent: Outline, warps: [Warp], strength: F64 = 1.0) -> F64? {
  var worst = distance(bent.start, move(outline.start, warps, strength))
  for piece in try pieces(outline, bent, warps, strength) {
    for step in 1..13 {
      t = F64(step) / 13.0
      worst =
        max(worst, distance(point_on(piece.bent, t), move(piece.original_at(t), warps, strength)))
    }
  }

  worst
}

// The same, for a stack with fills, whose curves may end anywhere on a segment. So it's told where,
// and it also looks wherever the outline passes over a knot of a badge, or between two.
pub fn worst_filled_error(
  outline: Outline,
  bent: Outline,
  ends: [List<F64>],
  warps: [Warp],
  strength: F64,
) -> F64? {
  bent_curves = curves(bent)
  var worst = distance(bent.start, move(outline.start, warps, strength)), count = 0
  for segment, original in curves(outline) {
    var start = 0.0
    for end in ends[segment] {
      piece = Piece { bent: try bent_curves.get(count), original, start, length: end - start }
      for t in List.filled_by(14, i => F64(i) / 13.0) + piece.near_knots(warps, strength) {
        exact = move(piece.original_at(t), warps, strength)
        worst = max(worst, distance(point_on(piece.bent, t), exact))
      }

      (start, count) = (end, count + 1)
    }

    if start != 1.0 { return none }
  }

  if count == bent_curves.size { worst } else { none }
}

fn Piece.near_knots(self, warps: [Warp], strength: F64) -> List<F64> {
  var found = List<F64>()
  for i, warp in warps {
    :fill(frame, badge, left, right) = warp else continue
    knots =
      curves(badge).map(curve => frame.left + (curve[0].x - left) / (right - left) * frame.width())
    xs = List.filled_by(14, step => move(@original_at(F64(step) / 13.0), warps[..i], strength).x)
    for step in 0..13 {
      for knot in knots.filter(x => (xs[step] < x) != (xs[step + 1] < x)) {
        var low = F64(step) / 13.0, high = F64(step + 1) / 13.0
        for _ in 0..40 {
          middle = (low + high) / 2.0
          x = move(@original_at(middle), warps[..i], strength).x
          if (x < knot) == (xs[step] < knot) { low = middle } else { high = middle }
        }

        found.push(low)
      }
    }
  }

  found.sort()
  found + List.filled_by(max(found.size - 1, 0), i => (found[i] + found[i + 1]) / 2.0)
}

// The way to the nearest control point, in order, that isn't on the first.
fn way_out(controls: [Point]) -> Point? {
  (try controls.first_where(point => point != controls[0])).minus(controls[0])
}

// In degrees. Returns none if either curve is only a point.
pub fn turn(arriving: [Point], leaving: [Point]) -> F64? {
  (back, on) = (try way_out(arriving.reversed()), try way_out(leaving))
  (back.x * on.y - back.y * on.x).abs().atan2(-(back.x * on.x + back.y * on.y)).to_degrees()
}

// How far the point is from the nearest point of the line that stops at these two ends.
pub fn distance_to_line(point: Point, from: Point, to: Point) -> F64 {
  if from == to { return distance(point, from) }
  along = (point.x - from.x) * (to.x - from.x) + (point.y - from.y) * (to.y - from.y)
  distance(point, mix(from, to, (along / distance(from, to).powi(2)).clamp(0.0, 1.0)))
}

// How far a cubic's further handle is from the line that joins its ends.
pub fn handle_gap(curve: [Point]) -> F64 {
  max(
    distance_to_line(curve[1], curve[0], curve[3]),
    distance_to_line(curve[2], curve[0], curve[3]),
  )
}
