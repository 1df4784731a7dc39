// The reference version: the package's algorithm for every kind of warp, one point and one piece at
// a time, with no shortcuts and no lines. It samples everything, and rounds as the package does, so
// the two have to give exactly the same answers.
//
// It expects valid input. It shares no code with the package beyond the sums on a Point, but it's
// told a badge's edges, and where a fill needs a piece cut. The plain version checks those.

import bend { Bent, Fold, Frame, Moved, Options, Outline, Point, Problem, Rough, Stretch, Warp }
import math { pi, tau }
import ../hints { Badge, Cutter }

// A warp, and its badge's edges if it's a fill.
type Layer { warp: Warp, badge: Badge? }

fn layers_of(warps: [Warp]) -> List<Layer> fails Problem {
  warps.map(warp => {
    :fill(_, outline, left, right) = warp else return Layer { warp, badge: none }
    Layer { warp, badge: hints.badge(outline, left, right) }
  })
}

pub fn move_points(points: [Point], warps: [Warp], strength: F64) -> List<Moved> fails Problem {
  layers = layers_of(warps)
  points.map(point => {
    across = sample(point, Point(1.0, 0.0), layers, strength)
    down = sample(point, Point(0.0, 1.0), layers, strength)
    if not [across.point, across.step, down.step].all(is_finite) { fail Problem.overflow }
    Moved { point: across.point, stretch: Stretch { across: across.step, down: down.step } }
  })
}

// Any point in a push's patch will do to show its fold, so the caller suggests some for a strength.
// They're judged here like any other sample.
pub fn apply_lossy(
  outlines: [Outline],
  warps: [Warp],
  options: Options,
  suggest: fn(F64) -> List<Point> fails Problem,
) -> Bent fails Problem {
  layers = layers_of(warps)
  var bent = bend_outlines(outlines, layers, options)
  bent.folds.append(grid_folds(outlines, layers, options, suggest))
  if bent.folds.is_empty() { return bent }

  // The order of these tests only decides whether an overflow at a setting that folds is noticed.
  var suspect = most_folded_outline(bent.folds)
  for step in reverse 1..options.strength_steps {
    strength = options.strength * (F64(step) / F64(options.strength_steps))
    setting = Options { ..options, strength }
    if not grid_folds(outlines, layers, setting, suggest).is_empty() { continue }
    if suspect is some(index) and bend_outlines([outlines[index]], layers, setting).folds != [] {
      continue
    }

    trial = bend_outlines(outlines, layers, setting)
    if trial.folds.is_empty() {
      return Bent { ..bent, safe_strength: strength, rough: bent.rough + trial.rough }
    }

    suspect = most_folded_outline(trial.folds)
  }

  Bent { ..bent, safe_strength: 0.0 }
}

fn most_folded_outline(folds: [Fold]) -> Int? {
  (try folds.min_by(fold => (fold.outline is none, fold.area))).outline
}

fn grid_folds(
  outlines: [Outline],
  layers: [Layer],
  options: Options,
  suggest: fn(F64) -> List<Point> fails Problem,
) -> List<Fold> fails Problem {
  var folds = List<Fold>()
  cells = options.grid_cells
  if cells == 0 or outlines.is_empty() { return folds }

  Frame { left, top, right, bottom } = frame_around(outlines)
  for row in 0..=cells {
    for column in 0..=cells {
      (u, v) = (F64(column) / F64(cells), F64(row) / F64(cells))
      point = Point((1.0 - u) * left + u * right, (1.0 - v) * top + v * bottom)
      if fold_at(point, layers, options.strength) is some(fold) { folds.push(fold) }
    }
  }

  // Each push that's strong enough to fold may have one more sample, after the grid's.
  strong = layers.count(layer => {
    layer.warp is :push(_, radius, offset)
      and options.strength * offset.x.hypot(offset.y) > 0.58 * radius
  })

  if strong == 0 { return folds }
  suggested = suggest(options.strength)
  for point in suggested[min(folds.size, suggested.size)..].first_items(strong) {
    if fold_at(point, layers, options.strength) is some(fold) { folds.push(fold) }
  }

  folds
}

fn fold_at(point: Point, layers: [Layer], strength: F64) -> Fold? fails Problem {
  Sample { point: lands_at, area, .. } = sample(point, Point(0.0, 0.0), layers, strength)
  if not (is_finite(lands_at) and area.is_finite()) { fail :overflow }
  if area <= 0.0 { Fold { outline: none, point, lands_at, area } } else { none }
}

pub fn frame_around(outlines: [Outline]) -> Frame {
  origin = outlines[0].start
  var xs = (origin.x, origin.x), ys = (origin.y, origin.y)
  for outline in outlines {
    (xs, ys) = (widened(xs, outline.start.x), widened(ys, outline.start.y))
    for curve in curves(outline) {
      xs = around(xs, curve[0].x, curve[1].x, curve[2].x, curve[3].x)
      ys = around(ys, curve[0].y, curve[1].y, curve[2].y, curve[3].y)
    }
  }

  Frame { left: xs.0, top: ys.0, right: xs.1, bottom: ys.1 }
}

fn widened(span: (F64, F64), value: F64) -> (F64, F64) { (min(span.0, value), max(span.1, value)) }

fn around(before: (F64, F64), a: F64, b: F64, c: F64, d: F64) -> (F64, F64) {
  var span = widened(before, d)
  if span.0 <= b <= span.1 and span.0 <= c <= span.1 { return span }

  (p, q, r) = ((d - a) + 3.0 * (b - c), (a - b) + (c - b), b - a)
  pivot = -(q + (q * q - p * r).sqrt().copysign(q))
  for t in [pivot / p, r / pivot] {
    if 0.0 < t < 1.0 { span = widened(span, bezier(a, b, c, d, t)) }
  }

  span
}

type Curve = [Point; 4]

fn curves(outline: Outline) -> List<Curve> {
  var found = List<Curve>(), from = outline.start
  for segment in outline.segments {
    found.push(match segment {
      :line(end) => line(from, end)
      :quadratic(control, end) => [from, third(control, from), third(control, end), end]
      :cubic(first, second, end) => [from, first, second, end]
    })

    from = found[found.size - 1][3]
  }

  if found.is_empty() or (outline.is_closed and from != outline.start) {
    found.push(line(from, outline.start))
  }

  found
}

fn line(from: Point, to: Point) -> Curve { [from, third(from, to), third(to, from), to] }

fn third(from: Point, to: Point) -> Point { from.plus(to.minus(from).times(1.0 / 3.0)) }

fn bezier(a: F64, b: F64, c: F64, d: F64, t: F64) -> F64 {
  s = 1.0 - t
  s * s * (s * a + 3.0 * t * b) + t * t * (3.0 * s * c + t * d)
}

fn point_on(curve: Curve, t: F64) -> Point {
  [a, b, c, d] = curve
  Point(bezier(a.x, b.x, c.x, d.x, t), bezier(a.y, b.y, c.y, d.y, t))
}

fn velocity(curve: Curve, t: F64) -> Point {
  ([a, b, c, d], s) = (curve, 1.0 - t)
  early = b.minus(a).times(3.0 * s * s)
  early.plus(c.minus(b).times(6.0 * s * t)).plus(d.minus(c).times(3.0 * t * t))
}

fn bend_outlines(outlines: [Outline], layers: [Layer], options: Options) -> Bent fails Problem {
  var bent = Bent { outlines: [], folds: [], safe_strength: options.strength, rough: [] }
  cutter = Cutter(layers.map(layer => layer.warp), options.strength, options.tolerance)
  for index, outline in outlines {
    var fitted = List<Curve>(), ends = List<(End, End)>(), sources = List<Curve>()
    for position, source in curves(outline) {
      has_loose_end = not outline.is_closed and position == outline.segments.size - 1
      for Piece { start, length, samples, curve, is_close } in pieces(
        source, layers, cutter, options,
      ) {
        fitted.push(curve)
        sources.push(source)
        ends.push((end_at(source, start), end_at(backward(source), 1.0 - (start + length))))
        rough = Rough { outline: index, segment: position, strength: options.strength }
        if not is_close and bent.rough.last() != rough { bent.rough.push(rough) }
        for i in 0..5 {
          t = start + length * (F64(i) / 4.0)
          Sample { point: lands_at, area, .. } = samples[i]
          if area <= 0.0 and (i < 4 or (t == 1.0 and has_loose_end)) {
            bent.folds.push(Fold { outline: index, point: point_on(source, t), lands_at, area })
          }
        }
      }
    }

    for i, edit curve in fitted {
      (before, after) = ((i - 1).floor_mod(ends.size), (i + 1) % ends.size)
      leaving =
        way_on(curve, ends[i].0, ends[before].1, outline.is_closed or i > 0, layers, options)
      arriving = way_on(
        backward(curve),
        ends[i].1,
        ends[after].0,
        outline.is_closed or after > 0,
        layers,
        options,
      )
      curve = regrouped(aimed(curve, leaving, arriving, options.tolerance), sources[i])
    }

    start = fitted[0][0]
    if outline.is_closed { fitted[fitted.size - 1][3] = start }
    if outline.segments.is_empty() { fitted.clear() }
    segments = fitted.map(curve => bend.Segment.cubic(curve[1], curve[2], curve[3]))
    bent.outlines.push(Outline { start, segments, is_closed: outline.is_closed })
  }

  bent
}

type Piece { start: F64, length: F64, samples: List<Sample>, curve: Curve, is_close: Bool }

// A segment gets all the curves that it needs, if the limit allows that many and 50 halvings make
// them. Otherwise it gets those that `max_halvings` makes.
fn pieces(source: Curve, layers: [Layer], cutter: Cutter, options: Options) -> List<Piece>
    fails Problem {
  shallow = halved(source, options.max_halvings, layers, cutter, options)
  if shallow.all(piece => piece.is_close) { return shallow }

  deep = halved(source, 50, layers, cutter, options) catch _ { return shallow }
  is_enough = deep.size <= 1 << options.max_halvings and deep.all(piece => piece.is_close)
  if is_enough { deep } else { shallow }
}

// It stops early if it has made more curves than the limit allows.
fn halved(
  source: Curve,
  most: Int,
  layers: [Layer],
  cutter: Cutter,
  options: Options,
) -> List<Piece> fails Problem {
  var found = List<Piece>(), waiting: List<(F64, F64, Int)> = [(0.0, 1.0, 0)]
  while found.size <= 1 << options.max_halvings and waiting.pop() is some((start, length, depth)) {
    samples = List.filled_by(5, i => {
      t = start + length * (F64(i) / 4.0)
      step = velocity(source, t).times(length / 4.0)
      sample(point_on(source, t), step, layers, options.strength, if i == 4 { -1.0 } else { 1.0 })
    })

    (curve, is_within) = fit(samples, options.tolerance)
    cut = cutter.cut(source, start, length)
    is_close = is_within and not grazes_a_brush(samples) and cut is none
    if is_close or depth == most {
      found.push(Piece { start, length, samples, curve, is_close })
    } else {
      rounded = ((cut else length / 2.0) * F64(1 << 52)).round_half_even() / F64(1 << 52)
      first = if 0.0 < rounded < length { rounded } else { length / 2.0 }
      waiting.extend([(start + first, length - first, depth + 1), (start, first, depth + 1)])
    }
  }

  found
}

// For each of the outline's segments, how far along it each of its bent curves ends.
pub fn curve_ends(outline: Outline, warps: [Warp], options: Options) -> List<List<F64>>
    fails Problem {
  (layers, cutter) = (layers_of(warps), Cutter(warps, options.strength, options.tolerance))
  curves(outline).map(source => {
    pieces(source, layers, cutter, options).map(piece => piece.start + piece.length)
  })
}

// A point of a curve, and the way that the curve goes on from there.
type End { point: Point, way: Point }

fn end_at(curve: Curve, t: F64) -> End {
  var gaps = List.filled_by(3, i => curve[i + 1].minus(curve[i]))
  for count in [2, 1] {
    for i in 0..count { gaps[i] = gaps[i].times(1.0 - t).plus(gaps[i + 1].times(t)) }
  }

  End {
    point: point_on(curve, t),
    way: gaps.first_where(gap => taxicab_length(gap) != 0.0) else gaps[2],
  }
}

fn backward(curve: Curve) -> Curve { [curve[3], curve[2], curve[1], curve[0]] }

fn taxicab_length(step: Point) -> F64 { step.x.abs() + step.y.abs() }

fn scaled(step: Point) -> Point { step.times(1.0 / taxicab_length(step)) }

// The way that a bent curve has to leave its start, if that's a smooth join with a retracted
// handle.
fn way_on(
  curve: Curve,
  own: End,
  other: End,
  is_join: Bool,
  layers: [Layer],
  options: Options,
) -> Point? {
  is_warped = options.strength != 0.0
    and layers.any(layer => move(own.point, own.way, layer, options.strength) is not none)
  if not (is_join
      and is_warped
      and taxicab_length(curve[1].minus(curve[0])) <= 1e-9 * taxicab_length(curve[0])) {
    return none
  }

  (on, back) = (own.way, other.way)
  slope = (10.0).to_radians().tan()
  is_corner = (on.x * back.y - on.y * back.x).abs() > -slope * (on.x * back.x + on.y * back.y)
  way = scaled(sample(own.point, on, layers, options.strength, heading: 1.0).step)
  if is_corner or not is_finite(way) { none } else { way }
}

// Pulls out the handles, if that brings the curve nearer to going those ways.
fn aimed(curve: Curve, leaving: Point?, arriving: Point?, tolerance: F64) -> Curve {
  size = max(taxicab_length(curve[3].minus(curve[0])), taxicab_length(curve[2].minus(curve[1])))
  length = min(tolerance / 32.0, size / 4.0)
  var pulled = curve
  for (way, end, handle) in [(leaving, 0, 1), (arriving, 3, 2)] {
    if way is some(step) and taxicab_length(curve[handle].minus(curve[end])) < length {
      pulled[handle] = curve[end].plus(step.times(length))
    }
  }

  misses =
    [curve, pulled].map(choice => max(miss(choice, leaving), miss(backward(choice), arriving)))
  if misses[1] + 1e-9 < misses[0] { pulled } else { curve }
}

// Two handles that were on one end stay there, if only rounding has parted them.
fn regrouped(curve: Curve, source: Curve) -> Curve {
  for (end, near, far) in [(3, 2, 1), (0, 1, 2)] {
    rounding = 1e-9 * taxicab_length(curve[3].minus(curve[0])) + 1e-14 * taxicab_length(curve[end])
    is_parted =
      curve[near] == curve[end] and taxicab_length(curve[far].minus(curve[end])) <= rounding
    if source[1] == source[end] and source[2] == source[end] and is_parted {
      return [curve[0], curve[end], curve[end], curve[3]]
    }
  }

  curve
}

fn miss(curve: Curve, way: Point?) -> F64 {
  if way is some(step) { taxicab_length(scaled(end_at(curve, 0.0).way).minus(step)) } else { 0.0 }
}

// Returns the curve through the ends of five samples, and whether it's close to them all.
fn fit(samples: [Sample], tolerance: F64) -> (Curve, Bool) fails Problem {
  (head, tail) = (samples[0], samples[4])
  first = head.point.plus(head.step.times(4.0 / 3.0))
  curve = [head.point, first, tail.point.minus(tail.step.times(4.0 / 3.0)), tail.point]
  var is_close = true, gaps = List<(Point, Point)>()
  for i, taken in samples {
    t = F64(i) / 4.0
    miss = point_on(curve, t).minus(taken.point)
    drift = velocity(curve, t).times(0.25).minus(taken.step).times(1.0 / 3.0)
    if not (is_finite(miss.plus(drift)) and taken.area.is_finite()) { fail :overflow }

    errors = [miss.minus(drift), miss.plus(drift)].map(gap => gap.times(1.0 / (0.9 * tolerance)))
    if taken.is_coarse or errors.any(error => error.length_squared() > 1.0) { is_close = false }
    gaps.push((miss.times(1.0 / (0.9 * tolerance)), drift.times(1.0 / (0.9 * tolerance))))
  }

  (curve, is_close and not has_hump(gaps, 1.0) and not has_hump(gaps, -1.0))
}

// Whether the error is over half of what's allowed, an eighth of the way from the piece's start, or
// from its end if the way is -1. Each gap is a sample's miss and its drift.
fn has_hump(gaps: [(Point, Point)], way: F64) -> Bool {
  weights = [(4900.0, -44100.0), (7350.0, -33075.0), (6076.0, -8820.0)]
  var hump = Point(0.0, 0.0)
  for i, (miss, drift) in gaps[1..4] {
    (of_miss, of_drift) = weights[if way > 0.0 { i } else { 2 - i }]
    for (gap, weight) in [(miss, of_miss / 24576.0), (drift, way * of_drift / 24576.0)] {
      hump = Point(gap.x.mul_add(weight, hump.x), gap.y.mul_add(weight, hump.y))
    }
  }

  hump.length_squared() > 0.25
}

fn is_finite(point: Point) -> Bool { point.x.is_finite() and point.y.is_finite() }

fn grazes_a_brush(samples: [Sample]) -> Bool {
  for brush in 0..samples[0].depths.size {
    depths = samples.map(taken => taken.depths[brush].0)
    slopes = samples.map(taken => taken.depths[brush].1)
    var deepest = depths[0], flattest = slopes[0].abs(), turn = 0.0
    for i in 1..5 {
      leaving = slopes[i - 1].mul_add(1.0 / 3.0, depths[i - 1])
      arriving = slopes[i].mul_add(-1.0 / 3.0, depths[i])
      deepest = max(max(deepest, depths[i]), max(leaving, arriving))
      flattest = min(flattest, slopes[i].abs())
      turn = max(turn, (slopes[i] - slopes[i - 1]).abs())
    }

    if 1e-4 < deepest < turn and flattest < 2.0 * turn { return true }
  }

  false
}

// `depths` has how far it was inside each brush, and how fast that changed along its step.
type Sample { point: Point, step: Point, area: F64, is_coarse: Bool, depths: List<(F64, F64)> = [] }

// The heading is 1 if a curve goes on from the point along the step, and -1 if it ends there.
fn sample(
  point: Point,
  step: Point,
  layers: [Layer],
  strength: F64,
  heading: F64? = none,
) -> Sample {
  var now = Sample { point, step, area: 1.0, is_coarse: false }
  for layer in layers {
    if strength == 0.0 { break }
    var (moved, across, down, coarseness) = move(now.point, now.step, layer, strength) else continue
    area = now.area * (across.x * down.y - across.y * down.x)
    if heading is some(sign) and off_crease(now.point, sign * now.step.x, layer) is some(beside) {
      (_, across, down, _) = move(beside, now.step, layer, strength) else continue
    }

    var depths = take now.depths
    if layer.warp is :twist(center, radius, _) | :push(center, radius, _) {
      spot = now.point.minus(center).times(1.0 / radius)
      slope = (spot.x * now.step.x + spot.y * now.step.y) * (-2.0 * (1.0 / radius))
      depths.push((-spot.x.mul_add(spot.x, spot.y.mul_add(spot.y, -1.0)), slope))
    }

    now = Sample {
      point: moved,
      step: across.times(now.step.x).plus(down.times(now.step.y)),
      area,
      is_coarse: now.is_coarse or coarseness > 1.0,
      depths,
    }
  }

  now
}

// If the point is on a crease, returns one that's just to the side where `way` leads.
fn off_crease(point: Point, way: F64, layer: Layer) -> Point? {
  :fill(frame, _, left, right) = layer.warp else return none
  scale = (right - left) / (frame.right - frame.left)
  x = left + (point.x - frame.left) * scale
  blur = 1e-11 * (max(-left, right) + max(-frame.left, frame.right) * scale)
  if not (try layer.badge).creases.any(crease => x - blur <= crease <= x + blur) { return none }
  Point(point.x + 2.0 * (blur / scale).copysign(way), point.y)
}

// Returns where the point lands, the stretching across and down, and the step's coarseness. Returns
// none for a warp that does nothing.
fn move(point: Point, step: Point, layer: Layer, strength: F64) -> (Point, Point, Point, F64)? {
  (right, down) = (Point(1.0, 0.0), Point(0.0, 1.0))
  match layer.warp {
    :wave(_, _, amount) | :twist(_, _, amount) if amount == 0.0 => none
    :push(_, _, offset) if offset == Point(0.0, 0.0) => none
    :arc(frame, degrees) => {
      radius = (frame.right - frame.left) / (strength * degrees).to_radians()
      if not radius.is_finite() { return none }
      (arm, curvature) = (point.minus(middle(frame)), 1.0 / radius)
      (sine, versine) = rotation(arm.x * (curvature / tau))
      (
        Point(middle(frame).x + (radius - arm.y) * sine, point.y + (radius - arm.y) * versine),
        Point(1.0 - versine, sine).times(1.0 - arm.y * curvature),
        Point(-sine, 1.0 - versine),
        (2.0 * curvature * step.x).abs(),
      )
    }
    :wave(pole_x, wavelength, amplitude) => {
      (frequency, height) = (1.0 / wavelength, strength * amplitude)
      (sine, versine) = rotation((point.x - pole_x) * frequency)
      across = Point(1.0, -height * frequency * tau * (1.0 - versine))
      (Point(point.x, point.y - height * sine), across, down, (6.0 * frequency * step.x).abs())
    }
    :bulge(frame, amount) => {
      (arm, scale) = (point.minus(middle(frame)), 2.0 / (frame.right - frame.left))
      along = arm.x * scale
      growth = strength * amount * (1.0 - along * along)
      across = Point(1.0, -2.0 * (strength * amount) * scale * along * arm.y)
      (Point(point.x, point.y + arm.y * growth), across, Point(0.0, 1.0 + growth), 0.0)
    }
    :corners(frame, top_left, top_right, bottom_right, bottom_left) => {
      a = top_left.minus(Point(frame.left, frame.top)).times(strength)
      b = top_right.minus(Point(frame.right, frame.top)).times(strength)
      c = bottom_right.minus(Point(frame.right, frame.bottom)).times(strength)
      d = bottom_left.minus(Point(frame.left, frame.bottom)).times(strength)
      scale = Point(1.0 / (frame.right - frame.left), 1.0 / (frame.bottom - frame.top))
      (u, v) = ((point.x - frame.left) * scale.x, (point.y - frame.top) * scale.y)
      skew = c.minus(d).minus(b.minus(a))
      (per_u, per_v) = (b.minus(a).plus(skew.times(v)), d.minus(a).plus(skew.times(u)))
      moved = point.plus(a.plus(per_u.times(u)).plus(d.minus(a).times(v)))
      (moved, right.plus(per_u.times(scale.x)), down.plus(per_v.times(scale.y)), 0.0)
    }
    :twist(center, radius, degrees) => {
      (arm, turns) = (point.minus(center), strength * degrees / 360.0)
      (weight, gradient, stride) = brush(arm, step, 1.0 / radius)
      (sine, versine) = rotation(turns * weight)
      shift = Point(-versine * arm.x - sine * arm.y, sine * arm.x - versine * arm.y)
      swing = Point(-(arm.y + shift.y), arm.x + shift.x).times(turns * tau)
      (
        point.plus(shift),
        Point(1.0 - versine, sine).plus(swing.times(gradient.x)),
        Point(-sine, 1.0 - versine).plus(swing.times(gradient.y)),
        stride * (4.0 + 1.72 * tau * turns.abs()),
      )
    }
    :push(center, radius, offset) => {
      (weight, gradient, stride) = brush(point.minus(center), step, 1.0 / radius)
      pull = offset.times(strength)
      across = right.plus(pull.times(gradient.x))
      (point.plus(pull.times(weight)), across, down.plus(pull.times(gradient.y)), 4.0 * stride)
    }
    :fill(frame, _, from, to) => {
      badge = layer.badge else panic("a fill has a badge")
      scale = Point((to - from) / (frame.right - frame.left), 1.0 / (frame.bottom - frame.top))
      (x, v) = (from + (point.x - frame.left) * scale.x, (point.y - frame.top) * scale.y)
      (top, bottom) = (badge.top.height(x), badge.bottom.height(x))
      (gap, slope) = (bottom.y - top.y, top.slope + v * (bottom.slope - top.slope))
      (
        point.times(1.0 - strength).plus(Point(x, top.y + v * gap).times(strength)),
        right.times(1.0 - strength).plus(Point(scale.x, slope * scale.x).times(strength)),
        down.times(1.0 - strength).plus(Point(0.0, gap * scale.y).times(strength)),
        0.0,
      )
    }
  }
}

fn middle(frame: Frame) -> Point {
  Point(frame.left + (frame.right - frame.left) / 2.0, frame.top + (frame.bottom - frame.top) / 2.0)
}

// Returns the weight, its gradient, and the step's length in radii if the brush is within a step.
fn brush(arm: Point, step: Point, scale: F64) -> (F64, Point, F64) {
  (spot, length) = (arm.times(scale), step.times(scale).length_squared().sqrt())
  fade = if spot.length_squared() < 1.0 { 1.0 - spot.length_squared() } else { 0.0 }
  stride = if spot.length_squared() <= (1.0 + length) * (1.0 + length) { length } else { 0.0 }
  (fade * fade * fade, spot.times(-6.0 * scale * fade * fade), stride)
}

// Returns the sine and the versine.
fn rotation(turns: F64) -> (F64, F64) {
  half = (turns - turns.round_half_even()) * pi
  (sine, cosine) = (half * series(half * half, sine_terms), series(half * half, cosine_terms))
  (2.0 * sine * cosine, 2.0 * sine * sine)
}

const sine_terms = taylor_terms(1.0)
const cosine_terms = taylor_terms(0.0)

fn taylor_terms(lowest_power: F64) -> [F64; 10] {
  var terms = [1.0; 10]
  for i in 1..10 {
    power = F64(2 * i) + lowest_power
    terms[i] = -terms[i - 1] / (power * (power - 1.0))
  }

  terms
}

fn series(x: F64, terms: [F64; 10]) -> F64 {
  (x2, x4) = (x * x, (x * x) * (x * x))
  low = x2.mul_add(x.mul_add(terms[3], terms[2]), x.mul_add(terms[1], terms[0]))
  high = x2.mul_add(x.mul_add(terms[7], terms[6]), x.mul_add(terms[5], terms[4]))
  x4.mul_add(x4.mul_add(x.mul_add(terms[9], terms[8]), high), low)
}
