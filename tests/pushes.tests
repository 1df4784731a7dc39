// A push's fold is found wherever the grid happens to fall.

import bend { Frame, Options, Outline, Point, Warp }
import math { tau }
import random { Rng }
import ./plain { distance }
import ./samples { any_point, banner, bar, between, line, long_banner, long_bar }
import ./stacks { any_mixed_stack, mirror, zoom }

const spot = Point(825.0, 50.0)
const downward = Point(0.0, 20.0)

test "a push's fold is found between the grid's columns" {
  bent = bend.apply([long_bar], [:push(spot, radius: 24.0, offset: downward)])
  expect bent.folds != []
  expect bent.folds.all(fold => fold.outline is none and distance(fold.point, spot) < 24.0)
  expect bent.safe_strength == 0.65
}

test "a push's fold is found where an earlier warp has put the artwork" {
  warps: List<Warp> = [
    :corners(
      long_banner,
      Point(0.0, 0.0),
      Point(3200.0, 0.0),
      Point(3200.0, 200.0),
      Point(0.0, 200.0),
    ),
    :push(Point(1650.0, 100.0), radius: 24.0, offset: downward),
  ]

  bent = bend.apply([long_bar], warps)
  expect bent.folds != [] and bent.folds.all(fold => distance(fold.point, spot) < 12.0)
  expect bent.safe_strength == 0.65
}

test "there's no fold if a push is too weak, if it folds outside the frame, or with no grid" {
  (center, offset, grid_cells) =
    each((spot, Point(0.0, 13.0), 32), (Point(825.0, 200.0), downward, 32), (spot, downward, 0))
  bent = bend.apply([long_bar], [:push(center, 24.0, offset)], Options { grid_cells })
  expect bent.folds == [] and bent.safe_strength == 1.0
}

test "each of several pushes has its fold reported, however small it is" {
  radius = each(24.0, 1.6, 0.0016)
  centers = [Point(325.0, 20.0), spot, Point(1275.0, 70.0)]
  pushes = centers.map(center => Warp.push(center, radius, Point(0.0, 0.8 * radius)))
  folds = bend.apply([long_bar], pushes).folds
  expect centers.all(center => folds.any(fold => distance(fold.point, center) < radius))
}

test "a push's fold is found on artwork that an arc has wound a thousand times" {
  warps: List<Warp> = [
    :twist(Point(379.5, 57.9), radius: 250.0, degrees: 157.8),
    zoom(2369.0, 1148.7),
    :arc(Frame { left: 160.5, top: 8.5, right: 610.5, bottom: 118.5 }, degrees: -372.5),
  ]

  dots = [Point(200.0, 50.0), Point(379.6, 88.3)].map(at => line(at, at))
  push = Push { center: Point(-32128.4, 3262.8), radius: 7.8, offset: Point(-8.3, -9.8) }
  folds = bend.apply_lossy(dots, warps + [push.warp()]).folds
  expect folds.any(fold => push.flips(plain.move(fold.point, warps)))
}

// Arcs of 30 and -30 degrees in turn.
fn rocking(count: Size) -> List<Warp> {
  List.filled_by(count, i => Warp.arc(banner, if i % 2 == 0 { 30.0 } else { -30.0 }))
}

fn arcs(angles: [F64]) -> List<Warp> { angles.map(degrees => Warp.arc(banner, degrees)) }

test "a push's fold is found after many arcs and bulges" {
  bulges: List<Warp> = [:bulge(banner, 1.0), :bulge(banner, -0.5)]
  nine = arcs([-60.0, 45.0, 90.0, -60.0, 30.0]) + bulges + arcs([-30.0, -45.0])
  push = Warp.push(Point(206.0, 48.0), radius: 4.0, offset: Point(0.0, 4.0))
  warps = each(nine, rocking(24), rocking(40)) + [push]
  bent = bend.apply([bar], warps)
  expect bent.folds.any(fold => distance(fold.point, Point(206.0, 50.0)) < 3.0)
  expect bent.safe_strength == 0.55
  expect bend.apply_lossy([bar], warps) == bent
}

test "a push's patch isn't a fold if a mirror flips it back" {
  push = Warp.push(Point(206.0, 50.0), radius: 4.0, offset: Point(0.0, 4.0))
  warps: List<Warp> = each([mirror, push], [push, mirror])
  expect bend.apply([bar], warps, Options { grid_cells: 1 }).folds
    .all(fold => distance(fold.point, banner.center()) > 40.0)
}

test "an overflow under a push is a failure, and not a missed fold" {
  push = Warp.push(spot, radius: 24.0, offset: Point(1e300, 1e300))
  expect bend.apply_lossy([long_bar], [push]) fails :overflow
}

test "a patch a fifth of a radius across is reported, whatever comes before and after its push" (
  seed: u32,
) {
  var rng = random.new(seed)
  for _ in 0..20 {
    Scene { frame, before, push, after } = any_scene(edit rng) else continue
    warps = before + [push.warp()] + after
    dots = [Point(frame.left, frame.top), Point(frame.right, frame.bottom)].map(at => line(at, at))
    options = Options { grid_cells: 1 + rng.below(4), max_halvings: 0, strength_steps: 1 }
    folds = bend.apply_lossy(dots, warps, options).folds
    expect folds.any(fold => push.flips(plain.move(fold.point, before)))
    expect folds.all(fold => holds(frame, fold.point) and fold.area <= 0.0)

    // The last warp is a mirror at strength 2, so the search has to test strength 1.
    doubled = Options { ..options, strength: 2.0, strength_steps: 2 }
    expect bend.apply_lossy(dots, warps + [zoom(0.25, 1.0)], doubled).safe_strength != 1.0
  }
}

test "a flipped patch is reported however many warps come before its push" (seed: u32) {
  var rng = random.new(seed)
  origin =
    samples.near(edit rng, banner.center(), 45.0).plus(Point(between(edit rng, -150.0, 150.0), 0.0))
  before = any_long_stack(edit rng, origin)

  // The push is small enough to lie in the frame. That takes a stack that hasn't crushed it there.
  moved = bend.move_points([origin], before)[0]
  longest = (moved.stretch.across.length_squared() + moved.stretch.down.length_squared()).sqrt()
  radius = 0.2 * moved.stretch.area() / longest
  if not (radius > 1e-3 and longest < 1e3) { return }

  way = toward(rng.float()).times(radius)
  push = Push { center: moved.point.minus(way.times(0.45)), radius, offset: way }
  dots = [Point(0.0, 0.0), Point(400.0, 100.0)].map(at => line(at, at))
  options = Options { grid_cells: 1, max_halvings: 0, strength_steps: 1 }
  folds = bend.apply_lossy(dots, before + [push.warp()], options).folds
  expect folds.any(fold => push.flips(plain.move(fold.point, before)))
  expect folds.all(fold => holds(banner, fold.point) and fold.area <= 0.0)
}

// Up to 150 ordinary warps. The first may carry the origin far from their frame, wind it past a
// half turn, or pull it out on a thin spike.
fn any_long_stack(edit rng: Rng, origin: Point) -> List<Warp> {
  first: Warp = match rng.below(5) {
    0 => zoom(between(edit rng, 1.0, 6.0), 1.0)
    1 => :arc(banner, between(edit rng, 200.0, 450.0))
    2 => :push(origin, radius: 3.0, offset: toward(rng.float()).times(900.0 * rng.float()))
    else => :arc(banner, 10.0)
  }

  var warps = [first].list(), boldness = between(edit rng, 0.2, 1.0)
  var watched = plain.curves(bar).map(side => side[0]) + [origin]
  watched = bend.move_points(watched, warps).map(moved => moved.point)
  for _ in 0..rng.below(150) {
    (center, amount) = (any_point(edit rng), boldness * between(edit rng, -1.0, 1.0))
    warp = match rng.below(10) {
      0 => Warp.bulge(banner, 0.3 * amount)
      1 => Warp.wave(center.x, wavelength: between(edit rng, 50.0, 300.0), amplitude: 8.0 * amount)
      2 => Warp.twist(center, radius: 100.0, degrees: 60.0 * amount)
      3 => Warp.push(center, radius: 60.0, offset: toward(rng.float()).times(30.0 * amount))
      else => Warp.arc(banner, 90.0 * amount)
    }

    // Far beyond their frame, bulges would soon overflow, and the bend would be refused for that.
    next = bend.move_points(watched, [warp]).map(moved => moved.point)
    if next.any(point => distance(point, origin) > 1e4) { continue }
    warps.push(warp)
    watched = next
  }

  warps
}

type Push { center: Point, radius: F64, offset: Point }

fn Push.warp(self) -> Warp { :push(@center, @radius, @offset) }

// Whether the weight, (1 - d²)³, falls so fast along the offset that points overtake one another.
fn Push.flips(self, point: Point) -> Bool {
  (arm, pull) = (point.minus(@center).times(1.0 / @radius), @offset.times(1.0 / @radius))
  fade = max(1.0 - arm.length_squared(), 0.0)
  6.0 * (arm.x * pull.x + arm.y * pull.y) * fade * fade > 1.0
}

// Between the two stacks, the push flips a circle of the frame that's a fifth of its radius across.
type Scene { frame: Frame, before: List<Warp>, push: Push, after: List<Warp> }

// The circle only just fits in one corner of the frame, and often in the patch too. The push may
// act on a hugely stretched or squashed picture, which is then put back.
fn any_scene(edit rng: Rng) -> Scene? {
  (early, late) = (any_hard_stack(edit rng), any_mixed_stack(edit rng))
  (across, down) = (any_zoom_factor(edit rng), any_zoom_factor(edit rng))
  (before, back) = (early + [zoom(across, down)], zoom(1.0 / across, 1.0 / down))
  (origin, radius) = (any_point(edit rng), 10.0.pow(between(edit rng, -3.0, 2.0)))
  middle = plain.move(origin, before)
  rim = List.filled_by(32, i => middle.plus(toward(F64(i) / 32.0).times(radius / 10.0)))
  push = try any_push_over(edit rng, middle, rim, radius)

  points = rim.filter_map(target => origin_near(origin, target, before, radius))
  if points.size < rim.size { return none }

  var outlines: List<Outline> = [line(origin, any_point(edit rng))]
  for i, point in points {
    // Unless the other warps flip it twice or not at all, they undo the push's fold.
    is_flipped_later = try plain.is_flipped(plain.move(rim[i], [push.warp(), back]), late)
    if plain.is_flipped(point, early) != is_flipped_later { return none }

    // The rim may bow out on its way to the next point.
    bow = 0.5 * distance(point, points[(i + 1) % points.size])
    outlines.push(line(point.minus(Point(bow, bow)), point.plus(Point(bow, bow))))
  }

  frame = Frame.around(outlines) else panic("there are outlines")
  Scene { frame, before, push, after: [back] + late }
}

fn any_zoom_factor(edit rng: Rng) -> F64 {
  if rng.chance(0.3) { 10.0.pow(between(edit rng, -2.0, 4.0)) } else { 1.0 }
}

// It may ripple the artwork, wind it up or lay it over itself.
fn any_hard_stack(edit rng: Rng) -> List<Warp> {
  (center, amount) = (any_point(edit rng), between(edit rng, -1.0, 1.0))
  hard: Warp = match rng.below(6) {
    0 => :wave(center.x, wavelength: between(edit rng, 1.0, 10.0), amplitude: 10.0 * amount)
    1 => :twist(center, radius: 300.0, degrees: 3000.0 * amount)
    2 => :arc(banner, degrees: 5000.0 * amount)
    3 => :push(center, radius: 200.0, offset: toward(rng.float()).times(1000.0 * amount))
    4 => mirror
    else => zoom(between(edit rng, 0.1, 3.0), between(edit rng, -3.0, 3.0))
  }

  var warps = any_mixed_stack(edit rng)
  warps.insert(rng.below(warps.size + 1), hard)
  warps
}

fn any_push_over(edit rng: Rng, middle: Point, rim: [Point], radius: F64) -> Push? {
  center = middle.plus(toward(rng.float()).times(radius * between(edit rng, 0.1, 0.9)))
  way = middle.minus(center).times(1.0 / distance(middle, center))
  way_out = way.plus(toward(rng.float()).times(rng.float()))
  var push = Push { center, radius, offset: way_out.times(0.3 * radius) }
  for _ in 0..200 {
    if rim.all(point => push.flips(point)) { return push }
    push.offset = push.offset.times(1.02)
  }

  none
}

// Finds a point that lands on the target by Newton's method, if there's one close by.
fn origin_near(start: Point, target: Point, warps: [Warp], radius: F64) -> Point? {
  var point = start
  for _ in 0..8 {
    miss = target.minus(plain.move(point, warps))
    if miss.length_squared().sqrt() < 1e-4 * radius { return point }

    stretch = plain.stretch(point, warps)
    (across, down) = (stretch.across, stretch.down)
    step = Point(miss.x * down.y - miss.y * down.x, across.x * miss.y - across.y * miss.x)
    point = point.plus(step.times(1.0 / stretch.area()))
    if not distance(point, start) < 100.0 { return none }
  }

  none
}

fn toward(turns: F64) -> Point { Point((tau * turns).cos(), (tau * turns).sin()) }

fn holds(frame: Frame, point: Point) -> Bool {
  frame.left - 1e-9 <= point.x <= frame.right + 1e-9
    and frame.top - 1e-9 <= point.y <= frame.bottom + 1e-9
}
