import bend { Frame, Point, Warp }
import math { pi }
import random
import ./checks { lands_at }
import ./plain { distance }
import ./samples { any_point, banner, between }
import ./stacks { any_mixed_stack, any_stack }

test "an arc keeps its middle in place, and bends its ends down" {
  half_circle = Warp.arc(banner, degrees: 180.0)
  radius = 400.0 / pi
  expect lands_at(half_circle, Point(200.0, 0.0), Point(200.0, 0.0))
  expect lands_at(half_circle, Point(400.0, 50.0), Point(200.0 + radius, 50.0 + radius))
  expect lands_at(half_circle, Point(0.0, 0.0), Point(150.0 - radius, 50.0 + radius))
}

test "an arc of next to no angle moves nothing" {
  degrees = each(0.0, 1e-13, -1e-200, 1e-305, 5e-324)
  expect lands_at(:arc(banner, degrees), Point(10.0, 20.0), Point(10.0, 20.0))
}

test "a wave rises first, from its pole" {
  wave = Warp.wave(pole_x: 10.0, wavelength: 100.0, amplitude: 8.0)
  expect lands_at(wave, Point(10.0, 5.0), Point(10.0, 5.0))
  expect lands_at(wave, Point(35.0, 5.0), Point(35.0, -3.0))
  expect lands_at(wave, Point(85.0, 5.0), Point(85.0, 13.0))
}

test "a bulge swells the middle, and leaves the ends alone" {
  bulge = Warp.bulge(banner, amount: 0.5)
  expect lands_at(bulge, Point(200.0, 0.0), Point(200.0, -25.0))
  expect lands_at(bulge, Point(200.0, 100.0), Point(200.0, 125.0))
  expect lands_at(bulge, Point(400.0, 0.0), Point(400.0, 0.0))
}

test "each corner goes where it's told" {
  (a, b, c, d) = (Point(1.0, 2.0), Point(300.0, -40.0), Point(350.0, 170.0), Point(-11.0, 68.0))
  corners = Warp.corners(banner, top_left: a, top_right: b, bottom_right: c, bottom_left: d)
  expect lands_at(corners, Point(0.0, 0.0), a) and lands_at(corners, Point(400.0, 0.0), b)
  expect lands_at(corners, Point(400.0, 100.0), c) and lands_at(corners, Point(0.0, 100.0), d)
  expect lands_at(corners, Point(200.0, 50.0), Point(160.0, 50.0))
}

test "a twist turns clockwise, and keeps areas as they were" {
  twist = Warp.twist(center: Point(0.0, 0.0), radius: 10.0, degrees: 90.0)
  all_moved = bend.move_points([Point(0.0, 0.0), Point(3.0, 4.0)], [twist])
  expect distance(all_moved[0].stretch.across, Point(0.0, 1.0)) < 1e-12
  expect all_moved.all(moved => moved.stretch.area().is_near(1.0, 1e-12))
}

test "a push drags its center the whole way" {
  push = Warp.push(center: Point(5.0, 5.0), radius: 10.0, offset: Point(2.0, -1.0))
  expect lands_at(push, Point(5.0, 5.0), Point(7.0, 4.0))
}

test "a twist or a push moves nothing at all outside its radius" {
  center = Point(0.1, 0.2)
  warps: List<Warp> = [:twist(center, 10.0, degrees: 77.0), :push(center, 10.0, Point(3.0, 3.0))]
  point = each(Point(10.2, 0.3), Point(-7.1, 7.7), Point(1e200, 0.3))
  expect bend.move_points([point], warps)[0].point == point
}

test "warps are applied first to last" {
  push = Warp.push(center: Point(0.0, 0.0), radius: 100.0, offset: Point(25.0, 0.0))
  wave = Warp.wave(pole_x: 0.0, wavelength: 100.0, amplitude: 8.0)
  expect distance(bend.move_points([Point(0.0, 0.0)], [push, wave])[0].point, Point(25.0, -8.0))
    < 1e-9
  expect bend.move_points([Point(0.0, 0.0)], [wave, push])[0].point == Point(25.0, 0.0)
}

test "points and their stretching match the plain version" (seed: u32, count: u8) {
  expect_plain(seed, count)
}

test "points match the plain version under an arc whose radius is 1e8" {
  expect_plain(2_038_632_334, 1)
}

fn expect_plain(seed: u32, count: u8) {
  var rng = random.new(seed)
  warps = any_stack(edit rng)
  strength = between(edit rng, 0.05, 1.2)
  points = List.filled_by(count, _ => any_point(edit rng))
  all_moved = bend.move_points(points, warps, strength)
  expect all_moved.size == points.size

  for i, moved in all_moved {
    expect distance(moved.point, plain.move(points[i], warps, strength)) < 1e-6

    stretch = plain.stretch(points[i], warps, strength)
    slack = 1e-4 * (1.0 + distance(stretch.across, stretch.down))
    expect distance(moved.stretch.across, stretch.across) < slack
    expect distance(moved.stretch.down, stretch.down) < slack
  }
}

test "a point gets exactly the same answer alone as anywhere in a list" (seed: u32) {
  var rng = random.new(seed)
  warps = any_mixed_stack(edit rng)
  points = List.filled_by(each(79, 80, 81, 161), _ => any_point(edit rng))
  all_moved = bend.move_points(points, warps)
  for i in [0, rng.below(points.size), points.size - 1] {
    expect bend.move_points([points[i]], warps) == [all_moved[i]]
  }
}

test "not even the sign of a zero depends on the points beside it" {
  push: List<Warp> = [:push(Point(50.0, 0.0), radius: 10.0, offset: Point(1.0, 1.0))]
  (far, near) = (Point(-0.0, -0.0), Point(50.0, 0.0))
  (alone, beside) = (bend.move_points([far], push)[0], bend.move_points([far, near], push)[0])
  expect alone.point.x.bits() == beside.point.x.bits()
}

test "strength 0 moves nothing at all" (seed: u32) {
  var rng = random.new(seed)
  point = any_point(edit rng)
  moved = bend.move_points([point], any_mixed_stack(edit rng), 0.0)[0]
  expect moved.point == point and moved.stretch.area() == 1.0
}

test "a bad point or strength is refused" {
  good = Point(1.0, 2.0)
  expect bend.move_points([good, Point(F64.nan(), 0.0)], []) fails :bad_point(1)
  expect bend.move_points([good], [], each(-0.1, F64.nan(), F64.infinity())) fails :bad_strength
}

test "a warp with a bad number or no size is refused" {
  bad = each(F64.nan(), F64.infinity())
  (good, lost) = (Point(1.0, 2.0), Point(1.0, bad))
  bad_warps: List<Warp> = [
    :arc(banner, degrees: bad),
    :arc(Frame { ..banner, left: bad }, degrees: 10.0),
    :arc(Frame { ..banner, right: 0.0 }, degrees: 10.0),
    :arc(Frame { ..banner, bottom: -1.0 }, degrees: 10.0),
    :wave(pole_x: bad, wavelength: 1.0, amplitude: 1.0),
    :wave(pole_x: 0.0, wavelength: bad, amplitude: 1.0),
    :wave(pole_x: 0.0, wavelength: 0.0, amplitude: 1.0),
    :wave(pole_x: 0.0, wavelength: 1.0, amplitude: bad),
    :bulge(banner, amount: bad),
    :bulge(Frame { ..banner, top: bad }, amount: 1.0),
    :corners(banner, good, good, good, lost),
    :corners(Frame { ..banner, bottom: 0.0 }, good, good, good, good),
    :twist(lost, radius: 1.0, degrees: 1.0),
    :twist(good, radius: -1.0, degrees: 1.0),
    :twist(good, radius: 1.0, degrees: bad),
    :push(lost, radius: 1.0, offset: good),
    :push(good, radius: 0.0, offset: good),
    :push(good, radius: 1.0, offset: lost),
  ]

  for warp in bad_warps {
    expect bend.move_points([], [:arc(banner, degrees: 10.0), warp]) fails :bad_warp(1)
  }
}

test "a point that's sent out of range is a failure, and not an infinity" {
  wave = Warp.wave(pole_x: 0.0, wavelength: 400.0, amplitude: 1e308)
  expect bend.move_points([Point(100.0, 0.0)], [wave, wave]) fails :overflow
}
