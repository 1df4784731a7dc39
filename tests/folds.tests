import bend { Fold, Frame, Options, Outline, Point, Warp }
import random
import ./plain { distance }
import ./samples { any_artwork, banner, bar, line, rectangle }
import ./stacks { any_mixed_stack, any_stack, mirror }

const no_grid = Options { grid_cells: 0 }

test "gentle warps fold nothing" {
  warps: List<Warp> = [
    :wave(pole_x: 0.0, wavelength: 90.0, amplitude: 30.0),
    :bulge(banner, 0.9),
    :twist(Point(200.0, 50.0), radius: 80.0, degrees: 500.0),
    :arc(banner, degrees: 100.0),
  ]

  expect bend.apply([bar], warps).folds == []
}

test "an arc folds what lies beyond the center of its circle" {
  // The radius is 400 over the angle in radians, which is 50 at 458.4 degrees.
  expect bend.apply([bar], [:arc(banner, degrees: 458.0)]).folds == []

  folds = bend.apply([bar], [:arc(banner, degrees: 459.0)]).folds
  expect folds.any(fold => fold.outline == 0) and folds.all(fold => fold.point.y > 99.9)
}

test "a push folds once its offset is about 0.58 of its radius" {
  rule = [line(Point(0.0, 0.0), Point(400.0, 0.0))]
  expect bend.apply(rule, [:push(Point(77.0, 0.0), 10.0, Point(5.8, 0.0))], no_grid).folds == []
  expect bend.apply(rule, [:push(Point(77.0, 0.0), 10.0, Point(6.0, 0.0))], no_grid).folds != []
}

test "artwork that's pinched shut is folded" {
  folds = bend.apply([bar], [:bulge(banner, -1.0)]).folds
  expect folds != [] and folds.all(fold => fold.area == 0.0 and fold.point.x.is_near(200.0, 1e-5))
}

test "in a mirror, every sample is reported once and in order" {
  rule = line(Point(0.0, 0.0), Point(400.0, 0.0))
  folds = bend.apply([rule, Outline { ..rule, is_closed: true }], [mirror], no_grid).folds
  found = folds.map(fold => (fold.outline else -1, fold.point.x.round()))
  expect found[..5] == [(0, 0.0), (0, 100.0), (0, 200.0), (0, 300.0), (0, 400.0)]
  expect found[5..9] == [(1, 0.0), (1, 100.0), (1, 200.0), (1, 300.0)]
  expect found[9..] == [(1, 400.0), (1, 300.0), (1, 200.0), (1, 100.0)]
  expect folds.all(fold => fold.area == -1.0)
}

test "a corner of an open outline is reported once" {
  sides = Outline { ..bar, is_closed: false }
  points = bend.apply([sides], [mirror], no_grid).folds.map(fold => fold.point)
  expect points.size == 3 * 4 + 1 and points.count(point => point == Point(400.0, 0.0)) == 1
}

test "a mirrored outline that's only a point is four folds" {
  (start, landing) = (Point(30.0, 40.0), Point(370.0, 40.0))
  dot = Outline { start, segments: [], is_closed: each(false, true) }
  bent = bend.apply([dot], [mirror], no_grid)
  expect bent.outlines == [Outline { ..dot, start: landing }]
  expect bent.folds
    == List.filled(4, Fold { outline: 0, point: start, lands_at: landing, area: -1.0 })
  expect bent.safe_strength == 0.45
}

test "two mirrors make no fold" { expect bend.apply([bar], [mirror, mirror]).folds == [] }

test "a fold names its outline, however many come before it" {
  var artwork = List.filled(300, line(Point(0.0, 0.0), Point(1.0, 0.0)))
  artwork[280] = line(Point(0.0, 50.0), Point(400.0, 50.0))
  folds = bend.apply(artwork, [:push(Point(77.0, 50.0), 10.0, Point(9.0, 0.0))], no_grid).folds
  expect folds != [] and folds.all(fold => fold.outline == 280)
}

test "the grid finds a fold that slides one letter over another" {
  letters = [
    rectangle(Frame { ..banner, right: 200.0 }),
    rectangle(Frame { ..banner, left: 290.0 }),
  ]
  push: List<Warp> = [:push(Point(200.0, 50.0), radius: 90.0, offset: Point(110.0, 0.0))]
  expect bend.move_points([Point(200.0, 50.0)], push)[0].point.x > 290.0
  expect bend.apply(letters, push, no_grid).folds == []

  folds = bend.apply(letters, push).folds
  expect folds != [] and folds.all(fold => fold.outline is none and 200.0 < fold.point.x < 290.0)
}

test "the grid has every corner of every cell" {
  cells = each(1, 7, 8, 19)
  folds = bend.apply([bar], [mirror], Options { grid_cells: cells }).folds
  points = folds.filter(fold => fold.outline is none).map(fold => fold.point)
  expect points.size == (cells + 1) * (cells + 1)
  for i, point in points {
    (column, row) = (F64(i % (cells + 1)), F64(i / (cells + 1)))
    expect distance(point, Point(400.0 * column, 100.0 * row).times(1.0 / F64(cells))) < 1e-9
  }
}

test "a fold that only one point of the grid shows is found, wherever that point is" {
  frame = each(banner, Frame { ..banner, right: 100.0, bottom: 400.0 })
  corners = [Point(0.0, 0.0), Point(frame.right, frame.bottom)].map(corner => line(corner, corner))
  for i in 1..160 {
    // The push is far smaller than a cell, and its fold is just ahead of its center.
    point = Point(frame.right * F64(i), frame.bottom * F64(i * 7 % 160)).times(1.0 / 160.0)
    push = Warp.push(point.minus(Point(0.045, 0.0)), radius: 0.1, offset: Point(0.1, 0.0))
    bent = bend.apply(corners, [push], Options { grid_cells: 160 })
    expect bent.folds is [fold] and fold.outline is none and distance(fold.point, point) < 1e-9
    expect bent.safe_strength == 0.55
  }
}

test "every fold is real, by the plain version" (seed: u32) {
  var rng = random.new(seed)
  (artwork, warps) = (any_artwork(edit rng), any_mixed_stack(edit rng))
  for fold in bend.apply_lossy(artwork, warps, Options { grid_cells: 4 }).folds {
    expect distance(fold.lands_at, plain.move(fold.point, warps)) < 1e-6
    expect fold.area <= 0.0 and plain.is_flipped(fold.point, warps) != false
  }
}

test "every sample that the plain version finds flipped is reported" (seed: u32) {
  var rng = random.new(seed)
  (artwork, warps) = (any_artwork(edit rng), any_stack(edit rng))
  bent = bend.apply_lossy(artwork, warps, Options { ..no_grid, max_halvings: rng.below(8) })
  for i, outline in artwork {
    for piece in plain.pieces(outline, bent.outlines[i], warps)
        else panic("the curves don't match") {
      for t in [0.0, 0.25, 0.5, 0.75, 1.0] {
        point = piece.original_at(t)
        if plain.is_flipped(point, warps) != true { continue }
        expect bent.folds.any(fold => fold.outline == i and distance(fold.point, point) < 1e-9)
      }
    }
  }
}

test "an overflow on the grid is a failure, and not a missed fold" {
  // The bulge leaves these two uprights alone.
  uprights = [0.0, 400.0].map(x => line(Point(x, 0.0), Point(x, 100.0)))
  warps: List<Warp> = [:bulge(banner, 1e307)]
  expect bend.apply(uprights, warps, no_grid) succeeds
  expect bend.apply(uprights, warps) fails :overflow
}
