// The package gives exactly the answers of the reference version, and fails just where that does.

import bend { Frame, Options, Outline, Point, Warp }
import random { Rng }
import ../bench/session { Drag }
import ./checks { by_both_calls }
import ./reference
import ./samples { any_artwork, any_lettering, any_peg, any_point, between, reshaped }
import ./stacks { any_mixed_stack }

fn expect_same(artwork: [Outline], warps: [Warp], options: Options) {
  expected = reference.apply_lossy(artwork, warps, options, strength => {
    folds_off_outlines(artwork, warps, Options { ..options, strength })
  }) catch _ {
    expect bend.apply_lossy(artwork, warps, options) fails :overflow
    expect bend.apply(artwork, warps, options) fails :overflow | :subdivision_limit(_)
    return
  }

  bent = by_both_calls(artwork, warps, options)
  expect bent.safe_strength == expected.safe_strength
  expect bent.rough == expected.rough
  expect bent.folds == expected.folds
  expect bent.outlines == expected.outlines
}

// Two dots have the same frame as the artwork. pushes.tests checks that these miss no push's fold.
fn folds_off_outlines(artwork: [Outline], warps: [Warp], options: Options) -> List<Point> {
  Frame { left, top, right, bottom } = reference.frame_around(artwork)
  dots = [Point(left, top), Point(right, bottom)].map(at => samples.line(at, at))
  folds =
    bend.apply_lossy(dots, warps, Options { ..options, max_halvings: 0, strength_steps: 1 }).folds
  folds.filter(fold => fold.outline is none).map(fold => fold.point)
}

fn expect_same_points(points: [Point], warps: [Warp], strength: F64) {
  expected = reference.move_points(points, warps, strength) catch _ {
    expect bend.move_points(points, warps, strength) fails :overflow
    return
  }

  expect bend.move_points(points, warps, strength) == expected
}

fn any_options(edit rng: Rng) -> Options {
  Options {
    strength: between(edit rng, 0.05, 2.0),
    tolerance: 10.0.pow(between(edit rng, -2.0, 1.0)),
    max_halvings: if rng.chance(0.5) { 12 } else { rng.below(8) },
    grid_cells: rng.below(20),
    strength_steps: 1 + rng.below(12),
  }
}

// It's ordinary more often than not, and otherwise anything from tiny to huge.
fn any_extreme_factor(edit rng: Rng) -> F64 {
  match rng.below(8) {
    0 => 10.0.pow(between(edit rng, -305.0, 305.0))
    1 => 10.0.pow(between(edit rng, -15.0, 15.0))
    2 => 10.0.pow(between(edit rng, 295.0, 305.0))
    else => 1.0
  }
}

fn any_extreme_stack(edit rng: Rng) -> List<Warp> {
  any_mixed_stack(edit rng).map(warp => {
    (size, amount) = (any_extreme_factor(edit rng), any_extreme_factor(edit rng))
    match warp {
      :arc(frame, degrees) => Warp.arc(frame, degrees * amount)
      :wave(pole_x, wavelength, height) => Warp.wave(pole_x, wavelength / size, height * amount)
      :bulge(frame, swell) => Warp.bulge(frame, swell * amount)
      :corners(frame, a, b, c, d) => Warp.corners(frame, a, b.times(size), c.times(amount), d)
      :twist(center, radius, degrees) => Warp.twist(center, radius / size, degrees * amount)
      :push(center, radius, offset) => Warp.push(center, radius / size, offset.times(amount))
      :fill(frame, badge, left, right) => {
        drawing = reshaped(badge, point => point.times(size))
        Warp.fill(Frame { ..frame, top: 0.0, bottom: amount }, drawing, left * size, right * size)
      }
    }
  })
}

test "the headline of a designer's session bends as in the reference version" {
  headline = session.headline()
  drag = Drag.new(reference.frame_around(headline), seed: each(0..15))
  expect_same(headline, drag.stack(0.9), Options {})
}

test "the poster of a designer's session bends as in the reference version" {
  set_time_limit(120s)
  poster = session.poster(lines: 6)
  drag = Drag.new(reference.frame_around(poster), seed: each(3, 4, 9))
  expect_same(poster, drag.stack(0.9), Options {})
}

test "many outlines that fold bend as in the reference version, with no grid to help the search" {
  rules = List.filled_by(40, i => samples.line(Point(0.0, F64(i)), Point(400.0, F64(i))))
  push = Warp.push(Point(200.0, 20.0), radius: 50.0, offset: Point(60.0, 0.0))
  expect_same(rules, [push], Options { grid_cells: 0 })
}

test "the loose points of a designer's session move as in the reference version" {
  frame = Frame { left: 0.0, top: 0.0, right: 1200.0, bottom: 800.0 }
  points = session.loose_points(frame, 10_000)
  expect_same_points(points, Drag.new(frame, seed: each(0..5)).stack(0.7), 1.0)
}

test "generated artwork bends as in the reference version" (seed: u32) {
  var rng = random.new(seed)
  expect_same(any_artwork(edit rng), any_mixed_stack(edit rng), any_options(edit rng))
}

test "generated lettering bends as in the reference version" (seed: u32) {
  var rng = random.new(seed)
  count = if rng.chance(0.1) { 100 } else { 12 }
  expect_same(any_lettering(edit rng, count), any_mixed_stack(edit rng), any_options(edit rng))
}

test "artwork that uses a few points again and again bends as in the reference version" (
  seed: u32,
) {
  var rng = random.new(seed)
  artwork = any_artwork(edit rng).map(outline => reshaped(outline, _ => any_peg(edit rng)))
  expect_same(artwork, any_mixed_stack(edit rng), any_options(edit rng))
}

test "a bend is the reference version's under so many pushes that the bounds give up" (seed: u32) {
  var rng = random.new(seed)
  pushes = List.filled_by(20 + rng.below(130), _ => {
    Warp.push(
      any_point(edit rng),
      radius: 60.0,
      offset: samples.near(edit rng, Point(0.0, 0.0), 30.0),
    )
  })

  options = Options {
    tolerance: 0.1,
    max_halvings: rng.below(5),
    grid_cells: rng.below(4),
    strength_steps: 12,
  }

  expect_same(any_artwork(edit rng), pushes, options)
}

test "a bend is the reference version's with numbers that are tiny or huge" (seed: u32) {
  var rng = random.new(seed)
  factor = any_extreme_factor(edit rng)
  artwork = any_lettering(edit rng, 3).map(outline => reshaped(outline, at => at.times(factor)))
  options = Options {
    ..any_options(edit rng),
    tolerance: any_extreme_factor(edit rng),
    max_halvings: rng.below(4),
  }

  expect_same(artwork, any_extreme_stack(edit rng), options)
}

test "generated points move as in the reference version" (seed: u32, count: u8) {
  var rng = random.new(seed)
  factor = any_extreme_factor(edit rng)
  points = List.filled_by(count, _ => any_point(edit rng).times(factor))
  warps = if rng.chance(0.5) { any_mixed_stack(edit rng) } else { any_extreme_stack(edit rng) }
  expect_same_points(points, warps, between(edit rng, 0.0, 2.0))
}

test "a frame is the reference version's" (seed: u32) {
  var rng = random.new(seed)
  artwork = any_artwork(edit rng) + any_lettering(edit rng, 10)
  if not artwork.is_empty() {
    expect Frame.around(artwork) == reference.frame_around(artwork)
  }
}

test "artwork that's shared among the cores in several rounds bends as in the reference version" {
  set_time_limit(120s)
  artwork = List.filled_by(7000, i => {
    corner = Point(F64(i % 100 * 4), F64(i / 100))
    samples.rectangle(Frame {
      left: corner.x,
      top: corner.y,
      right: corner.x + 3.0,
      bottom: corner.y + 0.5,
    })
  })

  // The folds start late, and the ripples are too fine for the limit.
  warps: List<Warp> = [:push(Point(200.0, 70.0), 30.0, Point(25.0, 0.0)), :wave(0.0, 4.0, 0.1)]
  expect_same(artwork, warps, Options { max_halvings: 0, strength_steps: 2 })

  var broken = artwork
  broken[6900].start.y = F64.infinity()
  expect bend.apply_lossy(broken, [], Options {}) fails :bad_outline(6900)
}
