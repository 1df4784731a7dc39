import bend { Bent, Frame, Options, Point, Rough, Warp }
import random
import ./checks { by_both_calls }
import ./samples { any_artwork, banner, bar, between, line, rectangle }
import ./stacks { any_mixed_stack, mirror }

test "with no fold, the safe strength is the one that was asked for" {
  strength = each(0.0, 0.3, 1.0, 2.5)
  bent = bend.apply([bar], [:arc(banner, degrees: 90.0)], Options { strength })
  expect bent.folds == [] and bent.safe_strength == strength
}

test "with no outlines, nothing folds, and the strength that was asked for is safe" {
  expect by_both_calls([], [mirror], Options { strength: 0.7 })
    == Bent { outlines: [], folds: [], safe_strength: 0.7, rough: [] }
}

test "the safe strength is the last step before the fold" {
  // This arc folds from 458.4 degrees on, which is a strength of 0.637.
  arc: List<Warp> = [:arc(banner, degrees: 720.0)]
  grid_cells = each(0, 32)
  expect bend.apply([bar], arc, Options { grid_cells }).safe_strength == 0.6
  expect bend.apply([bar], arc, Options { grid_cells, strength_steps: 100 }).safe_strength == 0.63
  expect bend.apply([bar], arc, Options {
    grid_cells,
    strength: 0.65,
    strength_steps: 2,
  }).safe_strength == 0.325
}

test "the outlines are bent at the strength that was asked for, even if they fold" {
  bent = bend.apply([bar], [mirror])
  expect bent.outlines[0].start == Point(400.0, 0.0) and bent.safe_strength == 0.45
}

test "if every setting folds, only strength 0 is safe" {
  expect bend.apply([bar], [:bulge(banner, -100.0)]).safe_strength == 0.0
  expect bend.apply([bar], [mirror], Options { strength_steps: 1 }).safe_strength == 0.0
}

test "a safe setting is found between two that fold" {
  // The mirror flips the artwork from 0.5 on, and the second stretch flips it back from 0.25 on.
  // The bulge flips its middle once more from 0.83 on.
  flip = Warp.corners(
    banner,
    Point(0.0, 200.0),
    Point(400.0, 200.0),
    Point(400.0, -100.0),
    Point(0.0, -100.0),
  )
  warps = [Warp.bulge(banner, -1.2), mirror, flip]
  expect bend.apply([bar], warps).safe_strength == 0.8
  expect bend.apply([bar], warps, Options { strength: 0.4 }).folds != []
}

test "an outline that folds less deeply, but for longer, still limits the strength" {
  artwork = [line(Point(0.0, 0.0), Point(10.0, 0.0)), line(Point(0.0, 500.0), Point(10.0, 500.0))]
  warps: List<Warp> = [
    :push(Point(5.0, 500.0), radius: 4.0, offset: Point(4.0, 0.0)),
    // The first line is only carried into the last push's fold when the strength is near 1.
    :wave(pole_x: -2500.0, wavelength: 1e4, amplitude: 100.0),
    :push(Point(5.0, -100.0), radius: 4.0, offset: Point(40.0, 0.0)),
  ]

  bent = bend.apply(artwork, warps, Options { grid_cells: 0 })
  expect bent.folds.min_by(fold => fold.area)?.outline == 0
  expect bent.safe_strength == 0.55
}

test "the search for the safe strength agrees with trying every setting" (seed: u32) {
  var rng = random.new(seed)
  (artwork, warps) = (any_artwork(edit rng), any_mixed_stack(edit rng))
  (strength, steps) = (between(edit rng, 0.5, 3.0), 1 + rng.below(8))
  options = Options { strength, strength_steps: steps, grid_cells: rng.below(3), max_halvings: 5 }
  safe_settings = List
    .filled_by(steps + 1, step => strength * (F64(step) / F64(steps)))
    .filter(setting => {
      bend.apply_lossy(artwork, warps, Options {
        ..options,
        strength: setting,
        strength_steps: 1,
      }).folds == []
    })

  expect bend.apply_lossy(artwork, warps, options).safe_strength == safe_settings.last()
}

test "the limit is disclosed if it's only reached in testing the safe strength" {
  // At full strength the mirror carries the line clear of the push, and at 0.45 it doesn't.
  artwork = [line(Point(0.0, 0.0), Point(100.0, 0.0))]
  warps = [mirror, Warp.push(Point(185.0, 0.0), radius: 1.0, offset: Point(0.0, 0.1))]
  options = Options { max_halvings: 1 }
  rough = Rough { outline: 0, segment: 0, strength: 0.45 }
  expect bend.apply_lossy(artwork, warps, options).rough == [rough]
  expect bend.apply(artwork, warps, options) fails :subdivision_limit(_)
}

test "the limit is disclosed at the safe strength if one warp stretches artwork onto another" {
  // At 0.45 the short line is stretched to a length of about 450, and so crosses the small push. At
  // full strength the mirror carries it clear.
  artwork = [line(Point(0.0, 0.0), Point(0.1, 0.0))]
  stretch =
    Warp.corners(banner, Point(0.0, 0.0), Point(4e6, 0.0), Point(4e6, 100.0), Point(0.0, 100.0))
  upside_down =
    Warp.corners(banner, Point(0.0, 100.0), Point(400.0, 100.0), Point(400.0, 0.0), Point(0.0, 0.0))
  warps = [
    stretch,
    upside_down,
    Warp.push(Point(225.0, 45.0), radius: 1.0, offset: Point(0.0, 0.1)),
  ]
  bent = bend.apply_lossy(artwork, warps, Options { tolerance: 1.0, max_halvings: 4 })
  expect bent.rough == [Rough { outline: 0, segment: 0, strength: 0.45 }]
}

test "what's rough at the safe strength is what bending again finds rough" (seed: u32) {
  var rng = random.new(seed)
  (artwork, warps) = (any_artwork(edit rng), any_mixed_stack(edit rng) + [mirror])
  options = Options {
    max_halvings: rng.below(12),
    tolerance: 10.0.pow(between(edit rng, -6.0, 0.0)),
  }

  bent = bend.apply_lossy(artwork, warps, options)
  if bent.safe_strength > 0.0 {
    again = bend.apply_lossy(artwork, warps, Options { ..options, strength: bent.safe_strength })
    expect bent.rough.filter(rough => rough.strength == bent.safe_strength) == again.rough
  }
}

test "an overflow at a weaker setting is a failure, even if that setting folds" {
  // At full strength the mirror carries the artwork clear of the push, and at 0.95 it doesn't.
  artwork = [rectangle(Frame { ..banner, right: 10.0 })]
  warps = [mirror, Warp.push(Point(380.0, 50.0), radius: 8.0, offset: Point(1e308, 1e308))]
  expect bend.apply(artwork, warps, Options { strength_steps: 1 }).folds != []
  expect bend.apply(artwork, warps) fails :overflow
}
