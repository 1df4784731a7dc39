// Checks that several files of tests make.

import bend { Bent, Options, Outline, Point, Warp }
import ./plain { distance }
import ./reference

pub fn lands_at(warp: Warp, from: Point, to: Point, strength: F64 = 1.0) -> Bool {
  distance(bend.move_points([from], [warp], strength)[0].point, to) < 1e-9
}

// Returns the lossy call's answer. The strict call has to return the same, or else name the first
// segment that's listed as rough.
pub fn by_both_calls(artwork: [Outline], warps: [Warp], options: Options = Options {}) -> Bent {
  lossy = bend.apply_lossy(artwork, warps, options)
  if lossy.rough.first() is some(first) {
    expect bend.apply(artwork, warps, options) fails :subdivision_limit(rough) and rough == first
  } else {
    expect bend.apply(artwork, warps, options) == lossy
  }

  lossy
}

// Returns what both calls make of an outline that has to be within the subdivision limit.
pub fn bent_alone(outline: Outline, warps: [Warp], options: Options = Options {}) -> Outline {
  bent = by_both_calls([outline], warps, options)
  expect bent.rough == []
  bent.outlines[0]
}

// The same, and it has to be within the tolerance of the plain version.
pub fn checked(outline: Outline, warps: [Warp], options: Options = Options {}) -> Outline {
  bent = bent_alone(outline, warps, options)
  ends = reference.curve_ends(outline, warps, options)
  expect plain.worst_filled_error(outline, bent, ends, warps, options.strength) is some(error)
    and error <= options.tolerance
  bent
}

// Both calls have to fail, and say this.
pub fn expect_refusal(artwork: [Outline], warps: [Warp], options: Options, message: Str) {
  expect bend.apply(artwork, warps, options) fails problem and "{problem}" == message
  expect bend.apply_lossy(artwork, warps, options) fails problem and "{problem}" == message
}
