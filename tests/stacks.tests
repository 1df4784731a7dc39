// Warps, and stacks of them, for the other tests.

import bend { Frame, Point, Warp }
import random { Rng }
import ./drawn { any_badge }
import ./samples { any_point, banner, between, near }

pub const arch: List<Warp> = [:arc(banner, degrees: 120.0)]

pub const mirror =
  Warp.corners(banner, Point(400.0, 0.0), Point(0.0, 0.0), Point(0.0, 100.0), Point(400.0, 100.0))

// Scales the picture about the origin.
pub fn zoom(across: F64, down: F64) -> Warp {
  (right, bottom) = (banner.right * across, banner.bottom * down)
  :corners(banner, Point(0.0, 0.0), Point(right, 0.0), Point(right, bottom), Point(0.0, bottom))
}

// Up to four warps, some of them strong enough to fold the banner.
pub fn any_stack(edit rng: Rng) -> List<Warp> {
  List.filled_by(rng.below(5), _ => any_warp(edit rng))
}

pub fn maybe_warp(edit rng: Rng) -> List<Warp> {
  if rng.chance(0.3) { [any_warp(edit rng)] } else { [] }
}

pub fn any_warp(edit rng: Rng) -> Warp {
  Point { x: left, y: top } = any_point(edit rng)
  frame = Frame { left: left - 200.0, top: top - 50.0, right: left + 250.0, bottom: top + 60.0 }
  amount = between(edit rng, -1.0, 1.0)
  size = between(edit rng, 20.0, 300.0)
  center = any_point(edit rng)
  match rng.below(6) {
    0 => :arc(frame, degrees: 400.0 * amount)
    1 => :wave(pole_x: left, wavelength: size, amplitude: 0.3 * size * amount)
    2 => :bulge(frame, 1.2 * amount)
    3 => :corners(
      frame,
      near(edit rng, Point(frame.left, frame.top), 70.0),
      near(edit rng, Point(frame.right, frame.top), 70.0),
      near(edit rng, Point(frame.right, frame.bottom), 70.0),
      near(edit rng, Point(frame.left, frame.bottom), 70.0),
    )
    4 => :twist(center, radius: size, degrees: 200.0 * amount)
    else => :push(center, radius: size, offset: near(edit rng, Point(0.0, 0.0), size))
  }
}

// Up to four warps of the other kinds, and one or two fills among them.
pub fn any_filled_stack(edit rng: Rng, is_smooth: Bool = false) -> List<Warp> {
  var warps = any_stack(edit rng)
  for _ in 0..1 + Int(rng.chance(0.3)) {
    warps.insert(rng.below(warps.size + 1), any_fill(edit rng, is_smooth))
  }

  warps
}

pub fn any_mixed_stack(edit rng: Rng) -> List<Warp> {
  if rng.chance(0.3) { any_filled_stack(edit rng) } else { any_stack(edit rng) }
}

// Its frame is near the banner, and often leaves some of that out.
pub fn any_fill(edit rng: Rng, is_smooth: Bool = false) -> Warp {
  Point { x: left, y: top } = near(edit rng, Point(0.0, 0.0), 30.0)
  Point { x: right, y: bottom } = near(edit rng, Point(400.0, 100.0), 30.0)
  frame = if rng.chance(0.3) { banner } else { Frame { left, top, right, bottom } }
  (from, to) = if rng.chance(0.5) {
    (0.0, 400.0)
  } else {
    (between(edit rng, 0.0, 100.0), between(edit rng, 300.0, 400.0))
  }

  :fill(frame, any_badge(edit rng, is_smooth), from, to)
}
