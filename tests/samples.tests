// Artwork and warps for the other tests.

import bend { Frame, Outline, Point, Segment, Warp }
import random { Rng }

pub const banner = Frame { left: 0.0, top: 0.0, right: 400.0, bottom: 100.0 }

pub const mirror =
  Warp.corners(banner, Point(400.0, 0.0), Point(0.0, 0.0), Point(0.0, 100.0), Point(400.0, 100.0))

// Scales the picture about the origin.
pub fn zoom(across: F64, down: F64) -> Warp {
  (right, bottom) = (banner.right * across, banner.bottom * down)
  :corners(banner, Point(0.0, 0.0), Point(right, 0.0), Point(right, bottom), Point(0.0, bottom))
}

pub fn between(edit rng: Rng, low: F64, high: F64) -> F64 { low + (high - low) * rng.float() }

pub fn any_point(edit rng: Rng) -> Point {
  Point(between(edit rng, 0.0, 400.0), between(edit rng, 0.0, 100.0))
}

pub fn line(from: Point, to: Point) -> Outline {
  Outline { start: from, segments: [:line(to)], is_closed: false }
}

// Its last side is left for the package to complete.
pub fn rectangle(frame: Frame) -> Outline {
  Frame { left, top, right, bottom } = frame
  segments: List<Segment> = [
    :line(Point(right, top)),
    :line(Point(right, bottom)),
    :line(Point(left, bottom)),
  ]
  Outline { start: Point(left, top), segments, is_closed: true }
}

pub fn segment_of(controls: [Point]) -> Segment {
  match controls {
    [_, end] => :line(end)
    [_, control, end] => :quadratic(control, end)
    [_, first, second, end] => :cubic(first, second, end)
    else => panic("a segment has two to four control points")
  }
}

pub fn reshaped(outline: Outline, move: fn(Point) -> Point) -> Outline {
  segments = outline.segments.map(segment => match segment {
    :line(a) => Segment.line(move(a))
    :quadratic(a, b) => Segment.quadratic(move(a), move(b))
    :cubic(a, b, c) => Segment.cubic(move(a), move(b), move(c))
  })

  Outline { start: move(outline.start), segments, is_closed: outline.is_closed }
}

// Up to three outlines, each of up to four segments, inside the banner.
pub fn any_artwork(edit rng: Rng) -> List<Outline> {
  List.filled_by(rng.below(4), _ => any_outline(edit rng))
}

fn any_outline(edit rng: Rng) -> Outline {
  start = any_point(edit rng)
  count = rng.below(5)
  var segments = List<Segment>()
  for i in 0..count {
    end = if i > 0 and i == count - 1 and rng.chance(0.5) { start } else { any_point(edit rng) }
    segments.push(any_segment(edit rng, end))
  }

  Outline { start, segments, is_closed: rng.chance(0.6) }
}

pub fn any_segment(edit rng: Rng, end: Point) -> Segment {
  match rng.below(3) {
    0 => :line(end)
    1 => :quadratic(any_point(edit rng), end)
    else => :cubic(any_point(edit rng), any_point(edit rng), end)
  }
}

// Up to four warps, some of them strong enough to fold the banner.
pub fn any_stack(edit rng: Rng) -> List<Warp> {
  List.filled_by(rng.below(5), _ => any_warp(edit rng))
}

pub fn any_stroke(edit rng: Rng) -> Outline {
  start = any_point(edit rng)
  segment = any_segment(edit rng, any_point(edit rng))
  Outline { start, segments: [segment], is_closed: false }
}

pub fn maybe_warp(edit rng: Rng) -> List<Warp> {
  if rng.chance(0.3) { [any_warp(edit rng)] } else { [] }
}

pub fn any_warp(edit rng: Rng) -> Warp {
  Point { x: left, y: top } = any_point(edit rng)
  frame = Frame { left: left - 200.0, top: top - 50.0, right: left + 250.0, bottom: top + 60.0 }
  amount = between(edit rng, -1.0, 1.0)
  size = between(edit rng, 20.0, 300.0)
  center = any_point(edit rng)
  match rng.below(6) {
    0 => :arc(frame, degrees: 400.0 * amount)
    1 => :wave(pole_x: left, wavelength: size, amplitude: 0.3 * size * amount)
    2 => :bulge(frame, 1.2 * amount)
    3 => :corners(
      frame,
      near(edit rng, Point(frame.left, frame.top), 70.0),
      near(edit rng, Point(frame.right, frame.top), 70.0),
      near(edit rng, Point(frame.right, frame.bottom), 70.0),
      near(edit rng, Point(frame.left, frame.bottom), 70.0),
    )
    4 => :twist(center, radius: size, degrees: 200.0 * amount)
    else => :push(center, radius: size, offset: near(edit rng, Point(0.0, 0.0), size))
  }
}

pub fn near(edit rng: Rng, point: Point, reach: F64) -> Point {
  point.plus(Point(between(edit rng, -reach, reach), between(edit rng, -reach, reach)))
}
