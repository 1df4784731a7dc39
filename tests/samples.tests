// Artwork for the other tests.

import bend { Frame, Outline, Point, Segment }
import random { Rng }
import ./plain

pub const banner = Frame { left: 0.0, top: 0.0, right: 400.0, bottom: 100.0 }
pub const long_banner = Frame { ..banner, right: 1600.0 }

pub const bar = rectangle(banner)
pub const long_bar = rectangle(long_banner)

pub fn between(edit rng: Rng, low: F64, high: F64) -> F64 { low + (high - low) * rng.float() }

pub fn any_point(edit rng: Rng) -> Point {
  Point(between(edit rng, 0.0, 400.0), between(edit rng, 0.0, 100.0))
}

// One of just six points. An outline that's drawn on those has retracted handles, smooth joins,
// corners, cusps and segments of no length.
pub fn any_peg(edit rng: Rng) -> Point {
  Point(100.0 * F64(rng.below(3)), 100.0 * F64(rng.below(2)))
}

pub fn line(from: Point, to: Point) -> Outline {
  Outline { start: from, segments: [:line(to)], is_closed: false }
}

// Its last side is left for the package to complete.
pub fn rectangle(frame: Frame) -> Outline {
  Frame { left, top, right, bottom } = frame
  segments: List<Segment> = [
    :line(Point(right, top)),
    :line(Point(right, bottom)),
    :line(Point(left, bottom)),
  ]
  Outline { start: Point(left, top), segments, is_closed: true }
}

pub fn segment_of(controls: [Point]) -> Segment {
  match controls {
    [_, end] => :line(end)
    [_, control, end] => :quadratic(control, end)
    [_, first, second, end] => :cubic(first, second, end)
    else => panic("a segment has two to four control points")
  }
}

pub fn reshaped(outline: Outline, move: fn(Point) -> Point) -> Outline {
  segments = outline.segments.map(segment => match segment {
    :line(a) => Segment.line(move(a))
    :quadratic(a, b) => Segment.quadratic(move(a), move(b))
    :cubic(a, b, c) => Segment.cubic(move(a), move(b), move(c))
  })

  Outline { start: move(outline.start), segments, is_closed: outline.is_closed }
}

// Up to three outlines, each of up to four segments, inside the banner.
pub fn any_artwork(edit rng: Rng) -> List<Outline> {
  List.filled_by(rng.below(4), _ => any_outline(edit rng))
}

// Its outlines are small beside the warps, as letters are.
pub fn any_lettering(edit rng: Rng, count: Size) -> List<Outline> {
  List.filled_by(count, _ => any_artwork(edit rng)).flatten().map(outline => {
    share = between(edit rng, 0.0, 0.1)
    reshaped(outline, point => plain.mix(outline.start, point, share))
  })
}

// Its outlines are of many sizes, and half of them are drawn on pegs.
pub fn any_assorted_artwork(edit rng: Rng) -> List<Outline> {
  (any_artwork(edit rng) + any_artwork(edit rng)).map(outline => {
    (size, is_on_pegs) = (10.0.pow(between(edit rng, -3.0, 0.0)), rng.chance(0.5))
    reshaped(outline, point => {
      peg = any_peg(edit rng)
      plain.mix(outline.start, if is_on_pegs { peg } else { point }, size)
    })
  })
}

fn any_outline(edit rng: Rng) -> Outline {
  start = any_point(edit rng)
  count = rng.below(5)
  var segments = List<Segment>()
  for i in 0..count {
    end = if i > 0 and i == count - 1 and rng.chance(0.5) { start } else { any_point(edit rng) }
    segments.push(any_segment(edit rng, end))
  }

  Outline { start, segments, is_closed: rng.chance(0.6) }
}

pub fn any_segment(edit rng: Rng, end: Point) -> Segment {
  match rng.below(3) {
    0 => :line(end)
    1 => :quadratic(any_point(edit rng), end)
    else => :cubic(any_point(edit rng), any_point(edit rng), end)
  }
}

pub fn any_stroke(edit rng: Rng) -> Outline {
  start = any_point(edit rng)
  segment = any_segment(edit rng, any_point(edit rng))
  Outline { start, segments: [segment], is_closed: false }
}

pub fn near(edit rng: Rng, point: Point, reach: F64) -> Point {
  point.plus(Point(between(edit rng, -reach, reach), between(edit rng, -reach, reach)))
}
