// The top or the bottom edge of a badge, as a height for every x.
//
// An edge is a row of slats. Each is a part of one of the badge's segments, along which x grows
// nearly evenly. So two steps of Halley's method find an x on it, and it has no detail that's
// much narrower than itself.

import ./arithmetic { greater, lesser, quadratic_roots }
import ./joins
import ./shapes { Frame, Point, Segment }

// A part of a segment. Its velocity is the quadratic curve with those three control points, which
// keep their digits however short it is.
pub data Slat { start: Point, end: Point, velocity: [Point; 3] }

// An edge's y at some x, and how fast that changes.
pub data Height { y: F64, slope: F64 }

inline fn slope_of(way: Point) -> F64 { way.y / way.x }

pub fn Slat.of(start: Point, segment: Segment) -> Slat {
  velocity = match segment {
    :line(end) => [end.minus(start); 3]
    :quadratic(control, end) => {
      [control.minus(start).times(2.0), end.minus(start), end.minus(control).times(2.0)]
    }
    :cubic(first, second, end) => {
      [first.minus(start).times(3.0), second.minus(first).times(3.0), end.minus(second).times(3.0)]
    }
  }

  Slat { start, end: segment.end(), velocity }
}

// The cubic curve that has these ends, and these velocities there.
pub inline fn Slat.between(start: Point, leaving: Point, end: Point, arriving: Point) -> Slat {
  middle = end.minus(start).times(3.0).minus(leaving).minus(arriving)
  Slat { start, end, velocity: [leaving, middle, arriving] }
}

pub fn Slat.reversed(self) -> Slat {
  [a, b, c] = @velocity
  Slat { start: @end, end: @start, velocity: [c.times(-1.0), b.times(-1.0), a.times(-1.0)] }
}

// De Casteljau's construction, with s in its first round and t in its second. It's the velocity at
// t if they're equal.
inline fn Slat.blend(self, s: F64, t: F64) -> Point {
  [a, b, c] = @velocity
  a.mix(b, s).mix(b.mix(c, s), t)
}

// How far it is from its start at t.
inline fn Slat.travel(self, t: F64) -> Point {
  [a, b, c] = @velocity
  (early, late) = (b.minus(a), c.minus(b))
  a.plus(early.plus(late.minus(early).times(t * (1.0 / 3.0))).times(t)).times(t)
}

fn Slat.point(self, t: F64) -> Point {
  if t == 0.0 { @start } else if t == 1.0 { @end } else { @start.plus(@travel(t)) }
}

pub fn Slat.part(self, from: F64, to: F64) -> Slat {
  length = to - from
  Slat {
    start: @point(from),
    end: @point(to),
    velocity: [
      @blend(from, from).times(length),
      @blend(from, to).times(length),
      @blend(to, to).times(length),
    ],
  }
}

// Where its x may turn back, in order, and then 1. Those that aren't between 0 and 1 mean nothing.
pub fn Slat.turns(self) -> [F64; 3] {
  [a, b, c] = @velocity
  size = a.x.abs() + b.x.abs() + c.x.abs()
  [one, other] = quadratic_roots((a.x - b.x + (c.x - b.x)) / size, (b.x - a.x) / size, a.x / size)
  if one < other { [one, other, 1.0] } else { [other, one, 1.0] }
}

// The part that's between two x positions, of a slat that only goes to the right.
pub fn Slat.clipped(self, left: F64, right: F64) -> Slat {
  (is_early, is_late) = (@start.x < left, @end.x > right)
  if not (is_early or is_late) { return self }

  var slat =
    @part(if is_early { @search(left) } else { 0.0 }, if is_late { @search(right) } else { 1.0 })
  (slat.start.x, slat.end.x) = (greater(@start.x, left), lesser(@end.x, right))
  slat
}

// Finds where it reaches x by halving, which works however unevenly it goes.
fn Slat.search(self, x: F64) -> F64 {
  var t = 0.0, length = 1.0
  for _ in 0..53 {
    length *= 0.5
    if @travel(t + length).x <= x - @start.x { t += length }
  }

  t
}

// The same, for a slat that's even. Beyond an end, it returns that end.
inline fn Slat.find(self, x: F64) -> F64 {
  [a, b, c] = @velocity
  width = (a.x + b.x + c.x) * (1.0 / 3.0)
  goal = lesser(greater((x - @start.x) / width, 0.0), 1.0)
  (linear, square) = (a.x / width, (b.x - a.x) / width)
  cube = 1.0 - linear - square
  var t = goal
  if square.abs() + cube.abs() <= 1e-14 { return t }

  // That's out by about a tenth at worst, and each step cubes the error.
  for _ in 0..2 {
    miss = linear * t - goal + t * t * (square + cube * t)
    half_change = square + 3.0 * cube * t
    speed = linear + t * (square + half_change)
    t -= miss * speed / (speed * speed - miss * half_change)
  }

  t
}

// The slat has to be even. Beyond its ends, it carries on straight.
pub inline fn Slat.height(self, x: F64) -> Height {
  t = @find(x)
  (travel, slope) = (@travel(t), slope_of(@blend(t, t)))
  Height { y: @start.y + travel.y + slope * (x - @start.x - travel.x), slope }
}

// How far the slopes of two even slats can drift from each other, between two x positions.
pub fn slope_spread(one: Slat, other: Slat, left: F64, right: F64) -> F64 {
  [one, other].sum(slat => {
    (from, to) = (slat.find(left), slat.find(right))
    (a, b, c) = (
      slope_of(slat.blend(from, from)),
      slope_of(slat.blend(from, to)),
      slope_of(slat.blend(to, to)),
    )
    greater(a, greater(b, c)) - lesser(a, lesser(b, c))
  })
}

// Whether x grows at most twice as fast in one place as in another.
pub fn Slat.is_even(self) -> Bool {
  [a, b, c] = @velocity
  slowest = lesser(a.x, lesser(b.x, c.x))
  slowest > 0.0 and @velocity.all(way => way.x <= 2.0 * slowest)
}

// If it's straight, returns it as a line, which is even wherever its handles were.
pub fn Slat.straightened(self) -> Slat {
  [a, b, c] = @velocity
  chord = a.plus(b).plus(c).times(1.0 / 3.0)
  is_straight =
    @velocity.all(way => (way.y - way.x * slope_of(chord)).abs() <= 1e-13 * chord.taxicab_length())
  if is_straight { Slat { ..self, velocity: [chord; 3] } } else { self }
}

// Whether an even slat is anywhere steeper than this, going either up or down.
pub fn Slat.is_steeper(self, slope: F64) -> Bool {
  [early, middle, late] = @velocity
  [slope, -slope].any(limit => {
    (a, b, c) = (early.x - early.y / limit, middle.x - middle.y / limit, late.x - late.y / limit)
    not (a >= 0.0 and c >= 0.0 and b >= -a.sqrt() * c.sqrt())
  })
}

// The slats go from left to right. The first and the last are the lines that carry it on beyond
// those, and so never end.
pub type Edge {
  pub readonly slats: List<Slat>,
  // How much the slope jumps where each slat starts. It's 0 if the join there is smooth.
  pub readonly kinks: List<F64>,
} where slats.size >= 3 and kinks.size == slats.size

// The slats have to be even, and in order. Returns none if there aren't any.
pub fn Edge.of(take slats: List<Slat>) -> Edge? {
  (first, last) = (copy try slats.first(), copy try slats.last())
  slats.insert(0, Slat { start: first.start, end: first.start, velocity: [first.velocity[0]; 3] })
  slats.push(Slat { start: last.end, end: last.end, velocity: [last.velocity[2]; 3] })
  kinks =
    List.filled_by(slats.size, i => kink(slats[max(i - 1, 0)].velocity[2], slats[i].velocity[0]))
  Edge { slats, kinks }
}

fn kink(behind: Point, ahead: Point) -> F64 {
  (before, after) = (slope_of(behind), slope_of(ahead))
  if joins.is_crease(before, after) { (after - before).abs() } else { 0.0 }
}

// The frame around the control points of all but its first and last slats.
pub fn Edge.hull(self) -> Frame {
  var hull = Frame.at(@slats[0].start)
  for slat in @slats[1..@slats.size - 1] {
    first = slat.start.plus(slat.velocity[0].times(1.0 / 3.0))
    second = slat.end.minus(slat.velocity[2].times(1.0 / 3.0))
    hull = hull.union(Segment.cubic(first, second, slat.end).hull())
  }

  hull
}

// The position of the slat that has x. Where two meet, it's the one on the right.
pub inline fn Edge.slat_at(self, x: F64) -> Size {
  claim result < @slats.size

  @slats[1..].partition_point(slat => slat.start.x <= x)
}

// The x of each corner, in order.
pub fn Edge.corners(self) -> List<F64> {
  var found = List<F64>()
  for index, slat in @slats {
    if @kinks[index] > 0.0 { found.push(slat.start.x) }
  }

  found
}

pub inline fn Edge.height(self, x: F64) -> Height { @slats[@slat_at(x)].height(x) }
