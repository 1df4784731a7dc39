// Finds where a fill needs a piece of an outline to be cut.
//
// A piece's samples show how well it's fitted as long as it stays on one slat of each edge. If it
// goes on to others, there may be a crease or a small detail between two samples. So that stretch
// of the edge is compared with one smooth curve, and if they differ, the piece is cut at a knot,
// where a slat starts. That's done in place of halving it.

import ./arithmetic { greater, lesser, solve }
import ./edges { Edge, Slat }
import ./fitting { Cubics, Precision }
import ./formulas { Fill, Stage }
import ./model { Setting }
import ./parts { Interval, Part, Sample, samples_per_piece }
import ./rows { Mask, Numbers, has_lane, lanes, lanes_where }
import ./shapes { Point }

// A detail that moves a curve by this share of the tolerance can be left out. Twice that fits in
// what `fitting.margin` leaves spare, beside a retracted handle's share.
const faint = 1.0 / 32.0

// The pieces of a pack that a fill needs cut, and how long each piece's first half would be.
pub data Cuts { needed: Mask, first_lengths: Numbers }

pub inline fn Cuts.of(
  sources: Cubics,
  starts: Numbers,
  lengths: Numbers,
  used: Mask,
  stages: [Stage],
  precision: Precision,
) -> Cuts {
  claim result.are_of(sources, starts, lengths, used, Setting { stages, precision })

  if has_fill(stages) {
    return Cuts.under_fills(sources, starts, lengths, used, stages, precision)
  }

  var first_lengths = [0.0; lanes]
  for lane in 0..lanes {
    first_lengths[lane] = Interval { start: starts[lane], length: lengths[lane] }.first_length(none)
  }

  Cuts { needed: 0, first_lengths }
}

fn Cuts.under_fills(
  sources: Cubics,
  starts: Numbers,
  lengths: Numbers,
  used: Mask,
  stages: [Stage],
  precision: Precision,
) -> Cuts {
  spec setting = Setting { stages, precision }

  claim result.are_of(sources, starts, lengths, used, setting)

  var is_needed = [false; lanes], first_lengths = [0.0; lanes]
  for lane in 0..lanes {
    invariant every done in 0..lane {
      part = Part {
        source: sources.get(done),
        interval: Interval { start: starts[done], length: lengths[done] },
      }

      if has_lane(used, done) { is_cut(part, is_needed[done], first_lengths[done], setting) }
    }

    if not has_lane(used, lane) { continue }
    interval = Interval { start: starts[lane], length: lengths[lane] }
    found = cut(Part { source: sources.get(lane), interval }, stages, precision.tolerance)
    (is_needed[lane], first_lengths[lane]) = (found is not none, interval.first_length(found))
  }

  Cuts { needed: lanes_where(lane => is_needed[lane]), first_lengths }
}

// Whether it has what the model says of each piece that's used.
pub spec fn Cuts.are_of(
  self,
  sources: Cubics,
  starts: Numbers,
  lengths: Numbers,
  used: Mask,
  setting: Setting,
) -> Bool {
  opaque
  every lane in 0..lanes {
    part = Part {
      source: sources.get(lane),
      interval: Interval { start: starts[lane], length: lengths[lane] },
    }

    if has_lane(used, lane) {
      is_cut(part, has_lane(@needed, lane), @first_lengths[lane], setting)
    }
  }
}

spec fn is_cut(part: Part, is_needed: Bool, first_length: F64, setting: Setting) -> Bool {
  is_needed == (model.cut(part, setting) is not none)
    and identical(first_length, part.interval.first_length(model.cut(part, setting)))
}

pub inline fn has_fill(stages: [Stage]) -> Bool { stages.any(stage => stage is :fill(_)) }

// Returns about how far along the part to cut it, or none if its samples show all that matters.
pub fn cut(part: Part, stages: [Stage], tolerance: F64) -> F64? {
  claim never panics
  claim terminates
  claim has_fill(stages) or result is none

  last = try stages.find_last_where(stage => stage is :fill(_))
  var samples = [part.sample_at(part.interval.at(0), []); samples_per_piece]
  for i in 1..samples_per_piece { samples[i] = part.sample_at(part.interval.at(i), []) }

  for index, stage in stages[..last + 1] {
    if stage is :fill(fill) {
      approach = Approach { part, earlier: stages[..index], fill, samples }
      if approach.cut(stages[index + 1..], tolerance) is some(length) { return length }
    }

    if index == last { break }
    for i, edit sample in samples {
      sample = sample.after(stage, is_end: i == samples_per_piece - 1)
    }
  }

  none
}

// A piece, and its samples as the earlier warps bring them to a fill.
type Approach {
  part: Part,
  earlier: [Stage],
  fill: read Fill,
  samples: [Sample; samples_per_piece],
}

fn Approach.cut(self, later: [Stage], tolerance: F64) -> F64? {
  var (from, to) = (F64.infinity(), -F64.infinity())
  @each_leg((one, other) => {
    (from, to) = (lesser(lesser(one.x, other.x), from), greater(greater(one.x, other.x), to))
  })

  // A knot that the piece only ends on doesn't count.
  (from, to) = (from + @fill.blur, to - @fill.blur)
  (top, bottom) = (Passage.of(@fill.badge.top, from, to), Passage.of(@fill.badge.bottom, from, to))
  if not (top.has_knot() or bottom.has_knot()) { return none }

  (above, below) = @shares()
  allowed = faint * tolerance / (@fill.strength * @gain(later))
  upper = top.knot_to_cut(allowed / greater(1.0 - above, below - 1.0), @fill.blur)
  lower = bottom.knot_to_cut(allowed / greater(-above, below), @fill.blur)
  knot = if upper is some(one) and lower is some(other) {
    if (one.is_crease, one.count) < (other.is_crease, other.count) { other } else { one }
  } else {
    try (upper else lower)
  }

  @crossing(knot) - @part.interval.start
}

// How far along its segment a piece is, and its x in the badge there.
type Stop { t: F64, x: F64 }

// Visits the stretches of the piece that only go one way across the badge, in order. It may turn
// back between two samples.
inline fn Approach.each_leg(self, visit: fn(Stop, Stop)) {
  interval = @part.interval
  var last = Stop { t: interval.start, x: @fill.place(@samples[0].point).x }
  for i in 1..samples_per_piece {
    (before, after) = (@samples[i - 1], @samples[i])
    for share in Slat.between(before.point, before.step, after.point, after.step).turns() {
      if not 0.0 < share <= 1.0 { continue }
      t = interval.at(i) - (1.0 - share) * interval.length / 4.0
      point = if share == 1.0 { after.point } else { @part.sample_at(t, @earlier).point }
      next = Stop { t, x: @fill.place(point).x }
      visit(last, next)
      last = next
    }
  }
}

// The least and the most of the way down the frame that the piece goes.
fn Approach.shares(self) -> (F64, F64) {
  var above = F64.infinity(), below = -F64.infinity()
  for sample in @samples {
    (share, reach) = (@fill.place(sample.point).y, sample.step.y.abs() * @fill.scale.y / 3.0)
    (above, below) = (lesser(share - reach, above), greater(share + reach, below))
  }

  (above, below)
}

// The most that the later warps enlarge a step down by, where the fill puts the samples.
fn Approach.gain(self, later: [Stage]) -> F64 {
  if later.is_empty() { return 1.0 }

  var most = 0.0
  for sample in @samples {
    var down = Sample { point: @fill.move(sample.point, 0.0).point, step: Point(0.0, 1.0) }
    for stage in later { down = down.after(stage) }
    most = greater(down.step.taxicab_length(), most)
  }

  most
}

// Returns where the piece crosses the knot. Of several places, it's the most central. An end that's
// on the knot already isn't one of them.
fn Approach.crossing(self, knot: Knot) -> F64 {
  (x, interval) = (knot.x, @part.interval)
  middle = interval.at(2)
  var nearest = F64.infinity(), under = middle, over = middle
  @each_leg((one, other) => {
    distance = (0.5 * (one.t + other.t) - middle).abs()
    is_at_end = (one.t == interval.start and (one.x - x).abs() < knot.clearance)
      or (other.t == interval.at(4) and (other.x - x).abs() < knot.clearance)
    if (one.x < x) != (other.x < x) and not is_at_end and distance < nearest {
      nearest = distance
      (under, over) = if one.x < x { (one.t, other.t) } else { (other.t, one.t) }
    }
  })

  solve(under, over, x, t => {
    Sample { point, step } = @part.sample_at(t, @earlier)
    (@fill.place(point).x, step.x * @fill.scale.x * 4.0 / interval.length)
  })
}

// The stretch of an edge that a piece passes over, and the slats that have its two ends.
type Passage { edge: read Edge, from: F64, to: F64, first: Size, last: Size }
  where first < edge.slats.size and last < edge.slats.size

inline fn Passage.of(edge: Edge, from: F64, to: F64) -> Passage {
  Passage { edge, from, to, first: edge.slat_at(from), last: edge.slat_at(to) }
}

fn Passage.has_knot(self) -> Bool { @first < @last }

// A knot to cut a piece at, which was chosen from `count`. An end of the piece that's within the
// clearance counts as being on it.
type Knot { x: F64, is_crease: Bool, count: Size, clearance: F64 }

// Returns none if the edge is within `allowed` of being one smooth curve.
fn Passage.knot_to_cut(self, allowed: F64, blur: F64) -> Knot? {
  if not (@has_knot() and @strays(allowed)) { return none }

  width = @to - @from
  if @central(knot => 0.25 * width * @edge.kinks[knot] > allowed) is some((x, count)) {
    return Knot { x, is_crease: true, count, clearance: blur }
  }

  // Too near an end, a cut would leave a curve so short that rounding could kink its joins.
  clearance = 100.0 * blur
  (from, to) = (@from + clearance, @to - clearance)
  (x, count) = @central(knot => from < @edge.slats[knot].start.x < to) else (@from + 0.5 * width, 0)
  Knot { x, is_crease: false, count, clearance }
}

// Compares each slat with the cubic curve that has the passage's own ends, and its slopes there.
fn Passage.strays(self, allowed: F64) -> Bool {
  (head, tail, width) =
    (@edge.slats[@first].height(@from), @edge.slats[@last].height(@to), @to - @from)
  smooth = Slat.between(
    Point(@from, head.y),
    Point(width, width * head.slope),
    Point(@to, tail.y),
    Point(width, width * tail.slope),
  )

  for index in @first..@last + 1 {
    slat = @edge.slats[index]
    from = if index == @first { @from } else { slat.start.x }
    to = if index == @last { @to } else { slat.end.x }
    for x in [from, 0.5 * (from + to), to] {
      (real, guess) = (slat.height(x), smooth.height(x))
      if (real.y - guess.y).abs() + (real.slope - guess.slope).abs() * (to - from) / 6.0 > allowed {
        return true
      }
    }
  }

  false
}

// Chooses among the knots that are wanted, and counts them. Each cut uses up a halving, so it has
// to share out both those knots and the passage's width.
inline fn Passage.central(self, is_wanted: fn(Size) -> Bool) -> (F64, Size)? {
  var count: Size = 0
  for knot in @first + 1..@last + 1 { count += Int(is_wanted(knot)) }

  var best: (F64, Size)? = none, least = F64.infinity(), rank = 0.0
  for knot in @first + 1..@last + 1 {
    if not is_wanted(knot) { continue }
    rank += 1.0
    x = @edge.slats[knot].start.x
    imbalance = (rank / F64(count + 1) + (x - @from) / (@to - @from) - 1.0).abs()
    if imbalance > least { break }
    (best, least) = ((x, count), imbalance)
  }

  best
}
