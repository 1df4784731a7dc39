// Finds the top and the bottom edge of a badge, or else why it doesn't fit.

import ./arithmetic { greater, last_digits, lesser }
import ./edges { Edge, Slat, slope_spread }
import ./formulas { Overflow }
import ./retraction { is_drawn_on }
import ./shapes { Frame, Outline, Point, Segment, widened }

// What's wrong with a badge, between its fill's left and right.
pub type Misfit = open | too_narrow | extra_crossing | too_steep | edges_meet

pub table Misfit.reason(self) -> Str {
  :open           => "it isn't closed"
  :too_narrow     => "it doesn't reach from left to right"
  :extra_crossing => "an upright line between left and right meets it in more than two points"
  :too_steep      => "an edge is steeper than 100 to 1"
  :edges_meet     => "its top and bottom edges meet"
}

// The margin lets in a slope of exactly 100, however it's rounded.
pub const steepest_slope = 100.0 + 1e-9

// A slat that has been halved this often is far smaller than rounding. This has nothing to do with
// the subdivision limit, which is on the artwork's segments.
const deepest_slat = 60

type Depth = Int where 0 <= it <= deepest_slat

pub data Badge {
  top: Edge,
  bottom: Edge,
  // The x of each corner of either edge, in order.
  creases: List<F64>,
  // Between left and right, the edges are in this frame, and are at least this far apart.
  extent: Frame,
  least_gap: F64,
}

// The x positions that a badge is filled between.
data Strip { left: F64, right: F64 }

// The numbers have to be finite, with left less than right.
pub fn Badge.of(outline: Outline, left: F64, right: F64) -> Badge fails Misfit | Overflow {
  if not outline.is_closed { fail :open }

  strip = Strip { left, right }
  (whole, slack) = (widened(Frame.at(outline.start), outline), strip.slack(0.0))
  if whole.left > left + slack or whole.right < right - slack { fail :too_narrow }

  (rightward, leftward) = strip.runs(outline)
  var top = strip.edge(rightward), bottom = strip.edge(leftward)
  if top.height(left).y > bottom.height(left).y { swap(edit top, edit bottom) }
  least_gap = strip.least_gap(top, bottom)
  extent = top.hull().union(bottom.hull())
  Badge { top, bottom, creases: (top.corners() + bottom.corners()).sorted(), extent, least_gap }
}

// How large the coordinates are, for a point of the strip that's at this y.
fn Strip.coordinates(self, y: F64) -> F64 { greater(y.abs(), greater(-@left, @right)) }

// How far rounding may have moved that point.
fn Strip.slack(self, y: F64) -> F64 { last_digits * @coordinates(y) }

fn Strip.is_speck(self, slat: Slat) -> Bool {
  slat.end.minus(slat.start).taxicab_length() <= @slack(slat.start.y)
}

// Puts a handle that's on an end, but for rounding, exactly there. Otherwise its last digit would
// say which way the edge carries on.
fn Strip.with_snapped_handles(self, start: Point, segment: Segment) -> Segment {
  hull = Frame.at(start).union(segment.hull())
  size = lesser(hull.width() + hull.height(), @right - @left)
  match segment {
    :line(_) => segment
    :quadratic(control, end) => :quadratic(@snapped(control, [start, end], size), end)
    :cubic(first, second, end) => {
      :cubic(@snapped(first, [start, end], size), @snapped(second, [end, start], size), end)
    }
  }
}

fn Strip.snapped(self, handle: Point, ends: [Point; 2], size: F64) -> Point {
  ends.first_where(end => is_drawn_on(handle, end, size, @coordinates(end.y))) else handle
}

// Cuts the outline wherever it turns back. Returns the parts in the strip that go to the right, and
// those that go to the left, turned round.
fn Strip.runs(self, outline: Outline) -> (List<Slat>, List<Slat>) fails Misfit | Overflow {
  var rightward = List<Slat>(), leftward = List<Slat>(), from = outline.start
  for i in 0..=outline.segments.size {
    segment = outline.segments.get(i) else :line(outline.start)
    whole = Slat.of(from, @with_snapped_handles(from, segment))
    from = whole.end

    var start = 0.0
    for end in whole.turns() {
      // A retracted handle is a turn too, which rounding may put just short of the end.
      if not (end == 1.0 or start < end < 1.0 - 1e-12) or start == 1.0 { continue }
      run = whole.part(start, end)
      start = end
      if run.start.x <= run.end.x {
        @add_run(run, edit rightward)
      } else {
        @add_run(run.reversed(), edit leftward)
      }
    }
  }

  (rightward, leftward)
}

fn Strip.add_run(self, run: Slat, edit runs: List<Slat>) fails Misfit | Overflow {
  slack = @slack(0.0)
  if run.end.x <= @left + slack or run.start.x >= @right - slack or @is_speck(run) { return }
  if not (2.0 * run.velocity.sum(way => way.taxicab_length())).is_finite() { fail Overflow {} }
  if run.start.x == run.end.x { fail :extra_crossing }
  runs.push(run.clipped(@left, @right))
}

// Joins the runs that go one way into an edge. They have to cover the strip just once.
fn Strip.edge(self, take runs: List<Slat>) -> Edge fails Misfit {
  runs.sort_by(run => run.start.x)
  var reached = Point(@left, 0.0)
  for run in runs {
    @check_join(reached, run.start.x)
    reached = run.end
  }

  @check_join(reached, @right)
  var slats = List<Slat>()
  for run in runs { @add_slats(run, 0, edit slats) }
  Edge.of(slats) else fail :too_narrow
}

// A few specks may have been left out of the join.
fn Strip.check_join(self, reached: Point, next: F64) fails Misfit {
  if not (next - reached.x).abs() <= 4.0 * @slack(reached.y) { fail :extra_crossing }
}

// Halves the run until each part is even. Toward a retracted handle they never are, and there it
// stops when rounding has left one no width. That one's middle has the curve's own direction.
fn Strip.add_slats(self, run: Slat, depth: Depth, edit slats: List<Slat>) fails Misfit {
  decreases deepest_slat - depth

  is_last = depth == deepest_slat or not run.start.x < run.end.x
  slat = if is_last { Slat { ..run, velocity: [run.velocity[1]; 3] } } else { run.straightened() }
  if not (is_last or slat.is_even()) {
    @add_slats(slat.part(0.0, 0.5), depth + 1, edit slats)
    @add_slats(slat.part(0.5, 1.0), depth + 1, edit slats)
  } else if slat.is_even() and not slat.is_steeper(steepest_slope) {
    slats.push(slat)
  } else if not (slat.end.y - slat.start.y).abs() <= steepest_slope * @slack(slat.start.y) {
    fail :too_steep
  }
}

// Goes along both edges, from each x where a slat starts to the next.
fn Strip.least_gap(self, top: Edge, bottom: Edge) -> F64 fails Misfit {
  var least = F64.infinity()
  for upper in top.slats[1..top.slats.size - 1] {
    first = bottom.slat_at(upper.start.x)
    for lower in bottom.slats[first..max(first, bottom.slat_at(upper.end.x)) + 1] {
      (from, to) = (greater(upper.start.x, lower.start.x), lesser(upper.end.x, lower.end.x))
      if from < to {
        least = lesser(@gap_between(upper, lower, from, to, 0), least)
      }
    }
  }

  least
}

// Returns a lower bound on the gap between two x positions, halving them until it's a close one.
fn Strip.gap_between(self, upper: Slat, lower: Slat, from: F64, to: F64, depth: Depth) -> F64
    fails Misfit {
  decreases deepest_slat - depth

  gap = lesser(@gap_at(upper, lower, from), @gap_at(upper, lower, to))
  sag = 0.25 * (to - from) * slope_spread(upper, lower, from, to)
  if sag <= 0.5 * gap { return gap - sag }
  if depth == deepest_slat { fail :edges_meet }

  middle = from + 0.5 * (to - from)
  lesser(
    @gap_between(upper, lower, from, middle, depth + 1),
    @gap_between(upper, lower, middle, to, depth + 1),
  )
}

// The edges have to be so far apart that rounding can't swap them, which would be a fold.
fn Strip.gap_at(self, upper: Slat, lower: Slat, x: F64) -> F64 fails Misfit {
  (top, bottom) = (upper.height(x).y, lower.height(x).y)
  if not bottom - top > steepest_slope * @slack(top) { fail :edges_meet }
  bottom - top
}
