// Bounds on what a stack of warps does to whole regions of the picture. They say where sampling
// could find nothing, so that it can be skipped. They never decide that there is a fold.
//
// A bound has to hold for the rounded numbers that sampling would get, so each has a margin of a
// hundred times their error or more. They were derived by hand, and are only tested. So it's the
// looser, proved bounds in images.stet that say whether an outline could fold.

import math { tau }
import cpu/simd512
import ./arithmetic { greater, lesser }
import ./badges { steepest_slope }
import ./brushes { Brush, fade_at }
import ./fitting { Precision }
import ./formulas { Arc, Bulge, Corners, Fill, Push, Stage, Twist, Wave }
import ./images
import ./rows { Mask, Numbers, Points, has_lane, lanes, lanes_where }
import ./shapes { Frame, Point }

const rounding = 1e-12

// An upright rectangle, which reaches this far on each side of its center.
type Region { center: Point, reach: Point }

inline fn Region.of(frame: Frame) -> Region {
  half = Point(frame.width(), frame.height()).times(0.5)
  Region { center: Point(frame.left, frame.top).plus(half), reach: half.abs() }
}

inline fn Region.size(self) -> F64 { @center.abs().total() + @reach.total() }

inline fn Region.padded(self, margin: F64) -> Region {
  Region { ..self, reach: @reach.plus(Point(margin, margin)) }
}

// What one warp does to a region.
type Effect {
  // It holds every place that the region's points land.
  region: Region,
  // It's a lower bound unless it's more than 1.
  least_area: F64,
  // No step grows by more than this factor, which is at least 1.
  slope: F64,
  // The warp's second derivative is at most `slope` times this, and its third is at most `slope`
  // times its square. A step's coarseness is at most its length times this.
  detail: F64,
}

trait Bounded {
  effect(self, region: Region) -> Effect

  // The sum of the magnitudes of the formula's numbers, which its rounding is in proportion to.
  size(self) -> F64
}

Arc is Bounded {
  inline fn effect(self, region: Region) -> Effect {
    moved = @move(region.center, @angle(region.center))
    (depth, curvature) = (region.center.y - @center.y, @curvature.abs())
    (spread, variation) = (1.0 - depth * @curvature, region.reach.y * curvature)

    // How far the bent region reaches along the arc's tangent at its center, and away from that.
    along = region.reach.x * (spread.abs() + variation)
    away = region.reach.y + along * region.reach.x * curvature * 0.5
    Point { x: sine, y: cosine } = moved.stretch.down.abs()
    reach = Point(cosine * along + sine * away, sine * along + cosine * away)
    Effect {
      region: Region { center: moved.point, reach },
      least_area: spread - variation,
      slope: 1.0 + depth.abs() * curvature + variation,
      detail: 2.0 * curvature,
    }
  }

  inline fn size(self) -> F64 { @center.abs().total() + @curvature.abs() }
}

Wave is Bounded {
  inline fn effect(self, region: Region) -> Effect {
    Effect {
      region: Region { ..region, reach: region.reach.plus(Point(0.0, @amplitude.abs())) },
      least_area: 1.0,
      slope: 1.0 + @amplitude.abs() * @frequency * tau,
      detail: @frequency * tau,
    }
  }

  inline fn size(self) -> F64 { @pole_x.abs() + @frequency + @amplitude.abs() }
}

Bulge is Bounded {
  inline fn effect(self, region: Region) -> Effect {
    (arm, reach) = (region.center.minus(@center), region.reach)
    (near, far) = (greater(arm.x.abs() - reach.x, 0.0) * @scale, (arm.x.abs() + reach.x) * @scale)

    // Depths are multiplied by a factor between these two.
    (inner, outer) = (1.0 + @amount * (1.0 - near * near), 1.0 + @amount * (1.0 - far * far))
    (factor, variation) = ((inner + outer) * 0.5, (inner - outer).abs() * 0.5)
    depth = arm.y.abs() + reach.y
    Effect {
      region: Region {
        center: Point(region.center.x, @center.y + arm.y * factor),
        reach: Point(reach.x, reach.y * factor.abs() + depth * variation),
      },
      least_area: lesser(inner, outer),
      slope: 1.0 + @amount.abs() * (greater(far * far, 1.0) + 2.0 * @scale * far * depth),
      detail: 2.0 * @scale * (1.0 + far + @scale * depth),
    }
  }

  inline fn size(self) -> F64 { @center.abs().total() + @scale + @amount.abs() }
}

Corners is Bounded {
  inline fn effect(self, region: Region) -> Effect {
    moved = @move(region.center, 0.0)
    (across, down) = (moved.stretch.across, moved.stretch.down)
    (u_reach, v_reach) = (region.reach.x * @scale.x, region.reach.y * @scale.y)
    linear = across.abs().times(region.reach.x).plus(down.abs().times(region.reach.y))

    // The area changes in proportion to u and to v.
    per_u = (across.x * @skew.y - across.y * @skew.x) * @scale.y
    per_v = (down.y * @skew.x - down.x * @skew.y) * @scale.x
    arm = region.center.minus(@origin).abs().plus(region.reach)
    skew = @skew.abs().total()
    Effect {
      region: Region {
        center: moved.point,
        reach: linear.plus(@skew.abs().times(u_reach * v_reach)),
      },
      least_area: moved.stretch.area() - per_u.abs() * u_reach - per_v.abs() * v_reach,
      slope: 1.0
        + (@across.abs().total() + skew * arm.y * @scale.y) * @scale.x
        + (@down.abs().total() + skew * arm.x * @scale.x) * @scale.y,
      detail: skew * @scale.x * @scale.y,
    }
  }

  inline fn size(self) -> F64 {
    moves = @shift.abs().plus(@across.abs()).plus(@down.abs()).plus(@skew.abs())
    moves.plus(@origin.abs()).plus(@scale).total()
  }
}

// Returns the square of the distance to the region's nearest point, in radii.
inline fn gap_squared(brush: Brush, region: Region) -> F64 {
  gap = region.center.minus(brush.center).abs().minus(region.reach)
  Point(greater(gap.x, 0.0), greater(gap.y, 0.0)).times(brush.scale).length_squared()
}

// A twist's and a push's slope and detail follow from the limits on a brush's derivatives.
Twist is Bounded {
  inline fn effect(self, region: Region) -> Effect {
    (fade, angle) = (fade_at(gap_squared(@brush, region)), @turns.abs() * tau)
    radii = lesser(angle * lesser(brushes.weight(fade), brushes.widest_swing), 2.0)
    Effect {
      region: region.padded(radii * (1.0 / @brush.scale)),
      least_area: 1.0,
      slope: if fade > 0.0 { 1.0 + angle } else { 1.0 },
      detail: (9.0 + 3.0 * angle) * @brush.scale,
    }
  }

  inline fn size(self) -> F64 { @brush.center.abs().total() + @brush.scale + @turns.abs() }
}

Push is Bounded {
  inline fn effect(self, region: Region) -> Effect {
    gap = gap_squared(@brush, region).sqrt()
    fade = fade_at(gap * gap)
    half_shift = @offset.times(0.5 * brushes.weight(fade))

    // Areas shrink by as much as the weight falls along the offset.
    offset = @offset.times(@brush.scale)
    length = offset.length_squared().sqrt()
    lead = region.center.minus(@brush.center).dot(offset) + region.reach.dot(offset.abs())
    ahead = lead * (@brush.scale / length)
    Effect {
      region: Region {
        center: region.center.plus(half_shift),
        reach: region.reach.plus(half_shift.abs()),
      },
      least_area: 1.0 - brushes.greatest_fall(length, gap, ahead),
      slope: if fade > 0.0 { 1.0 + brushes.steepest_fall * length } else { 1.0 },
      detail: brushes.sharpest_bend * @brush.scale,
    }
  }

  inline fn size(self) -> F64 {
    @brush.center.abs().plus(@offset.abs()).total() + @brush.scale
  }
}

Fill is Bounded {
  fn effect(self, region: Region) -> Effect {
    (from, to) =
      (@place(region.center.minus(region.reach)), @place(region.center.plus(region.reach)))

    // Beyond left and right the edges are straight, so there only the region's sides matter.
    var high = @badge.extent.top, low = @badge.extent.bottom, gap = @badge.least_gap
    for x in [from.x, to.x] {
      (top, bottom) = (@badge.top.height(x).y, @badge.bottom.height(x).y)
      (high, low) = (lesser(lesser(top, bottom), high), greater(greater(top, bottom), low))
      gap = lesser(bottom - top - rounding * (top.abs() + bottom.abs()), gap)
    }

    // This is 1 in the frame, and grows above and below it.
    spread = greater(2.0 * greater(-from.y, to.y - 1.0), 0.0) + 1.0
    center = Point(0.5 * (from.x + to.x), 0.5 * (high + low))
    reach = Point(0.5 * (to.x - from.x), 0.5 * (low - high) * spread)
    rest = 1.0 - @strength
    Effect {
      region: Region {
        center: region.center.mix(center, @strength),
        reach: region.reach.times(rest.abs()).plus(reach.times(@strength)),
      },
      least_area: greater(rest + @strength * @scale.x, 0.0) * (rest + @strength * gap * @scale.y),
      slope: 1.0
        + @strength * (1.0 + @scale.x * (1.0 + steepest_slope * spread) + (low - high) * @scale.y),
      detail: F64.infinity(),  // It may have a crease.
    }
  }

  inline fn size(self) -> F64 { @origin.abs().total() + Region.of(@badge.extent).size() }
}

// Returns the frame, and then one around the picture that each stage makes of it.
pub fn pictures(frame: Frame, stages: [Stage]) -> List<Frame> {
  claim result.size == stages.size + 1

  var found: List<Frame> = [frame], region = Region.of(frame)
  for stage in stages {
    region = match stage {
      :arc(formula) => within_ring(formula, region)
      :wave(formula) => formula.effect(region).region
      :bulge(formula) => formula.effect(region).region
      :corners(formula) => formula.effect(region).region
      :twist(formula) => formula.effect(region).region
      :push(formula) => formula.effect(region).region
      :fill(formula) => formula.effect(region).region
    }

    (low, high) = (region.center.minus(region.reach), region.center.plus(region.reach))
    found.push(Frame { left: low.x, top: low.y, right: high.x, bottom: high.y })
  }

  found
}

// A long region is wound around the center of the arc's circle, which bounds it far more closely.
fn within_ring(arc: Arc, region: Region) -> Region {
  (bent, hub) = (arc.effect(region).region, arc.center.plus(Point(0.0, arc.radius)))
  reach = (hub.y - region.center.y).abs() + region.reach.y
  if 2.0 * reach < bent.reach.total() {
    Region { center: hub, reach: Point(reach, reach) }
  } else {
    bent
  }
}

// What's known of one region in each lane, after some of the warps.
pub type Survey {
  centers: Points,
  reaches: Points,
  // From 0 to 1. No point's area is less, after any number of those warps.
  least_areas: Numbers = [1.0; lanes],
  // How far rounding may have moved a point from where exact arithmetic would put it.
  noises: Numbers,
  // For a curve whose control points were in the frame, the first derivative is at most its speed,
  // and each of the next two is at most its rate times the bound before.
  speeds: Numbers,
  rates: Numbers = [4.0; lanes],
}

// The regions in which every number is far too small to overflow.
pub inline fn Survey.tame(self) -> Mask { lanes_where(lane => @noises[lane] < 1.0) }

// The regions in which no sample could overflow or be folded.
pub inline fn Survey.unfolded(self) -> Mask {
  @tame() & lanes_where(lane => @least_areas[lane] > 1e-100)
}

// The regions in which a piece that's this share of its segment is sure to have a close fit. By
// Taylor's theorem, the error that's measured is at most a tenth of the piece's third derivative.
//
// Near a brush, the slope of its depth changes by at most 0.005 of `change` squared in a step. So
// with a change of an eighth, that's less than `grazes.least_depth`, and no piece is a graze.
pub inline fn Survey.fitted(self, length: F64, tolerance: F64) -> Mask {
  @tame() & lanes_where(lane => {
    change = @rates[lane] * length
    error = 0.1 * @speeds[lane] * length * change * change + 4.0 * @noises[lane]
    (change <= 0.125) & (error <= 0.8 * tolerance)
  })
}

// Surveys the first few frames. If there are too few, the last is repeated.
pub simd fn Survey.of(frames: [Frame], stages: [Stage]) -> Survey {
  require not frames.is_empty()

  simd512.enable()
  var centers = Points {}, reaches = Points {}, noises = [0.0; lanes], speeds = [0.0; lanes]
  for lane in 0..lanes {
    region = Region.of(frames[min(lane, frames.size - 1)])
    noise = rounding * (1.0 + region.size())
    centers.set(lane, region.center)
    reaches.set(lane, region.padded(noise).reach)
    noises[lane] = noise
    speeds[lane] = 6.0 * region.padded(noise).reach.total()
  }

  var survey = Survey { centers, reaches, noises, speeds }
  for stage in stages {
    match stage {
      :arc(formula) => survey.follow(formula)
      :wave(formula) => survey.follow(formula)
      :bulge(formula) => survey.follow(formula)
      :corners(formula) => survey.follow(formula)
      :twist(formula) => survey.follow(formula)
      :push(formula) => survey.follow(formula)
      :fill(formula) => survey.follow(formula)
    }
  }

  survey
}

inline fn Survey.follow<F: Bounded>(edit self, formula: F) {
  for lane in 0..lanes {
    region = Region { center: @centers.get(lane), reach: @reaches.get(lane) }
    Effect { region: moved, least_area, slope, detail } = formula.effect(region)
    error = rounding * (slope * (1.0 + region.size() + formula.size()) + moved.size())
    @centers.set(lane, moved.center)
    @reaches.set(lane, moved.padded(error).reach)
    @least_areas[lane] *= lesser(greater(least_area - rounding * slope * slope, 0.0), 1.0)
    @noises[lane] = @noises[lane] * slope + error
    @rates[lane] += 1.5 * detail * @speeds[lane]
    @speeds[lane] *= slope
  }
}

// Cuts the frame into a strip for each lane, along its longer side.
pub fn Survey.of_strips(frame: Frame, stages: [Stage]) -> Survey {
  var strips = [frame; lanes]
  for i, edit strip in strips {
    (from, to) = (F64(i) / F64(lanes), F64(i + 1) / F64(lanes))
    if frame.width() > frame.height() {
      (strip.left, strip.right) = (frame.x_at(from), frame.x_at(to))
    } else {
      (strip.top, strip.bottom) = (frame.y_at(from), frame.y_at(to))
    }
  }

  Survey.of(strips, stages)
}

// Whether no point of the frame could be folded, or overflow.
pub fn is_clear(frame: Frame, stages: [Stage]) -> Bool {
  Survey.of_strips(frame, stages).unfolded() == rows.every_lane
}

// Returns the positions of the outlines that may fold, overflow or reach the subdivision limit,
// given the frames around their control points. The others are proved not to fold.
pub simd fn doubtful_outlines(hulls: [Frame], stages: [Stage], precision: Precision) -> List<Size> {
  claim every index in result { index < hulls.size }
  claim every i, hull in hulls { result.has(i) or images.is_hull_unfolded(hull, stages) }

  simd512.enable()
  var found = List<Size>()
  shortest = 1.0 / F64(1 << precision.max_halvings)
  for first in 0..hulls.size by lanes {
    invariant every index in found { index < hulls.size }
    invariant every i in 0..first { found.has(i) or images.is_hull_unfolded(hulls[i], stages) }

    fitted = Survey.of(hulls[first..], stages).fitted(shortest, precision.tolerance)
    cleared = fitted & images.unfolded_hulls(hulls[first..], stages)
    for lane in 0..min(lanes, hulls.size - first) {
      invariant every index in found { index < hulls.size }
      invariant every i in 0..first + lane {
        found.has(i) or images.is_hull_unfolded(hulls[i], stages)
      }

      if not has_lane(cleared, lane) { found.push(first + lane) }
    }
  }

  found
}
