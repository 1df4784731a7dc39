// Proved bounds on what the warps do to a whole rectangle. Each takes the same steps as its formula
// in formulas.stet, on spans in place of numbers.

part proofs/images

import math { tau }
import cpu/simd512
import ./arithmetic { lesser }
import ./brushes { Brush }
import ./fitting
import ./formulas { Arc, Bulge, Corners, Fill, Formula, Push, Stage, Twist, Wave }
import ./model { Piece, Probe, Setting }
import ./parts
import ./patches { Patch }
import ./rows { Lane, Mask, Numbers, Points, has_lane, lanes, lanes_where }
import ./shapes { Frame, Outline, Point, stray }
import ./spans { Span }
import ./turns { Rotations }

// Where a patch's points land, and the factor that areas grow by there.
data Image { patch: Patch, area: Span }

// Whether it allows for what the warp's formula does to each point of the patch.
spec fn Image.is_of<F: Formula>(self, patch: Patch, formula: F) -> Bool {
  every point: Point {
    moved = formula.move(point, formula.angle(point))
    if patch.holds(point) {
      @patch.holds(moved.point) and @area.holds(moved.stretch.area())
    }
  }
}

inline fn image(patch: Patch, across: Patch, down: Patch) -> Image {
  Image { patch, area: across.x.times(down.y).minus(across.y.times(down.x)) }
}

inline fn ray(from: Point, way: Point, distance: Span) -> Patch {
  claim every x: F64 {
    if distance.holds(x) { result.holds(from.plus(way.times(x))) }
  }

  Patch.at(from).plus(Patch.along(way, distance))
}

inline fn of_arc(arc: Arc, patch: Patch) -> Image {
  claim result.is_of(patch, arc)

  Patch { x: along, y: depth } = patch.minus(Patch.at(arc.center))
  Rotations { sine, versine } = Rotations.of(along.scaled(arc.curvature / tau))
  cosine = Span.at(1.0).minus(versine)
  spread = Span.at(1.0).minus(depth.scaled(arc.curvature))
  arm = Span.at(arc.radius).minus(depth)
  image(
    Patch { x: Span.at(arc.center.x).plus(arm.times(sine)), y: patch.y.plus(arm.times(versine)) },
    Patch { x: spread.times(cosine), y: spread.times(sine) },
    Patch { x: sine.negated(), y: cosine },
  )
}

inline fn of_wave(wave: Wave, patch: Patch) -> Image {
  claim result.is_of(patch, wave)

  phase = Rotations.of(patch.x.minus(Span.at(wave.pole_x)).scaled(wave.frequency))
  slope = Span.at(1.0).minus(phase.versine).scaled(-wave.amplitude * wave.frequency * tau)
  image(
    Patch { x: patch.x, y: patch.y.minus(phase.sine.scaled(wave.amplitude)) },
    Patch { x: Span.at(1.0), y: slope },
    Patch.at(Point(0.0, 1.0)),
  )
}

inline fn of_bulge(bulge: Bulge, patch: Patch) -> Image {
  claim result.is_of(patch, bulge)

  arm = patch.minus(Patch.at(bulge.center))
  (along, depth) = (arm.x.scaled(bulge.scale), arm.y)
  growth = Span.at(1.0).minus(along.squared()).scaled(bulge.amount)
  slope = along.scaled(-2.0 * bulge.amount * bulge.scale).times(depth)
  image(
    Patch { x: patch.x, y: patch.y.plus(depth.times(growth)) },
    Patch { x: Span.at(1.0), y: slope },
    Patch { x: Span.at(0.0), y: Span.at(1.0).plus(growth) },
  )
}

inline fn of_corners(corners: Corners, patch: Patch) -> Image {
  claim result.is_of(patch, corners)

  arm = patch.minus(Patch.at(corners.origin))
  (u, v) = (arm.x.scaled(corners.scale.x), arm.y.scaled(corners.scale.y))
  per_u = ray(corners.across, corners.skew, v)
  per_v = ray(corners.down, corners.skew, u)
  image(
    patch.plus(Patch.at(corners.shift).plus(per_u.times(u)).plus(Patch.along(corners.down, v))),
    Patch.at(Point(1.0, 0.0)).plus(per_u.scaled(corners.scale.x)),
    Patch.at(Point(0.0, 1.0)).plus(per_v.scaled(corners.scale.y)),
  )
}

// Bounds the brush's weight, and the weight's gradient.
inline fn weigh(brush: Brush, patch: Patch) -> (Span, Patch) {
  claim every point: Point {
    if patch.holds(point) {
      result.0.holds(brush.weigh(point).0) and result.1.holds(brush.weigh(point).1)
    }
  }

  in_radii = patch.minus(Patch.at(brush.center)).scaled(brush.scale)
  fade = Span.at(1.0).minus(in_radii.length_squared()).above_zero()
  (fade.squared().times(fade), in_radii.times(fade.scaled(-6.0 * brush.scale).times(fade)))
}

inline fn of_twist(twist: Twist, patch: Patch) -> Image {
  claim result.is_of(patch, twist)

  (weight, gradient) = weigh(twist.brush, patch)
  Rotations { sine, versine } = Rotations.of(weight.scaled(twist.turns))
  cosine = Span.at(1.0).minus(versine)
  arm = patch.minus(Patch.at(twist.brush.center))
  shift = Patch {
    x: versine.negated().times(arm.x).minus(sine.times(arm.y)),
    y: sine.times(arm.x).minus(versine.times(arm.y)),
  }

  swing =
    Patch { x: arm.y.plus(shift.y).negated(), y: arm.x.plus(shift.x) }.scaled(twist.turns * tau)
  image(
    patch.plus(shift),
    Patch { x: cosine, y: sine }.plus(swing.times(gradient.x)),
    Patch { x: sine.negated(), y: cosine }.plus(swing.times(gradient.y)),
  )
}

inline fn of_push(push: Push, patch: Patch) -> Image {
  claim result.is_of(patch, push)

  (weight, gradient) = weigh(push.brush, patch)
  image(
    patch.plus(Patch.along(push.offset, weight)),
    ray(Point(1.0, 0.0), push.offset, gradient.x),
    ray(Point(0.0, 1.0), push.offset, gradient.y),
  )
}

// Whether the brush may leave some point of the patch alone.
inline fn may_miss(brush: Brush, patch: Patch) -> Bool {
  claim every point: Point {
    if patch.holds(point) and brush.leaves_alone(point) { result }
  }

  distance = patch.minus(Patch.at(brush.center)).scaled(brush.scale).length_squared()
  not (distance.is_finite() & (distance.high < 1.0))
}

// What's known of a patch's points after some of the warps.
data Track {
  patch: Patch,
  // If it's more than 0, then no point's area is less.
  least_area: F64,
}

spec fn Track.holds(self, probe: Probe) -> Bool {
  opaque
  @patch.holds(probe.point) and (not @least_area > 0.0 or probe.area >= @least_area)
}

// Takes in a warp's image of the patch. If `may_stay`, some of its points may skip that warp.
inline fn Track.after(self, image: Image, may_stay: Bool) -> Track {
  claim every probe: Probe {
    if @holds(probe) and may_stay { result.holds(probe) }
  }

  claim every point: Point {
    if image.patch.holds(point) { result.patch.holds(point) }
  }

  claim every area: F64 {
    every factor: F64 {
      if result.least_area > 0.0 and image.area.holds(factor) {
        @least_area > 0.0 and (not area >= @least_area or area * factor >= result.least_area)
      }
    }
  } by {
    spans.product_rises(@least_area, lesser(image.area.low, 1.0), area, factor)
  }

  is_unfolded = (@least_area > 0.0) & image.area.is_finite() & (image.area.low > 0.0)
  product = @least_area * lesser(image.area.low, 1.0)
  (both, moved) = (image.patch.union(@patch), image.patch)
  Track {
    patch: Patch { x: either(may_stay, both.x, moved.x), y: either(may_stay, both.y, moved.y) },
    least_area: if is_unfolded { product } else { 0.0 },
  }
}

// Chooses without a branch.
inline fn either(is_first: Bool, first: Span, second: Span) -> Span {
  Span {
    low: if is_first { first.low } else { second.low },
    high: if is_first { first.high } else { second.high },
  }
}

// A track for each lane.
type Tracks {
  lows: Points = Points {},
  highs: Points = Points {},
  least_areas: Numbers = [1.0; lanes],
}

inline fn Tracks.get(self, lane: Lane) -> Track {
  (low, high) = (@lows.get(lane), @highs.get(lane))
  patch = Patch { x: Span { low: low.x, high: high.x }, y: Span { low: low.y, high: high.y } }
  Track { patch, least_area: @least_areas[lane] }
}

inline fn Tracks.set(edit self, lane: Lane, track: Track) {
  claim every other in 0..lanes {
    identical(@get(other), if other == lane { track } else { (old self).get(other) })
  }

  @lows.set(lane, Point(track.patch.x.low, track.patch.y.low))
  @highs.set(lane, Point(track.patch.x.high, track.patch.y.high))
  @least_areas[lane] = track.least_area
}

trait Enclosed {
  // What's known of the track's points after this warp.
  follow(self, track: Track) -> Track
}

spec fn Track.is_after<F: Formula>(self, before: Track, formula: F) -> Bool {
  opaque
  every probe: Probe {
    if before.holds(probe) { @holds(probe.under(formula)) }
  }
}

Arc is Enclosed {
  inline fn follow(self, track: Track) -> Track {
    claim result.is_after(track, self)

    track.after(of_arc(self, track.patch), false)
  }
}

Wave is Enclosed {
  inline fn follow(self, track: Track) -> Track {
    claim result.is_after(track, self)

    track.after(of_wave(self, track.patch), false)
  }
}

Bulge is Enclosed {
  inline fn follow(self, track: Track) -> Track {
    claim result.is_after(track, self)

    track.after(of_bulge(self, track.patch), false)
  }
}

Corners is Enclosed {
  inline fn follow(self, track: Track) -> Track {
    claim result.is_after(track, self)

    track.after(of_corners(self, track.patch), false)
  }
}

Twist is Enclosed {
  inline fn follow(self, track: Track) -> Track {
    claim result.is_after(track, self)

    track.after(of_twist(self, track.patch), may_miss(@brush, track.patch))
  }
}

Push is Enclosed {
  inline fn follow(self, track: Track) -> Track {
    claim result.is_after(track, self)

    track.after(of_push(self, track.patch), may_miss(@brush, track.patch))
  }
}

// Nothing is known after a fill, so every outline is sampled. It would be anyway, since bounds.stet
// can't say that a curve across a crease will fit.
Fill is Enclosed {
  inline fn follow(self, track: Track) -> Track {
    claim result.is_after(track, self)

    anywhere = Span { low: -F64.infinity(), high: F64.infinity() }
    Track { patch: Patch { x: anywhere, y: anywhere }, least_area: 0.0 }
  }
}

inline fn Tracks.follow<F: Formula + Enclosed>(edit self, formula: F) {
  claim every lane in 0..lanes { @get(lane).is_after((old self).get(lane), formula) }

  for lane in 0..lanes {
    invariant every later in lane..lanes { identical(@get(later), (old self).get(later)) }

    @set(lane, formula.follow(@get(lane)))
  }
}

// Whether the warps flip no point of the patch.
spec fn is_unfolded(patch: Patch, stages: [Stage]) -> Bool {
  opaque
  every probe: Probe {
    if patch.holds(probe.point) and probe.area == 1.0 { not probe.through(stages).is_flipped() }
  }
}

// Returns lanes in which the warps flip no point of the patch. It may leave some of those out.
inline fn unfolded(patches: [Patch; lanes], stages: [Stage]) -> Mask {
  claim every lane in 0..lanes {
    if has_lane(result, lane) { is_unfolded(patches[lane], stages) }
  }

  var tracks = Tracks {}
  for lane in 0..lanes {
    tracks.set(lane, Track { patch: patches[lane], least_area: 1.0 })
  }

  for done, stage in stages {
    invariant every lane in 0..lanes {
      every probe: Probe {
        if patches[lane].holds(probe.point) and probe.area == 1.0 {
          tracks.get(lane).holds(probe.through(stages[..done]))
        }
      }
    }

    tracks.pass(stage)
  }

  lanes_where(lane => tracks.least_areas[lane] > 0.0)
}

inline fn Tracks.pass(edit self, stage: Stage) {
  claim every lane in 0..lanes {
    every probe: Probe {
      if (old self).get(lane).holds(probe) { @get(lane).holds(probe.after(stage)) }
    }
  }

  match stage {
    :arc(formula) => @follow(formula)
    :wave(formula) => @follow(formula)
    :bulge(formula) => @follow(formula)
    :corners(formula) => @follow(formula)
    :twist(formula) => @follow(formula)
    :push(formula) => @follow(formula)
    :fill(formula) => @follow(formula)
  }
}

// It holds every sample of a curve whose control points are in the hull, if that's moderate.
inline fn patch_around(hull: Frame) -> Patch {
  Frame { left, top, right, bottom } = hull.padded(stray)
  Patch { x: Span { low: left, high: right }, y: Span { low: top, high: bottom } }
}

// `has_no_folds` shows that an outline with such a hull has no flipped sample.
pub spec fn is_hull_unfolded(hull: Frame, stages: [Stage]) -> Bool {
  opaque
  hull.is_moderate() and is_unfolded(patch_around(hull), stages)
}

// Tries the first few hulls, one in each lane. If there are too few, the last is repeated.
pub simd fn unfolded_hulls(hulls: [Frame], stages: [Stage]) -> Mask {
  require not hulls.is_empty()

  claim every lane in 0..min(lanes, hulls.size) {
    if has_lane(result, lane) { is_hull_unfolded(hulls[lane], stages) }
  }

  simd512.enable()
  var patches = [patch_around(hulls[0]); lanes]
  for lane in 0..lanes {
    patches[lane] = patch_around(hulls[min(lane, hulls.size - 1)])
  }

  unfolded(patches, stages) & lanes_where(lane => hulls[min(lane, hulls.size - 1)].is_moderate())
}
