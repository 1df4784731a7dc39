// What each warp does to one point. These are inlined into vector loops, so an `if` in one may
// choose between values, but mustn't skip work.

import math { tau }
import ./arithmetic { greater }
import ./badges { Badge }
import ./brushes { Brush, steepest_fall }
import ./shapes { Frame, Point }
import ./turns { HalfAngle, Rotation, half_angle }
import ./warps { Warp }

// The local stretching, or Jacobian matrix: what a tiny step to the right becomes, and what a tiny
// step down becomes, each in proportion to the step.
pub data Stretch { across: Point, down: Point }

// The factor that areas grow by. It's negative where the artwork is flipped over.
pub inline fn Stretch.area(self) -> F64 { @across.x * @down.y - @across.y * @down.x }

// Returns what a tiny step in any direction becomes.
pub inline fn Stretch.apply(self, step: Point) -> Point {
  Point(@across.x * step.x + @down.x * step.y, @across.y * step.x + @down.y * step.y)
}

// The same, for a warp that only moves points up and down.
inline fn vertically(stretch: Stretch, step: Point) -> Point {
  Point(step.x, stretch.apply(step).y)
}

// Where a point lands, and how the artwork is stretched there.
pub data Moved { point: Point, stretch: Stretch }

inline fn moved(point: Point, across: Point, down: Point) -> Moved {
  Moved { point, stretch: Stretch { across, down } }
}

// The warps produced a number that isn't finite.
pub data Overflow {}

pub trait Formula {
  // The angle whose sine and cosine `move` needs at this point, if it needs any.
  angle(self, _point: Point) -> HalfAngle { 0.0 }

  move(self, point: Point, angle: HalfAngle) -> Moved

  // Whether the warp would neither change a point here nor overflow, so that it can be skipped.
  leaves_alone(self, _point: Point) -> Bool { false }

  // Returns what a tiny step becomes, under a stretch that `move` gave.
  carry(self, stretch: Stretch, step: Point) -> Point { stretch.apply(step) }

  // The same, for the tangent of a curve that leaves the point, or that ends there. On a crease,
  // that's stretched as the curve's own side is.
  tangent(self, _point: Point, stretch: Stretch, step: Point, _is_end: Bool) -> Point {
    @carry(stretch, step)
  }

  // Is more than 1 if samples that are a step apart, near this point, could pass over a detail of
  // the warp without noticing it.
  coarseness(self, point: Point, step: Point) -> F64

  // Is false only if the coarseness is at most 1 for this step, wherever it's taken. A formula
  // whose coarseness depends on the point needs its own.
  is_long(self, step: Point) -> Bool { @coarseness(Point(0.0, 0.0), step) > 1.0 }
}

// A warp at one strength, with everything worked out that doesn't depend on the point.
pub type Stage =
  | arc(Arc)
  | wave(Wave)
  | bulge(Bulge)
  | corners(Corners)
  | twist(Twist)
  | push(Push)
  | fill(Fill)

pub inline fn Stage.brush(self) -> Brush? {
  match self {
    :twist(twist) => twist.brush
    :push(push) => push.brush
    :arc(_) | :wave(_) | :bulge(_) | :corners(_) | :fill(_) => none
  }
}

// Moves one point by itself, outside the vector loops.
pub fn Stage.move(self, point: Point) -> Moved {
  match self {
    :arc(formula) => move_by(formula, point)
    :wave(formula) => move_by(formula, point)
    :bulge(formula) => move_by(formula, point)
    :corners(formula) => move_by(formula, point)
    :twist(formula) => move_by(formula, point)
    :push(formula) => move_by(formula, point)
    :fill(formula) => move_by(formula, point)
  }
}

inline fn move_by<F: Formula>(formula: F, point: Point) -> Moved {
  formula.move(point, formula.angle(point))
}

// Moves a point of a curve by itself, and its tangent there.
pub fn Stage.follow(self, point: Point, step: Point, is_end: Bool) -> (Point, Point) {
  Moved { point: landing, stretch } = @move(point)
  :fill(fill) = self else return (landing, stretch.apply(step))
  (landing, fill.tangent(point, stretch, step, is_end))
}

// At strength 0 there are no stages, so that not even rounding moves a point.
pub fn stages(warps: [Warp], strength: F64) -> List<Stage> {
  if strength == 0.0 { [] } else { warps.filter_map(warp => stage(warp, strength)) }
}

// Returns none for a warp that does nothing, since its details would still ask for samples.
fn stage(warp: Warp, strength: F64) -> Stage? {
  match warp {
    :wave(_, _, amount) | :twist(_, _, amount) if amount == 0.0 => none
    :push(_, _, offset) if offset == Point(0.0, 0.0) => none
    :arc(frame, degrees) => {
      radius = frame.width() / (strength * degrees).to_radians()
      if not radius.is_finite() { return none }  // The arc is a straight line.
      :arc(Arc { center: frame.center(), radius, curvature: 1.0 / radius })
    }
    :wave(pole_x, wavelength, amplitude) => {
      :wave(Wave { pole_x, frequency: 1.0 / wavelength, amplitude: strength * amplitude })
    }
    :bulge(frame, amount) => {
      :bulge(Bulge {
        center: frame.center(),
        scale: 2.0 / frame.width(),
        amount: strength * amount,
      })
    }
    :corners(frame, top_left, top_right, bottom_right, bottom_left) => {
      :corners(Corners.new(frame, [top_left, top_right, bottom_right, bottom_left], strength))
    }
    :twist(center, radius, degrees) => {
      turns = strength * degrees / 360.0
      :twist(Twist { brush: Brush.new(center, radius, amount: turns.abs()), turns })
    }
    :push(center, radius, offset) => {
      pull = offset.times(strength)
      :push(Push { brush: Brush.new(center, radius, amount: pull.length_squared()), offset: pull })
    }
    :fill(frame, outline, left, right) => {
      // The public calls have already refused a badge that doesn't fit.
      badge = Badge.of(outline, left, right) catch _ { return none }
      scale = Point((right - left) / frame.width(), 1.0 / frame.height())
      blur = 1e-11 * (greater(-left, right) + greater(-frame.left, frame.right) * scale.x)
      :fill(Fill { badge, origin: Point(frame.left, frame.top), scale, left, strength, blur })
    }
  }
}

// The radius is that of the frame's middle line, and is negative for a smile.
pub data Arc { center: Point, radius: F64, curvature: F64 }

pub Arc is Formula {
  inline fn angle(self, point: Point) -> HalfAngle {
    half_angle((point.x - @center.x) * (@curvature / tau))
  }

  inline fn move(self, point: Point, angle: HalfAngle) -> Moved {
    depth = point.y - @center.y
    rotation = Rotation.of(angle)
    (sine, cosine) = (rotation.sine, rotation.cosine())
    spread = 1.0 - depth * @curvature
    x = @center.x + (@radius - depth) * sine
    y = point.y + (@radius - depth) * rotation.versine
    moved(Point(x, y), Point(spread * cosine, spread * sine), Point(-sine, cosine))
  }

  // Allows half a radian between samples.
  inline fn coarseness(self, _point: Point, step: Point) -> F64 {
    (2.0 * @curvature * step.x).abs()
  }
}

pub data Wave { pole_x: F64, frequency: F64, amplitude: F64 }

pub Wave is Formula {
  inline fn angle(self, point: Point) -> HalfAngle { half_angle((point.x - @pole_x) * @frequency) }

  inline fn move(self, point: Point, angle: HalfAngle) -> Moved {
    phase = Rotation.of(angle)
    slope = -@amplitude * @frequency * tau * phase.cosine()
    moved(Point(point.x, point.y - @amplitude * phase.sine), Point(1.0, slope), Point(0.0, 1.0))
  }

  inline fn carry(self, stretch: Stretch, step: Point) -> Point { vertically(stretch, step) }

  // Asks for six samples in each wavelength.
  inline fn coarseness(self, _point: Point, step: Point) -> F64 {
    (6.0 * @frequency * step.x).abs()
  }
}

// The scale turns a distance from the center into a number that's -1 and 1 at the frame's ends.
pub data Bulge { center: Point, scale: F64, amount: F64 }

pub Bulge is Formula {
  inline fn move(self, point: Point, _angle: HalfAngle) -> Moved {
    along = (point.x - @center.x) * @scale
    depth = point.y - @center.y
    growth = @amount * (1.0 - along * along)
    slope = -2.0 * @amount * @scale * along * depth
    moved(Point(point.x, point.y + depth * growth), Point(1.0, slope), Point(0.0, 1.0 + growth))
  }

  inline fn carry(self, stretch: Stretch, step: Point) -> Point { vertically(stretch, step) }

  // A parabola has no small details.
  inline fn coarseness(self, _point: Point, _step: Point) -> F64 { 0.0 }
}

// A point that's u of the way across the frame and v of the way down it moves by
// shift + u across + v down + u v skew.
pub data Corners {
  origin: Point,
  scale: Point,
  shift: Point,
  across: Point,
  down: Point,
  skew: Point,
}

// The targets go clockwise from the top left.
fn Corners.new(frame: Frame, targets: [Point; 4], strength: F64) -> Corners {
  top_left = targets[0].minus(Point(frame.left, frame.top)).times(strength)
  top_right = targets[1].minus(Point(frame.right, frame.top)).times(strength)
  bottom_right = targets[2].minus(Point(frame.right, frame.bottom)).times(strength)
  bottom_left = targets[3].minus(Point(frame.left, frame.bottom)).times(strength)
  Corners {
    origin: Point(frame.left, frame.top),
    scale: Point(1.0 / frame.width(), 1.0 / frame.height()),
    shift: top_left,
    across: top_right.minus(top_left),
    down: bottom_left.minus(top_left),
    skew: bottom_right.minus(bottom_left).minus(top_right.minus(top_left)),
  }
}

pub Corners is Formula {
  inline fn move(self, point: Point, _angle: HalfAngle) -> Moved {
    u = (point.x - @origin.x) * @scale.x
    v = (point.y - @origin.y) * @scale.y
    per_u = @across.plus(@skew.times(v))
    per_v = @down.plus(@skew.times(u))
    moved(
      point.plus(@shift.plus(per_u.times(u)).plus(@down.times(v))),
      Point(1.0, 0.0).plus(per_u.times(@scale.x)),
      Point(0.0, 1.0).plus(per_v.times(@scale.y)),
    )
  }

  // At most it turns a line into a parabola.
  inline fn coarseness(self, _point: Point, _step: Point) -> F64 { 0.0 }
}

pub data Twist { brush: Brush, turns: F64 }

pub Twist is Formula {
  inline fn angle(self, point: Point) -> HalfAngle { half_angle(@turns * @brush.weigh(point).0) }

  inline fn move(self, point: Point, angle: HalfAngle) -> Moved {
    (_, gradient) = @brush.weigh(point)
    rotation = Rotation.of(angle)
    (sine, versine, cosine) = (rotation.sine, rotation.versine, rotation.cosine())
    arm = point.minus(@brush.center)
    shift = Point(-versine * arm.x - sine * arm.y, sine * arm.x - versine * arm.y)

    // How the moved point would go on moving, for each unit of extra weight.
    swing = Point(-(arm.y + shift.y), arm.x + shift.x).times(@turns * tau)
    moved(
      point.plus(shift),
      Point(cosine, sine).plus(swing.times(gradient.x)),
      Point(-sine, cosine).plus(swing.times(gradient.y)),
    )
  }

  inline fn leaves_alone(self, point: Point) -> Bool { @brush.leaves_alone(point) }

  inline fn coarseness(self, point: Point, step: Point) -> F64 {
    @brush.stride(point, step) * @samples_per_radius()
  }

  inline fn is_long(self, step: Point) -> Bool { @brush.is_long(step, @samples_per_radius()) }
}

// Four, and one more for each radian that the angle can change by.
inline fn Twist.samples_per_radius(self) -> F64 { 4.0 + steepest_fall * tau * @turns.abs() }

pub data Push { brush: Brush, offset: Point }

// How far it drags its center.
pub fn Push.length_in_radii(self) -> F64 { @offset.length() * @brush.scale }

pub Push is Formula {
  inline fn move(self, point: Point, _angle: HalfAngle) -> Moved {
    (weight, gradient) = @brush.weigh(point)
    moved(
      point.plus(@offset.times(weight)),
      Point(1.0, 0.0).plus(@offset.times(gradient.x)),
      Point(0.0, 1.0).plus(@offset.times(gradient.y)),
    )
  }

  inline fn leaves_alone(self, point: Point) -> Bool { @brush.leaves_alone(point) }

  // Asks for four samples in each radius.
  inline fn coarseness(self, point: Point, step: Point) -> F64 { 4.0 * @brush.stride(point, step) }

  inline fn is_long(self, step: Point) -> Bool { @brush.is_long(step, 4.0) }
}

pub data Fill {
  badge: Badge,
  // The frame's top left. The scale turns a step from there into a distance across the badge, and a
  // share of the way down it.
  origin: Point,
  scale: Point,
  left: F64,
  strength: F64,
  // A point that's this near a crease, across the badge, is on it but for rounding.
  blur: F64,
}

// Returns the point's x in the badge, and its share of the way from the top edge to the bottom one.
pub inline fn Fill.place(self, point: Point) -> Point {
  Point(@left + (point.x - @origin.x) * @scale.x, (point.y - @origin.y) * @scale.y)
}

pub Fill is Formula {
  // It searches the badge's edges, so this one isn't vectorized. A mix of two positive numbers is
  // positive however it's rounded, so a weaker fill doesn't fold either.
  fn move(self, point: Point, _angle: HalfAngle) -> Moved {
    Point { x, y: share } = @place(point)
    (top, bottom) = (@badge.top.height(x), @badge.bottom.height(x))
    (gap, slope) = (bottom.y - top.y, top.slope + share * (bottom.slope - top.slope))
    moved(
      point.mix(Point(x, top.y + share * gap), @strength),
      Point(1.0, 0.0).mix(Point(@scale.x, slope * @scale.x), @strength),
      Point(0.0, 1.0).mix(Point(0.0, gap * @scale.y), @strength),
    )
  }

  fn tangent(self, point: Point, stretch: Stretch, step: Point, is_end: Bool) -> Point {
    (x, creases) = (@place(point).x, @badge.creases)
    next = creases.get(creases.partition_point(crease => crease < x - @blur)) else F64.infinity()
    if next > x + @blur { return stretch.apply(step) }

    aside = (@blur / @scale.x).copysign(if is_end { -step.x } else { step.x })
    @move(Point(point.x + 2.0 * aside, point.y), 0.0).stretch.apply(step)
  }

  inline fn coarseness(self, _point: Point, _step: Point) -> F64 { 0.0 }
}
