// What each warp does to one point. These are inlined into vector loops, so an `if` in one may
// choose between values, but mustn't skip work.

import math { tau }
import ./shapes { Point }
import ./turns { Rotation }
import ./warps { Warp }

// The local stretching, or Jacobian matrix: what a tiny step to the right becomes, and what a tiny
// step down becomes, each in proportion to the step.
pub data Stretch { across: Point, down: Point }

// The factor that areas grow by. It's negative where the artwork is flipped over.
pub inline fn Stretch.area(self) -> F64 { @across.x * @down.y - @across.y * @down.x }

// Returns what a tiny step in any direction becomes.
pub inline fn Stretch.apply(self, step: Point) -> Point {
  Point(@across.x * step.x + @down.x * step.y, @across.y * step.x + @down.y * step.y)
}

// Where a point lands, and how the artwork is stretched there.
pub data Moved { point: Point, stretch: Stretch }

inline fn moved(point: Point, across: Point, down: Point) -> Moved {
  Moved { point, stretch: Stretch { across, down } }
}

pub trait Formula { move(self, point: Point) -> Moved }

// A warp at one strength, with everything worked out that doesn't depend on the point.
pub type Stage = arc(Arc) | wave(Wave)

// At strength 0 there are no stages, so that not even rounding moves a point.
pub fn stages(warps: [Warp], strength: F64) -> List<Stage> {
  if strength == 0.0 { [] } else { warps.filter_map(warp => stage(warp, strength)) }
}

fn stage(warp: Warp, strength: F64) -> Stage? {
  match warp {
    :arc(frame, degrees) => {
      radius = frame.width() / (strength * degrees).to_radians()
      if not radius.is_finite() { return none }  // The arc is a straight line.
      :arc(Arc { center: frame.center(), radius, curvature: 1.0 / radius })
    }
    :wave(pole_x, wavelength, amplitude) => {
      :wave(Wave { pole_x, frequency: 1.0 / wavelength, amplitude: strength * amplitude })
    }
  }
}

// The radius is that of the frame's middle line, and is negative for a smile.
pub type Arc { center: Point, radius: F64, curvature: F64 }

pub Arc is Formula {
  inline fn move(self, point: Point) -> Moved {
    depth = point.y - @center.y
    rotation = Rotation.of_turns((point.x - @center.x) * (@curvature / tau))
    (sine, cosine) = (rotation.sine, rotation.cosine())
    spread = 1.0 - depth * @curvature
    x = @center.x + (@radius - depth) * sine
    y = point.y + (@radius - depth) * rotation.versine
    moved(Point(x, y), Point(spread * cosine, spread * sine), Point(-sine, cosine))
  }
}

pub type Wave { pole_x: F64, frequency: F64, amplitude: F64 }

pub Wave is Formula {
  inline fn move(self, point: Point) -> Moved {
    phase = Rotation.of_turns((point.x - @pole_x) * @frequency)
    slope = -@amplitude * @frequency * tau * phase.cosine()
    moved(Point(point.x, point.y - @amplitude * phase.sine), Point(1.0, slope), Point(0.0, 1.0))
  }
}
