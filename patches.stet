// An upright rectangle, as a span for each coordinate. Its methods bound those of a Point.

import ./shapes { Point }
import ./spans { Span }

pub data Patch { x: Span, y: Span }

pub spec fn Patch.holds(self, point: Point) -> Bool { @x.holds(point.x) and @y.holds(point.y) }

pub inline fn Patch.at(point: Point) -> Patch { Patch { x: Span.at(point.x), y: Span.at(point.y) } }

pub inline fn Patch.plus(self, other: Patch) -> Patch {
  Patch { x: @x.plus(other.x), y: @y.plus(other.y) }
}

pub inline fn Patch.minus(self, other: Patch) -> Patch {
  Patch { x: @x.minus(other.x), y: @y.minus(other.y) }
}

pub inline fn Patch.times(self, factor: Span) -> Patch {
  Patch { x: @x.times(factor), y: @y.times(factor) }
}

pub inline fn Patch.scaled(self, factor: F64) -> Patch {
  Patch { x: @x.scaled(factor), y: @y.scaled(factor) }
}

// Bounds one point times any number in the span.
pub inline fn Patch.along(point: Point, factor: Span) -> Patch {
  Patch { x: factor.scaled(point.x), y: factor.scaled(point.y) }
}

pub inline fn Patch.union(self, other: Patch) -> Patch {
  Patch { x: @x.union(other.x), y: @y.union(other.y) }
}

pub inline fn Patch.length_squared(self) -> Span { @x.squared().plus(@y.squared()) }
