// What tests/reference.tests is told, from modules that it can't import.

import ./badges
import ./bend { Problem }
import ./creases
import ./formulas { Overflow }
import ./parts { Interval, Part }
import ./shapes { Cubic, Outline, Point }
import ./warps { Warp }

pub type Badge = badges.Badge

pub fn badge(outline: Outline, left: F64, right: F64) -> Badge fails Problem {
  badges.Badge.of(outline, left, right) catch e {
    if e is not Overflow(_) { panic("the badge fits") }
    fail :overflow
  }
}

pub type Cutter { stages: List<formulas.Stage>, tolerance: F64 }

pub fn Cutter.new(warps: [Warp], strength: F64, tolerance: F64) -> Cutter {
  Cutter { stages: formulas.stages(warps, strength), tolerance }
}

// About how far along a piece of the curve a fill needs it cut, if one does.
pub fn Cutter.cut(self, curve: [Point; 4], start: F64, length: F64) -> F64? {
  source = Cubic { start: curve[0], first: curve[1], second: curve[2], end: curve[3] }
  creases.cut(Part { source, interval: Interval { start, length } }, @stages, @tolerance)
}
