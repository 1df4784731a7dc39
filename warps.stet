// The warps, as a designer describes them. Their formulas are in formulas.stet.

import ./shapes { Frame, Outline, Point }

// Each warp in a stack acts on what the ones before it made, so its frame or center is a place in
// that picture. A warp with a frame carries on smoothly beyond it.
pub type Warp =
  // Bends the frame's middle line into a circular arc of the same length, about the frame's center.
  // A positive angle makes an arch, and a negative one a smile.
  | arc(frame: Frame, degrees: F64)
  // Moves points up and down like a flag. The first crest is a quarter of a wavelength to the right
  // of the pole, where nothing moves.
  | wave(pole_x: F64, wavelength: F64, amplitude: F64)
  // Swells the frame about its middle line, along a parabola that leaves its two ends alone. At 0.5
  // its center is half as tall again. A negative amount pinches it, and at -1 it's pinched shut.
  | bulge(frame: Frame, amount: F64)
  // Takes the frame's four corners to these places, and spaces everything else evenly between them.
  | corners(
    frame: Frame,
    top_left: Point,
    top_right: Point,
    bottom_right: Point,
    bottom_left: Point,
  )
  // Turns the center clockwise by this angle, fading to nothing at the radius.
  | twist(center: Point, radius: F64, degrees: F64)
  // Drags the center by the offset, fading to nothing at the radius. By itself, it folds once the
  // offset is about 0.58 of the radius.
  | push(center: Point, radius: F64, offset: Point)
  // Spreads the frame's width from left to right, and takes its top and its bottom to the edges of
  // the badge, which is one closed outline. Beyond left and right, those edges carry on straight.
  | fill(frame: Frame, badge: Outline, left: F64, right: F64)

// Whether every number is finite, and every length that a formula divides by is positive.
pub fn Warp.is_valid(self) -> Bool {
  match self {
    :arc(frame, degrees) => has_middle_line(frame) and degrees.is_finite()
    :wave(pole_x, wavelength, amplitude) => {
      pole_x.is_finite() and is_length(wavelength) and amplitude.is_finite()
    }
    :bulge(frame, amount) => has_middle_line(frame) and amount.is_finite()
    :corners(frame, a, b, c, d) =>
      has_area(frame) and [a, b, c, d].all(corner => corner.is_finite())
    :twist(center, radius, degrees) =>
      center.is_finite() and is_length(radius) and degrees.is_finite()
    :push(center, radius, offset) => center.is_finite() and is_length(radius) and offset.is_finite()
    :fill(frame, badge, left, right) =>
      has_area(frame) and badge.is_finite() and is_length(right - left)
  }
}

// A number that's below the normal range may have no finite reciprocal.
pub fn is_length(value: F64) -> Bool { F64.smallest_normal() <= value <= F64.max_value() }

fn has_area(frame: Frame) -> Bool { is_length(frame.width()) and is_length(frame.height()) }

// An arc and a bulge only use the frame's middle line, so that line is frame enough.
fn has_middle_line(frame: Frame) -> Bool {
  has_area(frame) or (is_length(frame.width()) and frame.height() == 0.0)
}
