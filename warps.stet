// The warps, as a designer describes them. Their formulas are in formulas.stet.

import ./shapes { Frame }

// Each warp in a stack acts on what the ones before it made, so its frame or center is a place in
// that picture. A warp with a frame carries on smoothly beyond it.
pub type Warp =
  // Bends the frame's middle line into a circular arc of the same length, about the frame's center.
  // A positive angle makes an arch, and a negative one a smile.
  | arc(frame: Frame, degrees: F64)
  // Moves points up and down like a flag. The first crest is a quarter of a wavelength to the right
  // of the pole, where nothing moves.
  | wave(pole_x: F64, wavelength: F64, amplitude: F64)

// Whether every number is finite, and every length that a formula divides by is positive.
pub fn Warp.is_valid(self) -> Bool {
  match self {
    :arc(frame, degrees) => has_area(frame) and degrees.is_finite()
    :wave(pole_x, wavelength, amplitude) => {
      pole_x.is_finite() and is_length(wavelength) and amplitude.is_finite()
    }
  }
}

// A number that's below the normal range may have no finite reciprocal.
pub fn is_length(value: F64) -> Bool { F64.smallest_normal() <= value <= F64.max_value() }

fn has_area(frame: Frame) -> Bool { is_length(frame.width()) and is_length(frame.height()) }
