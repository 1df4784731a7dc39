// Sine and cosine with no branches or tables, so that a loop which calls them can be vectorized.
//
// Angles are in whole turns, and not radians. Dropping whole turns from an angle is then exact,
// however large it is.

import math { pi }
import ./spans { Span }

// The versine is 1 minus the cosine. For a gentle arc, that subtraction would lose every digit.
pub data Rotation { sine: F64, versine: F64 }

pub inline fn Rotation.cosine(self) -> F64 { 1.0 - @versine }

// Half of an angle, in radians, and within a quarter turn of 0. There, Taylor's series needs only
// ten terms to be as exact as an F64 is.
pub type HalfAngle = F64

pub inline fn half_angle(turns: F64) -> HalfAngle { (turns - turns.round_half_even()) * pi }

pub inline fn Rotation.of(half: HalfAngle) -> Rotation {
  square = half * half
  sine = half * series(square, sine_terms)
  cosine = series(square, cosine_terms)
  Rotation { sine: (sine + sine) * cosine, versine: (sine + sine) * sine }
}

const sine_terms = taylor_terms(1)
const cosine_terms = taylor_terms(0)

// The coefficients of every second power, starting at `lowest_power`.
fn taylor_terms(lowest_power: u8) -> [F64; 10] {
  var terms = [1.0; 10]
  for i in 1..10 {
    power = F64(2 * i + lowest_power)
    terms[i] = -terms[i - 1] / (power * (power - 1.0))
  }

  terms
}

// Adds up the terms in pairs, so that few of the operations have to wait for one another.
inline fn series(x: F64, terms: [F64; 10]) -> F64 {
  x2 = x * x
  x4 = x2 * x2
  low = x2.mul_add(x.mul_add(terms[3], terms[2]), x.mul_add(terms[1], terms[0]))
  middle = x2.mul_add(x.mul_add(terms[7], terms[6]), x.mul_add(terms[5], terms[4]))
  high = x.mul_add(terms[9], terms[8])
  x4.mul_add(x4.mul_add(high, middle), low)
}

// Bounds on a Rotation.
pub data Rotations { sine: Span, versine: Span }

// It takes the same steps as `half_angle` and `Rotation.of`.
pub inline fn Rotations.of(turns: Span) -> Rotations {
  claim every x: F64 {
    rotation = Rotation.of(half_angle(x))
    if turns.holds(x) {
      result.sine.holds(rotation.sine) and result.versine.holds(rotation.versine)
    }
  }

  half = turns.minus(turns.rounded()).scaled(pi)
  square = half.squared()
  sine = half.times(series_over(square, sine_terms))
  cosine = series_over(square, cosine_terms)
  Rotations { sine: sine.plus(sine).times(cosine), versine: sine.plus(sine).times(sine) }
}

inline fn series_over(x: Span, terms: [F64; 10]) -> Span {
  claim every at: F64 {
    if x.holds(at) { result.holds(series(at, terms)) }
  }

  x2 = x.squared()
  x4 = x2.squared()
  low = x2.mul_add(x.scaled_plus(terms[3], terms[2]), x.scaled_plus(terms[1], terms[0]))
  middle = x2.mul_add(x.scaled_plus(terms[7], terms[6]), x.scaled_plus(terms[5], terms[4]))
  high = x.scaled_plus(terms[9], terms[8])
  x4.mul_add(x4.mul_add(high, middle), low)
}
