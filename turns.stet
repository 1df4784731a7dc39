// Sine and cosine with no branches or tables, so that a loop which calls them can be vectorized.
//
// Angles are in whole turns, and not radians. Dropping whole turns from an angle is then exact,
// however large it is.

import math { pi }

// The versine is 1 minus the cosine. For a gentle arc, that subtraction would lose every digit.
pub data Rotation { sine: F64, versine: F64 }

pub inline fn Rotation.cosine(self) -> F64 { 1.0 - @versine }

// Half of an angle, in radians, and within a quarter turn of 0. There, Taylor's series needs only
// ten terms to be as exact as an F64 is.
pub type HalfAngle = F64

pub inline fn half_angle(turns: F64) -> HalfAngle { (turns - turns.round_half_even()) * pi }

pub inline fn Rotation.of(half: HalfAngle) -> Rotation {
  square = half * half
  sine = half * series(square, sine_terms)
  cosine = series(square, cosine_terms)
  Rotation { sine: (sine + sine) * cosine, versine: (sine + sine) * sine }
}

const sine_terms = taylor_terms(1)
const cosine_terms = taylor_terms(0)

// The coefficients of every second power, starting at `lowest_power`.
fn taylor_terms(lowest_power: u8) -> [F64; 10] {
  var terms = [1.0; 10]
  for i in 1..10 {
    power = F64(2 * i + lowest_power)
    terms[i] = -terms[i - 1] / (power * (power - 1.0))
  }

  terms
}

// Adds up the terms in pairs, so that few of the operations have to wait for one another.
inline fn series(x: F64, terms: [F64; 10]) -> F64 {
  x2 = x * x
  x4 = x2 * x2
  low = x2.mul_add(x.mul_add(terms[3], terms[2]), x.mul_add(terms[1], terms[0]))
  middle = x2.mul_add(x.mul_add(terms[7], terms[6]), x.mul_add(terms[5], terms[4]))
  high = x.mul_add(terms[9], terms[8])
  x4.mul_add(x4.mul_add(high, middle), low)
}
