// The lemmas that spans.stet's proofs need. Each changes one operand at a time.

part of spans

spec fn are_finite(a: F64, b: F64, c: F64, d: F64) -> Bool {
  a.is_finite() and b.is_finite() and c.is_finite() and d.is_finite()
}

spec fn are_small(a: F64, b: F64, c: F64, d: F64) -> Bool {
  a.abs() <= 1e20 and b.abs() <= 1e20 and c.abs() <= 1e20 and d.abs() <= 1e20
}

proof fn sum_rises(a: F64, b: F64, c: F64, d: F64) {
  claim if are_finite(a, b, c, d) and a <= c and b <= d { a + b <= c + b <= c + d }
}

proof fn difference_rises(a: F64, b: F64, c: F64, d: F64) {
  claim if are_finite(a, b, c, d) and a <= c and b >= d { a - b <= c - b <= c - d }
}

proof fn square_rises(a: F64, b: F64) {
  claim if 0.0 <= a <= b and b.is_finite() { a * a <= a * b <= b * b }
}

proof fn square_has_no_sign(x: F64) {
  claim if x.is_finite() { x * x == x.abs() * x.abs() } by { prove x * x == (-x) * (-x) }
}

proof fn fused_rises(x: F64, a: F64, b: F64, c: F64, d: F64) {
  claim if are_small(a, b, c, d) and 0.0 <= x <= 1e20 and a <= c and b <= d {
    x.mul_add(a, b) <= x.mul_add(c, b) <= x.mul_add(c, d)
  }
}

proof fn fused_is_between(low: F64, x: F64, high: F64, factor: F64, sum: F64) {
  claim if are_small(low, high, factor, sum) and low <= x <= high {
    if factor >= 0.0 {
      low.mul_add(factor, sum) <= x.mul_add(factor, sum) <= high.mul_add(factor, sum)
    } else {
      high.mul_add(factor, sum) <= x.mul_add(factor, sum) <= low.mul_add(factor, sum)
    }
  }
}

proof fn rounding_rises(a: F64, b: F64) {
  claim if -1e9 <= a <= b <= 1e9 { a.round_half_even() <= b.round_half_even() }

  if -1e9 <= a <= b <= 1e9 {
    rounding_keeps_sign(a)
    rounding_keeps_sign(b)
    if a >= 0.0 { prove a.round_half_even() <= b.round_half_even() }
    if b < 0.0 { prove a.round_half_even() <= b.round_half_even() }
  }
}

proof fn rounding_keeps_sign(x: F64) {
  require -1e9 <= x <= 1e9
  claim (x > 0.0 or x.round_half_even() <= 0.0) and (x < 0.0 or x.round_half_even() >= 0.0)
}

pub proof fn product_rises(a: F64, b: F64, c: F64, d: F64) {
  claim if 0.0 < a <= c and 0.0 < b <= d and d.is_finite() { a * b <= c * b <= c * d }
}
