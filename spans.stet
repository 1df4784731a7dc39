// Arithmetic on ranges of numbers. Rounding never swaps the order of two results, so the same
// operation on the ends of a range bounds it for every number between them, with no margin.

part proofs/spans

import ./arithmetic { greater, lesser }

// A span with an end that isn't finite says nothing, and nor does any that's worked out from it.
pub data Span { low: F64, high: F64 }

pub inline fn Span.is_finite(self) -> Bool { @low.is_finite() & @high.is_finite() }

pub spec fn Span.holds(self, x: F64) -> Bool {
  opaque
  not @is_finite() or @low <= x <= @high
}

// Unlike `holds`, this takes an end that's infinite at its word.
pub fn Span.has(self, value: F64) -> Bool { @low <= value <= @high }

pub fn Span.add(edit self, value: F64) {
  @low = lesser(value, @low)
  @high = greater(value, @high)
}

// Each operation's claim says that it bounds the one on numbers.
pub inline fn Span.at(x: F64) -> Span {
  claim result.holds(x)

  Span { low: x, high: x }
}

pub inline fn Span.negated(self) -> Span {
  claim every x: F64 {
    if @holds(x) { result.holds(-x) }
  }

  Span { low: -@high, high: -@low }
}

pub inline fn Span.plus(self, other: Span) -> Span {
  claim every x: F64 {
    every y: F64 {
      if @holds(x) and other.holds(y) { result.holds(x + y) }
    }
  } by {
    sum_rises(@low, other.low, x, y)
    sum_rises(x, y, @high, other.high)
  }

  Span { low: @low + other.low, high: @high + other.high }
}

pub inline fn Span.minus(self, other: Span) -> Span {
  claim every x: F64 {
    every y: F64 {
      if @holds(x) and other.holds(y) { result.holds(x - y) }
    }
  } by {
    difference_rises(@low, other.high, x, y)
    difference_rises(x, y, @high, other.low)
  }

  Span { low: @low - other.high, high: @high - other.low }
}

// If either number is NaN, then so is one of the ends.
inline fn between(a: F64, b: F64) -> Span { Span { low: lesser(a, b), high: greater(b, a) } }

pub inline fn Span.scaled(self, factor: F64) -> Span {
  claim every x: F64 {
    if @holds(x) { result.holds(x * factor) }
  }

  between(@low * factor, @high * factor)
}

pub inline fn Span.union(self, other: Span) -> Span {
  claim every x: F64 {
    if @holds(x) or other.holds(x) { result.holds(x) }
  }

  claim if result.is_finite() {
    @is_finite()
      and other.is_finite()
      and result.low <= @low
      and result.low <= other.low
      and result.high >= @high
      and result.high >= other.high
  }

  low = if @is_finite() & other.is_finite() { lesser(@low, other.low) } else { F64.nan() }
  Span { low, high: greater(@high, other.high) }
}

pub inline fn Span.times(self, other: Span) -> Span {
  claim every x: F64 {
    every y: F64 {
      if @holds(x) and other.holds(y) { result.holds(x * y) }
    }
  }

  @scaled(other.low).union(@scaled(other.high))
}

pub inline fn Span.squared(self) -> Span {
  claim every x: F64 {
    if @holds(x) { result.holds(x * x) }
  } by {
    square_rises(greater(greater(@low, -@high), 0.0), x.abs())
    square_rises(x.abs(), greater(-@low, @high))
    square_has_no_sign(x)
  }

  near = greater(greater(@low, -@high), 0.0)
  far = if @is_finite() { greater(-@low, @high) } else { F64.nan() }
  Span { low: near * near, high: far * far }
}

// The prover only follows `mul_add` through numbers that have limits.
inline fn Span.is_small(self) -> Bool { (@low.abs() <= 1e20) & (@high.abs() <= 1e20) }

pub inline fn Span.scaled_plus(self, factor: F64, sum: F64) -> Span {
  claim every x: F64 {
    if @holds(x) { result.holds(x.mul_add(factor, sum)) }
  } by {
    fused_is_between(@low, x, @high, factor, sum)
  }

  is_known = @is_small() & Span { low: factor, high: sum }.is_small()
  Span { low, high } = between(@low.mul_add(factor, sum), @high.mul_add(factor, sum))
  Span { low: if is_known { low } else { F64.nan() }, high }
}

// It says nothing unless this span is 0 or more.
pub inline fn Span.mul_add(self, factor: Span, sum: Span) -> Span {
  claim every x: F64 {
    every y: F64 {
      every z: F64 {
        if @holds(x) and factor.holds(y) and sum.holds(z) { result.holds(x.mul_add(y, z)) }
      }
    }
  } by {
    // Each end of the result is reached at the same end of the factor and of the sum.
    fused_rises(x, factor.low, sum.low, y, z)
    fused_rises(x, y, z, factor.high, sum.high)
    fused_is_between(@low, x, @high, factor.low, sum.low)
    fused_is_between(@low, x, @high, factor.high, sum.high)
  }

  is_known = @is_small() & factor.is_small() & sum.is_small() & (@low >= 0.0)
  low = lesser(@low.mul_add(factor.low, sum.low), @high.mul_add(factor.low, sum.low))
  high = greater(@low.mul_add(factor.high, sum.high), @high.mul_add(factor.high, sum.high))
  Span { low: if is_known { low } else { F64.nan() }, high }
}

pub inline fn Span.above_zero(self) -> Span {
  claim every x: F64 {
    if @holds(x) {
      result.holds(if x > 0.0 { x } else { 0.0 })
    }
  }

  Span { low: if @is_finite() { greater(@low, 0.0) } else { F64.nan() }, high: greater(@high, 0.0) }
}

pub inline fn Span.rounded(self) -> Span {
  claim every x: F64 {
    if @holds(x) { result.holds(x.round_half_even()) }
  } by {
    rounding_rises(@low, x)
    rounding_rises(x, @high)
  }

  is_known = (@low.abs() <= 1e9) & (@high.abs() <= 1e9)
  Span {
    low: if is_known { @low.round_half_even() } else { F64.nan() },
    high: @high.round_half_even(),
  }
}
