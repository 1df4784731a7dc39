// Arithmetic on plain numbers, which knows nothing of artwork or warps.

// A number may be out by this share of the ones that it came from, just from how it was worked out.
pub const last_digits = 1e-14

// These are one instruction each, where `max` and `min` need several to pass on a NaN.
pub inline fn greater(a: F64, b: F64) -> F64 {
  if a > b { a } else { b }
}

pub inline fn lesser(a: F64, b: F64) -> F64 {
  if a < b { a } else { b }
}

// The roots of p x² + 2 q x + r. This form keeps its precision when p is near 0. A root that
// doesn't exist is infinite or NaN.
pub inline fn quadratic_roots(p: F64, q: F64, r: F64) -> [F64; 2] {
  pivot = -(q + (q * q - p * r).sqrt().copysign(q))
  [pivot / p, r / pivot]
}

// Returns where a function reaches the goal, between a place where it's under that and one where
// it's over. The function gives its slope too, for Newton's method, and a step that would leave the
// range halves it instead.
pub fn solve(from: F64, to: F64, goal: F64, function: fn(F64) -> (F64, F64)) -> F64 {
  var under = from, over = to, at = 0.5 * (from + to)
  for _ in 0..100 {
    (value, slope) = function(at)
    if value > goal { over = at } else { under = at }
    next = at - (value - goal) / slope
    if (next - at).abs() < 1e-14 or (over - under).abs() < 1e-15 { break }
    at = if (next - under) * (next - over) < 0.0 { next } else { 0.5 * (under + over) }
  }

  at
}
