// Integer arithmetic on floats, which vector units can divide and take roots of.
//
// An F64 holds every integer under 2^53. These functions take such integers, and give exactly what
// integer arithmetic would, so every machine still prints the same bits.

// Returns `n / divisor`, rounded down, given `1 / divisor`. The half keeps the quotient further
// from an integer than rounding can move it, as long as n is within 2^50 of zero.
pub inline fn floor_div(n: F64, reciprocal: F64) -> F64 { ((n + 0.5) * reciprocal).floor() }

pub inline fn ceil_div(n: F64, reciprocal: F64) -> F64 { ((n - 0.5) * reciprocal).ceil() }

// Returns true if `a * b < c * d`, though the products may have up to 104 bits.
pub inline fn is_product_less(a: F64, b: F64, c: F64, d: F64) -> Bool {
  rounded = a * b
  a.mul_add(b, -rounded) < c.mul_add(d, -rounded)
}

// Unlike min and max, these don't have to look for NaN, and so are one instruction each.
pub inline fn lesser(a: F64, b: F64) -> F64 {
  if a < b { a } else { b }
}

pub inline fn greater(a: F64, b: F64) -> F64 {
  if a > b { a } else { b }
}

// Returns `a * b / divisor` rounded down, given `b / divisor`. The result has to be under 2^50.
pub inline fn mul_div(a: F64, b: F64, divisor: F64, ratio: F64) -> F64 {
  near = (a * ratio).round_half_even()
  if is_product_less(a, b, near, divisor) { near - 1.0 } else { near }
}
