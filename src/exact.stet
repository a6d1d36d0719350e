// Integer arithmetic on floats, which vector units can divide and take roots of.
//
// An F64 holds every integer under 2^53. These functions take such integers, and give exactly what
// integer arithmetic would, within the bounds that each states. Those bounds are kept by the types
// of Band, Track, Pen and Emblem, and by checks in `Strip.find_bounds` and
// `first_edition.add_breaks`.
part proofs/exact

pub const max_dividend = 1 << 47
pub type Dividend = Int where -max_dividend <= it <= max_dividend
type Divisor = Int where 1 <= it <= 1 << 30

// Returns `n / divisor`, rounded down, given `1 / divisor`. The half keeps the quotient further
// from an integer than rounding can move it, as long as n is within 2^50 of zero.
pub inline fn floor_div(n: F64, reciprocal: F64) -> F64 { ((n + 0.5) * reciprocal).floor() }

pub proof fn floor_div_is_exact(n: Dividend, divisor: Divisor) {
  claim floor_div(F64(n), 1.0 / F64(divisor)) == F64(n.floor_div(divisor))

  spec whole = n.floor_div(divisor)
  spec quotient = (F64(n) + 0.5) * (1.0 / F64(divisor))
  spec (low, high) = (whole * divisor, whole * divisor + divisor)

  // Multiplied by the divisor, the quotient is strictly between those two.
  quotient_is_near(n, divisor)
  product_is_near(whole, divisor, low)
  product_is_near(whole + 1, divisor, high)
  half_is_between(
    n,
    low,
    high,
    F64(whole) * F64(divisor),
    quotient * F64(divisor),
    F64(whole + 1) * F64(divisor),
  )
  products_keep_order(quotient, F64(whole), F64(divisor))
  products_keep_order(F64(whole + 1), quotient, F64(divisor))
  floor_is(quotient, whole)
}

pub inline fn ceil_div(n: F64, reciprocal: F64) -> F64 { ((n - 0.5) * reciprocal).ceil() }

// Returns true if `a * b < c * d`, though the products may have up to 104 bits.
pub inline fn is_product_less(a: F64, b: F64, c: F64, d: F64) -> Bool {
  rounded = a * b
  a.mul_add(b, -rounded) < c.mul_add(d, -rounded)
}

// Unlike min and max, these don't have to look for NaN, and so are one instruction each.
pub inline fn lesser(a: F64, b: F64) -> F64 {
  if a < b { a } else { b }
}

pub inline fn greater(a: F64, b: F64) -> F64 {
  if a > b { a } else { b }
}

// Returns `a * b / divisor` rounded down, given `b / divisor`. The result has to be under 2^50.
pub inline fn mul_div(a: F64, b: F64, divisor: F64, ratio: F64) -> F64 {
  near = (a * ratio).round_half_even()
  if is_product_less(a, b, near, divisor) { near - 1.0 } else { near }
}
