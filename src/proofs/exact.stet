// Lemmas about rounding.
part of exact

type Whole = Int where -2 * max_dividend <= it <= 2 * max_dividend

proof fn floor_is(x: F64, whole: Whole) {
  require F64(whole) < x < F64(whole + 1)
  claim x.floor() == F64(whole)

  spec n = x.floor().to_int_clamped(-(1 << 50), 1 << 50)
  prove x.floor() == F64(n)
  prove F64(n) <= x <= F64(n) + 1.0
}

proof fn product_is_near(a: Whole, b: Divisor, product: Whole) {
  require product == a * b
  claim (F64(a) * F64(b) - F64(product)).abs() <= 0.2
}

proof fn quotient_is_near(n: Dividend, divisor: Divisor) {
  spec quotient = (F64(n) + 0.5) * (1.0 / F64(divisor))
  claim quotient.abs() <= 1e15
  claim (quotient * F64(divisor) - F64(n) - 0.5).abs() <= 0.25
}

proof fn half_is_between(n: Dividend, low: Whole, high: Whole, a: F64, b: F64, c: F64) {
  require low <= n < high
  require (a - F64(low)).abs() <= 0.2,
    (b - F64(n) - 0.5).abs() <= 0.25,
    (c - F64(high)).abs() <= 0.2
  claim a < b < c
}

proof fn products_keep_order(a: F64, b: F64, by: F64) {
  require a.abs() <= 1e15, b.abs() <= 1e15, 1.0 <= by <= 1e10
  claim if a <= b { a * by <= b * by }
}
