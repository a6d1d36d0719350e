import random

const size = 96

fn Strip.has_ink(self, column: Int, row: Int) -> Bool {
  @rows()[(row - @top) * row_bytes(@width) + column / 8] & (u8(0x80) >> (column % 8)) != 0
}

fn drawn(stroke: Stroke, top: Size, bottom: Size) -> Strip {
  var strip = Strip.new(size, top, bottom)
  strip.draw(stroke)
  strip
}

// The plain version, in floats: how far a pixel's square is from the stroke's center line. That's
// convex along the line, so a ternary search finds its least value.
fn distance_to_pixel(stroke: Stroke, column: Int, row: Int) -> F64 {
  var low = 0.0, high = 1.0
  for _ in 0..40 {
    (a, b) = (low + (high - low) / 3.0, high - (high - low) / 3.0)
    if distance_at(stroke, a, column, row) < distance_at(stroke, b, column, row) {
      high = b
    } else {
      low = a
    }
  }

  distance_at(stroke, low, column, row)
}

fn distance_at(stroke: Stroke, share: F64, column: Int, row: Int) -> F64 {
  x = F64(stroke.from.x) + share * F64(stroke.to.x - stroke.from.x)
  y = F64(stroke.from.y) + share * F64(stroke.to.y - stroke.from.y)
  dx = x - x.clamp(F64(column * pixel), F64((column + 1) * pixel))
  dy = y - y.clamp(F64(row * pixel), F64((row + 1) * pixel))
  (dx * dx + dy * dy).sqrt()
}

fn check_against_plain_version(stroke: Stroke) {
  strip = drawn(stroke, 0, size)
  bounds = stroke.bounds()
  for row in bounds.top - 1..=bounds.bottom {
    for column in bounds.left - 1..=bounds.right {
      beyond = distance_to_pixel(stroke, column, row) - F64(stroke.radius)
      if strip.has_ink(column, row) { expect beyond < 4.0 } else { expect beyond > -0.01 }
    }
  }
}

test "a stroke, worked by hand" {
  var strip = Strip.new(12, 1, 5)
  strip.draw(Stroke {
    from: Point { x: 7 * pixel, y: 3 * pixel },
    to: Point { x: 9 * pixel, y: 3 * pixel },
    radius: pixel,
  })

  expect strip.rows() == [0, 0, 0b0000_0011, 0b1100_0000, 0b0000_0011, 0b1100_0000, 0, 0]
}

type Offset = Int where -2000 <= it <= 2000
type Radius = Int where 1 <= it <= 1200

fn stroke_near_center(x: u8, y: u8, dx: Int, dy: Int, radius: Int) -> Stroke {
  from = Point { x: size / 2 * pixel + x, y: size / 2 * pixel + y }
  Stroke { from, to: Point { x: from.x + dx, y: from.y + dy }, radius }
}

test "a stroke inks every pixel that it overlaps, and none that's 1/64 of a pixel away" (
  x: u8,
  y: u8,
  dx: Offset,
  dy: Offset,
  radius: Radius,
) {
  check_against_plain_version(stroke_near_center(x, y, dx, dy, radius))
}

test "so does one that's level, upright, nearly so, or just a dot" {
  var rng = random.new(1)
  for dx in [-1500, -2, -1, 0, 1, 2, 1500] {
    for dy in [-1500, -2, -1, 0, 1, 2, 1500] {
      for radius in [1, 128, 256, 257, 700] {
        check_against_plain_version(stroke_near_center(0, 0, dx, dy, radius))
        (x, y) = (u8(rng.below(256)), u8(rng.below(256)))
        check_against_plain_version(stroke_near_center(x, y, dx, dy, radius))
      }
    }
  }
}

test "so does one that's wider than a word" {
  check_against_plain_version(stroke_near_center(3, 200, 900, -300, 40 * pixel))
}

test "a stroke is the same when two strips share it" (dx: Offset, dy: Offset, radius: Radius) {
  stroke = stroke_near_center(0, 0, dx, dy, radius)
  halves = concat([drawn(stroke, 0, size / 2).rows(), drawn(stroke, size / 2, size).rows()])
  expect halves == drawn(stroke, 0, size).rows()
}
