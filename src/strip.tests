import random
import sim
import tasks
import ./geometry { Point, Stroke }
import ./plain

const size = 96

fn drawn(strokes: [Stroke], width: Pixels, top: Pixels, bottom: Pixels) -> List<u8> {
  var strip = Strip.new(width, top, bottom), chain = Chain {}, tray = Tray.new()
  chain.draw_all(strokes, full => strip.draw(full, edit tray))
  var bytes = List<u8>(), scratch = List<u8>()
  strip.print(edit scratch, rows => bytes.extend(rows))
  bytes
}

// The plain version, in floats: how far a pixel's square is from the stroke's center line. That's
// convex along the line, so a ternary search finds its least value.
fn distance_to_pixel(stroke: Stroke, column: Int, row: Int) -> F64 {
  var low = 0.0, high = 1.0
  for _ in 0..40 {
    (a, b) = (low + (high - low) / 3.0, high - (high - low) / 3.0)
    if distance_at(stroke, a, column, row) < distance_at(stroke, b, column, row) {
      high = b
    } else {
      low = a
    }
  }

  distance_at(stroke, low, column, row)
}

fn distance_at(stroke: Stroke, share: F64, column: Int, row: Int) -> F64 {
  x = F64(stroke.from.x) + share * F64(stroke.to.x - stroke.from.x)
  y = F64(stroke.from.y) + share * F64(stroke.to.y - stroke.from.y)
  dx = x - x.clamp(F64(column * geometry.pixel), F64((column + 1) * geometry.pixel))
  dy = y - y.clamp(F64(row * geometry.pixel), F64((row + 1) * geometry.pixel))
  (dx * dx + dy * dy).sqrt()
}

fn check_against_plain_version(stroke: Stroke) {
  bytes = drawn([stroke], size, 0, size)
  expect bytes == plain.drawn([stroke], size, 0, size)
  bounds = stroke.bounds()
  for row in bounds.top - 1..=bounds.bottom {
    for column in bounds.left - 1..=bounds.right {
      beyond = distance_to_pixel(stroke, column, row) - F64(stroke.radius)
      has_ink = bytes[row * row_bytes(size) + column / 8] & (u8(0x80) >> (column % 8)) != 0
      if has_ink { expect beyond < 4.0 } else { expect beyond > -0.01 }
    }
  }
}

test "a short level stroke gives the bytes that were worked out by hand" {
  stroke = Stroke {
    from: Point { x: 7 * geometry.pixel, y: 3 * geometry.pixel },
    to: Point { x: 9 * geometry.pixel, y: 3 * geometry.pixel },
    radius: geometry.pixel,
  }

  expect drawn([stroke], 12, 1, 5)
    == [0, 0, 0b0000_0011, 0b1100_0000, 0b0000_0011, 0b1100_0000, 0, 0]
}

type Offset = Int where -2000 <= it <= 2000
type Radius = Int where 1 <= it <= 1200

fn stroke_near_center(x: u8, y: u8, dx: Int, dy: Int, radius: Int) -> Stroke {
  from = Point { x: size / 2 * geometry.pixel + x, y: size / 2 * geometry.pixel + y }
  Stroke { from, to: Point { x: from.x + dx, y: from.y + dy }, radius }
}

test "a stroke inks every pixel that it overlaps, and none that's 1/64 of a pixel away" (
  x: u8,
  y: u8,
  dx: Offset,
  dy: Offset,
  radius: Radius,
) {
  check_against_plain_version(stroke_near_center(x, y, dx, dy, radius))
}

test "a stroke that's level, upright, nearly so or just a dot inks the pixels that it overlaps" {
  var rng = random.new(1)
  for dx in [-1500, -2, -1, 0, 1, 2, 1500] {
    for dy in [-1500, -2, -1, 0, 1, 2, 1500] {
      for radius in [1, 128, 256, 257, 700] {
        check_against_plain_version(stroke_near_center(0, 0, dx, dy, radius))
        (x, y) = (u8(rng.below(256)), u8(rng.below(256)))
        check_against_plain_version(stroke_near_center(x, y, dx, dy, radius))
      }
    }
  }
}

test "a stroke that's wider than a word inks the pixels that it overlaps" {
  check_against_plain_version(stroke_near_center(3, 200, 900, -300, 40 * geometry.pixel))
}

test "a stroke is the same when two strips share it" (dx: Offset, dy: Offset, radius: Radius) {
  stroke = stroke_near_center(0, 0, dx, dy, radius)
  halves = drawn([stroke], size, 0, size / 2) + drawn([stroke], size, size / 2, size)
  expect halves == drawn([stroke], size, 0, size)
}

// Returns a length up to the limit. It's often small, or at the very edge of a pixel.
fn any_length(limit: Int, edit rng: random.Rng) -> Int {
  length = rng.below((limit >> (3 * rng.below(3))) + 1)
  if rng.below(4) == 0 { length - length % geometry.pixel } else { length }
}

test "strokes of any size get exactly the plain version's bits" (seed: u32) {
  var rng = random.new(seed), strokes = List<Stroke>()
  (reach, radius_limit) = rng.choice([(3000, 1500), (8300, 4200), (50_000, 9000)]) else never
  side = 2 * (reach + radius_limit + 1).ceil_div(geometry.pixel) + 1 + rng.below(70)
  middle = side * geometry.pixel / 2
  var from = Point { x: middle, y: middle }
  for _ in 0..1 + rng.below(3) {
    [x, y] = [from.x, from.y].map(at => {
      at + (if at < middle { 1 } else { -1 }) * any_length(reach, edit rng)
    }) else never

    strokes.push(Stroke {
      from,
      to: Point { x, y },
      radius: 1 + any_length(radius_limit, edit rng),
    })

    from = Point { x, y }
  }

  top = rng.below(side / 2)
  bottom = side - rng.below(side / 2)
  expect drawn(strokes, side, top, bottom) == plain.drawn(strokes, side, top, bottom)
}

test "many strokes at once get the plain version's bits, up to the page's edges" (seed: u32) {
  var rng = random.new(seed)
  width = 500 + rng.below(600)
  strokes = List.filled_by(600, _ => {
    radius = 1 + any_length(2000, edit rng)
    (dx, dy) = (any_length(3000, edit rng), any_length(6000, edit rng) - 3000)
    slack = width * geometry.pixel - 2 * radius - dx
    from = Point {
      x: radius + (rng.below(slack + 9000) - 4500).clamp(0, slack),
      y: rng.below(60_000),
    }

    Stroke { from, to: Point { x: from.x + dx, y: from.y + dy }, radius }
  })

  expect drawn(strokes, width, 20, 201) == plain.drawn(strokes, width, 20, 201)
}

test "a strip that's used again has no ink from before, whatever its height was" (seed: u32) {
  var rng = random.new(seed), chain = Chain {}, tray = Tray.new(), scratch = List<u8>()
  width = 100 + rng.below(1500)
  var strip = Strip.new(width, 0, 0)
  for _ in 0..6 {
    (top, height) = (rng.below(40), rng.below(70))

    // A few dots leave most panels unused, and some run on into the next panel.
    spots = List.filled_by(rng.below(4), _ => {
      radius = 1 + any_length(24 * geometry.pixel, edit rng)
      x = if rng.below(2) == 0 { rng.below(width) } else { panel_pixels * rng.below(4) }
      center = Point {
        x: (x * geometry.pixel).clamp(radius, width * geometry.pixel - radius),
        y: (top + rng.below(height + 1)) * geometry.pixel,
      }

      Stroke { from: center, to: center, radius }
    })

    strip.move_to(top, top + height)
    chain.draw_all(spots, full => strip.draw(full, edit tray))
    var bytes = List<u8>()
    strip.print(edit scratch, rows => bytes.extend(rows))
    expect bytes == plain.drawn(spots, width, top, top + height)
  }
}

test "the largest strokes that floats are trusted with get the plain version's bits" (seed: u32) {
  var rng = random.new(seed)
  [dx, dy] = [0, 0].map(_ => {
    (outline.max_stroke - rng.below(3)) >> (rng.below(2) * rng.below(21))
  }) else never

  radius = max((dots.max_radius - rng.below(3)) >> (rng.below(2) * rng.below(21)), 1)
  corner = radius + rng.below(1000)
  (from, to) = (Point { x: corner, y: corner }, Point { x: corner + dx, y: corner + dy })
  stroke = if rng.below(2) == 0 {
    Stroke { from, to, radius }
  } else {
    Stroke { from: Point { x: to.x, y: from.y }, to: Point { x: from.x, y: to.y }, radius }
  }

  bounds = stroke.bounds()
  for top in [bounds.top, rng.between(bounds.top, bounds.bottom), max(bounds.bottom - 20, 0)] {
    expect drawn([stroke], bounds.right, top, top + 20)
      == plain.drawn([stroke], bounds.right, top, top + 20)
  }
}

test "an F32's root rounds down to the integer's, for any stroke that fits in a word" {
  for root in 1..=word_pixels * geometry.pixel / 2 {
    expect F32(root * root).sqrt().floor() == F32(root)
    expect F32(root * root - 1).sqrt().floor() == F32(root - 1)
  }
}

test "a stroke that's too long for floats, or off the page, stops the program" {
  sim.allow_panics(2)
  from = Point { x: 5000, y: 5000 }
  long = Stroke { from, to: Point { x: 5000, y: 5001 + outline.max_stroke }, radius: 300 }
  expect tasks.isolated(() => drawn([long], size, 0, size)) fails _
  expect tasks.isolated(
    () => drawn([Stroke { from, to: from, radius: 5001 }], size, 0, size)
  ) fails _
}

test "a rectangle adds just its own pixels, wherever the strip's edges fall" (seed: u32) {
  var rng = random.new(seed), scratch = List<u8>()
  width = 1 + rng.below(1100)
  var strip = Strip.new(width, 0, 0)
  for _ in 0..3 {
    (top, height) = (rng.below(40), 1 + rng.below(50))
    strip.move_to(top, top + height)
    var expected = List.filled(height * row_bytes(width), u8(0)), bytes = List<u8>()
    for _ in 0..rng.below(4) {
      (left, upper) = (rng.below(width), rng.below(100))
      right = min(left + 1 + rng.below(1 << rng.below(12)), width)
      rect = Rect { left, top: upper, right, bottom: upper + 1 + rng.below(60) }
      strip.fill(rect)
      for y in max(rect.top, top)..min(rect.bottom, top + height) {
        for x in left..right {
          expected[(y - top) * row_bytes(width) + x / 8] |= u8(0x80) >> (x % 8)
        }
      }
    }

    strip.print(edit scratch, rows => bytes.extend(rows))
    expect bytes == expected
  }
}
