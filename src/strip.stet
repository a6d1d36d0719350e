// A few rows of the one-bit page, and how a stroke becomes ink on them.
//
// Ink is only ever added, a whole stroke at a time, and every pixel that a stroke overlaps is
// inked. So neither rounding nor a later stroke can make a line thinner.
import ./geometry { Point, Stroke, pixel }

// Bits are set a word at a time, and the word at the end of the last row needs room too.
const word_bytes = 8

// A word that starts at any byte has room for this many pixels, wherever in that byte they start.
const word_pixels = 56

pub type Strip {
  pub readonly width: Size,
  pub readonly top: Size,
  pub readonly bottom: Size,  // the first row below the strip
  bytes: List<u8>,
}
  claim @top <= @bottom and @bytes.size == (@bottom - @top) * row_bytes(@width) + word_bytes

pub fn row_bytes(width: Size) -> Size { width.ceil_div(8) }

// Whether a pixel of the page is one of this strip's, and has ink.
pub spec fn Strip.is_inked(self, x: Int, y: Int) -> Bool {
  0 <= x < @width and @top <= y < @bottom and is_set(@bytes, (y - @top) * row_bytes(@width) * 8 + x)
}

spec fn is_set(bytes: [u8], bit: Int) -> Bool {
  0 <= bit < 8 * bytes.size and (bytes[bit / 8] >> (7 - bit % 8)) & 1 == 1
}

pub fn Strip.new(width: Size, top: Size, bottom: Size) -> Strip {
  require top <= bottom
  claim every x: Int, y: Int { not result.is_inked(x, y) }

  bytes = List.filled((bottom - top) * row_bytes(width) + word_bytes, u8(0))
  Strip { width, top, bottom, bytes }
}

// Each row is padded to a whole byte. A byte's highest bit is its leftmost pixel, and 1 is ink.
pub fn Strip.rows(self) -> [u8] { @bytes[..@bytes.size - word_bytes] }

// Inks the part of the stroke that lies in this strip's rows.
pub fn Strip.draw(edit self, stroke: Stroke) {
  require stroke.radius > 0, stroke.bounds().left >= 0, stroke.bounds().right <= @width

  // No ink is ever removed, and none is added outside the stroke's bounds.
  claim every x: Int, y: Int {
    if (old self).is_inked(x, y) {
      @is_inked(x, y)
    } else if @is_inked(x, y) {
      stroke.bounds().has(x, y)
    }
  }

  bounds = stroke.bounds()
  if bounds.bottom <= @top or bounds.top >= @bottom { return }

  (upper, lower) = if stroke.from.y <= stroke.to.y {
    (stroke.from, stroke.to)
  } else {
    (stroke.to, stroke.from)
  }

  right_side = Side.new(upper, lower, stroke.radius)
  left_side = Side.new(mirrored(upper), mirrored(lower), stroke.radius)
  for row in max(bounds.top, @top)..min(bounds.bottom, @bottom) {
    // The sides round outward, which may take them just past the bounds.
    left = max(-left_side.reach(row), bounds.left)
    right = min(right_side.reach(row), bounds.right)
    row_start = (row - @top) * row_bytes(@width) * 8
    set_bits(edit @bytes, row_start + left, row_start + right)
  }
}

fn set_bits(edit bytes: [u8], start: Int, end: Int) {
  claim every bit: Int {
    is_set(bytes, bit) == (is_set(old bytes, bit) or start <= bit < end)
  }

  var at = start
  while at < end {
    invariant start <= at <= max(start, end)

    count = min(end - at, word_pixels)
    set_in_word(edit bytes, at, count)
    at += count
  }
}

inline fn set_in_word(edit bytes: [u8], start: Int, count: Int) {
  require 0 <= start, 0 < count <= word_pixels
  claim every bit: Int {
    is_set(bytes, bit) == (is_set(old bytes, bit) or start <= bit < start + count)
  }

  at = start / 8
  word = bytes.load_be64(at)
  filled = with_ones(word, start % 8, count)
  proof bits_of_word(bytes, at)
  bytes.store_be64(at, filled)
  proof bits_of_word(bytes, at)
}

// Bits are counted from the highest.
spec fn word_has(word: u64, bit: Int) -> Bool { 0 <= bit < 64 and (word >> (63 - bit)) & 1 == 1 }

inline fn with_ones(word: u64, start: Int, count: Int) -> u64 {
  require 0 <= start < 8, 0 < count <= word_pixels
  claim every bit in 0..64 {
    word_has(result, bit) == (word_has(word, bit) or start <= bit < start + count)
  } by bits

  word | (~(u64.max_value() >> count) >> start)
}

proof fn bits_of_word(bytes: [u8], at: Int) {
  require 0 <= at, at + 8 <= bytes.size
  claim every bit in 8 * at..8 * at + 64 {
    is_set(bytes, bit) == word_has(bytes.load_be64(at), bit - 8 * at)
  }
}

fn mirrored(point: Point) -> Point { Point { x: -point.x, y: point.y } }

// Slopes and lengths have this many extra bits, where whole subpixels would be too coarse.
const fine_bits = 10

// The right side of a stroke: an arc about its upper end, a straight edge, and an arc about its
// lower end.
type Side {
  upper: Point,
  lower: Point,
  radius: Int,
  edge_top: Int,  // the first y on the straight edge
  edge_x: Int,    // the edge's x there, with fine bits
  slope: Int,     // what that gains for each subpixel down
}

fn Side.new(upper: Point, lower: Point, radius: Int) -> Side {
  (dx, dy) = (lower.x - upper.x, lower.y - upper.y)
  length_squared = dx * dx + dy * dy

  // The edge meets each arc `radius * dx / length` above its center.
  rise_squared = (radius * radius).mul_div(dx * dx, max(length_squared, 1), :down)
    else panic("the rise is at most the radius")
  edge_start = if dx >= 0 { -rise_squared.isqrt() } else { rise_squared.isqrt() + 1 }
  side = Side { upper, lower, radius, edge_top: upper.y + edge_start, edge_x: 0, slope: 0 }
  if dy == 0 { return side }

  length = (length_squared << (2 * fine_bits)).isqrt() + 1
  offset = (((dx * edge_start) << fine_bits) + radius * length).ceil_div(dy)
  Side { ..side, edge_x: (upper.x << fine_bits) + offset, slope: (dx << fine_bits).ceil_div(dy) }
}

// Returns the first column of this row that's wholly to the right of the stroke.
fn Side.reach(self, row: Int) -> Int {
  // The stroke is convex, so it reaches furthest at the y that's nearest to its rightmost point.
  rightmost_y = if @lower.x > @upper.x { @lower.y } else { @upper.y }
  y = rightmost_y.clamp(row * pixel, (row + 1) * pixel)
  along_edge = y - @edge_top
  x = if along_edge < 0 {
    arc_x(@upper, @radius, y)
  } else if along_edge >= @lower.y - @upper.y {
    arc_x(@lower, @radius, y)
  } else {
    (@edge_x + @slope * along_edge) >> fine_bits
  }

  x.floor_div(pixel) + 1
}

fn arc_x(center: Point, radius: Int, y: Int) -> Int {
  center.x + (radius * radius - (y - center.y) * (y - center.y)).isqrt()
}
