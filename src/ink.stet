// Which pixels one stroke inks.
part of strip

const pixel = F64(geometry.pixel)
const ones = u32.max_value()

// Whether a stroke inks this pixel of the page. That doesn't depend on any strip.
pub spec fn inks(link: Link, x: Int, y: Int) -> Bool {
  claim if result { link.stroke().bounds_have(x, y) }

  bounds = link.bounds()
  if not bounds.has(x, y) { return false }
  if is_wide(bounds) {
    (start, end) = wide_row(bounds, shape_of(link), i32(y - bounds.top))
    start <= x < end
  } else {
    has_pixel(row_ink(outline.narrowed(shape_of(link)), i32(y - bounds.top)), x - bounds.left)
  }
}

// Whether any of the chain's strokes inks it.
pub spec fn chain_inks(chain: Chain, x: Int, y: Int) -> Bool {
  any i in 0..max_points { chain.draws(i) and inks(chain.link(i), x, y) }
}

spec fn shape_of(link: Link) -> Outline<F64> {
  opaque

  (length, rise) = length_and_rise(link)
  outline_of(link, length, rise)
}

spec fn row_ink(shape: Outline<F32>, row: ShapeRow) -> u32 {
  opaque

  (upper, lower) = shape.half_widths(top_of(row), top_of(row + 1))
  narrow_row(shape, top_of(row), upper, lower)
}

inline fn is_wide(bounds: Bounds) -> Bool { bounds.right - bounds.left > word_pixels }

// A row, counted from the top of a shape's bounds.
type ShapeRow = i32 where 0 <= it <= 7 << 20

inline fn top_of(row: i32) -> F32 { F32(row * geometry.pixel) }

// Returns the ink of a stroke that fits in a word, in the row whose top is at y, given its
// `half_widths` there.
inline fn narrow_row(shape: Outline<F32>, y: F32, upper: F32, lower: F32) -> u32 {
  (left, right) = shape.reach(y, upper.floor(), lower.floor())

  // The masks are meant to lose the bits that are shifted out, and a side may round past them.
  ~(((ones - 1) <<% left.to_int_clamped(0, word_pixels - 1))
    | ((ones >> 1) >> right.to_int_clamped(0, word_pixels - 1)))
}

// Returns where the ink starts and ends in one row of a stroke of any width.
inline fn wide_row(bounds: Bounds, shape: Outline<F64>, row: ShapeRow) -> (i32, i32) {
  y = F64(row) * pixel
  (upper, lower) = shape.half_widths(y, y + pixel)
  (left, right) = shape.reach(y, upper.floor(), lower.floor())
  (
    bounds.left + whole(F64(word_pixels - 1) - left.floor()),
    min(bounds.left + whole(right.floor() + 1.0), bounds.right),
  )
}

// Converts a whole number of pixels. Anything left of the bounds counts as 0.
inline fn whole(pixels: F64) -> i32 { i32(pixels.to_int_clamped(0, max_pixels)) }

inline fn length_and_rise(link: Link) -> (F64, F64) {
  outline.length_and_rise(F64(link.next_x - link.x), F64(link.next_y - link.y), F64(link.radius))
}

// Returns a stroke's outline from the corner of its bounds, so it's the same on every strip. The
// left side is measured backward, from one word to the right of that.
inline fn outline_of(link: Link, length: F64, rise: F64) -> Outline<F64> {
  bounds = link.bounds()
  (x, y) = (bounds.left * geometry.pixel, bounds.top * geometry.pixel)
  outline.of_stroke(
    F64(link.x - x),
    F64(link.y - y),
    F64(link.next_x - x),
    F64(link.next_y - y),
    F64(link.radius),
    length,
    rise,
    F64(word_pixels) * pixel,
  )
}
