// A few rows of the one-bit page, and how strokes become ink on them.
//
// Ink is only ever added, a whole stroke at a time, and every pixel that a stroke overlaps is
// inked. So neither rounding nor a later stroke can make a line thinner.
import hint
import cpu/simd512
import ./chain { Chain }
import ./exact { greater, lesser }
import ./geometry
import ./outline { Outline }
import ./points { Count, Points, lanes }

const pixel = F64(geometry.pixel)
const word_pixels = 32
const ones = u32.max_value()

// The page is under 2^20 pixels a side.
const max_pixels = (1 << 20) - 1
pub type Pixels = Int where 0 <= it <= max_pixels

// The pixels are kept in columns that are one word wide, so that a vector holds sixteen rows of a
// stroke. A word's highest bit is its leftmost pixel, and 1 is ink.
pub type Strip {
  pub readonly width: Pixels,
  pub readonly top: Pixels,
  pub readonly height: Pixels,
  words: List<u32>,
}

pub fn row_bytes(width: Size) -> Size { width.ceil_div(8) }

// Whether a pixel of the page is one of this strip's, and has ink.
pub spec fn Strip.is_inked(self, x: Int, y: Int) -> Bool {
  0 <= x < @width
    and @top <= y < @top + @height
    and (@words[x / word_pixels * @height + y - @top] >> (word_pixels - 1 - x % word_pixels)) & 1
      == 1
}

pub fn Strip.new(width: Pixels, top: Pixels, bottom: Pixels) -> Strip {
  require top <= bottom

  var strip = Strip { width, top: 0, height: 0, words: [] }
  strip.move_to(top, bottom)
  strip
}

// Makes this a blank strip of other rows, in the same memory.
pub fn Strip.move_to(edit self, top: Pixels, bottom: Pixels) {
  require top <= bottom

  // Vectors run past the last row and the last column, though they add no ink there.
  columns = (@width / word_pixels + 3).round_up(lanes)
  (@top, @height) = (top, bottom - top)
  @words.clear()
  @words.grow_to(columns * @height + lanes, 0)
}

// Passes on the rows, a few at a time. Each is padded to a whole byte, and a byte's highest bit is
// its leftmost pixel. `bytes` is scratch space.
pub fn Strip.print<E>(self, edit bytes: List<u8>, add: fn([u8]) fails E) {
  size = row_bytes(@width)
  bytes.grow_to(lanes * size + 4 * lanes, 0)
  for row in 0..@height by lanes {
    columns_to_rows(@words[row..], @height, size, edit bytes)
    add(bytes[..min(lanes, @height - row) * size])
  }
}

// Turns the first sixteen words of each column into rows of `size` bytes.
simd fn columns_to_rows(words: [u32], height: Pixels, size: Pixels, edit bytes: [u8]) {
  simd512.enable()

  // The last square runs on into the next rows, so it has to come first.
  for index in reverse 0..size.ceil_div(4 * lanes) {
    var square = [[u32(0); lanes]; lanes]
    for j in 0..lanes {
      column = words[(index * lanes + j) * height..][..lanes]
      for k in 0..lanes { square[j][k] = column[k] }
    }

    transpose(edit square)
    for j in 0..lanes {
      edit row = bytes[j * size + 4 * lanes * index..][..4 * lanes]
      for k in 0..lanes { row.store_be32(4 * k, square[j][k]) }
    }
  }
}

type Square = [[u32; lanes]; lanes]

// Four perfect shuffles do it.
inline fn transpose(edit square: Square) {
  for _ in 0..4 {
    was = copy square
    for j in 0..lanes {
      for k in 0..lanes { square[j][k] = was[j / 2 + k % 2 * 8][k / 2 + j % 2 * 8] }
    }
  }
}

// The whole pixels that hold the part of a stroke that's in the strip, from the strip's corner.
type Frame { left: F64, top: F64, width: F64, height: F64 }

inline fn Strip.frame(self, points: Points, i: Int) -> Frame {
  (x, y, next_x, next_y) = (points.x[i], points.y[i], points.x[i + 1], points.y[i + 1])
  radius = points.radius[i]
  left = ((lesser(x, next_x) - radius) * (1.0 / pixel)).floor()
  right = ((greater(x, next_x) + radius) * (1.0 / pixel)).ceil()
  first = ((lesser(y, next_y) - radius) * (1.0 / pixel)).floor() - F64(@top)
  last = ((greater(y, next_y) + radius) * (1.0 / pixel)).ceil() - F64(@top)
  (top, bottom) = (lesser(greater(first, 0.0), F64(@height)), lesser(last, F64(@height)))
  is_drawn = (radius > 0.0) & (i < points.size)
  Frame { left, top, width: right - left, height: if is_drawn { bottom - top } else { 0.0 } }
}

// Returns a stroke's outline from its frame's corner. The left side is measured backward, from one
// word to the right of that.
inline fn Strip.outline(self, points: Points, i: Int, frame: Frame) -> Outline<F64> {
  (x, y) = (frame.left * pixel, (frame.top + F64(@top)) * pixel)
  outline.of_stroke(
    points.x[i] - x,
    points.y[i] - y,
    points.x[i + 1] - x,
    points.y[i + 1] - y,
    points.radius[i],
    F64(word_pixels) * pixel,
  )
}

// The ink of sixteen rows of sixteen strokes, with the pixel at which each one starts.
type Stamps { ink: Square, left: [u32; lanes], top: [u32; lanes] }

const max_stamps = 16

// Scratch space for `draw`.
pub type Tray { size: Int where 0 <= it <= max_stamps, stamps: [Stamps; max_stamps] }

pub fn Tray.new() -> Tray {
  blank = Stamps { ink: [[0; lanes]; lanes], left: [0; lanes], top: [0; lanes] }
  Tray { size: 0, stamps: [blank; max_stamps] }
}

// Inks the parts of the strokes that lie in this strip's rows. It takes sixteen at a time, one in
// each lane. An F32 holds the outline exactly if the stroke is no wider than a word.
pub simd fn Strip.draw(edit self, chain: Chain, edit tray: Tray) {
  hint.no_inline()
  simd512.enable()
  points = chain.points
  for at in 0..points.size by lanes {
    var shapes = [outline.blank; lanes], heights = [i32(0); lanes], inside = [u32(0); lanes]
    var lefts = [i32(0); lanes], tops = [i32(0); lanes]
    var tallest = i32(0), wide = u32(0), off_page = u32(0)
    for k in 0..lanes {
      frame = @frame(points, at + k)
      shapes[k] = outline.narrowed(@outline(points, at + k, frame))
      (left, width, height) = (whole(frame.left), whole(frame.width), whole(frame.height))
      is_on_page = (frame.left >= 0.0) & (left + width <= i32(@width))
      off_page |= if (height > 0) & (not is_on_page) { u32(1) << k } else { 0 }
      wide |= if (height > 0) & (width > word_pixels) { u32(1) << k } else { 0 }
      heights[k] = if width > word_pixels { 0 } else { height }
      tallest = max(tallest, heights[k])
      inside[k] = ones <<% (max(word_pixels - width, 0) % word_pixels)
      lefts[k] = min(left, i32(@width))
      tops[k] = whole(frame.top)
    }

    if off_page != 0 { panic("strokes stay on the page") }
    for top in 0..Int(tallest) by lanes {
      var ink = [[u32(0); lanes]; lanes]
      for j in 0..min(lanes, Int(tallest) - top) {
        y = F32((top + j) * geometry.pixel)
        for k in 0..lanes {
          (left, right) = shapes[k].reach(y, x => x.floor())
          outside = ((ones - 1) <<% left.to_int_clamped(0, word_pixels - 1))
            | ((ones >> 1) >> right.to_int_clamped(0, word_pixels - 1))
          ink[j][k] = if i32(top + j) < heights[k] { inside[k] & ~outside } else { 0 }
        }
      }

      if tray.size == max_stamps { press(edit tray, edit @words, @height) }
      edit stamps = tray.stamps[tray.size]
      var turned = copy ink
      transpose(edit turned)
      for j in 0..lanes {
        for k in 0..lanes { stamps.ink[j][k] = turned[j][k] }
      }

      for k in 0..lanes {
        stamps.left[k] = u32(lefts[k])
        stamps.top[k] = u32(tops[k] + min(i32(top), heights[k]))
      }

      tray.size += 1
    }

    while wide != 0 {
      @draw_wide(points, at + wide.trailing_zeros())
      wide &= wide - 1
    }
  }

  press(edit tray, edit @words, @height)
}

// Converts a whole number of pixels. Anything left of the page or above the strip counts as 0.
inline fn whole(pixels: F64) -> i32 { i32(pixels.to_int_clamped(0, max_pixels)) }

// Adds the tray's ink to the strip. Reading words that were just written at another offset is slow,
// so it takes one stroke from each set in turn, and not neighbors.
simd fn press(edit tray: Tray, edit words: [u32], height: Pixels) {
  hint.no_inline()
  simd512.enable()
  for j in 0..lanes {
    for stamps in tray.stamps[..tray.size] {
      at = Int(stamps.left[j] / word_pixels) * height + stamps.top[j]
      shift = stamps.left[j] % word_pixels
      edit both = words[at..at + height + lanes]
      for k in 0..lanes { both[k] |= stamps.ink[j][k] >> shift }
      for k in 0..lanes {
        both[height + k] |= (stamps.ink[j][k] <<% 1) <<% (31 - shift)
      }
    }
  }

  tray.size = 0
}

// Inks one stroke of any width, with one row in each lane.
simd fn Strip.draw_wide(edit self, points: Points, i: Count) {
  hint.no_inline()
  simd512.enable()
  frame = @frame(points, i)
  shape = @outline(points, i, frame)
  (start, end) = (Int(whole(frame.left)), Int(whole(frame.left + frame.width)))
  (first_row, height) = (Int(whole(frame.top)), Int(whole(frame.height)))
  for top in 0..height by lanes {
    var lefts = [i32(0); lanes], rights = [i32(0); lanes]
    for k in 0..lanes {
      (left, right) = shape.reach((F64(top) + F64(k)) * pixel, x => x.floor())
      lefts[k] = whole(frame.left + greater(F64(word_pixels - 1) - left.floor(), 0.0))
      last = whole(frame.left + lesser(right.floor() + 1.0, frame.width))
      rights[k] = if top + k < height { last } else { 0 }
    }

    for column in start / word_pixels..end.ceil_div(word_pixels) {
      x = i32(column * word_pixels)
      edit words = @words[column * @height + first_row + top..][..lanes]
      for k in 0..lanes {
        words[k] |= pixels_from(lefts[k] - x) & ~pixels_from(rights[k] - x)
      }
    }
  }
}

// Returns a word that has ink from this pixel on.
inline fn pixels_from(start: i32) -> u32 {
  if start < word_pixels { ones >> max(start, 0) } else { 0 }
}
