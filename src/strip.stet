// A few rows of the one-bit page. src/stamps.stet draws on them.
part stamps

import cpu/simd512
import ./chain { Chain }
import ./dots { Frame, Link }
import ./geometry
import ./outline { Outline, Row }
import ./points { Column, Count, Lane, each_bit, each_lane, lanes, max_points, room }

const word_pixels = 32
const panel_pixels = word_pixels * lanes

// The page is under 2^20 pixels a side.
const max_pixels = (1 << 20) - 1
pub type Pixels = Int where 0 <= it <= max_pixels

// The pixels are kept in columns that are one word wide, so that a vector holds sixteen rows of a
// stroke. A word's highest bit is its leftmost pixel, and 1 is ink.
pub type Strip {
  pub readonly width: Pixels,
  pub readonly top: Pixels,
  pub readonly height: Pixels,
  words: List<u32>,
  is_used: List<Bool>,  // whether each panel of sixteen columns may have ink
}

pub fn row_bytes(width: Size) -> Size { width.ceil_div(8) }

pub fn Strip.new(width: Pixels, top: Pixels, bottom: Pixels) -> Strip {
  require top <= bottom

  var strip = Strip {
    width,
    top: 0,
    height: 0,
    words: [],
    is_used: List.filled(width / panel_pixels + 2, false),
  }

  strip.move_to(top, bottom)
  strip
}

// Makes this a blank strip of other rows, in the same memory.
pub fn Strip.move_to(edit self, top: Pixels, bottom: Pixels) {
  require top <= bottom

  for panel, edit is_used in @is_used {
    if replace(edit is_used, false) { @words.chunk(panel, lanes * @height).fill(0) }
  }

  // Vectors run past the last row and the last column, though they add no ink there.
  (@top, @height) = (top, bottom - top)
  @words.grow_to(@is_used.size * lanes * @height + lanes, 0)
}

// This many rows stay in a core's cache on their way to a pipe, and about fill it.
const print_rows = 32

// Passes on the rows, a few at a time. Each is padded to a whole byte, and a byte's highest bit is
// its leftmost pixel. `bytes` is scratch space.
pub fn Strip.print<E>(self, edit bytes: List<u8>, add: fn([u8]) fails E) {
  size = row_bytes(@width)
  bytes.grow_to(print_rows * size + 4 * lanes, 0)
  for row in 0..@height by print_rows {
    rows = min(print_rows, @height - row)
    @turn_into_rows(row, rows, size, edit bytes)
    add(bytes[..rows * size])
  }
}

// Turns some rows of each column into rows of `size` bytes.
simd fn Strip.turn_into_rows(self, first: Pixels, rows: Pixels, size: Pixels, edit bytes: [u8]) {
  simd512.enable()

  // The last panel runs on into the next rows, so it has to come first.
  for panel in reverse 0..size.ceil_div(4 * lanes) {
    for row in 0..rows by lanes {
      var square = [[u32(0); lanes]; lanes]
      if @is_used[panel] {
        for j in 0..lanes {
          column = @words[(panel * lanes + j) * @height + first + row..][..lanes]
          for k in 0..lanes { square[j][k] = column[k] }
        }

        transpose(edit square)
      }

      for j in 0..lanes {
        edit line = bytes[(row + j) * size + 4 * lanes * panel..][..4 * lanes]
        for k in 0..lanes { line.store_be32(4 * k, square[j][k]) }
      }
    }
  }
}

type Square = [[u32; lanes]; lanes]

// Four perfect shuffles do it.
inline fn transpose(edit square: Square) {
  for _ in 0..4 {
    was = copy square
    for j in 0..lanes {
      for k in 0..lanes { square[j][k] = was[j / 2 + k % 2 * 8][k / 2 + j % 2 * 8] }
    }
  }
}
