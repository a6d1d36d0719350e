// A few rows of the one-bit page. src/groups.stet draws on them.
part ink, groups, stamps, wide, printing, proofs/strip

import masks
import cpu/simd512
import ./chain { Chain }
import ./dots { Bounds, Link }
import ./geometry { Rect }
import ./outline { Outline, Row }
import ./points { Column, Count, Lane, each_lane, lanes, max_points, room }

const word_pixels = 32
const panel_pixels = word_pixels * lanes

// The page is under 2^20 pixels a side.
const max_pixels = (1 << 20) - 1
pub type Pixels = Int where 0 <= it <= max_pixels

// The pixels are kept in columns that are one word wide, so that a vector holds sixteen rows of a
// stroke. A word's highest bit is its leftmost pixel, and 1 is ink.
pub type Strip {
  pub readonly width: Pixels,
  pub readonly top: Pixels,
  pub readonly height: Pixels,
  words: List<u32>,
  is_used: List<Bool>,  // whether each panel of sixteen columns may have ink
}
  claim @is_used.size == @width / panel_pixels + 2
  claim is_tidy(@words, @is_used, @height)

// Whether a pixel of the page is one of this strip's, and has ink.
pub spec fn Strip.is_inked(self, x: Int, y: Int) -> Bool { is_set(@words, @height, x, y - @top) }

spec fn is_set(words: [u32], height: Int, x: Int, row: Int) -> Bool {
  at = x / word_pixels * height + row
  0 <= x and 0 <= row < height and 0 <= at < words.size and has_pixel(words[at], x % word_pixels)
}

spec fn has_pixel(word: u32, x: Int) -> Bool {
  0 <= x < word_pixels and (word >> (31 - x)) & 1 == 1
}

// Whether all the ink is in panels that are marked as used. Only those are wiped, or printed.
spec fn is_tidy(words: [u32], is_used: [Bool], height: Int) -> Bool {
  every at in 0..words.size {
    words[at] == 0 or (height > 0 and is_used.get(at / height / lanes) == true)
  }
}

pub fn row_bytes(width: Size) -> Size { width.ceil_div(8) }

pub fn Strip.new(width: Pixels, top: Pixels, bottom: Pixels) -> Strip {
  require top <= bottom
  claim result.width == width and result.top == top and result.height == bottom - top
  claim every x: Int, y: Int { not result.is_inked(x, y) }

  var strip = Strip {
    width,
    top: 0,
    height: 0,
    words: [],
    is_used: List.filled(width / panel_pixels + 2, false),
  }

  strip.move_to(top, bottom)
  strip
}

// Makes this a blank strip of other rows, in the same memory.
pub fn Strip.move_to(edit self, top: Pixels, bottom: Pixels) {
  require top <= bottom
  claim @width == old @width and @top == top and @height == bottom - top
  claim every x: Int, y: Int { not @is_inked(x, y) }

  wipe(edit @words, edit @is_used, @height)

  // Vectors run past the last row and the last column, though they add no ink there.
  (@top, @height) = (top, bottom - top)
  @words.grow_to(@is_used.size * lanes * @height + lanes, 0)
}

fn wipe(edit words: [u32], edit is_used: [Bool], height: Pixels) {
  proved require is_tidy(words, is_used, height)
  claim every word in words { word == 0 }

  for panel in 0..is_used.size {
    if replace(edit is_used[panel], false) { words.chunk(panel, lanes * height).fill(0) }
  }
}

// Adds ink to sixteen rows of a column. All ink is added here.
inline fn add_ink(
  edit words: [u32],
  edit is_used: [Bool],
  height: Pixels,
  column: Pixels,
  top: Pixels,
  ink: [u32; lanes],
) {
  proved require is_tidy(words, is_used, height)
  proved require every k in 0..lanes { ink[k] == 0 or top + k < height }
  claim is_tidy(words, is_used, height)
  claim every x: Int, row: Int {
    is_set(words, height, x, row)
      == (is_set(old words, height, x, row) or is_stamped(ink, column * word_pixels, top, x, row))
  }

  is_used[column / lanes] = true
  spec before = words
  edit rows = words[column * height + top..][..lanes]
  for k in 0..lanes { rows[k] |= ink[k] }

  proof ink_stays_in_column(before, words, is_used, height, column, top, ink)
}

// Whether a pixel has ink in these words, which are one above another from this corner.
spec fn is_stamped(ink: [u32; lanes], left: Int, top: Int, x: Int, row: Int) -> Bool {
  top <= row < top + lanes and has_pixel(ink[row - top], x - left)
}

type Square = [[u32; lanes]; lanes]

// Four perfect shuffles do it.
inline fn transpose(edit square: Square) {
  claim every j in 0..lanes {
    every k in 0..lanes { square[j][k] == (old square)[k][j] }
  }

  for _ in 0..4 {
    was = copy square
    for j in 0..lanes {
      for k in 0..lanes { square[j][k] = was[j / 2 + k % 2 * 8][k / 2 + j % 2 * 8] }
    }
  }
}
