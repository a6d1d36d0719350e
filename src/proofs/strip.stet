// Lemmas about where a strip keeps its pixels.
part of strip

proof fn pixels_of_union(a: u32, b: u32, x: Int) {
  claim has_pixel(a | b, x) == (has_pixel(a, x) or has_pixel(b, x))
}

// A vector may run on into the next column, but has no ink there.
proof fn ink_stays_in_column(
  before: [u32],
  words: [u32],
  is_used: [Bool],
  height: Pixels,
  column: Pixels,
  top: Pixels,
  ink: [u32; lanes],
) {
  require is_tidy(before, is_used, height), is_used.get(column / lanes) == true
  require every k in 0..lanes { ink[k] == 0 or top + k < height }
  require words.size == before.size, column * height + top + lanes <= words.size
  require every at in 0..words.size {
    k = at - (column * height + top)
    words[at] == if 0 <= k < lanes { before[at] | ink[k] } else { before[at] }
  }

  claim is_tidy(words, is_used, height)
  claim every x: Int, row: Int {
    is_set(words, height, x, row)
      == (is_set(before, height, x, row) or is_stamped(ink, column * word_pixels, top, x, row))
  }

  prove every x: Int, row: Int {
    is_set(words, height, x, row)
      == (is_set(before, height, x, row) or is_stamped(ink, column * word_pixels, top, x, row))
  } by {
    spec at = x / word_pixels * height + row
    if x >= 0 and 0 <= row < height and at < words.size {
      if x / word_pixels == column and top <= row < top + lanes {
        pixels_of_union(before[at], ink[row - top], x % word_pixels)
      }
    }
  }
}

proof fn group_inks_its_strokes(strip: Strip, chain: Chain, i: Lane, group: Group) {
  require strip.has_bounds_in(chain, i, group)
  require if chain.draws(i) { is_outlined(chain, i, group.outlines) }
  claim every x: Int, y: Int {
    group.inks(i % lanes, x, y - strip.top)
      == (strip.has_row(y)
        and chain.draws(i)
        and not is_wide(chain.link(i).bounds())
        and inks(chain.link(i), x, y))
  } by {
    spec bounds = chain.link(i).bounds()
    spec down = y - strip.top - group.top[i % lanes]
    if 0 <= down < group.height[i % lanes] {
      pixels_of_both(
        group.inside[i % lanes],
        row_ink(outline.get(group.outlines, i % lanes), i32(y - bounds.top)),
        x - bounds.left,
      )
    }
  }
}

proof fn pixels_of_both(a: u32, b: u32, x: Int) {
  claim has_pixel(a & b, x) == (has_pixel(a, x) and has_pixel(b, x))
}

// Words that run on past a row's end only spoil bytes that haven't been written yet.
proof fn one_more_row(
  strip: Strip,
  before: [u8],
  bytes: [u8],
  first: Pixels,
  rows: Pixels,
  size: Pixels,
  panel: Pixels,
  done: Size,
  words: [u32; lanes],
) {
  require strip.has_bytes(before, first, rows, size, panel, done)
  require done * size + panel_bytes * panel + panel_bytes <= bytes.size
  require is_stored(before, bytes, done * size + panel_bytes * panel, words, lanes)
  require done >= rows
    or every k in 0..lanes { words[k] == strip.word(panel * lanes + k, first + done) }
  claim strip.has_bytes(bytes, first, rows, size, panel, done + 1)
}

proof fn bytes_show_the_ink(strip: Strip, bytes: [u8], first: Pixels, rows: Pixels) {
  require first + rows <= strip.height and bytes.size == rows * strip.width.ceil_div(8)
  require every row in 0..rows {
    every at in 0..strip.width.ceil_div(8) {
      strip.has_byte(bytes, first, strip.width.ceil_div(8), row, at)
    }
  }

  claim strip.is_shown_by(bytes, first, rows)

  spec size = strip.width.ceil_div(8)
  prove every row in 0..rows {
    every x in 0..8 * size {
      bytes.get(row * size + x / 8) is some(byte)
        and ((byte >> (7 - x % 8)) & 1 == 1) == strip.is_inked(x, strip.top + first + row)
    }
  } by {
    pixel_of_byte(strip.word(x / word_pixels, first + row), x % word_pixels)
  }
}

proof fn pixel_of_byte(word: u32, x: Int) {
  require 0 <= x < word_pixels
  claim ((byte_of(word, x / 8) >> (7 - x % 8)) & 1 == 1) == has_pixel(word, x)
}
