// Turns a strip's columns into the rows of a PBM file.
part of strip

// This many rows stay in a core's cache on their way to a pipe, and about fill it.
const print_rows = 32

const panel_bytes = panel_pixels / 8

// Whether these bytes have just the ink of some of the strip's rows, counted from its top. Each row
// is padded to a whole byte, and a byte's highest bit is its leftmost pixel.
pub spec fn Strip.is_shown_by(self, bytes: [u8], first: Int, rows: Int) -> Bool {
  size = @width.ceil_div(8)
  bytes.size == rows * size and every row in 0..rows {
    every x in 0..8 * size {
      bytes.get(row * size + x / 8) is some(byte)
        and ((byte >> (7 - x % 8)) & 1 == 1) == @is_inked(x, @top + first + row)
    }
  }
}

// Passes on the rows, a few at a time. `bytes` is scratch space.
pub fn Strip.print<E>(self, edit bytes: List<u8>, add: fn([u8]) fails E) {
  // Every row is passed on once and in order, with just the ink that it has.
  claim before pass_on(passed, _) {
    first = pass_on.calls.size * print_rows
    first < @height and @is_shown_by(passed, first, min(print_rows, @height - first))
  }

  claim if succeeds { pass_on.calls.size == @height.ceil_div(print_rows) }

  size = row_bytes(@width)
  bytes.grow_to(print_rows * size + panel_bytes, 0)
  for part in 0..@height.ceil_div(print_rows) {
    invariant pass_on.calls.size == part

    first = part * print_rows
    rows = min(print_rows, @height - first)
    @turn_into_rows(first, rows, size, edit bytes)
    proof bytes_show_the_ink(self, bytes[..rows * size], first, rows)
    pass_on(bytes[..rows * size], add)
  }
}

// A claim can't name the calls of a callback, but it can name this.
fn pass_on<E>(bytes: [u8], add: fn([u8]) fails E) { add(bytes) }

// One word of a row, which is blank if the strip has no such word.
spec fn Strip.word(self, column: Int, row: Int) -> u32 { @words.get(column * @height + row) else 0 }

// Whether byte `at` of a row is in its place.
spec fn Strip.has_byte(self, bytes: [u8], first: Int, size: Int, row: Int, at: Int) -> Bool {
  bytes.get(row * size + at) == byte_of(@word(at / 4, first + row), at)
}

spec fn byte_of(word: u32, at: Int) -> u8 { u8.wrap(word >> (24 - 8 * at.floor_mod(4))) }

// Turns some rows of each column into rows of `size` bytes.
simd fn Strip.turn_into_rows(self, first: Pixels, rows: Pixels, size: Pixels, edit bytes: [u8]) {
  proved require first + rows <= @height
  claim every row in 0..rows {
    every at in 0..size { @has_byte(bytes, first, size, row, at) }
  }

  simd512.enable()

  // The last panel runs on into the next rows, so it has to come first.
  for panel in reverse 0..size.ceil_div(panel_bytes) {
    for part in 0..rows.ceil_div(lanes) {
      square = @rows_of_panel(panel, first + part * lanes)
      for j in 0..lanes {
        invariant @has_bytes(bytes, first, rows, size, panel, part * lanes + j)

        spec before = bytes
        store_words(edit bytes, (part * lanes + j) * size + panel_bytes * panel, square[j])
        proof one_more_row(
          self,
          before,
          bytes,
          first,
          rows,
          size,
          panel,
          part * lanes + j,
          square[j],
        )
      }
    }
  }
}

// Whether the bytes are in place for this panel's first `done` rows, and for all of the later
// panels.
spec fn Strip.has_bytes(
  self,
  bytes: [u8],
  first: Int,
  rows: Int,
  size: Int,
  panel: Int,
  done: Int,
) -> Bool {
  every row in 0..rows {
    every at in 0..size {
      if at / panel_bytes > panel or (at / panel_bytes == panel and row < done) {
        @has_byte(bytes, first, size, row, at)
      }
    }
  }
}

// Returns sixteen rows of a panel. Any that are past the strip's last row mean nothing.
inline fn Strip.rows_of_panel(self, panel: Pixels, top: Pixels) -> Square {
  claim every j in 0..lanes {
    every k in 0..lanes {
      top + j >= @height or result[j][k] == @word(panel * lanes + k, top + j)
    }
  }

  var square = [[u32(0); lanes]; lanes]
  if @is_used[panel] {
    for j in 0..lanes {
      column = @words[(panel * lanes + j) * @height + top..][..lanes]
      for k in 0..lanes { square[j][k] = column[k] }
    }

    transpose(edit square)
  }

  square
}

spec fn is_stored(before: [u8], bytes: [u8], start: Int, words: [u32; lanes], count: Int) -> Bool {
  bytes.size == before.size and every at in 0..bytes.size {
    bytes[at]
      == if 0 <= at - start < 4 * min(count, lanes) {
        byte_of(words[(at - start) / 4], at - start)
      } else {
        before[at]
      }
  }
}

inline fn store_words(edit bytes: [u8], start: Size, words: [u32; lanes]) {
  claim start + panel_bytes <= bytes.size and is_stored(old bytes, bytes, start, words, lanes)

  edit line = bytes[start..][..panel_bytes]
  for k in 0..lanes { line.store_be32(4 * k, words[k]) }
}
