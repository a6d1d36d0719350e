// Lemmas about where a strip keeps its pixels.
part of strip

proof fn panel_is_a_chunk(panel: Int, height: Int) {
  require panel >= 0
  claim every at: Size {
    if height > 0 and at / height / lanes == panel {
      panel * (lanes * height) <= at < panel * (lanes * height) + lanes * height
    }
  }
}

proof fn column_of_word(column: Int, row: Int, height: Int) {
  require column >= 0, 0 <= row < height
  claim (column * height + row) / height == column
}

proof fn pixels_of_union(a: u32, b: u32, x: Int) {
  claim has_pixel(a | b, x) == (has_pixel(a, x) or has_pixel(b, x))
}

// A vector may run on into the next column, but has no ink there.
proof fn ink_stays_in_column(
  before: [u32],
  words: [u32],
  is_used: [Bool],
  height: Pixels,
  column: Pixels,
  top: Pixels,
  ink: [u32; lanes],
) {
  require is_tidy(before, is_used, height), is_used.get(column / lanes) == true
  require every k in 0..lanes { ink[k] == 0 or top + k < height }
  require words.size == before.size, column * height + top + lanes <= words.size
  require every at in 0..words.size {
    k = at - (column * height + top)
    words[at] == if 0 <= k < lanes { before[at] | ink[k] } else { before[at] }
  }

  claim is_tidy(words, is_used, height)
  claim every x: Int, row: Int {
    is_set(words, height, x, row)
      == (is_set(before, height, x, row) or is_stamped(ink, column * word_pixels, top, x, row))
  }

  prove every at in 0..words.size {
    words[at] == before[at] or (height > 0 and at / height == column)
  } by {
    if 0 <= at - column * height < height { column_of_word(column, at - column * height, height) }
  }

  prove every x: Int, row: Int {
    is_set(words, height, x, row)
      == (is_set(before, height, x, row) or is_stamped(ink, column * word_pixels, top, x, row))
  } by {
    spec at = x / word_pixels * height + row
    if x >= 0 and 0 <= row < height and at < words.size {
      column_of_word(x / word_pixels, row, height)
      if x / word_pixels == column and top <= row < top + lanes {
        pixels_of_union(before[at], ink[row - top], x % word_pixels)
      }
    }
  }
}

proof fn group_inks_its_strokes(strip: Strip, chain: Chain, i: Lane, group: Group) {
  require strip.is_framed(chain, i, group)
  require if chain.draws(i) { is_outlined(chain, i, group.outlines) }
  claim every x: Int, y: Int {
    group.inks(i % lanes, x, y - strip.top)
      == (strip.has_row(y)
        and chain.draws(i)
        and not is_wide(chain.link(i).frame())
        and inks(chain.link(i), x, y))
  } by {
    spec frame = chain.link(i).frame()
    spec down = y - strip.top - group.top[i % lanes]
    if 0 <= down < group.height[i % lanes] {
      prove group.skipped[i % lanes] + down == y - frame.top
      pixels_of_both(
        group.inside[i % lanes],
        row_ink(outline.get(group.outlines, i % lanes), i32(y - frame.top)),
        x - frame.left,
      )
    }
  }
}

proof fn pixels_of_both(a: u32, b: u32, x: Int) {
  claim has_pixel(a & b, x) == (has_pixel(a, x) and has_pixel(b, x))
}
