// Draws the strokes that are wider than a word, one at a time, and solid rectangles.
part of strip

simd fn Strip.draw_each_wide(edit self, chain: Chain, index: GroupIndex, wide: u16) {
  claim @has_shape_of(old self)
  claim every x: Int, y: Int {
    @is_inked(x, y)
      == ((old self).is_inked(x, y)
        or (@has_row(y) and any i in index * lanes..index * lanes + lanes {
          is_drawn_wide(chain, i) and inks(chain.link(i), x, y)
        }))
  }

  proved require every k in 0..lanes { has_bit(wide, k) == is_drawn_wide(chain, index * lanes + k) }

  simd512.enable()
  for i in index * lanes..index * lanes + lanes {
    invariant every x: Int, y: Int {
      @is_inked(x, y)
        == ((old self).is_inked(x, y)
          or (@has_row(y) and any done in index * lanes..i {
            is_drawn_wide(chain, done) and inks(chain.link(done), x, y)
          }))
    }

    if (wide >> (i % lanes)) & 1 == 1 { @draw_wide(chain.link(i)) }
  }
}

simd fn Strip.draw_wide(edit self, link: Link) {
  proved require is_wide(link.bounds())
  claim @has_shape_of(old self)
  claim every x: Int, y: Int {
    @is_inked(x, y) == ((old self).is_inked(x, y) or (@has_row(y) and inks(link, x, y)))
  }

  simd512.enable()
  bounds = link.bounds()
  (length, rise) = length_and_rise(link)
  shape = outline_of(link, length, rise)
  prove identical(shape, shape_of(link))
  @ink_rows(bounds, :stroke(shape))
}

// Inks the part of a rectangle that lies in this strip's rows.
pub fn Strip.fill(edit self, rect: Rect) {
  require 0 <= rect.left <= rect.right <= @width
  claim @width == old @width and @top == old @top and @height == old @height

  // No ink is removed, and what's added is just the rectangle.
  claim every x: Int, y: Int {
    @is_inked(x, y)
      == ((old self).is_inked(x, y) or (@top <= y < @top + @height and rect.has(x, y)))
  }

  bounds = Bounds {
    left: i32(rect.left),
    top: i32(rect.top),
    right: i32(rect.right),
    bottom: i32(rect.bottom),
  }

  @ink_rows(bounds, :solid)
}

// What's inked inside some bounds, which is one run of pixels in each row.
type Shape = stroke(Outline<F64>) | solid

// Returns where a row's ink starts and ends.
inline fn Shape.run(self, bounds: Bounds, row: ShapeRow) -> (i32, i32) {
  match self {
    :stroke(outline) => wide_row(bounds, outline, row)
    :solid => (bounds.left, bounds.right)
  }
}

// Inks the part of a shape that lies in this strip, with one row in each lane.
inline fn Strip.ink_rows(edit self, bounds: Bounds, shape: Shape) {
  proved require bounds.left <= bounds.right
  claim @has_shape_of(old self)
  claim every x: Int, y: Int {
    @is_inked(x, y)
      == ((old self).is_inked(x, y)
        or (@has_row(y)
          and bounds.has(x, y)
          and is_in_run(x, shape.run(bounds, i32(y - bounds.top)))))
  }

  (rows, height) = (@rows_of(bounds), @height)
  edit words = @words[..]
  edit is_used = @is_used[..]
  spec before = words
  for part in 0..Int(rows.height).ceil_div(lanes) {
    invariant every x: Int, row: Int {
      is_set(words, height, x, row)
        == (is_set(before, height, x, row)
          or (0 <= row - rows.top < min(rows.height, part * lanes)
            and is_in_run(x, shape.run(bounds, i32(rows.skipped + row - rows.top)))))
    }

    top = part * lanes
    var starts = [i32(0); lanes], ends = [i32(0); lanes]
    for k in 0..lanes {
      (start, end) = shape.run(bounds, rows.skipped + i32(top + k))
      (starts[k], ends[k]) = (start, if top + k < rows.height { end } else { bounds.left })
    }

    add_runs(edit words, edit is_used, height, bounds, rows.top + top, starts, ends)
  }
}

spec fn is_in_run(x: Int, run: (i32, i32)) -> Bool { run.0 <= x < run.1 }

// Inks a run of pixels in each of sixteen rows, all inside the bounds.
inline fn add_runs(
  edit words: [u32],
  edit is_used: [Bool],
  height: Pixels,
  bounds: Bounds,
  top: Pixels,
  starts: [i32; lanes],
  ends: [i32; lanes],
) {
  proved require is_tidy(words, is_used, height)
  proved require every k in 0..lanes {
    bounds.left <= starts[k]
      and ends[k] <= bounds.right
      and (top + k < height or ends[k] <= starts[k])
  }

  claim is_tidy(words, is_used, height)
  claim every x: Int, row: Int {
    is_set(words, height, x, row)
      == (is_set(old words, height, x, row)
        or (top <= row < top + lanes and starts[row - top] <= x < ends[row - top]))
  }

  for column in Pixels(bounds.left) / word_pixels..Int(bounds.right).ceil_div(word_pixels) {
    invariant every x: Int, row: Int {
      is_set(words, height, x, row)
        == (is_set(old words, height, x, row)
          or (top <= row < top + lanes
            and starts[row - top] <= x < ends[row - top]
            and x < column * word_pixels))
    }

    left = i32(column * word_pixels)
    var ink = [u32(0); lanes]
    for k in 0..lanes { ink[k] = pixels_between(starts[k], ends[k], left) }
    add_ink(edit words, edit is_used, height, column, top, ink)
  }
}

// Returns the word that starts at `left`, of a row that has ink from `start` to `end`.
inline fn pixels_between(start: i32, end: i32, left: i32) -> u32 {
  claim every x in 0..word_pixels { has_pixel(result, x) == (start <= left + x < end) }
  claim start < end or result == 0

  pixels_from(start - left) & ~pixels_from(end - left)
}

// Returns a word that has ink from this pixel on.
inline fn pixels_from(start: i32) -> u32 {
  claim every x in 0..word_pixels { has_pixel(result, x) == (x >= start) }

  if start < word_pixels { ones >> max(start, 0) } else { 0 }
}
