// Turns a group's rows into stamps, and presses those on the strip.
part of strip

// The ink of sixteen rows of a group, with the pixel at which each stroke's starts.
type Stamps {
  ink: Square = [[0; lanes]; lanes],  // a stroke at a time
  left: [NarrowPixels; lanes] = [0; lanes],
  top: [NarrowPixels; lanes] = [0; lanes],
  spills: [Bit; lanes] = [0; lanes],  // 1 if it runs on into the next column
}

type Bit = u32 where it <= 1

spec fn Stamps.inks(self, k: Int, x: Int, row: Int) -> Bool {
  0 <= k < lanes and is_stamped(@ink[k], @left[k], @top[k], x, row)
}

// Whether the ink is all in a strip of this height, and `spills` is right.
spec fn Stamps.fits(self, height: Int) -> Bool {
  every k in 0..lanes {
    (every j in 0..lanes { @ink[k][j] == 0 or @top[k] + j < height })
      and if @spills[k] == 1 {
        @left[k] % word_pixels != 0
      } else {
        every j in 0..lanes { past_word(@ink[k][j], @left[k]) == 0 }
      }
  }
}

// Returns the ink that's in the next column, if a word of it starts at this pixel.
inline fn past_word(ink: u32, left: NarrowPixels) -> u32 { ink & ~(ones <<% (left % word_pixels)) }

spec fn any_inks(waiting: [Stamps], x: Int, row: Int) -> Bool {
  any i in 0..waiting.size {
    any k in 0..lanes { waiting[i].inks(k, x, row) }
  }
}

// Works out these rows of a group, with a stroke in each lane, and turns them into a vector for
// each stroke.
inline fn Stamps.fill(edit self, group: Group, top: Pixels, rows: Int, height: ProofOnly<Int>) {
  require 0 <= rows <= lanes
  proved require group.fits(height) and height <= max_pixels
  proved require rows == lanes or every k in 0..lanes { group.height[k] <= top + rows }
  claim @fits(height)
  claim every k in 0..lanes {
    every x: Int, row: Int {
      @inks(k, x, row) == (group.inks(k, x, row) and top <= row - group.top[k] < top + lanes)
    }
  }

  for k in 0..lanes {
    @left[k] = group.left[k]
    @top[k] = min(group.top[k] + min(i32(top), group.height[k]), max_pixels)
    @spills[k] = u32((past_word(group.inside[k], @left[k]) != 0) & (i32(top) < group.height[k]))
  }

  fill_rows(edit @ink, group, top, rows)
  transpose(edit @ink)
  prove every k in 0..lanes {
    every j in 0..lanes { @ink[k][j] == group.word(k, top + j) }
  }

  prove every k in 0..lanes {
    @left[k] == group.left[k] and (top >= group.height[k] or @top[k] == group.top[k] + top)
  }

  prove every k in 0..lanes {
    every j in 0..lanes { @spills[k] == 1 or past_word(@ink[k][j], @left[k]) == 0 }
  }
}

// A row's top and bottom in each lane, and the stroke's `half_widths` there.
type Scan {
  tops: Row = [0.0; lanes],
  bottoms: Row = [0.0; lanes],
  uppers: Row = [0.0; lanes],
  lowers: Row = [0.0; lanes],
}

// Whether lane k is at this many rows below the group's `top`.
spec fn Scan.is_at(self, group: Group, k: masks.Lane16, down: Int) -> Bool {
  row = group.skipped[k] + down
  0 <= down <= max_pixels + lanes
    and identical((@tops[k], @bottoms[k]), (top_of(i32(row)), top_of(i32(row + 1))))
    and identical(
      (@uppers[k], @lowers[k]),
      outline.get(group.outlines, k).half_widths(@tops[k], @bottoms[k]),
    )
}

inline fn Scan.move(edit self, k: masks.Lane16, shape: Outline<F32>, top: F32, bottom: F32) {
  (@tops[k], @bottoms[k]) = (top, bottom)
  (@uppers[k], @lowers[k]) = shape.half_widths(top, bottom)
}

inline fn fill_rows(edit ink: Square, group: Group, top: Pixels, rows: Int) {
  require 0 <= rows <= lanes
  claim every j in 0..lanes {
    every k in 0..lanes {
      ink[j][k] == if j < rows { group.word(k, top + j) } else { 0 }
    }
  }

  for j in 0..lanes {
    for k in 0..lanes { ink[j][k] = 0 }
  }

  // Roots are slow to arrive, so each pass takes those of the next row.
  var scan = Scan {}
  for k in 0..lanes {
    row = group.skipped[k] + i32(top)
    scan.move(k, outline.get(group.outlines, k), top_of(row), top_of(row + 1))
  }

  for j in 0..rows {
    for k in 0..lanes {
      invariant every lane in 0..lanes { scan.is_at(group, lane, top + j + Int(lane < k)) }

      invariant every row in 0..lanes {
        every lane in 0..lanes {
          ink[row][lane] == if row < j + Int(lane < k) { group.word(lane, top + row) } else { 0 }
        }
      }

      (shape, row) = (outline.get(group.outlines, k), group.skipped[k] + i32(top + j))
      (y, upper, lower) = (scan.tops[k], scan.uppers[k], scan.lowers[k])
      scan.move(k, shape, scan.bottoms[k], top_of(row + 2))
      word = group.inside[k] & narrow_row(shape, y, upper, lower)
      prove narrow_row(shape, y, upper, lower) == row_ink(shape, row)
      ink[j][k] = if i32(top + j) < group.height[k] { word } else { 0 }
    }
  }
}

// Adds the stamps' ink to the strip. Reading words that were just written at another offset is
// slow, so it takes one stroke from each set in turn, and not neighbors.
simd fn Strip.press(edit self, waiting: [Stamps]) {
  require waiting.size <= max_stamps
  proved require every stamps in waiting { stamps.fits(@height) }
  claim @has_shape_of(old self)
  claim every x: Int, y: Int {
    @is_inked(x, y) == ((old self).is_inked(x, y) or any_inks(waiting, x, y - @top))
  }

  simd512.enable()
  height = @height
  edit words = @words[..]
  edit is_used = @is_used[..]

  // Most strokes don't run on into the next column, so those that do are left for a second loop.
  var spills = [u8(0); max_stamps * lanes + 1]
  count = press_starts(edit words, edit is_used, height, waiting, edit spills)
  press_spills(edit words, edit is_used, height, waiting, spills[..count])
  prove every i in 0..waiting.size {
    every k in 0..lanes {
      every x: Int, row: Int {
        if waiting[i].ends(k, x, row) { is_set(words, height, x, row) }
      }
    }
  } by {
    prove waiting[i].spills[k] != 1 or is_spill(waiting, u8(i * lanes + k))
  }
}

// Whether this number is that of a stamp that runs on into the next column.
spec fn is_spill(waiting: [Stamps], spill: Int) -> Bool {
  0 <= spill < waiting.size * lanes and waiting[spill / lanes].spills[spill % lanes] == 1
}

// Returns how many stamps it has listed in `spills`.
inline fn press_starts(
  edit words: [u32],
  edit is_used: [Bool],
  height: Pixels,
  waiting: [Stamps],
  edit spills: [u8; max_stamps * lanes + 1],
) -> Size {
  require waiting.size <= max_stamps
  proved require is_tidy(words, is_used, height) and every stamps in waiting { stamps.fits(height) }
  claim is_tidy(words, is_used, height)
  claim every x: Int, row: Int {
    is_set(words, height, x, row)
      == (is_set(old words, height, x, row) or any i in 0..waiting.size {
        any k in 0..lanes { waiting[i].starts(k, x, row) }
      })
  }

  claim result <= max_stamps * lanes
  claim every n in 0..result { is_spill(waiting, spills[n]) }
  claim every spill: u8 {
    if is_spill(waiting, spill) {
      any n in 0..result { spills[n] == spill }
    }
  }

  var count: Size = 0
  for j in 0..lanes {
    invariant is_tidy(words, is_used, height) and count <= j * max_stamps
    invariant every x: Int, row: Int {
      is_set(words, height, x, row)
        == (is_set(old words, height, x, row) or any i in 0..waiting.size {
          any k in 0..j { waiting[i].starts(k, x, row) }
        })
    }

    invariant every n in 0..count { is_spill(waiting, spills[n]) }

    for at, stamps in waiting {
      invariant every x: Int, row: Int {
        is_set(words, height, x, row)
          == (is_set(old words, height, x, row)
            or (any i in 0..waiting.size {
              any k in 0..j { waiting[i].starts(k, x, row) }
            })
            or any i in 0..at { waiting[i].starts(j, x, row) })
      }

      invariant every n in 0..count { is_spill(waiting, spills[n]) }
      invariant every spill: u8 {
        if is_spill(waiting, spill) and spill % lanes < j + Int(spill / lanes < at) {
          any n in 0..count { spills[n] == spill }
        }
      }

      press_start(edit words, edit is_used, height, stamps, j)
      spills[count] = u8(at * lanes + j)
      count += Int(stamps.spills[j])
    }
  }

  count
}

inline fn press_spills(
  edit words: [u32],
  edit is_used: [Bool],
  height: Pixels,
  waiting: [Stamps],
  spills: [u8],
) {
  proved require is_tidy(words, is_used, height) and every stamps in waiting { stamps.fits(height) }
  proved require every spill in spills { is_spill(waiting, spill) }
  claim is_tidy(words, is_used, height)
  claim every x: Int, row: Int {
    is_set(words, height, x, row)
      == (is_set(old words, height, x, row)
        or any spill in spills { waiting[spill / lanes].ends(spill % lanes, x, row) })
  }

  for at, spill in spills {
    invariant is_tidy(words, is_used, height)
    invariant every x: Int, row: Int {
      is_set(words, height, x, row)
        == (is_set(old words, height, x, row)
          or any n in 0..at { waiting[spills[n] / lanes].ends(spills[n] % lanes, x, row) })
    }

    press_spill(edit words, edit is_used, height, waiting[spill / lanes], spill % lanes)
  }
}

spec fn Stamps.starts(self, k: masks.Lane16, x: Int, row: Int) -> Bool {
  @inks(k, x, row) and not @is_spilled(k, x)
}

spec fn Stamps.ends(self, k: masks.Lane16, x: Int, row: Int) -> Bool {
  @inks(k, x, row) and @is_spilled(k, x)
}

// Adds the part of stamp k that's in the column where it starts.
inline fn press_start(
  edit words: [u32],
  edit is_used: [Bool],
  height: Pixels,
  stamps: Stamps,
  k: masks.Lane16,
) {
  proved require is_tidy(words, is_used, height) and stamps.fits(height)
  claim is_tidy(words, is_used, height)
  claim every x: Int, row: Int {
    is_set(words, height, x, row) == (is_set(old words, height, x, row) or stamps.starts(k, x, row))
  }

  left = stamps.left[k]
  var ink = [u32(0); lanes]
  for j in 0..lanes { ink[j] = stamps.ink[k][j] >> (left % word_pixels) }
  add_ink(edit words, edit is_used, height, left / word_pixels, stamps.top[k], ink)
}

spec fn Stamps.is_spilled(self, k: masks.Lane16, x: Int) -> Bool {
  @spills[k] == 1 and x / word_pixels > @left[k] / word_pixels
}

// Adds the rest of it.
inline fn press_spill(
  edit words: [u32],
  edit is_used: [Bool],
  height: Pixels,
  stamps: Stamps,
  k: masks.Lane16,
) {
  proved require is_tidy(words, is_used, height) and stamps.fits(height) and stamps.spills[k] == 1
  claim is_tidy(words, is_used, height)
  claim every x: Int, row: Int {
    is_set(words, height, x, row) == (is_set(old words, height, x, row) or stamps.ends(k, x, row))
  }

  left = stamps.left[k]
  var ink = [u32(0); lanes]
  for j in 0..lanes { ink[j] = stamps.ink[k][j] <<% (-left).floor_mod(word_pixels) }
  add_ink(edit words, edit is_used, height, left / word_pixels + 1, stamps.top[k], ink)
}
