// How strokes become ink on a strip.
//
// Ink is only ever added, a whole stroke at a time, and every pixel that a stroke overlaps is
// inked. So neither rounding nor a later stroke can make a line thinner.
part of strip

const pixel = F64(geometry.pixel)
const ones = u32.max_value()

// The rows of a stroke that are in the strip. They start `top` rows into it, and `skipped` rows
// into the stroke's frame.
type Rows { top: NarrowPixels, skipped: Skipped, height: NarrowPixels }

type NarrowPixels = i32 where 0 <= it <= max_pixels
type Skipped = i32 where 0 <= it <= 5 << 20

inline fn Strip.rows_of(self, frame: Frame) -> Rows {
  (top, height) = (i32(@top), i32(@height))
  (first, last) = (min(max(frame.top - top, 0), height), min(frame.bottom - top, height))
  Rows { top: first, skipped: max(top - frame.top, 0), height: max(last - first, 0) }
}

inline fn length_and_rise(link: Link) -> (F64, F64) {
  outline.length_and_rise(F64(link.next_x - link.x), F64(link.next_y - link.y), F64(link.radius))
}

// Returns a stroke's outline from its frame's corner, so it's the same on every strip. The left
// side is measured backward, from one word to the right of that.
inline fn outline_of(link: Link, length: F64, rise: F64) -> Outline<F64> {
  frame = link.frame()
  (x, y) = (frame.left * geometry.pixel, frame.top * geometry.pixel)
  outline.of_stroke(
    F64(link.x - x),
    F64(link.y - y),
    F64(link.next_x - x),
    F64(link.next_y - y),
    F64(link.radius),
    length,
    rise,
    F64(word_pixels) * pixel,
  )
}

// Sixteen strokes, one in each lane. Any that isn't drawn with the others has no height.
type Group {
  left: [NarrowPixels; lanes] = [0; lanes],
  top: [NarrowPixels; lanes] = [0; lanes],
  skipped: [Skipped; lanes] = [0; lanes],
  height: [NarrowPixels; lanes] = [0; lanes],
  inside: [u32; lanes] = [0; lanes],  // a bit for each of the frame's columns
  outlines: Outline<Row> = outline.blank,
}

// The ink of sixteen rows of a group, with the pixel at which each stroke's starts.
type Stamps {
  ink: Square = [[0; lanes]; lanes],
  left: [u32; lanes] = [0; lanes],
  top: [u32; lanes] = [0; lanes],
  spills: [u32; lanes] = [0; lanes],  // 1 if it runs on into the next column
}

const max_groups = max_points / lanes
const max_stamps = 16

// Scratch space for `draw`.
pub type Tray {
  groups: [Group; max_groups] = [Group {}; max_groups],
  lengths: Column = [0.0; room],
  rises: Column = [0.0; room],
  stamps: [Stamps; max_stamps] = [Stamps {}; max_stamps],
  size: Int where 0 <= it <= max_stamps = 0,  // how many stamps are waiting
}

pub fn Tray.new() -> Tray { Tray {} }

// Inks the parts of the strokes that lie in this strip's rows.
//
// Each stage is a short loop over all the strokes, so that the processor can overlap many of them.
pub fn Strip.draw(edit self, chain: Chain, edit tray: Tray) {
  @find_frames(chain, edit tray)
  find_outlines(chain, edit tray)
  @make_stamps(chain.dots.size, edit tray)
  @press(edit tray)
}

// Strokes that are wider than a word are drawn at once, and left out of their groups.
simd fn Strip.find_frames(edit self, chain: Chain, edit tray: Tray) {
  simd512.enable()
  for index in 0..chain.dots.size.ceil_div(lanes) {
    edit group = tray.groups[index]
    var wide = u32(0), off_page = u32(0)
    for k in 0..lanes {
      frame = chain.link(index * lanes + k).frame()
      (rows, width) = (@rows_of(frame), frame.right - frame.left)
      is_drawn = chain.draws(index * lanes + k) & (rows.height > 0)
      is_on_page = (frame.left >= 0) & (frame.right <= i32(@width))
      off_page |= if is_drawn & (not is_on_page) { u32(1) << k } else { 0 }
      wide |= if is_drawn & (width > word_pixels) { u32(1) << k } else { 0 }
      group.left[k] = min(max(frame.left, 0), i32(@width))
      group.top[k] = rows.top
      group.skipped[k] = rows.skipped
      group.height[k] = if is_drawn & (width <= word_pixels) { rows.height } else { 0 }
      group.inside[k] = ones <<% (max(word_pixels - width, 0) % word_pixels)
    }

    if off_page != 0 { panic("strokes stay on the page") }
    each_bit(wide, k => @draw_wide(chain.link(index * lanes + k)))
  }
}

simd fn find_outlines(chain: Chain, edit tray: Tray) {
  simd512.enable()
  each_lane(chain.dots.size, i => {
    (length, rise) = length_and_rise(chain.link(i))
    tray.lengths[i] = length
    tray.rises[i] = rise
  })

  for index in 0..chain.dots.size.ceil_div(lanes) {
    edit group = tray.groups[index]
    for k in 0..lanes {
      i = index * lanes + k
      outline.put(edit group.outlines, k, outline_of(chain.link(i), tray.lengths[i], tray.rises[i]))
    }
  }
}

simd fn Strip.make_stamps(edit self, size: Count, edit tray: Tray) {
  simd512.enable()
  var tallest = [i32(0); max_groups]
  for index in 0..size.ceil_div(lanes) {
    var most = i32(0)
    for k in 0..lanes { most = max(most, tray.groups[index].height[k]) }
    tallest[index] = most
  }

  for index in 0..size.ceil_div(lanes) {
    for top in 0..Int(tallest[index]) by lanes {
      if tray.size == max_stamps { @press(edit tray) }
      rows = min(lanes, tallest[index] - top)
      tray.stamps[tray.size].fill(tray.groups[index], top, rows)
      tray.size += 1
    }
  }
}

// Works out these rows of a group, which `press` then turns into a vector for each stroke.
inline fn Stamps.fill(edit self, group: Group, top: Pixels, rows: Int) {
  require rows <= lanes

  for k in 0..lanes {
    @left[k] = u32(group.left[k])
    @top[k] = u32(group.top[k] + min(i32(top), group.height[k]))
    past_word = group.inside[k] & ~(ones <<% (@left[k] % word_pixels))
    @spills[k] = u32((past_word != 0) & (i32(top) < group.height[k]))
  }

  for j in 0..lanes {
    for k in 0..lanes { @ink[j][k] = 0 }
  }

  // Roots are slow to arrive, so each pass takes those of the next row.
  var uppers = [F32(0); lanes], lowers = [F32(0); lanes]
  for k in 0..lanes {
    row = group.skipped[k] + i32(top)
    (upper, lower) = outline.get(group.outlines, k).half_widths(top_of(row), top_of(row + 1))
    (uppers[k], lowers[k]) = (upper, lower)
  }

  for j in 0..rows {
    for k in 0..lanes {
      (shape, row) = (outline.get(group.outlines, k), group.skipped[k] + i32(top + j))
      (upper, lower) = shape.half_widths(top_of(row + 1), top_of(row + 2))
      (left, right) = shape.reach(top_of(row), uppers[k].floor(), lowers[k].floor())
      (uppers[k], lowers[k]) = (upper, lower)

      // The masks are meant to lose the bits that are shifted out, and a side may round past them.
      outside = ((ones - 1) <<% left.to_int_clamped(0, word_pixels - 1))
        | ((ones >> 1) >> right.to_int_clamped(0, word_pixels - 1))
      @ink[j][k] = if i32(top + j) < group.height[k] { group.inside[k] & ~outside } else { 0 }
    }
  }
}

inline fn top_of(row: i32) -> F32 { F32(row * geometry.pixel) }

// Converts a whole number of pixels. Anything left of the frame counts as 0.
inline fn whole(pixels: F64) -> i32 { i32(pixels.to_int_clamped(0, max_pixels)) }

// Adds the tray's ink to the strip. Reading words that were just written at another offset is slow,
// so it takes one stroke from each set in turn, and not neighbors.
simd fn Strip.press(edit self, edit tray: Tray) {
  simd512.enable()
  for edit stamps in tray.stamps[..tray.size] {
    var square = [[u32(0); lanes]; lanes]
    for j in 0..lanes {
      for k in 0..lanes { square[j][k] = stamps.ink[j][k] }
    }

    transpose(edit square)
    for j in 0..lanes {
      for k in 0..lanes { stamps.ink[j][k] = square[j][k] }
    }
  }

  // Most strokes don't run on into the next column, so those that do are left for a second loop.
  height = @height
  edit words = @words[..]
  edit is_used = @is_used[..]
  var spills = [u8(0); max_stamps * lanes + 1], count = 0
  for j in 0..lanes {
    for i, stamps in tray.stamps[..tray.size] {
      left = stamps.left[j]
      is_used[left / panel_pixels] = true
      edit rows = words[Int(left / word_pixels) * height + stamps.top[j]..][..lanes]
      for k in 0..lanes { rows[k] |= stamps.ink[j][k] >> (left % word_pixels) }
      spills[count] = u8(i * lanes + j)
      count += Int(stamps.spills[j])
    }
  }

  for spill in spills[..count] {
    (stamps, j) = (tray.stamps[spill / lanes], spill % lanes)
    next = Int(stamps.left[j]) + word_pixels
    is_used[next / panel_pixels] = true
    edit rows = words[next / word_pixels * height + stamps.top[j]..][..lanes]
    for k in 0..lanes {
      rows[k] |= stamps.ink[j][k] <<% (-next).floor_mod(word_pixels)
    }
  }

  tray.size = 0
}

// Inks one stroke of any width, with one row in each lane.
simd fn Strip.draw_wide(edit self, link: Link) {
  simd512.enable()
  frame = link.frame()
  (length, rise) = length_and_rise(link)
  (shape, rows) = (outline_of(link, length, rise), @rows_of(frame))
  (start, end) = (Int(frame.left), Int(frame.right))
  (first_row, height) = (Int(rows.top), Int(rows.height))
  @is_used[start / panel_pixels..end.ceil_div(panel_pixels)].fill(true)
  for top in 0..height by lanes {
    var lefts = [i32(0); lanes], rights = [i32(0); lanes]
    for k in 0..lanes {
      y = F64(rows.skipped + i32(top + k)) * pixel
      (upper, lower) = shape.half_widths(y, y + pixel)
      (left, right) = shape.reach(y, upper.floor(), lower.floor())
      lefts[k] = frame.left + whole(F64(word_pixels - 1) - left.floor())
      last = min(frame.left + whole(right.floor() + 1.0), frame.right)
      rights[k] = if top + k < height { last } else { 0 }
    }

    for column in start / word_pixels..end.ceil_div(word_pixels) {
      x = i32(column * word_pixels)
      edit words = @words[column * @height + first_row + top..][..lanes]
      for k in 0..lanes {
        words[k] |= pixels_from(lefts[k] - x) & ~pixels_from(rights[k] - x)
      }
    }
  }
}

// Returns a word that has ink from this pixel on.
inline fn pixels_from(start: i32) -> u32 {
  if start < word_pixels { ones >> max(start, 0) } else { 0 }
}
