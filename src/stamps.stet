// How strokes become ink on a strip.
//
// Ink is only ever added, a whole stroke at a time, and every pixel that a stroke overlaps is
// inked. So neither rounding nor a later stroke can make a line thinner.
part of strip

const pixel = F64(geometry.pixel)
const ones = u32.max_value()

// The whole pixels that hold the part of a stroke that's in the strip, from the strip's corner.
type Frame { left: F64, top: F64, width: F64, height: F64 }

inline fn Strip.frame(self, points: Points, i: Int) -> Frame {
  (x, y, next_x, next_y) = (points.x[i], points.y[i], points.x[i + 1], points.y[i + 1])
  radius = points.radius[i]
  left = ((lesser(x, next_x) - radius) * (1.0 / pixel)).floor()
  right = ((greater(x, next_x) + radius) * (1.0 / pixel)).ceil()
  first = ((lesser(y, next_y) - radius) * (1.0 / pixel)).floor() - F64(@top)
  last = ((greater(y, next_y) + radius) * (1.0 / pixel)).ceil() - F64(@top)
  (top, bottom) = (lesser(greater(first, 0.0), F64(@height)), lesser(last, F64(@height)))
  is_drawn = (radius > 0.0) & (i < points.size)
  Frame { left, top, width: right - left, height: if is_drawn { bottom - top } else { 0.0 } }
}

inline fn length_and_rise(points: Points, i: Int) -> (F64, F64) {
  (dx, dy) = (points.x[i + 1] - points.x[i], points.y[i + 1] - points.y[i])
  outline.length_and_rise(dx, dy, points.radius[i])
}

// Returns a stroke's outline from its frame's corner. The left side is measured backward, from one
// word to the right of that.
inline fn Strip.outline(
  self,
  points: Points,
  i: Int,
  left: F64,
  top: F64,
  length: F64,
  rise: F64,
) -> Outline<F64> {
  (x, y) = (left * pixel, (top + F64(@top)) * pixel)
  outline.of_stroke(
    points.x[i] - x,
    points.y[i] - y,
    points.x[i + 1] - x,
    points.y[i + 1] - y,
    points.radius[i],
    length,
    rise,
    F64(word_pixels) * pixel,
  )
}

// Sixteen strokes, one in each lane. Any that isn't drawn with the others has no height.
type Group {
  left: [i32; lanes] = [0; lanes],
  top: [i32; lanes] = [0; lanes],
  height: [i32; lanes] = [0; lanes],
  inside: [u32; lanes] = [0; lanes],  // a bit for each of the frame's columns
  outlines: Outline<Row> = outline.blank,
}

// The ink of sixteen rows of a group, with the pixel at which each stroke's starts.
type Stamps {
  ink: Square = [[0; lanes]; lanes],
  left: [u32; lanes] = [0; lanes],
  top: [u32; lanes] = [0; lanes],
  spills: [u32; lanes] = [0; lanes],  // 1 if it runs on into the next column
}

const max_groups = max_points / lanes
const max_stamps = 16

// Scratch space for `draw`.
pub type Tray {
  groups: [Group; max_groups] = [Group {}; max_groups],
  lengths: Column = [0.0; room],
  rises: Column = [0.0; room],
  stamps: [Stamps; max_stamps] = [Stamps {}; max_stamps],
  size: Int where 0 <= it <= max_stamps = 0,  // how many stamps are waiting
}

pub fn Tray.new() -> Tray { Tray {} }

// Inks the parts of the strokes that lie in this strip's rows.
//
// Each stage is a short loop over all the strokes, so that the processor can overlap many of them.
pub fn Strip.draw(edit self, chain: Chain, edit tray: Tray) {
  @find_frames(chain.points, edit tray)
  @find_outlines(chain.points, edit tray)
  @make_stamps(chain.points.size, edit tray)
  @press(edit tray)
}

// Strokes that are wider than a word are drawn at once, and left out of their groups.
simd fn Strip.find_frames(edit self, points: Points, edit tray: Tray) {
  simd512.enable()
  for index in 0..points.size.ceil_div(lanes) {
    edit group = tray.groups[index]
    var wide = u32(0), off_page = u32(0)
    for k in 0..lanes {
      frame = @frame(points, index * lanes + k)
      (left, width, height) = (whole(frame.left), whole(frame.width), whole(frame.height))
      is_on_page = (frame.left >= 0.0) & (left + width <= i32(@width))
      off_page |= if (height > 0) & (not is_on_page) { u32(1) << k } else { 0 }
      wide |= if (height > 0) & (width > word_pixels) { u32(1) << k } else { 0 }
      group.left[k] = min(left, i32(@width))
      group.top[k] = whole(frame.top)
      group.height[k] = if width > word_pixels { 0 } else { height }
      group.inside[k] = ones <<% (max(word_pixels - width, 0) % word_pixels)
    }

    if off_page != 0 { panic("strokes stay on the page") }
    while wide != 0 {
      @draw_wide(points, index * lanes + wide.trailing_zeros())
      wide &= wide - 1
    }
  }
}

simd fn Strip.find_outlines(self, points: Points, edit tray: Tray) {
  simd512.enable()
  each_lane(points.size, i => {
    (length, rise) = length_and_rise(points, i)
    tray.lengths[i] = length
    tray.rises[i] = rise
  })

  for index in 0..points.size.ceil_div(lanes) {
    edit group = tray.groups[index]
    for k in 0..lanes {
      i = index * lanes + k
      (left, top) = (F64(group.left[k]), F64(group.top[k]))
      outline.put(
        edit group.outlines,
        k,
        @outline(points, i, left, top, tray.lengths[i], tray.rises[i]),
      )
    }
  }
}

simd fn Strip.make_stamps(edit self, size: Count, edit tray: Tray) {
  simd512.enable()
  var tallest = [i32(0); max_groups]
  for index in 0..size.ceil_div(lanes) {
    var most = i32(0)
    for k in 0..lanes { most = max(most, tray.groups[index].height[k]) }
    tallest[index] = most
  }

  for index in 0..size.ceil_div(lanes) {
    for top in 0..Int(tallest[index]) by lanes {
      if tray.size == max_stamps { @press(edit tray) }
      rows = min(lanes, tallest[index] - top)
      tray.stamps[tray.size].fill(tray.groups[index], top, rows)
      tray.size += 1
    }
  }
}

// Works out these rows of a group, which `press` then turns into a vector for each stroke.
inline fn Stamps.fill(edit self, group: Group, top: Pixels, rows: Int) {
  require rows <= lanes

  for k in 0..lanes {
    @left[k] = u32(group.left[k])
    @top[k] = u32(group.top[k] + min(i32(top), group.height[k]))
    past_word = group.inside[k] & ~(ones <<% (@left[k] % word_pixels))
    @spills[k] = u32((past_word != 0) & (i32(top) < group.height[k]))
  }

  for j in 0..lanes {
    for k in 0..lanes { @ink[j][k] = 0 }
  }

  // Roots are slow to arrive, so each pass takes those of the next row.
  var y = [F32(top * geometry.pixel); lanes], below = [F32((top + 1) * geometry.pixel); lanes]
  var uppers = [F32(0); lanes], lowers = [F32(0); lanes]
  for k in 0..lanes {
    (upper, lower) = outline.get(group.outlines, k).half_widths(y[k], below[k])
    (uppers[k], lowers[k]) = (upper, lower)
  }

  for j in 0..rows {
    for k in 0..lanes {
      shape = outline.get(group.outlines, k)
      next = below[k] + F32(pixel)
      (upper, lower) = shape.half_widths(below[k], next)
      (left, right) = shape.reach(y[k], uppers[k].floor(), lowers[k].floor())
      (y[k], below[k], uppers[k], lowers[k]) = (below[k], next, upper, lower)

      // The masks are meant to lose the bits that are shifted out, and a side may round past them.
      outside = ((ones - 1) <<% left.to_int_clamped(0, word_pixels - 1))
        | ((ones >> 1) >> right.to_int_clamped(0, word_pixels - 1))
      @ink[j][k] = if i32(top + j) < group.height[k] { group.inside[k] & ~outside } else { 0 }
    }
  }
}

// Converts a whole number of pixels. Anything left of the page or above the strip counts as 0.
inline fn whole(pixels: F64) -> i32 { i32(pixels.to_int_clamped(0, max_pixels)) }

// Adds the tray's ink to the strip. Reading words that were just written at another offset is slow,
// so it takes one stroke from each set in turn, and not neighbors.
simd fn Strip.press(edit self, edit tray: Tray) {
  simd512.enable()
  for edit stamps in tray.stamps[..tray.size] {
    var square = [[u32(0); lanes]; lanes]
    for j in 0..lanes {
      for k in 0..lanes { square[j][k] = stamps.ink[j][k] }
    }

    transpose(edit square)
    for j in 0..lanes {
      for k in 0..lanes { stamps.ink[j][k] = square[j][k] }
    }
  }

  // Most strokes don't run on into the next column, so those that do are left for a second loop.
  height = @height
  edit words = @words[..]
  edit is_used = @is_used[..]
  var spills = [u8(0); max_stamps * lanes + 1], count = 0
  for j in 0..lanes {
    for i, stamps in tray.stamps[..tray.size] {
      left = stamps.left[j]
      is_used[left / panel_pixels] = true
      edit rows = words[Int(left / word_pixels) * height + stamps.top[j]..][..lanes]
      for k in 0..lanes { rows[k] |= stamps.ink[j][k] >> (left % word_pixels) }
      spills[count] = u8(i * lanes + j)
      count += Int(stamps.spills[j])
    }
  }

  for spill in spills[..count] {
    (stamps, j) = (tray.stamps[spill / lanes], spill % lanes)
    next = Int(stamps.left[j]) + word_pixels
    is_used[next / panel_pixels] = true
    edit rows = words[next / word_pixels * height + stamps.top[j]..][..lanes]
    for k in 0..lanes {
      rows[k] |= stamps.ink[j][k] <<% (-next).floor_mod(word_pixels)
    }
  }

  tray.size = 0
}

// Inks one stroke of any width, with one row in each lane.
simd fn Strip.draw_wide(edit self, points: Points, i: Count) {
  simd512.enable()
  frame = @frame(points, i)
  (length, rise) = length_and_rise(points, i)
  shape = @outline(points, i, frame.left, frame.top, length, rise)
  (start, end) = (Int(whole(frame.left)), Int(whole(frame.left + frame.width)))
  (first_row, height) = (Int(whole(frame.top)), Int(whole(frame.height)))
  @is_used[start / panel_pixels..end.ceil_div(panel_pixels)].fill(true)
  for top in 0..height by lanes {
    var lefts = [i32(0); lanes], rights = [i32(0); lanes]
    for k in 0..lanes {
      y = (F64(top) + F64(k)) * pixel
      (upper, lower) = shape.half_widths(y, y + pixel)
      (left, right) = shape.reach(y, upper.floor(), lower.floor())
      lefts[k] = whole(frame.left + greater(F64(word_pixels - 1) - left.floor(), 0.0))
      last = whole(frame.left + lesser(right.floor() + 1.0, frame.width))
      rights[k] = if top + k < height { last } else { 0 }
    }

    for column in start / word_pixels..end.ceil_div(word_pixels) {
      x = i32(column * word_pixels)
      edit words = @words[column * @height + first_row + top..][..lanes]
      for k in 0..lanes {
        words[k] |= pixels_from(lefts[k] - x) & ~pixels_from(rights[k] - x)
      }
    }
  }
}

// Returns a word that has ink from this pixel on.
inline fn pixels_from(start: i32) -> u32 {
  if start < word_pixels { ones >> max(start, 0) } else { 0 }
}
