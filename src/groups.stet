// How a chain of strokes is drawn on a strip, sixteen at a time.
//
// Ink is only ever added, a whole stroke at a time, and every pixel that a stroke overlaps is
// inked. So neither rounding nor a later stroke can make a line thinner.
part of strip

// The rows of a stroke that are in the strip. They start `top` rows into it, and `skipped` rows
// into the stroke's bounds.
type Rows { top: NarrowPixels, skipped: Skipped, height: NarrowPixels }

type NarrowPixels = i32 where 0 <= it <= max_pixels
type Skipped = i32 where 0 <= it <= 5 << 20

inline fn Strip.rows_of(self, bounds: Bounds) -> Rows {
  (top, height) = (i32(@top), i32(@height))
  (first, last) = (min(max(bounds.top - top, 0), height), min(bounds.bottom - top, height))
  Rows { top: first, skipped: max(top - bounds.top, 0), height: max(last - first, 0) }
}

// Sixteen strokes, one in each lane. Any that isn't drawn with the others has no height.
type Group {
  left: [NarrowPixels; lanes] = [0; lanes],
  top: [NarrowPixels; lanes] = [0; lanes],
  skipped: [Skipped; lanes] = [0; lanes],
  height: [NarrowPixels; lanes] = [0; lanes],
  inside: [u32; lanes] = [0; lanes],  // a bit for each column in the stroke's bounds
  outlines: Outline<Row> = outline.blank,
}

// The ink of stroke k, this many rows below its `top`.
spec fn Group.word(self, k: masks.Lane16, down: Int) -> u32 {
  claim result & ~@inside[k] == 0

  if not 0 <= down < @height[k] { return 0 }
  @inside[k] & row_ink(outline.get(@outlines, k), i32(@skipped[k] + down))
}

// Whether stroke k inks this pixel, in one of the strip's rows.
spec fn Group.inks(self, k: masks.Lane16, x: Int, row: Int) -> Bool {
  has_pixel(@word(k, row - @top[k]), x - @left[k])
}

spec fn Group.fits(self, height: Int) -> Bool {
  every k in 0..lanes { @top[k] + @height[k] <= height }
}

const max_groups = max_points / lanes
const max_stamps = 16

type GroupIndex = Int where 0 <= it < max_groups
type StampCount = Int where 0 <= it <= max_stamps

// Scratch space for `draw`.
pub type Tray {
  groups: [Group; max_groups] = [Group {}; max_groups],
  lengths: Column = [0.0; room],
  rises: Column = [0.0; room],
  stamps: [Stamps; max_stamps] = [Stamps {}; max_stamps],
}

pub fn Tray.new() -> Tray { Tray {} }

spec fn Strip.has_row(self, y: Int) -> Bool { @top <= y < @top + @height }

spec fn Strip.has_shape_of(self, other: Strip) -> Bool {
  @width == other.width and @top == other.top and @height == other.height
}

// Inks the parts of the strokes that lie in this strip's rows.
//
// Each stage is a short loop over all the strokes, so that the processor can overlap many of them.
pub fn Strip.draw(edit self, chain: Chain, edit tray: Tray) {
  claim @width == old @width and @top == old @top and @height == old @height

  // No ink is removed, and what's added is just the strokes' own, whatever the tray held.
  claim every x: Int, y: Int {
    @is_inked(x, y)
      == ((old self).is_inked(x, y) or (@top <= y < @top + @height and chain_inks(chain, x, y)))
  }

  count = chain.dots.size.ceil_div(lanes)
  for index in 0..count {
    invariant @has_shape_of(old self)
    invariant every i in 0..index * lanes { @has_bounds_in(chain, i, tray.groups[i / lanes]) }
    invariant every x: Int, y: Int {
      @is_inked(x, y)
        == ((old self).is_inked(x, y)
          or (@has_row(y) and any i in 0..index * lanes {
            is_drawn_wide(chain, i) and inks(chain.link(i), x, y)
          }))
    }

    // Strokes that are wider than a word are drawn at once, and left out of their groups.
    wide = @find_bounds(chain, index, edit tray.groups[index])
    if wide != 0 { @draw_each_wide(chain, index, wide) }
  }

  find_outlines(chain, edit tray)
  prove every i in 0..count * lanes {
    every x: Int, y: Int {
      tray.groups[i / lanes].inks(i % lanes, x, y - @top)
        == (@has_row(y)
          and chain.draws(i)
          and not is_wide(chain.link(i).bounds())
          and inks(chain.link(i), x, y))
    }
  } by {
    group_inks_its_strokes(self, chain, i, tray.groups[i / lanes])
  }

  prove every index in 0..count {
    every k in 0..lanes {
      every x: Int, y: Int {
        if tray.groups[index].inks(k, x, y - @top) { @has_row(y) and chain_inks(chain, x, y) }
      }
    }
  } by {
    prove if tray.groups[(index * lanes + k) / lanes].inks(
      (index * lanes + k) % lanes,
      x,
      y - @top,
    ) {
      inks(chain.link(index * lanes + k), x, y)
    }
  }

  @draw_groups(tray.groups[..count], edit tray.stamps)
}

spec fn is_drawn_wide(chain: Chain, i: Lane) -> Bool {
  chain.draws(i) and is_wide(chain.link(i).bounds())
}

// Whether the group has the bounds of the chain's stroke i, or no height if that's not for a group.
spec fn Strip.has_bounds_in(self, chain: Chain, i: Lane, group: Group) -> Bool {
  (bounds, k) = (chain.link(i).bounds(), i % lanes)
  rows = @rows_of(bounds)
  group.top[k] == rows.top
    and if chain.draws(i) and not is_wide(bounds) and rows.height > 0 {
      group.left[k] == bounds.left
        and group.skipped[k] == rows.skipped
        and group.height[k] == rows.height
        and group.inside[k] == ~pixels_from(bounds.right - bounds.left)
    } else {
      group.height[k] == 0
    }
}

// Returns a bit for each stroke that's too wide for the group.
simd fn Strip.find_bounds(self, chain: Chain, index: GroupIndex, edit group: Group) -> u16 {
  claim every k in 0..lanes { @has_bounds_in(chain, index * lanes + k, group) }
  claim every k in 0..lanes {
    has_bit(result, k) == is_drawn_wide(chain, index * lanes + k)
  }

  simd512.enable()
  var off_page = u32(0), too_long = u32(0)
  for k in 0..lanes {
    // A stroke that's off the page gets the wrong bounds, but then the program stops.
    invariant off_page != 0
      or every done in 0..k { @has_bounds_in(chain, index * lanes + done, group) }

    link = chain.link(index * lanes + k)
    bounds = link.bounds()
    rows = @rows_of(bounds)
    is_drawn = chain.draws(index * lanes + k) & (rows.height > 0)
    is_on_page = (bounds.left >= 0) & (bounds.right <= i32(@width))
    off_page |= u32(is_drawn & (not is_on_page))
    too_long |= u32(
      is_drawn
        & (max((link.next_x - link.x).abs(), (link.next_y - link.y).abs()) > outline.max_stroke)
    )
    group.left[k] = min(max(bounds.left, 0), i32(@width))
    group.top[k] = rows.top
    group.skipped[k] = rows.skipped
    group.height[k] = if is_drawn & (not is_wide(bounds)) { rows.height } else { 0 }
    group.inside[k] = ~pixels_from(bounds.right - bounds.left)
  }

  if off_page != 0 { panic("strokes stay on the page") }
  if too_long != 0 { panic("strokes are short enough for floats") }
  masks.bitmask_x16(
    k => chain.draws(index * lanes + k) & is_wide(chain.link(index * lanes + k).bounds())
  )
}

simd fn find_outlines(chain: Chain, edit tray: Tray) {
  claim every index in 0..max_groups {
    identical(tray.groups[index], Group {
      ..(old tray).groups[index],
      outlines: tray.groups[index].outlines,
    })
  }

  claim every i in 0..chain.dots.size { is_outlined(chain, i, tray.groups[i / lanes].outlines) }

  simd512.enable()
  count = chain.dots.size.ceil_div(lanes)
  for index in 0..count {
    invariant every i in 0..index * lanes {
      identical((tray.lengths[i], tray.rises[i]), length_and_rise(chain.link(i)))
    }

    for k in 0..lanes {
      i = index * lanes + k
      (length, rise) = length_and_rise(chain.link(i))
      (tray.lengths[i], tray.rises[i]) = (length, rise)
    }
  }

  for index in 0..count {
    outline_group(chain, index, tray.lengths, tray.rises, edit tray.groups[index].outlines)
  }
}

spec fn is_outlined(chain: Chain, i: Lane, outlines: Outline<Row>) -> Bool {
  identical(outline.get(outlines, i % lanes), outline.narrowed(shape_of(chain.link(i))))
}

inline fn outline_group(
  chain: Chain,
  index: GroupIndex,
  lengths: Column,
  rises: Column,
  edit outlines: Outline<Row>,
) {
  proved require every i in index * lanes..index * lanes + lanes {
    identical((lengths[i], rises[i]), length_and_rise(chain.link(i)))
  }

  claim every i in index * lanes..index * lanes + lanes { is_outlined(chain, i, outlines) }

  for k in 0..lanes {
    invariant every i in index * lanes..index * lanes + k { is_outlined(chain, i, outlines) }

    i = index * lanes + k
    shape = outline_of(chain.link(i), lengths[i], rises[i])
    prove identical(shape, shape_of(chain.link(i)))
    outline.put(edit outlines, k, outline.narrowed(shape))
  }
}

simd fn Strip.draw_groups(edit self, groups: [Group], edit stamps: [Stamps; max_stamps]) {
  require groups.size <= max_groups
  proved require every group in groups { group.fits(@height) }
  claim @has_shape_of(old self)
  claim every x: Int, y: Int {
    @is_inked(x, y)
      == ((old self).is_inked(x, y) or any index in 0..groups.size {
        any k in 0..lanes { groups[index].inks(k, x, y - @top) }
      })
  }

  simd512.enable()
  var tallest: [NarrowPixels; max_groups] = [0; max_groups]
  for index, group in groups {
    invariant every done in 0..index {
      every k in 0..lanes { groups[done].height[k] <= tallest[done] }
    }

    var most: NarrowPixels = 0
    for k in 0..lanes { most = max(most, group.height[k]) }
    tallest[index] = most
  }

  var waiting: StampCount = 0
  for index, group in groups {
    invariant every x: Int, y: Int {
      (@is_inked(x, y) or any_inks(stamps[..waiting], x, y - @top))
        == ((old self).is_inked(x, y) or any done in 0..index {
          any k in 0..lanes { groups[done].inks(k, x, y - @top) }
        })
    }

    for part in 0..Int(tallest[index]).ceil_div(lanes) {
      invariant every x: Int, y: Int {
        (@is_inked(x, y) or any_inks(stamps[..waiting], x, y - @top))
          == ((old self).is_inked(x, y)
            or (any done in 0..index {
              any k in 0..lanes { groups[done].inks(k, x, y - @top) }
            })
            or any k in 0..lanes {
              group.inks(k, x, y - @top) and y - @top - group.top[k] < part * lanes
            })
      }

      if waiting == max_stamps {
        @press(stamps[..waiting])
        waiting = 0
      }

      top = part * lanes
      stamps[waiting].fill(group, top, min(lanes, tallest[index] - top), proof_only(@height))
      waiting += 1
    }
  }

  @press(stamps[..waiting])
}
