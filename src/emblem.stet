// A picture that's laid over part of the page, to say how much the lines there should swell.
import hint
import cpu/simd512
import ./design { Area, Printer }
import ./exact { greater, lesser }
import ./geometry { Point }
import ./pgm { Picture }
import ./points { Points, lanes }

// A darkness of `black` gives the widest line.
pub const black = 255 * 256 * 256
pub type Darkness = Int where 0 <= it <= black

// Where the picture lies in one direction: `size` subpixels from `start`.
type Axis { start: Int, size: Int, samples: Int, samples_per_subpixel: Int }

const scale_bits = 32

fn Axis.new(printer: Printer, start: Int, size: Int, samples: Int) -> Axis {
  // A very long, thin picture may be under a subpixel across.
  subpixels = max(printer.subpixels(size), 1)
  Axis {
    start: printer.subpixels(start),
    size: subpixels,
    samples,
    samples_per_subpixel: (samples << scale_bits).ceil_div(subpixels),
  }
}

// Returns the samples on either side of a position, and the second one's share out of 256.
fn Axis.neighbors(self, position: Int) -> (Int, Int, Int)? {
  offset = position - @start
  if not 0 <= offset < @size { return none }

  // A sample is at the middle of its square, and the outermost ones extend to the edge.
  place = ((offset * @samples_per_subpixel) >> (scale_bits - 8)) - 128
  first = place.floor_div(256)
  (max(first, 0), min(first + 1, @samples - 1), place.floor_mod(256))
}

pub type Emblem { picture: Picture, across: Axis, down: Axis }

// Makes the picture as large as fits in the middle of the area, without stretching it.
pub fn Emblem.new(take picture: Picture, area: Area, printer: Printer) -> Emblem {
  (area_width, area_height) = (area.width.units, area.height.units)
  width = min(area_width, (area_height * picture.width).ceil_div(picture.height))
  height = min(area_height, (area_width * picture.height).ceil_div(picture.width))
  across = Axis.new(printer, area.x.units + (area_width - width) / 2, width, picture.width)
  down = Axis.new(printer, area.y.units + (area_height - height) / 2, height, picture.height)
  Emblem { picture, across, down }
}

// Blends the four nearest samples. It's white outside the picture.
pub fn Emblem.darkness(self, point: Point) -> Darkness {
  (left, right, right_share) = @across.neighbors(point.x) else return 0
  (above, below, below_share) = @down.neighbors(point.y) else return 0
  blend(
    blend(@sample(left, above), @sample(right, above), right_share),
    blend(@sample(left, below), @sample(right, below), right_share),
    below_share,
  )
}

fn Emblem.sample(self, column: Int, row: Int) -> Int {
  @picture.darkness[row * @picture.width + column]
}

fn blend(first: Int, second: Int, share: Int) -> Int { first * (256 - share) + second * share }

inline fn Axis.holds(self, position: F64) -> Bool {
  (position >= F64(@start)) & (position < F64(@start + @size))
}

// The same as `neighbors`, but for the nearest position that it holds. The scale is split, to keep
// the products exact.
inline fn Axis.float_neighbors(self, position: F64) -> (F64, F64, F64) {
  unit = 1 << (scale_bits - 8)
  (whole, part) = (@samples_per_subpixel / unit, @samples_per_subpixel % unit)
  offset = lesser(greater(position - F64(@start), 0.0), F64(@size - 1))
  place = offset.mul_add(F64(whole), (offset * (F64(part) / F64(unit))).floor() - 128.0)
  first = (place * (1.0 / 256.0)).floor()
  (greater(first, 0.0), lesser(first + 1.0, F64(@samples - 1)), first.mul_add(-256.0, place))
}

// Adds to each point's radius, in proportion to its `darkness`. It adds `swelling` over black.
pub simd fn Emblem.swell(self, swelling: Int, edit points: Points) {
  hint.no_inline()
  simd512.enable()
  darkness = @picture.darkness[..]
  for at in 0..points.size by lanes {
    var inside = u32(0)
    for k in 0..lanes {
      is_inside = @across.holds(points.x[at + k]) & @down.holds(points.y[at + k])
      inside |= if is_inside { u32(1) << k } else { 0 }
    }

    if inside == 0 { continue }
    var corner = [0; lanes], to_right = [0; lanes], to_below = [0; lanes]
    var right_share = [0.0; lanes], below_share = [0.0; lanes]
    for k in 0..lanes {
      (x, y) = (points.x[at + k], points.y[at + k])
      (left, right, across) = @across.float_neighbors(x)
      (above, below, down) = @down.float_neighbors(y)
      corner[k] = as_index(above.mul_add(F64(@picture.width), left))
      to_right[k] = as_index(right - left)
      to_below[k] = as_index((below - above) * F64(@picture.width))
      right_share[k] = across
      below_share[k] = down
    }

    // Each lane's four samples are packed in one word.
    var samples = [u32(0); lanes]
    for k in 0..lanes {
      (above, below) = (corner[k], corner[k] + to_below[k])
      samples[k] = u32(darkness[above])
        | (u32(darkness[above + to_right[k]]) << 8)
        | (u32(darkness[below]) << 16)
        | (u32(darkness[below + to_right[k]]) << 24)
    }

    for k in 0..lanes {
      four = samples[k]
      blended = float_blend(
        float_blend(F64(four & 255), F64((four >> 8) & 255), right_share[k]),
        float_blend(F64((four >> 16) & 255), F64(four >> 24), right_share[k]),
        below_share[k],
      )

      added = exact.floor_div(F64(swelling) * blended, 1.0 / F64(black))
      points.radius[at + k] += if inside & (u32(1) << k) != 0 { added } else { 0.0 }
    }
  }
}

inline fn as_index(n: F64) -> Int { n.to_int_clamped(0, 1 << 52) }

inline fn float_blend(first: F64, second: F64, share: F64) -> F64 {
  (second - first).mul_add(share, first * 256.0)
}
