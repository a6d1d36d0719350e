// A picture that's laid over part of the page, to say how much the lines there should swell.
import masks
import cpu/simd512
import ./design { Area }
import ./dots { max_radius }
import ./exact { greater, lesser }
import ./geometry { Point, max_length }
import ./pgm { Picture }
import ./points { Points, each_lane, lanes, room }
import ./printer { Printer }

// A darkness of `black` gives the widest line.
pub const black = 255 * 256 * 256
pub type Darkness = Int where 0 <= it <= black

// Where the picture lies in one direction: `size` subpixels from `start`.
type Axis { start: Int, size: Int, samples: Int, samples_per_subpixel: Int }
  // These keep the products in `first_and_share` under 2^53.
  where 0 <= start <= 2 * max_length,
    0 < size <= max_length,
    0 < samples < 1 << 31,
    samples_per_subpixel == (samples << scale_bits).ceil_div(size)

const scale_bits = 32

fn Axis.new(printer: Printer, start: Int, size: Int, samples: Int) -> Axis {
  // A very long, thin picture may be under a subpixel across.
  subpixels = max(printer.subpixels(size), 1)
  Axis {
    start: printer.subpixels(start),
    size: subpixels,
    samples,
    samples_per_subpixel: (samples << scale_bits).ceil_div(subpixels),
  }
}

// Returns the samples on either side of a position, and the second one's share out of 256.
fn Axis.neighbors(self, position: Int) -> (Int, Int, Int)? {
  offset = position - @start
  if not 0 <= offset < @size { return none }

  // A sample is at the middle of its square, and the outermost ones extend to the edge.
  place = ((offset * @samples_per_subpixel) >> (scale_bits - 8)) - 128
  first = place.floor_div(256)
  (max(first, 0), min(first + 1, @samples - 1), place.floor_mod(256))
}

// Each page's plate has a copy, and they all share the samples.
pub type Emblem { darkness: Frozen<List<u8>>, across: Axis, down: Axis }

// Makes the picture as large as fits in the middle of the area, without stretching it.
pub fn Emblem.new(take picture: Picture, area: Area, printer: Printer) -> Emblem {
  (area_width, area_height) = (area.width.units, area.height.units)
  width = min(area_width, (area_height * picture.width).ceil_div(picture.height))
  height = min(area_height, (area_width * picture.height).ceil_div(picture.width))
  across = Axis.new(printer, area.x.units + (area_width - width) / 2, width, picture.width)
  down = Axis.new(printer, area.y.units + (area_height - height) / 2, height, picture.height)

  // `swell` reads two samples each way, even in a picture that's a single row or column.
  var darkness = take picture.darkness
  darkness.grow_to(max(across.samples, 2) * max(down.samples, 2), 0)
  Emblem { darkness: Frozen.of(darkness), across, down }
}

// Blends the four nearest samples. It's white outside the picture.
pub fn Emblem.darkness(self, point: Point) -> Darkness {
  (left, right, right_share) = @across.neighbors(point.x) else return 0
  (above, below, below_share) = @down.neighbors(point.y) else return 0
  blend(
    blend(@sample(left, above), @sample(right, above), right_share),
    blend(@sample(left, below), @sample(right, below), right_share),
    below_share,
  )
}

fn Emblem.sample(self, column: Int, row: Int) -> Int { @darkness[row * @across.samples + column] }

fn blend(first: Int, second: Int, share: Int) -> Int { first * (256 - share) + second * share }

inline fn Axis.holds(self, position: F64) -> Bool {
  (position >= F64(@start)) & (position < F64(@start + @size))
}

// Like `neighbors`, but the second sample is always the one after the first, and may get all 256.
inline fn Axis.first_and_share(self, position: F64) -> (F64, F64) {
  // The scale is split, to keep the products exact.
  unit = 1 << (scale_bits - 8)
  (whole, part) = (@samples_per_subpixel / unit, @samples_per_subpixel % unit)
  offset = position - F64(@start)
  unbounded = offset.mul_add(F64(whole), (offset * (F64(part) / F64(unit))).floor() - 128.0)
  place = lesser(greater(unbounded, 0.0), F64((@samples - 1) * 256))
  first = lesser((place * (1.0 / 256.0)).floor(), F64(max(@samples - 2, 0)))
  (first, first.mul_add(-256.0, place))
}

pub type Swelling = Int where 0 <= it <= max_radius

// Returns the index of the first of a point's four samples, and the shares of the later ones.
inline fn Emblem.spot(self, x: F64, y: F64) -> (Int, Share, Share) {
  (left, right_share) = @across.first_and_share(x)
  (above, below_share) = @down.first_and_share(y)
  (
    above.mul_add(F64(@across.samples), left).to_int_clamped(0, 1 << 52),
    u16(right_share.to_int_clamped(0, 256)),
    u16(below_share.to_int_clamped(0, 256)),
  )
}

inline fn blend_pairs(
  upper: u16,
  lower: u16,
  right_share: Share,
  below_share: Share,
) -> NarrowDarkness {
  narrow_blend(
    narrow_blend(upper & 255, upper >> 8, right_share),
    narrow_blend(lower & 255, lower >> 8, right_share),
    below_share,
  )
}

inline fn swollen(radius: F64, swelling: Swelling, darkness: NarrowDarkness) -> F64 {
  radius + exact.floor_div(F64(swelling) * F64(darkness), 1.0 / F64(black))
}

spec fn Emblem.float_darkness(self, x: F64, y: F64) -> NarrowDarkness {
  opaque

  (corner, right_share, below_share) = @spot(x, y)
  (upper, lower) = (@pair(corner), @pair(corner + @across.samples))
  blend_pairs(upper, lower, right_share, below_share)
}

spec fn Emblem.pair(self, at: Int) -> u16 {
  if 0 <= at <= @darkness.size - 2 { @darkness.load_le16(at) } else { 0 }
}

// What `swell` makes of one point's radius.
pub spec fn Emblem.float_radius(self, swelling: Swelling, x: F64, y: F64, radius: F64) -> F64 {
  claim if 0.0 <= radius <= F64(max_radius) { result >= radius }

  if @holds(x, y) { swollen(radius, swelling, @float_darkness(x, y)) } else { radius }
}

// Adds to each point's radius, in proportion to its `darkness`. It adds `swelling` over black.
pub simd fn Emblem.swell(self, swelling: Swelling, edit points: Points) {
  claim identical(points, Points { ..old points, radius: points.radius })
  claim every i in 0..points.size {
    identical(
      points.radius[i],
      @float_radius(swelling, points.x[i], points.y[i], (old points).radius[i]),
    )
  }

  simd512.enable()
  if not @holds_any(points) { return }
  darkness = @darkness_of(points)
  each_lane(points.size, i => {
    wider = swollen(points.radius[i], swelling, darkness[i])
    points.radius[i] = if @holds(points.x[i], points.y[i]) { wider } else { points.radius[i] }
  })
}

// It may also count a few points past the last.
inline fn Emblem.holds_any(self, points: Points) -> Bool {
  claim result or every i in 0..points.size { not @holds(points.x[i], points.y[i]) }

  for group in 0..points.size.ceil_div(lanes) {
    invariant every i in 0..group * lanes { not @holds(points.x[i], points.y[i]) }

    at = group * lanes
    if masks.bitmask_x16(k => @holds(points.x[at + k], points.y[at + k])) != 0 { return true }
  }

  false
}

inline fn Emblem.darkness_of(self, points: Points) -> [NarrowDarkness; room] {
  claim @has_darkness(points, result, points.size)

  var corners = [0; room]
  var right_shares: [Share; room] = [0; room]
  var below_shares: [Share; room] = [0; room]
  each_lane(
    points.size,
    i => (corners[i], right_shares[i], below_shares[i]) = @spot(points.x[i], points.y[i]),
  )
  prove every i in 0..points.size {
    (corners[i], right_shares[i], below_shares[i]) == @spot(points.x[i], points.y[i])
  }

  var upper_pairs = [u16(0); room], lower_pairs = [u16(0); room]
  (upper_rows, lower_rows) = (@darkness[..], @darkness[@across.samples..])
  for i in 0..points.size {
    invariant every done in 0..i {
      upper_pairs[done] == @pair(corners[done])
        and lower_pairs[done] == @pair(corners[done] + @across.samples)
    }

    upper_pairs[i] = upper_rows.load_le16(corners[i])
    lower_pairs[i] = lower_rows.load_le16(corners[i])
  }

  var darkness: [NarrowDarkness; room] = [0; room]
  for group in 0..points.size.ceil_div(lanes) {
    for k in 0..lanes {
      invariant @has_darkness(points, darkness, group * lanes + k)

      i = group * lanes + k
      darkness[i] = blend_pairs(upper_pairs[i], lower_pairs[i], right_shares[i], below_shares[i])
      prove i >= points.size or darkness[i] == @float_darkness(points.x[i], points.y[i])
    }
  }

  darkness
}

spec fn Emblem.has_darkness(
  self,
  points: Points,
  darkness: [NarrowDarkness; room],
  done: Int,
) -> Bool {
  every i in 0..min(done, points.size) { darkness[i] == @float_darkness(points.x[i], points.y[i]) }
}

inline fn Emblem.holds(self, x: F64, y: F64) -> Bool { @across.holds(x) & @down.holds(y) }

type NarrowDarkness = i32 where 0 <= it <= black
type Share = u16 where it <= 256

inline fn narrow_blend(first: i32, second: i32, share: Share) -> i32 {
  first * (256 - i32(share)) + second * i32(share)
}
