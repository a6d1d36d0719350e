// Where a stroke's two sides lie in each row of pixels.
//
// A side is an arc about the stroke's upper end, a straight edge, and an arc about its lower end.
// Every pixel that the stroke overlaps is between the sides, which round outward.
import ./dots
import ./exact { ceil_div, greater, is_product_less }
import ./geometry
import ./points { lanes }

const pixel = F64(geometry.pixel)

// Slopes and lengths are this much finer than subpixels, where those would be too coarse.
const fine = 1024.0

// An outline is exact for a stroke that's up to this long each way, with any `dots.Radius`.
pub const max_stroke = 1 << 19

// No dividend below is much more than the radius times the length in fine units, and `ceil_div` has
// room for 2^50.
expect F64(dots.max_radius) * F64(max_stroke) * 2.0.sqrt() * fine < 0.75 * F64(1 << 50)

// A right side. A left side is the right side of the stroke's mirror image. Each x is in pixels.
pub data Side<T> {
  upper_x: T,
  lower_x: T,
  edge_top: T,  // a row is on the edge if its top is from this to `Outline.drop` subpixels below
  edge_x: T,    // how far such a row reaches at `edge_top`
  slope: T,     // what that gains for each subpixel down
}

// Each y is in subpixels.
pub data Outline<T> { upper_y: T, drop: T, radius_squared: T, left: Side<T>, right: Side<T> }

// Returns a stroke's length in fine units, rounded up, and how far above or below each arc's center
// the edges meet it. Its arguments are in subpixels.
pub inline fn length_and_rise(dx: F64, dy: F64, radius: F64) -> (F64, F64) {
  // A root that's rounded to the nearest integer is either the one below it or the one above.
  length_squared = dx.mul_add(dx, dy * dy)
  root = length_squared.sqrt()
  near = (root * fine).round_half_even()
  length = if near.mul_add(near, length_squared * -(fine * fine)) > 0.0 { near } else { near + 1.0 }

  // The rise is `radius * dx / length`, rounded down.
  guess = (radius * dx.abs() / greater(root, 1.0)).round_half_even()
  is_over = is_product_less(radius * radius, dx * dx, guess * guess, length_squared)
  (length, if is_over { guess - 1.0 } else { guess })
}

// Takes a stroke's ends and radius in subpixels, and its `length_and_rise`. The left side is
// measured backward from x = `mirror`.
pub inline fn of_stroke(
  from_x: F64,
  from_y: F64,
  to_x: F64,
  to_y: F64,
  radius: F64,
  length: F64,
  rise: F64,
  mirror: F64,
) -> Outline<F64> {
  is_downward = from_y <= to_y
  upper_x = if is_downward { from_x } else { to_x }
  upper_y = if is_downward { from_y } else { to_y }
  dx = if is_downward { to_x - from_x } else { from_x - to_x }
  dy = (to_y - from_y).abs()
  (area, per_drop) = (radius * length, 1.0 / greater(dy, 1.0))
  Outline {
    upper_y,
    drop: dy,
    radius_squared: radius * radius,
    left: side(mirror - upper_x, upper_y, -dx, rise, area, per_drop),
    right: side(upper_x, upper_y, dx, rise, area, per_drop),
  }
}

inline fn side(x: F64, y: F64, dx: F64, rise: F64, area: F64, per_drop: F64) -> Side<F64> {
  edge_start = if dx >= 0.0 { -rise } else { rise + 1.0 }
  upper_x = x * (1.0 / pixel)
  offset = ceil_div((dx * fine).mul_add(edge_start, area), per_drop)
  Side {
    upper_x,
    lower_x: dx.mul_add(1.0 / pixel, upper_x),

    // An edge that leans to the right reaches furthest at a row's bottom.
    edge_top: y + edge_start - (if dx > 0.0 { pixel } else { 0.0 }),
    edge_x: offset.mul_add(1.0 / (fine * pixel), upper_x),
    slope: ceil_div(dx * fine, per_drop) * (1.0 / (fine * pixel)),
  }
}

// Returns how many subpixels the pen reaches sideways about each end, in the row whose top is at y.
// They haven't been rounded down yet, and are NaN if that end's arc isn't in the row.
pub inline fn Outline.half_widths<T: Float + Ordered>(self, y: T, bottom: T) -> (T, T) {
  (@half_width(@upper_y, y, bottom), @half_width(@upper_y + @drop, y, bottom))
}

// Returns how far each side reaches in the row whose top is at y, if the stroke is in that row.
pub inline fn Outline.reach<T: Float + Ordered>(self, y: T, upper: T, lower: T) -> (T, T) {
  (@left.reach(y, @drop, upper, lower), @right.reach(y, @drop, upper, lower))
}

inline fn Outline.half_width<T: Float + Ordered>(self, center_y: T, y: T, bottom: T) -> T {
  below_top = if center_y > y { center_y } else { y }
  away = center_y - (if below_top < bottom { below_top } else { bottom })
  (-away).mul_add(away, @radius_squared).sqrt()
}

inline fn Side.reach<T: Float + Ordered>(self, y: T, drop: T, upper: T, lower: T) -> T {
  along = y - @edge_top
  if along < 0.0 {
    upper.mul_add(1.0 / 256.0, @upper_x)
  } else if along < drop {
    along.mul_add(@slope, @edge_x)
  } else {
    lower.mul_add(1.0 / 256.0, @lower_x)
  }
}

// Sixteen outlines, one in each lane. An F32 is exact if the stroke is at most 32 pixels wide.
pub type Row = [F32; lanes]

const zeros: Row = [0.0; lanes]

const no_sides = Side {
  upper_x: zeros,
  lower_x: zeros,
  edge_top: zeros,
  edge_x: zeros,
  slope: zeros,
}

pub const blank = Outline {
  upper_y: zeros,
  drop: zeros,
  radius_squared: zeros,
  left: no_sides,
  right: no_sides,
}

pub inline fn narrowed(one: Outline<F64>) -> Outline<F32> {
  Outline {
    upper_y: F32(one.upper_y),
    drop: F32(one.drop),
    radius_squared: F32(one.radius_squared),
    left: narrowed_side(one.left),
    right: narrowed_side(one.right),
  }
}

inline fn narrowed_side(one: Side<F64>) -> Side<F32> {
  Side {
    upper_x: F32(one.upper_x),
    lower_x: F32(one.lower_x),
    edge_top: F32(one.edge_top),
    edge_x: F32(one.edge_x),
    slope: F32(one.slope),
  }
}

pub inline fn put(edit all: Outline<Row>, k: Int, one: Outline<F32>) {
  require 0 <= k < lanes
  claim every lane in 0..lanes {
    identical(get(all, lane), if lane == k { one } else { get(old all, lane) })
  }

  all.upper_y[k] = one.upper_y
  all.drop[k] = one.drop
  all.radius_squared[k] = one.radius_squared
  put_side(edit all.left, k, one.left)
  put_side(edit all.right, k, one.right)
}

inline fn put_side(edit all: Side<Row>, k: Int, one: Side<F32>) {
  all.upper_x[k] = one.upper_x
  all.lower_x[k] = one.lower_x
  all.edge_top[k] = one.edge_top
  all.edge_x[k] = one.edge_x
  all.slope[k] = one.slope
}

pub inline fn get(all: Outline<Row>, k: Int) -> Outline<F32> {
  Outline {
    upper_y: all.upper_y[k],
    drop: all.drop[k],
    radius_squared: all.radius_squared[k],
    left: get_side(all.left, k),
    right: get_side(all.right, k),
  }
}

inline fn get_side(all: Side<Row>, k: Int) -> Side<F32> {
  Side {
    upper_x: all.upper_x[k],
    lower_x: all.lower_x[k],
    edge_top: all.edge_top[k],
    edge_x: all.edge_x[k],
    slope: all.slope[k],
  }
}
