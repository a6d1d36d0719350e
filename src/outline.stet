// Where a stroke's two sides lie in each row of pixels.
//
// A side is an arc about the stroke's upper end, a straight edge, and an arc about its lower end.
// Every pixel that the stroke overlaps is between the sides, which round outward.
import ./exact { ceil_div, greater, is_product_less }
import ./geometry

const pixel = F64(geometry.pixel)

// Slopes and lengths are this much finer than subpixels, where those would be too coarse.
const fine = 1024.0

// A right side. A left side is the right side of the stroke's mirror image. Each x is in pixels.
pub data Side<T> {
  upper_x: T,
  lower_x: T,
  edge_top: T,  // a row is on the edge if its top is from this to `Outline.drop` subpixels below
  edge_x: T,    // how far such a row reaches at `edge_top`
  slope: T,     // what that gains for each subpixel down
}

// Each y is in subpixels.
pub data Outline<T> { upper_y: T, drop: T, radius_squared: T, left: Side<T>, right: Side<T> }

const blank_side = Side<F32> { upper_x: 0.0, lower_x: 0.0, edge_top: 0.0, edge_x: 0.0, slope: 0.0 }

pub const blank = Outline<F32> {
  upper_y: 0.0,
  drop: 0.0,
  radius_squared: 0.0,
  left: blank_side,
  right: blank_side,
}

// Takes a stroke's ends and radius in subpixels. Its left side is mirrored about x = `mirror / 2`.
pub inline fn of_stroke(
  from_x: F64,
  from_y: F64,
  to_x: F64,
  to_y: F64,
  radius: F64,
  mirror: F64,
) -> Outline<F64> {
  is_downward = from_y <= to_y
  upper_x = if is_downward { from_x } else { to_x }
  upper_y = if is_downward { from_y } else { to_y }
  dx = if is_downward { to_x - from_x } else { from_x - to_x }
  dy = (to_y - from_y).abs()

  // A root that's rounded to the nearest integer is either the one below it or the one above.
  length_squared = dx.mul_add(dx, dy * dy)
  root = length_squared.sqrt()
  near = (root * fine).round_half_even()
  length = if near.mul_add(near, length_squared * -(fine * fine)) > 0.0 { near } else { near + 1.0 }

  // The edge meets each arc `radius * dx / length` above its center.
  guess = (radius * dx.abs() / greater(root, 1.0)).round_half_even()
  is_over = is_product_less(radius * radius, dx * dx, guess * guess, length_squared)
  rise = if is_over { guess - 1.0 } else { guess }

  (area, per_drop) = (radius * length, 1.0 / greater(dy, 1.0))
  Outline {
    upper_y,
    drop: dy,
    radius_squared: radius * radius,
    left: side(mirror - upper_x, upper_y, -dx, rise, area, per_drop),
    right: side(upper_x, upper_y, dx, rise, area, per_drop),
  }
}

inline fn side(x: F64, y: F64, dx: F64, rise: F64, area: F64, per_drop: F64) -> Side<F64> {
  edge_start = if dx >= 0.0 { -rise } else { rise + 1.0 }
  upper_x = x * (1.0 / pixel)
  offset = ceil_div((dx * fine).mul_add(edge_start, area), per_drop)
  Side {
    upper_x,
    lower_x: dx.mul_add(1.0 / pixel, upper_x),

    // An edge that leans to the right reaches furthest at a row's bottom.
    edge_top: y + edge_start - (if dx > 0.0 { pixel } else { 0.0 }),
    edge_x: offset.mul_add(1.0 / (fine * pixel), upper_x),
    slope: ceil_div(dx * fine, per_drop) * (1.0 / (fine * pixel)),
  }
}

// Returns how far each side reaches in the row whose top is at y, if the stroke is in that row.
pub inline fn Outline.reach<T: Float + Ordered>(self, y: T, floor: fn(T) -> T) -> (T, T) {
  (upper, lower) = (floor(@half_width(@upper_y, y)), floor(@half_width(@upper_y + @drop, y)))
  (@left.reach(y, @drop, upper, lower), @right.reach(y, @drop, upper, lower))
}

// Returns how many subpixels the pen reaches sideways in the row whose top is at y.
inline fn Outline.half_width<T: Float + Ordered>(self, center_y: T, y: T) -> T {
  bottom = y + 256.0
  below_top = if center_y > y { center_y } else { y }
  away = center_y - (if below_top < bottom { below_top } else { bottom })
  (-away).mul_add(away, @radius_squared).sqrt()
}

inline fn Side.reach<T: Float + Ordered>(self, y: T, drop: T, upper: T, lower: T) -> T {
  along = y - @edge_top
  if along < 0.0 {
    upper.mul_add(1.0 / 256.0, @upper_x)
  } else if along < drop {
    along.mul_add(@slope, @edge_x)
  } else {
    lower.mul_add(1.0 / 256.0, @lower_x)
  }
}

pub inline fn narrowed(wide: Outline<F64>) -> Outline<F32> {
  Outline {
    upper_y: F32(wide.upper_y),
    drop: F32(wide.drop),
    radius_squared: F32(wide.radius_squared),
    left: narrowed_side(wide.left),
    right: narrowed_side(wide.right),
  }
}

inline fn narrowed_side(wide: Side<F64>) -> Side<F32> {
  Side {
    upper_x: F32(wide.upper_x),
    lower_x: F32(wide.lower_x),
    edge_top: F32(wide.edge_top),
    edge_x: F32(wide.edge_x),
    slope: F32(wide.slope),
  }
}
