// The closed path that linework runs around: a rectangle with round corners. A rosette's track has
// no straight sides, and so is a circle.
import masks
import cpu/simd
import cpu/simd512
import ./exact { greater, lesser, mul_div }
import ./geometry { Length, Point, max_length }
import ./points { Points, lanes, room }
import ./trig { float_cos, float_scale, float_sin, half_turn, quarter_turn, turn }

// A place on the track is an angle, clockwise from the middle of the top. The first quarter turn
// is shared among half of the top, a corner and half of a side, and the others mirror it.
pub type Track {
  center: Point,
  half_top: Length,
  half_side: Length,
  corner_start: Int,
  corner_end: Int,
}
  where 0 <= corner_start < corner_end <= quarter_turn,
    0 <= center.x <= max_length and 0 <= center.y <= max_length

pub fn circle(center: Point) -> Track {
  Track { center, half_top: 0, half_side: 0, corner_start: 0, corner_end: quarter_turn }
}

// `half_top` and `half_side` are half of each straight part. At `radius`, equal angles are equally
// far apart all the way around.
pub fn rounded_rectangle(center: Point, half_top: Int, half_side: Int, radius: Int) -> Track {
  require half_top >= 0, half_side >= 0, radius > 0

  length = perimeter(half_top, half_side, radius)
  corner_start = half_top * turn / length
  corner_end = quarter_turn - half_side * turn / length
  Track { center, half_top, half_side, corner_start, corner_end }
}

// 710/113 is 2π to seven digits.
pub fn perimeter(half_top: Int, half_side: Int, radius: Int) -> Int {
  4 * (half_top + half_side) + radius * 710 / 113
}

// Returns the point that's `radius` out from the rectangle whose corners are the arcs' centers.
pub fn Track.point(self, angle: Int, radius: Int) -> Point {
  require 0 <= angle < turn
  claim result.x.abs() <= 2 * max_length + radius.abs()
    and result.y.abs() <= 2 * max_length + radius.abs()

  from_top = min(angle, turn - angle)
  (right, up) = @in_first_quarter(min(from_top, half_turn - from_top), radius)
  Point {
    x: if angle < half_turn { @center.x + right } else { @center.x - right },
    y: if from_top < quarter_turn { @center.y - up } else { @center.y + up },
  }
}

fn Track.in_first_quarter(self, angle: Int, radius: Int) -> (Int, Int) {
  proved require 0 <= angle <= quarter_turn
  claim result.0.abs() <= max_length + radius.abs() and result.1.abs() <= max_length + radius.abs()

  if angle < @corner_start {
    return (@half_top * angle / @corner_start, @half_side + radius)
  }

  if angle > @corner_end {
    up = @half_side * (quarter_turn - angle) / (quarter_turn - @corner_end)
    return (@half_top + radius, up)
  }

  bend = (angle - @corner_start) * quarter_turn / (@corner_end - @corner_start)
  (@half_top + trig.scale(radius, trig.sin(bend)), @half_side + trig.scale(radius, trig.cos(bend)))
}

// A track's measures in floats, with the divisions done once.
type Gauge {
  half_top: F64,
  half_side: F64,
  start: F64,
  end: F64,
  top_span: F64,
  side_span: F64,
  top_ratio: F64,
  side_ratio: F64,
  corner_ratio: F64,
}

const whole = F64(turn)
const half = F64(half_turn)
const quarter = F64(quarter_turn)

inline fn Track.gauge(self) -> Gauge {
  (half_top, half_side) = (F64(@half_top), F64(@half_side))
  (start, end) = (F64(@corner_start), F64(@corner_end))
  (top_span, side_span) = (greater(start, 1.0), greater(quarter - end, 1.0))
  (top_ratio, side_ratio) = (half_top / top_span, half_side / side_span)
  corner_ratio = quarter / (end - start)
  Gauge {
    half_top,
    half_side,
    start,
    end,
    top_span,
    side_span,
    top_ratio,
    side_ratio,
    corner_ratio,
  }
}

// Returns the angle in the first quarter that mirrors this one.
inline fn fold(angle: F64) -> F64 {
  from_top = lesser(angle, whole - angle)
  lesser(from_top, half - from_top)
}

inline fn Gauge.is_straight(self, folded: F64) -> Bool { (folded < @start) | (folded > @end) }
inline fn Gauge.is_circle(self) -> Bool { @end - @start >= quarter }

inline fn Gauge.bend(self, folded: F64) -> F64 {
  mul_div(folded - @start, quarter, @end - @start, @corner_ratio)
}

// These two return how far right and up a point of the first quarter is.
inline fn Gauge.on_corner(self, bend: F64, radius: F64) -> (F64, F64) {
  (
    @half_top + float_scale(radius, float_sin(bend)),
    @half_side + float_scale(radius, float_cos(bend)),
  )
}

inline fn Gauge.on_straight(self, folded: F64, radius: F64) -> (F64, F64) {
  along_top = mul_div(folded, @half_top, @top_span, @top_ratio)
  along_side = mul_div(quarter - folded, @half_side, @side_span, @side_ratio)
  is_top = folded < @start
  (
    if is_top { along_top } else { @half_top + radius },
    if is_top { @half_side + radius } else { along_side },
  )
}

inline fn Track.unfold(self, angle: F64, right: F64, up: F64) -> (F64, F64) {
  is_above = lesser(angle, whole - angle) < quarter
  (
    F64(@center.x) + (if angle < half { right } else { -right }),
    F64(@center.y) + (if is_above { -up } else { up }),
  )
}

// What `locate` makes of one angle and radius.
pub spec fn Track.float_point(self, angle: F64, radius: F64) -> (F64, F64) {
  opaque

  (right, up) = @gauge().in_first_quarter(fold(angle), radius)
  @unfold(angle, right, up)
}

spec fn Gauge.in_first_quarter(self, folded: F64, radius: F64) -> (F64, F64) {
  if @is_straight(folded) { return @on_straight(folded, radius) }
  @on_corner(if @is_circle() { folded } else { @bend(folded) }, radius)
}

// Does what `point` does for a whole batch, which comes with its angles in x and its radii in y.
pub simd fn Track.locate(self, edit points: Points) {
  // A point doesn't depend on the others in its batch.
  claim points.size == old points.size
  claim every i in 0..points.size {
    identical((points.x[i], points.y[i]), @float_point((old points).x[i], (old points).y[i]))
  }

  simd512.enable()
  simd.enable_gathers()
  gauge = @gauge()
  for group in 0..points.size.ceil_div(lanes) {
    at = group * lanes
    var folded = [0.0; lanes], radii = [0.0; lanes]
    for k in 0..lanes {
      (folded[k], radii[k]) = (fold(points.x[at + k]), points.y[at + k])
    }

    (right, up) = gauge.in_first_quarters(folded, radii)
    for k in 0..lanes {
      invariant @has_located(old points, points, at + k)

      (x, y) = @unfold(points.x[at + k], right[k], up[k])
      (points.x[at + k], points.y[at + k]) = (x, y)
    }
  }
}

spec fn Track.has_located(self, before: Points, points: Points, done: Int) -> Bool {
  every i in 0..room {
    given = (before.x[i], before.y[i])
    identical(
      (points.x[i], points.y[i]),
      if i < done { @float_point(given.0, given.1) } else { given },
    )
  }
}

type Row = [F64; lanes]

// It skips the work for corners or for straight parts, if no lane needs that.
inline fn Gauge.in_first_quarters(self, folded: Row, radii: Row) -> (Row, Row) {
  claim every k in 0..lanes {
    identical((result.0[k], result.1[k]), @in_first_quarter(folded[k], radii[k]))
  }

  var right = [0.0; lanes], up = [0.0; lanes]
  straights = masks.bitmask_x16(k => @is_straight(folded[k]))
  if straights != u16.max_value() {
    var bend = copy folded
    if not @is_circle() {
      for k in 0..lanes { bend[k] = @bend(folded[k]) }
    }

    for k in 0..lanes { (right[k], up[k]) = @on_corner(bend[k], radii[k]) }
  }

  prove every k in 0..lanes {
    @is_straight(folded[k]) or identical((right[k], up[k]), @in_first_quarter(folded[k], radii[k]))
  }

  if straights != 0 {
    for k in 0..lanes {
      (x, y) = @on_straight(folded[k], radii[k])
      is_straight = @is_straight(folded[k])
      (right[k], up[k]) =
        (if is_straight { x } else { right[k] }, if is_straight { y } else { up[k] })
    }
  }

  (right, up)
}
