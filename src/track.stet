// The closed path that linework runs around: a rectangle with round corners. A rosette's track has
// no straight sides, and so is a circle.
import cpu/simd
import cpu/simd512
import ./exact { greater, lesser, mul_div }
import ./geometry { Length, Point, max_length }
import ./points { Points, lanes }
import ./trig { float_cos, float_scale, float_sin, half_turn, quarter_turn, turn }

// A place on the track is an angle, clockwise from the middle of the top. The first quarter turn
// is shared among half of the top, a corner and half of a side, and the others mirror it.
pub type Track {
  center: Point,
  half_top: Length,
  half_side: Length,
  corner_start: Int,
  corner_end: Int,
}
  where 0 <= corner_start < corner_end <= quarter_turn,
    0 <= center.x <= max_length and 0 <= center.y <= max_length

pub fn circle(center: Point) -> Track {
  Track { center, half_top: 0, half_side: 0, corner_start: 0, corner_end: quarter_turn }
}

// `half_top` and `half_side` are half of each straight part. At `radius`, equal angles are equally
// far apart all the way around.
pub fn frame(center: Point, half_top: Int, half_side: Int, radius: Int) -> Track {
  require half_top >= 0, half_side >= 0, radius > 0

  length = perimeter(half_top, half_side, radius)
  corner_start = half_top * turn / length
  corner_end = quarter_turn - half_side * turn / length
  Track { center, half_top, half_side, corner_start, corner_end }
}

// 710/113 is 2π to seven digits.
pub fn perimeter(half_top: Int, half_side: Int, radius: Int) -> Int {
  4 * (half_top + half_side) + radius * 710 / 113
}

// Returns the point that's `radius` out from the rectangle whose corners are the arcs' centers.
pub fn Track.point(self, angle: Int, radius: Int) -> Point {
  require 0 <= angle < turn
  claim result.x.abs() <= 2 * max_length + radius.abs()
    and result.y.abs() <= 2 * max_length + radius.abs()

  from_top = min(angle, turn - angle)
  (right, up) = @in_first_quarter(min(from_top, half_turn - from_top), radius)
  Point {
    x: if angle < half_turn { @center.x + right } else { @center.x - right },
    y: if from_top < quarter_turn { @center.y - up } else { @center.y + up },
  }
}

fn Track.in_first_quarter(self, angle: Int, radius: Int) -> (Int, Int) {
  proved require 0 <= angle <= quarter_turn
  claim result.0.abs() <= max_length + radius.abs() and result.1.abs() <= max_length + radius.abs()

  if angle < @corner_start {
    return (@half_top * angle / @corner_start, @half_side + radius)
  }

  if angle > @corner_end {
    up = @half_side * (quarter_turn - angle) / (quarter_turn - @corner_end)
    return (@half_top + radius, up)
  }

  bend = (angle - @corner_start) * quarter_turn / (@corner_end - @corner_start)
  (@half_top + trig.scale(radius, trig.sin(bend)), @half_side + trig.scale(radius, trig.cos(bend)))
}

// Does what `point` does for a whole batch, which comes with its angles in x and its radii in y.
pub simd fn Track.locate(self, edit points: Points) {
  simd512.enable()
  simd.enable_gathers()
  (whole, half, quarter) = (F64(turn), F64(half_turn), F64(quarter_turn))
  (half_top, half_side) = (F64(@half_top), F64(@half_side))
  (start, end) = (F64(@corner_start), F64(@corner_end))
  (top_span, side_span) = (greater(start, 1.0), greater(quarter - end, 1.0))
  (top_ratio, side_ratio) = (half_top / top_span, half_side / side_span)
  corner_ratio = quarter / (end - start)
  for at in 0..points.size by lanes {
    var folded = [0.0; lanes], right = [0.0; lanes], up = [0.0; lanes], straights = u32(0)
    for k in 0..lanes {
      from_top = lesser(points.x[at + k], whole - points.x[at + k])
      folded[k] = lesser(from_top, half - from_top)
      straights |= if (folded[k] < start) | (folded[k] > end) { u32(1) << k } else { 0 }
    }

    if straights.count_ones() < lanes {
      var bend = copy folded
      if end - start < quarter {
        for k in 0..lanes {
          bend[k] = mul_div(folded[k] - start, quarter, end - start, corner_ratio)
        }
      }

      for k in 0..lanes {
        right[k] = half_top + float_scale(points.y[at + k], float_sin(bend[k]))
        up[k] = half_side + float_scale(points.y[at + k], float_cos(bend[k]))
      }
    }

    if straights != 0 {
      for k in 0..lanes {
        (is_top, is_side) = (folded[k] < start, folded[k] > end)
        along_top = mul_div(folded[k], half_top, top_span, top_ratio)
        along_side = mul_div(quarter - folded[k], half_side, side_span, side_ratio)
        radius = points.y[at + k]
        right[k] = if is_top { along_top } else if is_side { half_top + radius } else { right[k] }
        up[k] = if is_top { half_side + radius } else if is_side { along_side } else { up[k] }
      }
    }

    for k in 0..lanes {
      angle = points.x[at + k]
      is_above = lesser(angle, whole - angle) < quarter
      points.x[at + k] = F64(@center.x) + (if angle < half { right[k] } else { -right[k] })
      points.y[at + k] = F64(@center.y) + (if is_above { -up[k] } else { up[k] })
    }
  }
}
