// The closed path that linework runs around: a rectangle with round corners. A rosette's track has
// no straight sides, and so is a circle.
import ./geometry { Length, Point, max_length }
import ./trig { half_turn, quarter_turn, turn }

// A place on the track is an angle, clockwise from the middle of the top. The first quarter turn
// is shared among half of the top, a corner and half of a side, and the others mirror it.
pub type Track {
  center: Point,
  half_top: Length,
  half_side: Length,
  corner_start: Int,
  corner_end: Int,
}
  where 0 <= corner_start < corner_end <= quarter_turn,
    0 <= center.x <= max_length and 0 <= center.y <= max_length

pub fn circle(center: Point) -> Track {
  Track { center, half_top: 0, half_side: 0, corner_start: 0, corner_end: quarter_turn }
}

// `half_top` and `half_side` are half of each straight part. At `radius`, equal angles are equally
// far apart all the way around.
pub fn frame(center: Point, half_top: Int, half_side: Int, radius: Int) -> Track {
  require half_top >= 0, half_side >= 0, radius > 0

  length = perimeter(half_top, half_side, radius)
  corner_start = half_top * turn / length
  corner_end = quarter_turn - half_side * turn / length
  Track { center, half_top, half_side, corner_start, corner_end }
}

// 710/113 is 2π to seven digits.
pub fn perimeter(half_top: Int, half_side: Int, radius: Int) -> Int {
  4 * (half_top + half_side) + radius * 710 / 113
}

// Returns the point that's `radius` out from the rectangle whose corners are the arcs' centers.
pub fn Track.point(self, angle: Int, radius: Int) -> Point {
  require 0 <= angle < turn

  from_top = min(angle, turn - angle)
  (right, up) = @in_first_quarter(min(from_top, half_turn - from_top), radius)
  Point {
    x: if angle < half_turn { @center.x + right } else { @center.x - right },
    y: if from_top < quarter_turn { @center.y - up } else { @center.y + up },
  }
}

fn Track.in_first_quarter(self, angle: Int, radius: Int) -> (Int, Int) {
  if angle < @corner_start {
    return (@half_top * angle / @corner_start, @half_side + radius)
  }

  if angle > @corner_end {
    up = @half_side * (quarter_turn - angle) / (quarter_turn - @corner_end)
    return (@half_top + radius, up)
  }

  bend = (angle - @corner_start) * quarter_turn / (@corner_end - @corner_start)
  (@half_top + trig.scale(radius, trig.sin(bend)), @half_side + trig.scale(radius, trig.cos(bend)))
}
