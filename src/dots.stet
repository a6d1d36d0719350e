// A batch of points in narrow integers, so that what's decided about ink involves no rounding.
import cpu/simd512
import ./geometry { Point, Stroke, max_length, pixel }
import ./points { Count, Lane, Points, each_lane, room }

// A point is a track's center, plus half of a straight part, plus a radius.
pub const max_coordinate = 3 * max_length
pub type Coordinate = i32 where -max_coordinate <= it <= max_coordinate

// The widest line at the highest resolution has a radius of 645,165 subpixels.
pub const max_radius = 1 << 20
pub type Radius = i32 where 0 <= it <= max_radius

pub data Dot { x: Coordinate, y: Coordinate, radius: Radius }

// The floats hold integers in these ranges, so nothing is clamped.
pub inline fn dot_of(x: F64, y: F64, radius: F64) -> Dot {
  Dot {
    x: i32(x.to_int_clamped(-max_coordinate, max_coordinate)),
    y: i32(y.to_int_clamped(-max_coordinate, max_coordinate)),
    radius: i32(radius.to_int_clamped(0, max_radius)),
  }
}

pub data Dots {
  size: Count = 0,
  x: [Coordinate; room] = [0; room],
  y: [Coordinate; room] = [0; room],
  radius: [Radius; room] = [0; room],  // the pen's
}

pub spec fn Dots.get(self, i: Count) -> Dot { Dot { x: @x[i], y: @y[i], radius: @radius[i] } }

pub simd fn Dots.take_from(edit self, points: Points) {
  claim @size == points.size
  claim every i in 0..@size {
    @get(i) == dot_of(points.x[i], points.y[i], points.radius[i])
  }

  simd512.enable()
  @size = points.size
  each_lane(points.size, i => {
    dot = dot_of(points.x[i], points.y[i], points.radius[i])
    (@x[i], @y[i], @radius[i]) = (dot.x, dot.y, dot.radius)
  })
}

pub fn Dots.point(self, i: Count) -> Point { Point { x: @x[i], y: @y[i] } }

// A `Stroke` that fits in a vector's lanes.
pub data Link {
  x: Coordinate,
  y: Coordinate,
  next_x: Coordinate,
  next_y: Coordinate,
  radius: Radius,
}

pub spec fn Link.stroke(self) -> Stroke {
  Stroke { from: Point { x: @x, y: @y }, to: Point { x: @next_x, y: @next_y }, radius: @radius }
}

pub inline fn Dots.link(self, i: Lane, radius: Radius) -> Link {
  Link { x: @x[i], y: @y[i], next_x: @x[i + 1], next_y: @y[i + 1], radius }
}

// This holds every part of the line from dot i to the next, however it swells on the way.
pub inline fn Dots.widest_link(self, i: Lane) -> Link { @link(i, max(@radius[i], @radius[i + 1])) }

// The pixels that a shape may ink. It's a `Rect` that fits in a vector's lanes.
pub data Bounds { left: Side, top: Side, right: Side, bottom: Side }

pub type Side = i32 where -(1 << 22) <= it <= 1 << 22

pub spec fn Bounds.has(self, x: Int, y: Int) -> Bool { @left <= x < @right and @top <= y < @bottom }

const pixel_bits = 8

// The same as `Stroke.bounds`.
pub inline fn Link.bounds(self) -> Bounds {
  claim every x: Int, y: Int { result.has(x, y) == @stroke().bounds_have(x, y) }

  Bounds {
    left: (min(@x, @next_x) - @radius) >> pixel_bits,
    top: (min(@y, @next_y) - @radius) >> pixel_bits,
    right: (max(@x, @next_x) + @radius + (pixel - 1)) >> pixel_bits,
    bottom: (max(@y, @next_y) + @radius + (pixel - 1)) >> pixel_bits,
  }
}
