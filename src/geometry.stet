// Shapes on the page. The origin is its top left corner, and y grows downward.

// Points and lengths are counted in subpixels, and a pixel is this many of them wide.
pub const pixel = 256

// The largest page is under 2^28 subpixels a side.
pub const max_length = 1 << 28
pub type Length = Int where -max_length <= it <= max_length

pub data Point { x: Int, y: Int }

// Returns the point that's `part` of `parts` of the way to `other`.
pub fn Point.toward(self, other: Point, part: Int, parts: Int) -> Point {
  Point { x: between(@x, other.x, part, parts), y: between(@y, other.y, part, parts) }
}

pub fn between(from: Int, to: Int, part: Int, parts: Int) -> Int {
  claim if 0 <= part <= parts { min(from, to) <= result <= max(from, to) }

  from + (to - from) * part / parts
}

// A rectangle of whole pixels. It stops just before the column `right` and the row `bottom`.
pub data Rect { left: Int, top: Int, right: Int, bottom: Int }

pub spec fn Rect.has(self, x: Int, y: Int) -> Bool { @left <= x < @right and @top <= y < @bottom }

pub fn Rect.overlaps(self, other: Rect) -> Bool {
  @left < other.right and other.left < @right and @top < other.bottom and other.top < @bottom
}

pub fn Rect.holds(self, other: Rect) -> Bool {
  @left <= other.left and other.right <= @right and @top <= other.top and other.bottom <= @bottom
}

pub fn Rect.grown(self, by: Int) -> Rect {
  Rect { left: @left - by, top: @top - by, right: @right + by, bottom: @bottom + by }
}

// What a round pen covers as it moves in a straight line.
pub data Stroke { from: Point, to: Point, radius: Int }

// Whether any part of the area is between the stroke's furthest points, with no rounding.
pub spec fn Stroke.touches(self, area: Rect) -> Bool {
  min(@from.x, @to.x) - @radius < area.right * pixel
    and min(@from.y, @to.y) - @radius < area.bottom * pixel
    and area.left * pixel < max(@from.x, @to.x) + @radius
    and area.top * pixel < max(@from.y, @to.y) + @radius
}

pub spec fn Stroke.is_inside(self, area: Rect) -> Bool {
  area.left * pixel <= min(@from.x, @to.x) - @radius
    and area.top * pixel <= min(@from.y, @to.y) - @radius
    and max(@from.x, @to.x) + @radius <= area.right * pixel
    and max(@from.y, @to.y) + @radius <= area.bottom * pixel
}

// The same as `touches`, for one pixel.
pub spec fn Stroke.bounds_have(self, x: Int, y: Int) -> Bool {
  min(@from.x, @to.x) - @radius < (x + 1) * pixel
    and min(@from.y, @to.y) - @radius < (y + 1) * pixel
    and x * pixel < max(@from.x, @to.x) + @radius
    and y * pixel < max(@from.y, @to.y) + @radius
}

// Returns the smallest rectangle that holds the whole stroke.
pub fn Stroke.bounds(self) -> Rect {
  claim every area: Rect { area.overlaps(result) == @touches(area) }

  Rect {
    left: (min(@from.x, @to.x) - @radius).floor_div(pixel),
    top: (min(@from.y, @to.y) - @radius).floor_div(pixel),
    right: (max(@from.x, @to.x) + @radius).ceil_div(pixel),
    bottom: (max(@from.y, @to.y) + @radius).ceil_div(pixel),
  }
}

// Returns true if any part of the stroke is nearer to the point than `distance`.
pub fn Stroke.is_within(self, distance: Int, point: Point) -> Bool {
  reach_squared = (@radius + distance) * (@radius + distance)
  (dx, dy) = (@to.x - @from.x, @to.y - @from.y)
  (px, py) = (point.x - @from.x, point.y - @from.y)
  (along, length_squared) = (px * dx + py * dy, dx * dx + dy * dy)
  if along <= 0 { return px * px + py * py < reach_squared }
  if along >= length_squared {
    return (px - dx) * (px - dx) + (py - dy) * (py - dy) < reach_squared
  }

  across = i128(px * dy - py * dx)
  across * across < i128(reach_squared) * i128(length_squared)
}
