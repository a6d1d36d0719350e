// The plain version, which works on one point and one stroke at a time, in integers. The program
// has to give exactly its bits.
import ./geometry { Point, Stroke, pixel }

// Returns some rows of a page that has these strokes on it, as a PBM file holds them.
pub fn drawn(strokes: [Stroke], width: Size, top: Size, bottom: Size) -> List<u8> {
  row_bytes = width.ceil_div(8)
  var bytes = List.filled((bottom - top) * row_bytes, u8(0))
  for stroke in strokes {
    bounds = stroke.bounds()
    if bounds.bottom <= top or bounds.top >= bottom { continue }
    (upper, lower) = if stroke.from.y <= stroke.to.y {
      (stroke.from, stroke.to)
    } else {
      (stroke.to, stroke.from)
    }

    right_side = Side.new(upper, lower, stroke.radius)
    left_side = Side.new(mirrored(upper), mirrored(lower), stroke.radius)
    for row in max(bounds.top, top)..min(bounds.bottom, bottom) {
      // The sides round outward, which may take them just past the bounds.
      for x in max(-left_side.reach(row), bounds.left)..min(right_side.reach(row), bounds.right) {
        bytes[(row - top) * row_bytes + x / 8] |= u8(0x80) >> (x % 8)
      }
    }
  }

  bytes
}

fn mirrored(point: Point) -> Point { Point { x: -point.x, y: point.y } }

// Slopes and lengths have this many extra bits, where whole subpixels would be too coarse.
const fine_bits = 10

// The right side of a stroke: an arc about its upper end, a straight edge, and an arc about its
// lower end.
type Side {
  upper: Point,
  lower: Point,
  radius: Int,
  edge_top: Int,  // the first y on the straight edge
  edge_x: Int,    // the edge's x there, with fine bits
  slope: Int,     // what that gains for each subpixel down
}

fn Side.new(upper: Point, lower: Point, radius: Int) -> Side {
  (dx, dy) = (lower.x - upper.x, lower.y - upper.y)
  length_squared = dx * dx + dy * dy

  // The edge meets each arc `radius * dx / length` above its center.
  rise_squared = (radius * radius).mul_div(dx * dx, max(length_squared, 1), :down)
    else panic("the rise is at most the radius")
  edge_start = if dx >= 0 { -rise_squared.isqrt() } else { rise_squared.isqrt() + 1 }
  side = Side { upper, lower, radius, edge_top: upper.y + edge_start, edge_x: 0, slope: 0 }
  if dy == 0 { return side }

  length = (length_squared << (2 * fine_bits)).isqrt() + 1
  offset = (((dx * edge_start) << fine_bits) + radius * length).ceil_div(dy)
  Side { ..side, edge_x: (upper.x << fine_bits) + offset, slope: (dx << fine_bits).ceil_div(dy) }
}

// Returns the first column of this row that's wholly to the right of the stroke.
fn Side.reach(self, row: Int) -> Int {
  // The stroke is convex, so it reaches furthest at the y that's nearest to its rightmost point.
  rightmost_y = if @lower.x > @upper.x { @lower.y } else { @upper.y }
  y = rightmost_y.clamp(row * pixel, (row + 1) * pixel)
  along_edge = y - @edge_top
  x = if along_edge < 0 {
    arc_x(@upper, @radius, y)
  } else if along_edge >= @lower.y - @upper.y {
    arc_x(@lower, @radius, y)
  } else {
    (@edge_x + @slope * along_edge) >> fine_bits
  }

  x.floor_div(pixel) + 1
}

fn arc_x(center: Point, radius: Int, y: Int) -> Int {
  center.x + (radius * radius - (y - center.y) * (y - center.y)).isqrt()
}
