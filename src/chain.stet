// A batch of strokes, laid out for vector code. Stroke i goes from point i to point i + 1.
import ./geometry { Point, Stroke }
import ./points { Column, Count, max_points, room }

// A radius of 0 means that the pen is lifted, as it is after the last point.
pub data Chain {
  size: Count = 0,
  x: Column = [0.0; room],
  y: Column = [0.0; room],
  radius: Column = [0.0; room],
}

pub fn Chain.is_full(self) -> Bool { @size > max_points - 2 }

pub fn Chain.push(edit self, stroke: Stroke) {
  require not @is_full()

  last = @size - 1
  if last < 0 or @x[last] != F64(stroke.from.x) or @y[last] != F64(stroke.from.y) {
    @move_to(stroke.from)
  }

  @radius[@size - 1] = F64(stroke.radius)
  @move_to(stroke.to)
}

fn Chain.move_to(edit self, point: Point) {
  (@x[@size], @y[@size], @radius[@size]) = (F64(point.x), F64(point.y), 0.0)
  @size += 1
}
