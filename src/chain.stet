// A batch of strokes, laid out for vector code.
import ./geometry { Point, Stroke }
import ./points { Points, max_points }

// Stroke i goes from point i to the next, with point i's radius. That's 0 where the pen is lifted.
pub data Chain { points: Points = Points {} }

// Fills the chain with these strokes as often as it takes, and passes it on each time.
pub fn Chain.draw_all(edit self, strokes: [Stroke], draw: fn(Chain)) {
  @points.size = 0
  for i, stroke in strokes {
    if @points.size == 0 or strokes[i - 1].to != stroke.from { @move_to(stroke.from) }
    @points.radius[@points.size - 1] = F64(stroke.radius)
    @move_to(stroke.to)
    if @points.size > max_points - 2 or i + 1 == strokes.size {
      draw(self)
      @points.size = 0
    }
  }
}

fn Chain.move_to(edit self, point: Point) {
  i = @points.size
  (@points.x[i], @points.y[i], @points.radius[i]) = (F64(point.x), F64(point.y), 0.0)
  @points.size += 1
}
