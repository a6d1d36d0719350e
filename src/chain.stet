// A batch of strokes, laid out for vector code.
import cpu/simd512
import ./dots { Dots, Link, Radius }
import ./geometry { Point, Stroke }
import ./pen { swell_step }
import ./points { Lane, max_points, room }

// Stroke i goes from dot i to the next, with one radius all the way. That's 0 where the pen is
// lifted.
pub data Chain { dots: Dots = Dots {}, radii: [Radius; room] = [0; room] }

pub inline fn Chain.link(self, i: Lane) -> Link { @dots.link(i, @radii[i]) }

pub inline fn Chain.draws(self, i: Lane) -> Bool { (i + 1 < @dots.size) & (@radii[i] > 0) }
pub inline fn Chain.is_lifted(self, i: Lane) -> Bool { (i + 1 < @dots.size) & (@radii[i] == 0) }

// Joins each dot that's marked to the next, unless the line swells too fast for a single stroke.
pub simd fn Chain.join_even(edit self, is_joined: [Bool; room]) {
  simd512.enable()
  for i in 0..@dots.size {
    (from, to) = (@dots.radius[i], @dots.radius[i + 1])
    is_even = (to - from).abs() < swell_step
    @radii[i] = if is_joined[i] & is_even { from + (to - from) / 2 } else { 0 }
  }
}

// Fills the chain with these strokes as often as it takes, and passes it on each time.
pub fn Chain.draw_all(edit self, strokes: [Stroke], draw: fn(Chain)) {
  @dots.size = 0
  for i, stroke in strokes {
    if @dots.size == 0 or strokes[i - 1].to != stroke.from { @move_to(stroke.from) }
    @radii[@dots.size - 1] = i32(stroke.radius)
    @move_to(stroke.to)
    if @dots.size > max_points - 2 or i + 1 == strokes.size {
      draw(self)
      @dots.size = 0
    }
  }
}

fn Chain.move_to(edit self, point: Point) {
  i = @dots.size
  (@dots.x[i], @dots.y[i], @radii[i]) = (i32(point.x), i32(point.y), 0)
  @dots.size += 1
}
