// A batch of strokes, laid out for vector code.
import cpu/simd512
import ./dots { Dots, Link, Radius }
import ./geometry { Point, Stroke }
import ./pen { Pen, Verdicts, swell_step }
import ./points { Lane, max_points, room }

// Stroke i goes from dot i to the next, with one radius all the way. That's 0 where the pen is
// lifted.
pub data Chain { dots: Dots = Dots {}, radii: [Radius; room] = [0; room] }

pub inline fn Chain.link(self, i: Lane) -> Link { @dots.link(i, @radii[i]) }

pub inline fn Chain.draws(self, i: Lane) -> Bool { (i + 1 < @dots.size) & (@radii[i] > 0) }
pub inline fn Chain.is_lifted(self, i: Lane) -> Bool { (i + 1 < @dots.size) & (@radii[i] == 0) }

// Whether every stroke is at least the pen's hairline, and stays out of its text areas.
pub spec fn Chain.is_safe_for(self, pen: Pen) -> Bool {
  every i in 0..max_points {
    if @draws(i) { pen.is_safe(@link(i).stroke()) }
  }
}

// Joins each dot that's marked to the next, if that stroke is allowed, and unless the line swells
// too fast for a single stroke.
pub simd fn Chain.join_even(edit self, is_joined: [Bool; room], verdicts: Verdicts) {
  claim identical(@dots, old @dots)
  claim every i in 0..@dots.size {
    @radii[i]
      == if is_joined[i] and verdicts.is_allowed(i) {
        even_radius(@dots.radius[i], @dots.radius[i + 1])
      } else {
        0
      }
  }

  simd512.enable()
  for i in 0..@dots.size {
    radius = even_radius(@dots.radius[i], @dots.radius[i + 1])
    @radii[i] = if is_joined[i] & verdicts.is_allowed(i) { radius } else { 0 }
  }
}

// Returns the radius of a single stroke between two dots, or 0 if they differ too much for one.
pub inline fn even_radius(from: Radius, to: Radius) -> Radius {
  claim if from > 0 and to > 0 { (result == 0) == ((to - from).abs() >= swell_step) }
  claim result == 0 or min(from, to) <= result <= max(from, to)

  if (to - from).abs() < swell_step { from + (to - from) / 2 } else { 0 }
}

// Fills the chain with these strokes as often as it takes, and passes it on each time.
pub inline fn Chain.draw_all<E>(edit self, strokes: [Stroke], draw: fn(Chain) fails E) {
  var done: Size = 0
  while done < strokes.size {
    done = @load(strokes, done)
    draw(self)
  }
}

// Fills the chain with the strokes from `start` on, and returns the first that didn't fit.
fn Chain.load(edit self, strokes: [Stroke], start: Size) -> Size {
  require start < strokes.size
  claim start < result <= strokes.size
  claim every i in 0..max_points {
    if @draws(i) { strokes.has(@link(i).stroke()) }
  }

  @dots.size = 0
  @move_to(strokes[start].from)
  for at in start..strokes.size {
    invariant 0 < @dots.size and @radii[@dots.size - 1] == 0

    if at > start and @dots.size > max_points - 2 { return at }
    stroke = strokes[at]
    if @dots.point(@dots.size - 1) != stroke.from { @move_to(stroke.from) }
    @radii[@dots.size - 1] = i32(stroke.radius)
    @move_to(stroke.to)
  }

  strokes.size
}

fn Chain.move_to(edit self, point: Point) {
  i = @dots.size
  (@dots.x[i], @dots.y[i], @radii[i]) = (i32(point.x), i32(point.y), 0)
  @dots.size += 1
}
